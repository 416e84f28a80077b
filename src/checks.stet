// Rules out hidden trains, which are those whose messages were missed, or that were on the map
// before the record began. One may stand in a section for hours, so silence doesn't show that the
// section is empty.
//
// A section is checked when a train is reported in it, or it's said to be vacant. It holds one
// train at a time, so any hidden train has moved on by then. Once the feed's horizon has passed the
// check, that train would have been reported too.

import ./feed { Feed, Limits }
import ./track { Section }

pub type Checks {
  // For each section, its latest check that the horizon has passed.
  confirmed: List<Moment>,

  // The other checks, oldest first.
  recent: Deque<(Section, Moment)> = Deque(),

  // Any train that stood anywhere before this has since moved and been reported.
  earliest_stand: Moment,
}

pub fn Checks.new(section_count: Size, start: Moment) -> Checks {
  Checks { confirmed: List.filled(section_count, start), earliest_stand: start }
}

pub fn Checks.add(edit self, section: Section, now: Moment) { @recent.push_back((section, now)) }

pub fn Checks.advance(edit self, feed: Feed) {
  @earliest_stand = max(@earliest_stand, feed.horizon - feed.limits.max_stand)
  while @recent.first() is some((section, at)) and at < feed.horizon {
    @confirmed[section] = at
    _ = @recent.pop_front()
  }
}

// At the end of the record there's no more news to wait for.
pub fn Checks.confirm_all(edit self) {
  while @recent.pop_front() is some((section, at)) { @confirmed[section] = at }
}

// The earliest that a train which is still hidden could have been in the section.
pub fn Checks.doubtful_since(self, section: Section) -> Moment {
  max(@confirmed[section], @earliest_stand)
}

// The same, for a train that a late message tells of. A check that came after the message's time
// says nothing about that train, and the earlier ones aren't kept.
pub fn Checks.doubtful_before(self, section: Section, at: Moment, limits: Limits) -> Moment {
  since = @doubtful_since(section)
  if since < at { since } else { at - limits.max_unseen - limits.max_stand }
}

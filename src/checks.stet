// Rules out hidden trains, which are those whose messages were missed, or that were on the map
// before the record began. One may stand in a section for hours, so silence doesn't show that the
// section is empty.
//
// A section is checked when a train is reported in it, or it's said to be vacant. It holds one
// train at a time, so any hidden train has moved on by then. Once the feed's horizon has passed the
// check, that train would have been reported too.

import ./feed { Feed, Limits }
import ./track { Section }

pub type Checks {
  // For each section, its latest check that the horizon has passed.
  pub readonly confirmed: List<Moment>,

  // The other checks, oldest first.
  recent: Deque<(Section, Moment)> = Deque(),

  // Any train that stood anywhere before this has since moved and been reported.
  pub readonly earliest_stand: Moment,
}
  // A doubt that's been ruled out never comes back.
  claim every method {
    @confirmed.size == old @confirmed.size
      and every section in 0..@confirmed.size { @doubt(section) >= (old self).doubt(section) }
  }

// What `doubtful_since` gives, for any section.
pub spec fn Checks.doubt(self, section: Section) -> Moment {
  max(@confirmed.get(section) else @earliest_stand, @earliest_stand)
}

// Whether no check is from the future, and none counts before the horizon has passed it.
pub spec fn Checks.follows(self, feed: Feed) -> Bool {
  @earliest_stand <= feed.horizon
    and (every at in @confirmed { at <= feed.horizon })
    and every (_, at) in @recent { at <= feed.now }
}

pub fn Checks.new(section_count: Size, start: Moment) -> Checks {
  Checks { confirmed: List.filled(section_count, start), earliest_stand: start }
}

pub fn Checks.add(edit self, section: Section, now: Moment) { @recent.push_back((section, now)) }

pub fn Checks.advance(edit self, feed: Feed) {
  claim if (old self).follows(feed) { @follows(feed) }

  @earliest_stand = max(@earliest_stand, feed.horizon - feed.limits.max_stand)
  while @recent.first() is some((section, at)) and at < feed.horizon {
    @confirmed[section] = max(@confirmed[section], at)
    _ = @recent.pop_front()
  }
}

// Whether the section has been checked since then, or is in no doubt before it.
pub spec fn Checks.is_checked_since(self, section: Section, since: Moment) -> Bool {
  since <= @doubt(section) or any (checked, at) in @recent { checked == section and since <= at }
}

// When each section's doubt starts if the record ends now, with no more news to wait for.
pub fn Checks.doubts_at_end(self) -> List<Moment> {
  claim result.size == @confirmed.size
  claim every section, doubt in result {
    doubt >= @doubt(section)
      and every since: Moment { @is_checked_since(section, since) == (since <= doubt) }
  }

  claim every feed: Feed {
    if @follows(feed) {
      every since in result { since <= feed.now }
    }
  }

  var doubts = @confirmed.map(at => max(at, @earliest_stand))
  for i, (section, at) in @recent {
    invariant every other, doubt in doubts {
      doubt >= @doubt(other) and @is_checked_since(other, doubt)
    }

    invariant every j in 0..i {
      @recent[j].0 < doubts.size and @recent[j].1 <= doubts[@recent[j].0]
    }

    doubts[section] = max(doubts[section], at)
  }

  doubts
}

// The earliest that a train which is still hidden could have been in the section.
pub fn Checks.doubtful_since(self, section: Section) -> Moment {
  claim result == @doubt(section)

  max(@confirmed[section], @earliest_stand)
}

// The same, for a train that a late message tells of, given the horizon at the message's time. A
// check that has only come to count since then says nothing about that train, and the earlier ones
// aren't kept.
pub fn Checks.doubtful_at(self, section: Section, horizon: Moment, limits: Limits) -> Moment {
  earliest_stand = horizon - limits.max_stand
  checked = @confirmed[section]
  if checked < horizon { max(checked, earliest_stand) } else { earliest_stand }
}

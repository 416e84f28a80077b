// What's known about one site on one night: when it was quiet, and when a train was surely there.

import ./causes { RunId, Train }
import ./nights { Night }
import ./sites { Window }
import ./timeline { Span }
import ./track { Section }

// A time when a train was surely in a section. It may be just a moment.
pub data Stay { run: RunId, label: Text, section: Section, from: Moment, until: Moment }

// A section was empty, or changed hands, between this moment and the next microsecond.
pub data Handover { section: Section, at: Moment }

// Shrinks the stay to its last report, if the train can't have stood there for all of it.
pub fn Stay.allow_for(edit self, handover: Handover) {
  if @section == handover.section and @from <= handover.at < @until { @from = @until }
}

pub type Outcome =
  | fits     // Some slot lies within a window.
  | blocked  // A train was surely in the site during every slot.
  | unknown

pub type Diary {
  pub readonly night: Night,
  pub readonly job: Duration,

  // These are cut to the night. `quiet` has each window that's then still long enough for the job.
  pub readonly longest: Window? = none,
  pub readonly quiet: List<Span> = [],
  pub readonly stays: List<Stay> = [],
}

pub fn Diary.new(night: Night, job: Duration) -> Diary {
  require 0s < job <= night.length()

  Diary { night, job }
}

// Takes a window that overlaps the night. They have to come in order, so that the earliest wins a
// tie.
pub fn Diary.add_window(edit self, window: Window) {
  (from, until) = (max(window.from, @night.start), min(window.until, @night.end))
  if until - from >= @job { @quiet.push(Span { from, until }) }
  if @longest is some(longest) and longest.until - longest.from >= until - from { return }
  @longest = Window { ..window, from, until }
}

pub fn Diary.add_stay(edit self, stay: Stay) { @stays.push(stay) }

pub fn Diary.allow_for(edit self, handover: Handover) {
  for edit stay in @stays { stay.allow_for(handover) }
}

// Joins each train's stays that meet, since a year of them is kept. They may be in different
// sections, so this has to come after the last handover.
pub fn Diary.compact(edit self) {
  var joined = List<Stay>()
  for stay in @stays.sorted_by(stay => (stay.run, stay.from)) {
    if edit joined.last() is some(last) and last.runs_into(stay) {
      last.until = max(last.until, stay.until)
    } else {
      joined.push(stay)
    }
  }

  joined.shrink_to_fit()
  @stays = joined
}

fn Stay.runs_into(self, next: Stay) -> Bool {
  @run == next.run and @label == next.label and @from <= next.from <= @until
}

pub fn Diary.outcome(self) -> Outcome {
  if not @quiet.is_empty() { :fits } else if @is_blocked() { :blocked } else { :unknown }
}

// Whether the stays leave no gap that's long enough for the job.
fn Diary.is_blocked(self) -> Bool {
  var free_since = @night.start
  for stay in @stays.sorted_by(stay => stay.from) {
    if min(stay.from, @night.end) - free_since >= @job { return false }
    free_since = max(free_since, stay.until)
  }

  @night.end - free_since < @job
}

// How much longer the slot that begins this long into the night could run. It's none unless the
// slot is clear.
pub fn Diary.spare_at(self, offset: Duration) -> Duration? {
  span = try @quiet.first_where(span => {
    span.from - @night.start <= offset and offset + @job <= span.until - @night.start
  })

  span.until - @night.start - (offset + @job)
}

// The trains that spoil that slot, in order of run. None does if it overruns the night.
pub fn Diary.trains_at(self, offset: Duration) -> List<Train> {
  if offset + @job > @night.length() { return [] }
  var trains = @stays
    .filter(stay => stay.from - @night.start < offset + @job and offset < stay.until - @night.start)
    .map(stay => Train { run: stay.run, label: stay.label, evidence: :reported })
  trains.sort_by(train => train.run)
  trains.dedup_by(train => train.run)
  trains
}

// What's known about one site on one night: when it was quiet, and when a train was surely there.

import ./causes { RunId, Train }
import ./nights { Night }
import ./sites { Window }
import ./timeline { Span }
import ./track { Section }

// A time when a train was surely in a section. It may be just a moment.
pub data Stay { run: RunId, label: Text, section: Section, from: Moment, until: Moment }

// A section was empty, or changed hands, between this moment and the next microsecond.
pub data Handover { section: Section, at: Moment }

// Shrinks the stay to its last report, if the train can't have stood there for all of it.
pub fn Stay.cut_by(edit self, handover: Handover) {
  if @section == handover.section and @from <= handover.at < @until { @from = @until }
}

pub type Outcome =
  | fits     // Some slot lies within a window.
  | blocked  // A train was surely in the site during every slot.
  | unknown

pub type Diary {
  pub readonly night: Night,
  pub readonly job: Duration,

  // These are cut to the night. `quiet` has each window that's then still long enough for the job.
  pub readonly longest: Window? = none,
  pub readonly quiet: List<Span> = [],
  pub readonly stays: List<Stay> = [],

  // Each window that it has been told of, whole.
  pub readonly windows: ProofOnly<List<Window>> = proof_only([]),
}
  claim 0s < @job <= @night.end - @night.start
  claim every span in @quiet {
    span.until - span.from >= @job and any window in @windows { span == cut(window, @night) }
  }
  claim every window in @windows {
    @quiet.has(cut(window, @night)) or cut(window, @night).until - cut(window, @night).from < @job
  }
  claim every later in 0..@quiet.size {
    every earlier in 0..later { @quiet[earlier].until <= @quiet[later].from }
  }
  claim if @longest is some(longest) {
    any window in @windows {
      longest
        == Window { ..window, from: cut(window, @night).from, until: cut(window, @night).until }
    }
  }
  claim every window in @windows {
    @longest is some(longest)
      and cut(window, @night).until - cut(window, @night).from <= longest.until - longest.from
  }
  claim every method { @night == old @night and @job == old @job }
  claim every method except [add_window] { @windows == old @windows }

spec fn cut(window: Window, night: Night) -> Span {
  Span { from: max(window.from, night.start), until: min(window.until, night.end) }
}

// A slot is known by its offset, which is how long after the night's start it begins.
pub spec fn Diary.has_slot(self, offset: Duration) -> Bool {
  0s <= offset <= @night.end - @night.start - @job
}

// Whether one window covers the slot, with this much of both it and the night to spare.
pub spec fn Diary.is_clear(self, offset: Duration, spare: Duration) -> Bool {
  @has_slot(offset)
    and spare <= @night.end - @night.start - @job - offset
    and any window in @windows {
      window.from - @night.start <= offset and spare <= window.until - @night.start - @job - offset
    }
}

pub spec fn Diary.has_room(self, spans: [Span], offset: Duration) -> Bool {
  any span in spans {
    span.from - @night.start <= offset <= span.until - @night.start - @job
  }
}

pub spec fn Diary.spoils(self, stay: Stay, offset: Duration) -> Bool {
  stay.from - @night.start - @job < offset < stay.until - @night.start
}

pub spec fn Diary.is_spoiled_by(self, train: Train, offset: Duration) -> Bool {
  has_train(@stays, train, @night, @job, offset)
}

spec fn has_train(
  stays: [Stay],
  train: Train,
  night: Night,
  job: Duration,
  offset: Duration,
) -> Bool {
  any stay in stays {
    stay.run == train.run
      and stay.label == train.label
      and stay.from - night.start - job < offset < stay.until - night.start
  }
}

pub spec fn Diary.is_spoiled(self, offset: Duration) -> Bool {
  any stay in @stays { @spoils(stay, offset) }
}

pub fn Diary.new(night: Night, job: Duration) -> Diary {
  require 0s < job <= night.length()

  Diary { night, job }
}

// Takes a window that overlaps the night. They have to come in order, so that the earliest wins a
// tie.
pub fn Diary.add_window(edit self, window: Window) {
  require if @quiet.last() is some(last) { last.until <= window.from }

  claim @windows == old @windows + [window]

  @windows = proof_only(@windows + [window])
  (from, until) = (max(window.from, @night.start), min(window.until, @night.end))
  if until - from >= @job { @quiet.push(Span { from, until }) }
  if @longest is some(longest) and longest.until - longest.from >= until - from { return }
  @longest = Window { ..window, from, until }
}

// They have to come in the order that they ended.
pub fn Diary.add_stay(edit self, stay: Stay) { @stays.push(stay) }

pub fn Diary.cut_stays_by(edit self, handover: Handover) {
  first = @stays.partition_point(stay => stay.until <= handover.at)
  for edit stay in @stays[first..] { stay.cut_by(handover) }
}

// Joins each train's stays that meet, since a year of them is kept. They may be in different
// sections, so this has to come after the last handover.
pub fn Diary.compact(edit self) {
  // The same trains spoil each slot, under the same labels.
  claim every offset: Duration, train: Train {
    @is_spoiled_by(train, offset) == (old self).is_spoiled_by(train, offset)
  }

  var joined = List<Stay>()
  stays = @stays.sorted_by(stay => (stay.run, stay.from))
  for i, stay in stays {
    invariant every offset: Duration, train: Train {
      has_train(joined, train, @night, @job, offset)
        == has_train(stays[..i], train, @night, @job, offset)
    }

    if edit joined.last() is some(last) and last.runs_into(stay) {
      last.until = max(last.until, stay.until)
    } else {
      joined.push(stay)
    }
  }

  joined.shrink_to_fit()
  @stays = joined
}

fn Stay.runs_into(self, next: Stay) -> Bool {
  @run == next.run and @label == next.label and @from <= next.from <= @until
}

pub spec fn Diary.has_outcome(self, outcome: Outcome) -> Bool {
  (outcome == :fits) == (any offset: Duration { @is_clear(offset, 0s) })
    and if outcome != :fits {
      (outcome == :blocked)
        == every offset: Duration { @is_spoiled(offset) or not @has_slot(offset) }
    }
}

pub fn Diary.outcome(self) -> Outcome {
  claim @has_outcome(result)

  prove if @quiet.first() is some(span) { @is_clear(span.from - @night.start, 0s) }
  if not @quiet.is_empty() { :fits } else if @is_blocked() { :blocked } else { :unknown }
}

// Whether the stays leave no gap that's long enough for the job.
fn Diary.is_blocked(self) -> Bool {
  claim result == every offset: Duration { @is_spoiled(offset) or not @has_slot(offset) }

  var free_since = @night.start
  stays = @stays.sorted_by(stay => stay.from)
  for i, stay in stays {
    invariant @night.start <= free_since and every done in stays[..i] { done.until <= free_since }
    invariant every offset: Duration {
      if @has_slot(offset) and offset < free_since - @night.start { @is_spoiled(offset) }
    }

    prove min(stay.from, @night.end) - free_since < @job
      or (@has_slot(free_since - @night.start) and not @is_spoiled(free_since - @night.start))
    if min(stay.from, @night.end) - free_since >= @job { return false }
    free_since = max(free_since, stay.until)
  }

  prove not @is_spoiled(free_since - @night.start)
  @night.end - free_since < @job
}

// How much longer the slot that begins this long into the night could run. It's none unless the
// slot is clear.
pub fn Diary.spare_at(self, offset: Duration) -> Duration? {
  claim (result is not none) == @is_clear(offset, 0s)
  claim if result is some(spare) { spare >= 0s and @is_clear(offset, spare) }

  span = try @quiet.first_where(span => {
    span.from - @night.start <= offset <= span.until - @night.start - @job
  })

  span.until - @night.start - @job - offset
}

// The trains that spoil that slot, in order of run. None does if it overruns the night.
pub fn Diary.trains_at(self, offset: Duration) -> List<Train> {
  proved require offset >= 0s

  claim result.is_empty() == not (@has_slot(offset) and @is_spoiled(offset))
  claim every train in result { @is_spoiled_by(train, offset) }
  claim every stay in @stays {
    if @has_slot(offset) and @spoils(stay, offset) {
      any train in result { train.run == stay.run }
    }
  }

  claim every i in 1..result.size { result[i - 1].run < result[i].run }

  if offset > @night.length() - @job { return [] }
  var trains = @stays
    .filter(stay => stay.from - @night.start - @job < offset < stay.until - @night.start)
    .map(stay => Train { run: stay.run, label: stay.label, evidence: :reported })
  trains.sort_by(train => train.run)
  trains.dedup_by(train => train.run)
  trains
}

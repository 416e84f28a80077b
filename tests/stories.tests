// Tells the library a story, one message at a time, and gets some of those refused in each way that
// a true message can be. Time is in ticks of one second, and each has a heartbeat.

import random { Rng }
import /quiettrack { Finder, Reports, Setup }
import /src/events { Event }
import /src/feed { Limits }
import /src/runs { Run }
import ./railway { random_setup }
import ./replays { overlaps }

pub const max_unseen = 30

// A random map, on which no train stands for too long.
pub fn story_setup(edit rng: Rng) -> Setup {
  setup = random_setup(edit rng)
  max_delay = rng.below(2) * 2s
  limits = Limits { max_silence: 3s, max_unseen: max_unseen * 1s, max_stand: 1h, max_delay }
  Setup { ..setup, limits, reminders: ["BLOK", "POSS"] }
}

type Delayed { event: Event, sent: Int, due: Int }

pub type Story {
  pub readonly setup: Setup,
  pub readonly now: Int = 0,
  finder: Finder,
  delayed: List<Delayed> = [],
  told: List<(Int, Event)> = [],
  collected: Reports = Reports { runs: [], windows: [] },
}

pub fn Story.new(setup: Setup) -> Story { Story { setup, finder: Finder(setup) } }

pub fn Story.wait(edit self, ticks: Int) {
  for _ in 0..ticks {
    @now += 1
    @finder.push(Moment.from_seconds(@now), :heartbeat)
    for message in @delayed.filter(message => message.due == @now) {
      expect @finder.push(Moment.from_seconds(message.sent), message.event) fails :late(_)
    }

    // A window that's been collected can't allow for a message that's still on its way.
    @delayed.retain(message => message.due > @now)
    if @delayed.is_empty() { @keep(@finder.collect()) }
  }
}

fn Story.keep(edit self, reports: Reports) {
  @collected.runs.extend(reports.runs)
  @collected.windows.extend(reports.windows)
}

pub fn Story.tell(edit self, event: Event) {
  @wait(1)
  @told.push((@now, event))
  @finder.push(Moment.from_seconds(@now), event)
}

// If it's late, the next `lag` ticks of the story may overtake it.
pub fn Story.refuse(edit self, event: Event, lag: Int, edit rng: Rng) {
  @wait(1)
  @told.push((@now, event))
  at = Moment.from_seconds(@now)
  match rng.below(6) {
    0 => @finder.push_untimed(event)
    1 => @finder.push_malformed(at, event)
    2 => expect @finder.push(at + 48h, event) fails :future(_)
    else => {
      delay = @setup.limits.max_delay.seconds() + 1
      @delayed.push(Delayed { event, sent: @now, due: @now + delay + rng.below(lag + 1) })
      @wait(delay)
    }
  }
}

// One time in three, the message is refused.
pub fn Story.offer(edit self, event: Event, lag: Int, edit rng: Rng) {
  if rng.below(3) == 0 { @refuse(event, lag, edit rng) } else { @tell(event) }
}

// The runs that the story has given so far, had nothing been refused.
pub fn Story.accepted_runs(self) -> List<Run> {
  var twin = Story(@setup)
  for (tick, event) in @told {
    twin.wait(tick - 1 - twin.now)
    twin.tell(event)
  }

  twin.collected.runs + twin.finder.finish().runs
}

// Ends it by saying that every section is vacant, unless a train is left in it.
pub fn Story.finish(take self, occupied: Str) -> Reports {
  while not @delayed.is_empty() { @wait(1) }
  for section in copy @setup.sections {
    if section != occupied { @tell(:vacant(section)) }
  }

  @keep((copy @finder).finish())
  @collected
}

// A site's name is its sections.
pub fn expect_busy(reports: Reports, section: Str, from: Int, until: Int) {
  for window in reports.windows {
    expect not (window.site.contains(section) and overlaps(window, from, until))
  }
}

// Puts reminders on a simulated railway, and gives their labels to some of its trains.

import random { Rng }
import /quiettrack { Reports }
import /src/events { Event, Position, Relabeling, Step }
import ./draws { any_event, kinds_with_a_label, pick }
import ./railway { Call, Faults, Railway }
import ./replays { expect_safe_windows, replay }
import ./stories { Story, expect_busy, max_unseen, story_setup }

// The simulated trains are T1, T2 and so on.
const reminders: List<Text> = ["BLOK", "POSS"]

// It needn't have been put up, or move along a link.
fn any_reminder(edit rng: Rng, sections: [Text]) -> Event {
  position = Position { label: pick(edit rng, reminders), section: pick(edit rng, sections) }
  any_event(edit rng, kinds_with_a_label, position, sections, reminders)
}

// Sends a message about a reminder in place of each heartbeat, even one that's refused.
fn with_reminders(world: Railway, edit rng: Rng) -> Railway {
  var twin = copy world
  twin.setup.reminders = reminders
  twin.calls = world.calls.map(call => match call {
    :push(tick, :heartbeat) => Call.push(tick, any_reminder(edit rng, world.setup.sections))
    :refused(tick, :heartbeat) => :refused(tick, any_reminder(edit rng, world.setup.sections))
    else => call
  })

  twin
}

test "reminders give exactly the reports that heartbeats would" (seed: u64) {
  max_delay = each(0, 10)
  faults = Faults { loss_percent: 15, refusal_percent: 5, longest_delay: 20, max_delay }
  var world = Railway.run(seed, faults), rng = random.new(seed)
  for position in reverse 0..world.calls.size {
    :push(tick, :heartbeat) = world.calls[position] else continue
    if rng.below(60) > 0 { continue }
    world.calls.insert(position + 1, :refused(tick - max_delay - 1 - rng.below(9), :heartbeat))
  }

  expect replay(with_reminders(world, edit rng), 1) == replay(world, 1)
}

// The label that a train gets from its first relabeling becomes a reminder's.
fn disguise(label: Str) -> Text {
  if label.ends_with("x") and not label.ends_with("xx") { "BLOK" } else { label }
}

fn disguised(event: Event) -> Event {
  match event {
    :step(step) => :step(Step { ..step, label: disguise(step.label) })
    :leave(train) => :leave(Position { ..train, label: disguise(train.label) })
    :seen(train) => :seen(Position { ..train, label: disguise(train.label) })
    :relabel(train) => :relabel(Relabeling {
      ..train,
      label: disguise(train.label),
      new_label: disguise(train.new_label),
    })
    :enter(_) | :vacant(_) | :heartbeat => event
  }
}

// A perfect feed, with a reminder at each tick in some section that no train is in.
fn railway_in_disguise(seed: u64) -> Railway {
  var world = Railway.run(seed, Faults {}), rng = random.new(seed)
  world.setup.reminders = reminders
  world.calls = world.calls.map(call => {
    :push(tick, event) = call else return call
    if event != :heartbeat { return :push(tick, disguised(event)) }
    free = world.setup.sections.filter(section => {
      not world.stays.any(it => it.section == section and it.from <= tick <= it.until)
    })

    if free.is_empty() { call } else { :push(tick, any_reminder(edit rng, free)) }
  })

  world
}

fn expect_no_reminders(reports: Reports) {
  expect reports.runs.all(run => not reminders.has(run.labels[0]))
  for night in reports.best_slots.flat_map(slot => slot.spoiled) {
    expect night.trains.all(train => not reminders.has(train.label))
  }
}

test "a train that bears a reminder's label is one run, and no window overlaps it" (seed: u64) {
  world = railway_in_disguise(seed)
  expect_safe_windows(world)
  reports = replay(world, 1)
  expect_no_reminders(reports)
  expect reports.runs.map(run => (run.id, run.labels, run.ending))
    == replay(Railway.run(seed, Faults {}), 1).runs
      .map(run => (run.id, run.labels.map(label => disguise(label)), run.ending))
}

fn expect_safe_when_refused(seed: u64) {
  var world = railway_in_disguise(seed), rng = random.new(~seed)

  // It can't be followed after that, so it has to be gone within `max_stand`.
  world.setup.limits.max_stand = 1h
  world.calls = world.calls.map(call => {
    :push(tick, :step(step)) = call else return call
    is_real = world.stays.any(it => it.section == step.to and it.from == tick)
    if step.label != "BLOK" or not is_real or rng.below(3) > 0 { return call }
    :refused(tick - 1, :step(step))
  })

  expect_safe_windows(world)
  expect_no_reminders(replay(world, 1))
}

test "no window overlaps a train that bears a reminder's label when its steps are refused" {
  set_time_limit(120s)
  for seed in 0..400 { expect_safe_when_refused(u64(seed)) }
}

// While a train stands in `occupied`, a section is shown to be free, or a reminder comes and goes.
fn Story.distract(edit self, occupied: Str, lag: Int, edit rng: Rng) {
  (section, from) = (pick(edit rng, @setup.sections), pick(edit rng, @setup.sections))
  reminder = Position { label: "BLOK", section }
  match rng.below(5) {
    0 | 1 if section == occupied => {}
    0 => @offer(:vacant(section), lag, edit rng)
    1 => {
      @offer(:enter(Position { label: "U", section }), lag, edit rng)
      @tell(:leave(Position { label: "U", section }))
    }
    else => {
      if from == section {
        @offer(:relabel(Relabeling { label: "POSS", section, new_label: "BLOK" }), lag, edit rng)
      } else if rng.below(2) == 0 {
        @offer(:enter(reminder), lag, edit rng)
      } else {
        @offer(:enter(Position { ..reminder, section: from }), lag, edit rng)
        @offer(:step(Step { label: "BLOK", from, to: section }), lag, edit rng)
      }

      @tell(:leave(reminder))
    }
  }
}

// A train is given a reminder's label and wanders off, standing for a long time in each section.
// Any of its messages may be refused, and any step missed unless that brings it back.
fn expect_bearer_is_kept(seed: u64, lag: Int) {
  var rng = random.new(seed), story = Story(story_setup(edit rng))
  var section = pick(edit rng, story.setup.sections), stays = List<(Text, Int, Int)>()
  story.tell(:enter(Position { label: "T", section }))
  var since = story.now
  story.offer(:relabel(Relabeling { label: "T", section, new_label: "BLOK" }), lag, edit rng)
  for _ in 0..4 {
    for _ in 0..rng.below(4) { story.distract(section, lag, edit rng) }
    story.wait(max_unseen + 10)
    link = rng.choice(story.setup.links.filter(link => link.from == section)) else break
    if stays.any(stay => stay.0 == link.to) or rng.below(2) == 0 {
      story.offer(:step(Step { label: "BLOK", from: section, to: link.to }), lag, edit rng)
    }

    stays.push((section, since, story.now))
    (section, since) = (link.to, story.now)
  }

  stays.push((section, since, story.now))
  reports = story.finish(section)
  for (name, from, until) in stays { expect_busy(reports, name, from, until) }
}

test "no window overlaps a bearer, whatever steps it misses and whatever reminders come and go" {
  set_time_limit(120s)
  lag = each(0, 20)
  for seed in 0..1000 { expect_bearer_is_kept(u64(seed), lag) }
}

test "a reminder's refused relabeling as a train costs what a refused sighting of it does" {
  set_time_limit(120s)
  for seed in 0..100 {
    world = railway_in_disguise(u64(seed))
    var rng = random.new(u64(seed)), relabeled = copy world, seen = copy world
    for position in reverse 0..world.calls.size {
      :push(tick, _) = world.calls[position] else continue
      if rng.below(150) > 0 { continue }
      (section, label) = (pick(edit rng, world.setup.sections), "T{rng.below(9)}")
      change = Relabeling { label: "BLOK", section, new_label: label }
      relabeled.calls.insert(position + 1, :refused(tick - 1, :relabel(change)))
      seen.calls.insert(position + 1, :refused(tick - 1, :seen(Position { label, section })))
    }

    expect replay(relabeled, 1) == replay(seen, 1)
  }
}

// Adds one train to a simulated railway, by a message that's accepted in one record and refused in
// its twin. The train is never heard of again, so only that message can keep windows off it.

import random
import /src/events { Position }
import /src/track { Track }
import ./draws { any_event, kinds_with_a_label, pick }
import ./railway { Call, Faults, Railway, last_tick }
import ./replays { overlaps, replay }

// Makes the call just before the first message of this tick or a later one.
fn with_call(world: Railway, tick: Int, call: Call) -> Railway {
  position = world.calls.find_where(it => it is :push(at, _) and at >= tick)
    else panic("the last tick has a heartbeat")
  var twin = copy world
  twin.calls.insert(position, call)
  twin
}

// The refused message overtakes those of the last `lead` ticks.
fn expect_twins_agree(world: Railway, tick: Int, section: Str, lead: Int) {
  accepted = with_call(world, tick, :push(tick, :enter(Position { label: "Z", section })))
  refused = with_call(world, tick - lead, :refused(tick, :enter(Position { label: "", section })))
  run = replay(accepted, 1).runs.first_where(it => it.labels == ["Z"]) else panic("it has a run")

  map = Track(world.setup.sections, world.setup.links)
  start = map.find(section) else panic("it's on the map")
  for window in replay(refused, 1).windows {
    is_downstream = map.names.any(name => {
      window.site.contains(name) and map.find(name) is some(end) and map.upstream(end).has(start)
    })

    expect not (is_downstream and overlaps(window, tick, run.visits[0].until.seconds()))
    expect not overlaps(window, tick, tick)  // It's an outage at every site.
  }
}

test "a refused message's train keeps sites busy for as long as an accepted one's" {
  set_time_limit(120s)
  for seed in 0..200 {
    var world = Railway.run(u64(seed), Faults { loss_percent: 30 }), rng = random.new(u64(seed))

    // With no news of empty sections, more trains are lost by standing too long.
    if seed % 2 == 0 {
      world.calls.retain(call => not (call is :push(at, :vacant(_)) and at < last_tick))
    }

    // It comes in just behind a real train, which may not have been reported leaving.
    stay = rng.choice(world.stays) else continue
    tick = stay.until + 1
    is_free = not world.stays.any(it => it.section == stay.section and it.from <= tick <= it.until)
    if not is_free or tick >= last_tick { continue }
    for lead in [0, world.setup.limits.max_unseen.seconds()] {
      expect_twins_agree(world, tick, stay.section, lead)
    }
  }
}

test "however early a refused message is, its train counts as if it were dated at the start" {
  set_time_limit(120s)
  for seed in 0..100 {
    world = Railway.run(u64(seed), Faults { loss_percent: 30, max_delay: seed % 2 })
    var rng = random.new(u64(seed))
    sections = world.setup.sections
    train = Position { label: "Z", section: pick(edit rng, sections) }
    event = any_event(edit rng, kinds_with_a_label, train, sections, ["Y"])
    (arrival, early) = (12 + rng.below(20), -1 - rng.below([3, 100, 1_000_000_000][seed % 3]))
    expect replay(with_call(world, arrival, :refused(early, event)), 1)
      == replay(with_call(world, arrival, :refused(0, event)), 1)
  }
}

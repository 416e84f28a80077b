// Checks verdicts and best slots on a simulated railway, by trying every slot of every night. All
// times are whole ticks, so those are the only offsets that matter.

import /quiettrack { Finder, Reports }
import /src/nights { Night }
import /src/sites { Site, Window }
import /src/slots { BestSlot }
import ./railway { Faults, Railway, Stay, last_tick }
import ./replays { any_faults, is_in_site, replay }

data Slot { from: Int, until: Int }

fn slot_at(night: Night, offset: Int, job: Duration) -> Slot {
  from = night.start.seconds() + offset
  Slot { from, until: from + job.seconds() }
}

fn slots_of(night: Night, job: Duration) -> List<Slot> {
  count = (night.end - night.start - job).seconds() + 1
  List.filled_by(count, offset => slot_at(night, offset, job))
}

fn is_clear(slot: Slot, night: Night, windows: [Window]) -> Bool {
  slot.until <= night.end.seconds()
    and windows.any(it => it.from.seconds() <= slot.from and slot.until <= it.until.seconds())
}

fn is_during(stay: Stay, slot: Slot) -> Bool { stay.from < slot.until and slot.from < stay.until }

fn longest_of(night: Night, windows: [Window]) -> Window? {
  try windows
    .map(it => Window { ..it, from: max(it.from, night.start), until: min(it.until, night.end) })
    .filter(it => it.from < it.until)
    .min_by(it => (it.from - it.until, it.from))
}

// The best slot's offset, spare time and clear nights.
fn best_of(nights: [Night], job: Duration, windows: [Window]) -> (Int, Int, List<Night>)? {
  var offset = 0, clear = List<Night>()
  for other in 0..40 {
    found = nights.filter(night => is_clear(slot_at(night, other, job), night, windows))
    if found.size > clear.size { (offset, clear) = (other, found) }
  }

  if clear.is_empty() { return none }
  var spare = 0
  while clear.all(it => is_clear(slot_at(it, offset, job + (spare + 1) * 1s), it, windows)) {
    spare += 1
  }

  (offset, spare, clear)
}

// The library assumes that a train's messages with one time come in the order that they happened.
fn has_true_ties(world: Railway) -> Bool { world.misordered.is_empty() }

// With a perfect feed, all that's true is sure too.
fn expect_true_site(world: Railway, reports: Reports, site: Site, is_perfect: Bool) {
  nights = world.setup.nights.filter(it => site.job > 0s and it.start.seconds() < last_tick)
  windows = reports.windows.filter(it => it.site == site.name)
  stays = world.stays.filter(stay => is_in_site(stay, site.name))
  can_be_sure = has_true_ties(world)
  verdicts = reports.verdicts.filter(it => it.site == site.name)
  expect verdicts.map(it => it.night) == nights
  for verdict in verdicts {
    slots = slots_of(verdict.night, site.job)
    expect (verdict.outcome == :fits) == slots.any(slot => is_clear(slot, verdict.night, windows))
    expect verdict.longest == longest_of(verdict.night, windows)
    is_blocked = slots.all(slot => stays.any(stay => is_during(stay, slot)))
    if is_perfect or (can_be_sure and not is_blocked) {
      expect (verdict.outcome == :blocked) == is_blocked
    }
  }

  best = reports.best_slots.first_where(it => it.site == site.name)
  expect best.map(it => (it.offset.seconds(), it.spare.seconds(), it.clear))
    == best_of(nights, site.job, windows)
  if best is some(slot) {
    listed = slot.clear + slot.spoiled.map(it => it.night) + slot.unknown
    expect listed.sorted_by(night => night.start) == nights
    if can_be_sure { expect_true_trains(slot, site.job, stays, is_perfect) }
  }
}

fn expect_true_trains(best: BestSlot, job: Duration, stays: [Stay], is_perfect: Bool) {
  for spoiled in best.spoiled {
    slot = slot_at(spoiled.night, best.offset.seconds(), job)
    there = stays.filter(stay => is_during(stay, slot))
    expect slot.until <= spoiled.night.end.seconds() and not spoiled.trains.is_empty()
    for train in spoiled.trains {
      // Each relabeling adds a letter.
      expect there.any(stay => {
        train.label.starts_with(stay.first_label) and stay.last_label.starts_with(train.label)
      })
    }

    if is_perfect {
      expect spoiled.trains.map(it => it.run) == Set.of(there.map(it => it.train)).keys().sorted()
    }
  }

  if not is_perfect { return }
  for night in best.unknown {
    slot = slot_at(night, best.offset.seconds(), job)
    expect slot.until > min(night.end.seconds(), last_tick)
  }
}

fn expect_true_nights(seed: u64, faults: Faults) {
  world = Railway.run(seed, faults)
  reports = replay(world, 1)
  for site in world.setup.sites { expect_true_site(world, reports, site, faults == Faults {}) }
}

test "with a perfect feed, verdicts and best slots are exactly the true ones" (seed: u64) {
  expect_true_nights(seed, Faults {})
}

test "a clear slot is in a window and a spoiled one had a train, whatever is lost" (seed: u64) {
  expect_true_nights(seed, any_faults())
}

// With no refusals, a window that's open or held back once progress has passed its start is given
// in the end.
test "a verdict comes with the first collection that has all of the night's windows" (seed: u64) {
  world = Railway.run(seed, Faults { loss_percent: each(0, 15), max_delay: each(0, 3) })
  var finder = Finder(world.setup), batches = List<Reports>(), progress = List<List<Moment>>()
  for call in world.calls {
    match call {
      :push(tick, event) => finder.push(Moment.from_seconds(tick), event)
      :refused(_, _) => panic("nothing is refused")
      :interrupt => finder.interrupt()
      :collect => {
        batches.push(finder.collect())
        progress.push(finder.progress().map(site => site.final_until))
      }
    }
  }

  batches.push(finder.finish())
  for position, site in world.setup.sites {
    for night in world.setup.nights {
      if site.job == 0s or night.start.seconds() >= last_tick { continue }
      reached = progress.find_where(times => times[position] >= night.end) else progress.size
      last_window = batches.find_last_where(batch => {
        batch.windows.any(it => {
          it.site == site.name and it.from < night.end and night.start < it.until
        })
      })

      expect batches.find_where(batch => {
        batch.verdicts.any(it => it.site == site.name and it.night == night)
      }) == max(reached, last_window else 0)
    }
  }
}

// Each tick is a night that the job fills, so its verdict shows whether any train is sure then.
fn expect_true_ticks(seed: Int, faults: Faults) {
  var world = Railway.run(u64(seed), faults)
  if not has_true_ties(world) { return }
  world.setup.nights = List.filled_by(last_tick, tick => {
    Night { start: Moment.from_seconds(tick), end: Moment.from_seconds(tick + 1) }
  })

  for edit site in world.setup.sites { site.job = 1s }
  for verdict in replay(world, 1).verdicts {
    if verdict.outcome != :blocked { continue }
    slot = slot_at(verdict.night, 0, 1s)
    expect world.stays.any(stay => is_in_site(stay, verdict.site) and is_during(stay, slot))
  }
}

test "a train really was there at every tick that's called blocked" {
  set_time_limit(120s)
  for seed in 0..1400 {
    loss_percent = [3, 15, 50][seed % 3]
    expect_true_ticks(seed, Faults { loss_percent })
  }
}

test "a blocked tick had a train, though only a refused message shows that one left and came back" {
  set_time_limit(120s)
  max_delay = each(0, 3)
  for seed in 0..400 {
    faults = Faults { loss_percent: [3, 15][seed % 2], hidden_refusal_percent: 80, max_delay }
    expect_true_ticks(seed, faults)
  }
}

// Compares the library's reports with what really happened on a simulated railway.

import /src/runs { Run, Visit }
import ./railway { Faults, Railway, Stay, last_tick, shared_label }
import ./replays { any_faults, expect_safe_windows, is_in_site, replay }

test "no window overlaps a real train or an outage, whatever the feed loses or spoils" (seed: u64) {
  expect_safe_windows(Railway.run(seed, any_faults()))
}

test "collecting often changes no report, unless a message is refused as late" (seed: u64) {
  (refusal_percent, max_delay) = each((0, 0), (5, 0), (20, 3))
  var world = Railway.run(seed, Faults { loss_percent: 15, refusal_percent, max_delay })
  (often, once) = (replay(world, 1), replay(world, 1_000_000))
  expect often.runs == once.runs
  for cut in once.windows {
    expect often.windows.any(
      it => it.site == cut.site and it.from <= cut.from and cut.until <= it.until
    )
  }

  // The refused messages that have their labels are the late ones. Those within `max_delay` stay.
  world.calls.retain(call => not (call is :refused(_, event) and not event.lacks_label()))
  expect replay(world, 1) == replay(world, 1_000_000)
}

// The times between a site's stays.
fn true_gaps(world: Railway, site: Str) -> List<(Int, Int)> {
  var gaps = List<(Int, Int)>(), free_since = 0
  for stay in world.stays.filter(stay => is_in_site(stay, site)).sorted_by(stay => stay.from) {
    if stay.from > free_since { gaps.push((free_since, stay.from)) }
    free_since = max(free_since, stay.until)
  }

  if free_since < last_tick { gaps.push((free_since, last_tick)) }
  gaps
}

test "with a perfect feed, the windows are exactly the true gaps" (seed: u64) {
  world = Railway.run(seed, Faults {})
  windows = replay(world, 1).windows
  for site in world.setup.sites {
    found = windows.filter(window => window.site == site.name)
    expect found.map(it => (it.from.seconds(), it.until.seconds())) == true_gaps(world, site.name)
  }
}

test "with a perfect feed, each window names the trains that opened and closed it" (seed: u64) {
  world = Railway.run(seed, Faults {})
  for window in replay(world, 1).windows {
    stays = world.stays.filter(stay => is_in_site(stay, window.site))
    (from, until) = (window.from.seconds(), window.until.seconds())
    if window.opened_by is :train(train) {
      expect stays.any(it => (it.train, it.last_label, it.until) == (train.run, train.label, from))
    } else {
      expect window.opened_by == :start_of_record and from == 0
    }

    if window.closed_by is :train(train) and train.evidence == :reported {
      expect stays.any(it => (it.train, it.first_label, it.from) == (train.run, train.label, until))
    } else {
      expect until == last_tick
    }
  }
}

test "with a perfect feed, each train is one run with its true visits" (seed: u64) {
  world = Railway.run(seed, Faults {})
  runs = replay(world, 1).runs
  expect runs.map(run => run.id).sorted() == Set.of(world.stays.map(it => it.train)).keys().sorted()
  for run in runs {
    stays = world.stays.filter(stay => stay.train == run.id)
    expect run.visits.map(visit => (visit.section, visit.from.seconds(), visit.until.seconds()))
      == stays.map(stay => (stay.section, stay.from, stay.until))
    expect run.labels.first() == stays[0].first_label
    expect run.labels.last() == stays[stays.size - 1].last_label
  }
}

const letters = ascii_set("Tx")

// A train's own labels are its number, with letters on each side.
fn train_of(run: Run) -> Int? { run.labels[0].trim_chars(letters).to_int() }

fn is_within(stay: Stay, visit: Visit) -> Bool {
  stay.section == visit.section
    and visit.from.seconds() <= stay.from
    and stay.until <= visit.until.seconds()
}

fn expect_true_visits(world: Railway, run: Run) {
  for i, visit in run.visits {
    (from, until) = (visit.from.seconds(), visit.until.seconds())
    stays = world.stays.filter(it => it.train == train_of(run) and it.section == visit.section)
    match visit.evidence {
      :reported => expect stays.any(stay => (stay.from, stay.until) == (from, until))
      // A found train's first visit dates from when it was found, and it may have left by then.
      :inferred if i == 0 and run.origin == :found => expect stays.any(stay => stay.from <= until)
      :inferred => expect stays.any(stay => stay.from <= until and from <= stay.until)
      :possible => {}
    }
  }
}

fn expect_true_runs(world: Railway) {
  runs = replay(world, 1).runs
  expect runs.map(run => run.id).sorted() == List.filled_by(runs.size, i => i + 1)
  for run in runs {
    train = train_of(run) else continue  // It has the shared label.
    if not world.misordered.has(train) { expect_true_visits(world, run) }
  }

  for train, stays in world.stays.group_by(stay => stay.train) {
    if world.untraceable.has(train) or stays[0].first_label == shared_label { continue }
    if world.misordered.has(train) { continue }
    own = runs.filter(run => train_of(run) == train)
    expect own.size == 1
    expect own[0].origin == :entered and own[0].ending != :lost
    expect own[0].labels.last() == stays[stays.size - 1].last_label
    for stay in stays { expect own[0].visits.any(visit => is_within(stay, visit)) }
  }
}

test "whatever the feed loses, visits are true and a traceable train is one run" (seed: u64) {
  expect_true_runs(Railway.run(seed, any_faults()))
}

// Generated seeds are too few to meet the rarer cases, such as two trains' labels getting mixed up.
test "windows and runs are true on several hundred more railways" {
  set_time_limit(120s)
  max_delay = each(0, 4)
  for seed in 1000..1400 {
    faults = Faults {
      loss_percent: [3, 15][seed % 2],
      refusal_percent: seed % 3,
      longest_delay: 20,
      max_delay,
    }

    world = Railway.run(u64(seed), faults)
    expect_safe_windows(world)
    expect_true_runs(world)
  }
}

test "no window overlaps a real train when a refused message is the only news of where it was" {
  set_time_limit(120s)
  max_delay = each(0, 3)
  for seed in 0..400 {
    faults = Faults { loss_percent: [3, 15][seed % 2], hidden_refusal_percent: 80, max_delay }
    expect_safe_windows(Railway.run(u64(seed), faults))
  }
}

test "no window that's yet to be collected overlaps a hidden train whose report is late" {
  set_time_limit(120s)
  max_delay = each(0, 8)
  for seed in 0..400 {
    faults = Faults {
      loss_percent: 30,
      delays_overdue: true,
      longest_delay: [5, 20][seed % 2],
      max_delay,
    }

    expect_safe_windows(Railway.run(u64(seed), faults))
  }
}

// Reporting nothing would pass the tests that no window overlaps a train.
test "most of the quiet time is still found when a few messages are lost" {
  var found = 0, quiet = 0
  for seed in 0..40 {
    world = Railway.run(u64(seed), Faults { loss_percent: 3 })
    found += replay(world, 50).windows.sum(window => (window.until - window.from).seconds())
    quiet += world.setup.sites.sum(site => true_gaps(world, site.name).sum(gap => gap.1 - gap.0))
  }

  expect found > quiet / 2
}

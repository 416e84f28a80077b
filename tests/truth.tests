// Compares the library's reports with what really happened on a simulated railway.

import /quiettrack { Finder, Reports }
import /src/causes { Cause }
import /src/sites { Site, Window }
import ./railway { Faults, Railway, Stay, last_tick }

fn replay(world: Railway, collect_every: Int) -> Reports {
  var finder = Finder(world.setup), batches = List<Reports>()
  for i, call in world.calls {
    match call {
      :push(tick, event) => finder.push(Moment.from_seconds(tick), event)
      :refused(tick, event) => expect finder.push(Moment.from_seconds(tick), event) fails _
      :interrupt => finder.interrupt()
      :collect => if i % collect_every == 0 { batches.push(finder.collect()) }
    }
  }

  batches.push(finder.finish())
  windows = batches.flat_map(batch => batch.windows).sorted_by(window => window.site[..])
  Reports { runs: batches.flat_map(batch => batch.runs), windows }
}

fn overlaps(window: Window, from: Int, until: Int) -> Bool {
  from < window.until.seconds() and until > window.from.seconds()
}

// A site's name is its sections.
fn is_in_site(stay: Stay, site: Str) -> Bool { site.contains(stay.section) }

fn expect_safe_windows(world: Railway) {
  for window in replay(world, 1).windows {
    for stay in world.stays {
      expect not (is_in_site(stay, window.site) and overlaps(window, stay.from, stay.until))
    }

    for (from, until) in world.outages { expect not overlaps(window, from, until) }
  }
}

fn any_faults() -> Faults {
  Faults { loss_percent: each(0, 3, 15, 50), refusal_percent: each(0, 5), longest_delay: 20 }
}

test "no window overlaps a real train or an outage, whatever the feed loses or spoils" (seed: u64) {
  expect_safe_windows(Railway.run(seed, any_faults()))
}

test "how often reports are collected doesn't change them" (seed: u64) {
  world = Railway.run(seed, Faults { loss_percent: 15, refusal_percent: each(0, 5) })
  expect replay(world, 1) == replay(world, 1_000_000)
}

// The times between a site's stays.
fn true_gaps(world: Railway, site: Str) -> List<(Int, Int)> {
  var gaps = List<(Int, Int)>(), free_since = 0
  for stay in world.stays.filter(stay => is_in_site(stay, site)).sorted_by(stay => stay.from) {
    if stay.from > free_since { gaps.push((free_since, stay.from)) }
    free_since = max(free_since, stay.until)
  }

  if free_since < last_tick { gaps.push((free_since, last_tick)) }
  gaps
}

test "with a perfect feed, the windows are exactly the true gaps" (seed: u64) {
  world = Railway.run(seed, Faults {})
  windows = replay(world, 1).windows
  for site in world.setup.sites {
    found = windows.filter(window => window.site == site.name)
    expect found.map(it => (it.from.seconds(), it.until.seconds())) == true_gaps(world, site.name)
  }
}

test "with a perfect feed, each window names the trains that opened and closed it" (seed: u64) {
  world = Railway.run(seed, Faults {})
  for window in replay(world, 1).windows {
    stays = world.stays.filter(stay => is_in_site(stay, window.site))
    (from, until) = (window.from.seconds(), window.until.seconds())
    if window.opened_by is :train(train) {
      expect stays.any(it => (it.train, it.last_label, it.until) == (train.run, train.label, from))
    } else {
      expect window.opened_by == :start_of_record and from == 0
    }

    if window.closed_by is :train(train) and train.evidence == :reported {
      expect stays.any(it => (it.train, it.first_label, it.from) == (train.run, train.label, until))
    } else {
      expect until == last_tick
    }
  }
}

test "with a perfect feed, each train is one run with its true visits" (seed: u64) {
  world = Railway.run(seed, Faults {})
  runs = replay(world, 1).runs
  expect runs.map(run => run.id).sorted() == Set.of(world.stays.map(it => it.train)).keys().sorted()
  for run in runs {
    stays = world.stays.filter(stay => stay.train == run.id)
    expect run.visits.map(visit => (visit.section, visit.from.seconds(), visit.until.seconds()))
      == stays.map(stay => (stay.section, stay.from, stay.until))
    expect run.labels.first() == stays[0].first_label
    expect run.labels.last() == stays[stays.size - 1].last_label
  }
}

// Reporting nothing would pass the first test.
test "most of the quiet time is still found when a few messages are lost" {
  var found = 0, quiet = 0
  for seed in 0..40 {
    world = Railway.run(u64(seed), Faults { loss_percent: 3 })
    found += replay(world, 50).windows.sum(window => (window.until - window.from).seconds())
    quiet += world.setup.sites.sum(site => true_gaps(world, site.name).sum(gap => gap.1 - gap.0))
  }

  expect found > quiet / 2
}

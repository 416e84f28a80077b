// Plays a simulated railway's feed to the library, for the tests that compare its reports with what
// really happened there.

import /quiettrack { Finder, Reports }
import /src/sites { Window }
import ./railway { Faults, Railway, Stay }

pub fn replay(world: Railway, collect_every: Int) -> Reports {
  var finder = Finder(world.setup), batches = List<Reports>()
  for i, call in world.calls {
    match call {
      :push(tick, event) => finder.push(Moment.from_seconds(tick), event)
      :refused(tick, event) => expect finder.push(Moment.from_seconds(tick), event) fails _
      :interrupt => finder.interrupt()
      :collect => if i % collect_every == 0 { batches.push(finder.collect()) }
    }
  }

  batches.push(finder.finish())
  windows = batches.flat_map(batch => batch.windows).sorted_by(window => window.site[..])
  Reports {
    runs: batches.flat_map(batch => batch.runs),
    windows,
    verdicts: batches.flat_map(batch => batch.verdicts).sorted_by(verdict => verdict.site[..]),
    best_slots: batches.flat_map(batch => batch.best_slots),
  }
}

pub fn overlaps(window: Window, from: Int, until: Int) -> Bool {
  from < window.until.seconds() and until > window.from.seconds()
}

// A site's name is its sections.
pub fn is_in_site(stay: Stay, site: Str) -> Bool { site.contains(stay.section) }

pub fn expect_safe_windows(world: Railway) {
  for window in replay(world, 1).windows {
    for stay in world.stays {
      expect not (is_in_site(stay, window.site) and overlaps(window, stay.from, stay.until))
    }

    for (from, until) in world.outages { expect not overlaps(window, from, until) }
  }
}

pub fn any_faults() -> Faults {
  (refusal_percent, max_delay) = each((0, 0), (5, 0), (5, 10))
  Faults { loss_percent: each(0, 3, 15, 50), refusal_percent, longest_delay: 20, max_delay }
}

// Pushes messages that no real railway would send. Whatever they say, the reports have to agree
// with them and with each other.

import random { Rng }
import /quiettrack { Finder, Reports, Setup }
import /src/events { Event, Position }
import /src/feed { Limits }
import /src/maps { links_of, sections_of }
import /src/sites { Site }
import ./draws { Kind, any_event, pick }

const limits = Limits { max_silence: 5s, max_unseen: 3s, max_stand: 20s }

const labels: List<Text> = ["1", "2", "3"]
const sections: List<Text> = ["A", "B", "C", "D", "E"]

const kinds: List<Kind> = [
  :step,
  :step,
  :step,
  :enter,
  :leave,
  :leave,
  :leave,
  :seen,
  :relabel,
  :vacant,
  :vacant,
  :vacant,
  :vacant,
  :heartbeat,
  :heartbeat,
  :heartbeat,
]

fn any_nonsense(edit rng: Rng) -> Event {
  label = pick(edit rng, labels)
  section = if rng.below(50) == 0 { "?" } else { pick(edit rng, sections) }
  any_event(edit rng, kinds, Position { label, section }, sections, labels)
}

data Outcome { batches: List<Reports>, outages: List<(Moment, Moment)> }

fn push_nonsense(setup: Setup, edit rng: Rng) -> Outcome {
  var finder = Finder(setup), outcome = Outcome { batches: [], outages: [] }
  var now = setup.start, is_down = false, times: List<Moment> = [setup.start]
  for _ in 0..150 {
    at = now + if rng.below(20) == 0 { (rng.below(16) - 6) * 1s } else { rng.below(4) * 1s }
    finder.push(at, any_nonsense(edit rng)) catch _ {
      is_down = true
      continue
    }

    times.push(at)
    if at < now { continue }  // It doesn't end an outage.
    if is_down { outcome.outages.push((now, at)) }
    (now, is_down) = (at, false)
    outcome.batches.push(finder.collect())
  }

  times.sort()
  for i in 1..times.size {
    if times[i] - times[i - 1] > limits.max_silence {
      outcome.outages.push((times[i - 1], times[i]))
    }
  }

  outcome.batches.push(finder.finish())
  outcome
}

test "windows never overlap a visit, an outage or each other" (seed: u64, start: Moment) {
  layout = each("ABCDE", "ABDE ACD", "ABCDEDCBA", "ABCA DD E")
  sites = "A C E BD".words().map(name => Site { name, sections: sections_of(name) })
  var setup = Setup { sections: sections_of(layout), links: links_of(layout), sites, limits, start }
  setup.limits.max_delay = each(0s, 4s)
  var rng = random.new(seed)
  Outcome { batches, outages } = push_nonsense(setup, edit rng)

  runs = batches.flat_map(batch => batch.runs)
  expect runs.map(run => run.id).sorted() == List.filled_by(runs.size, i => i + 1)

  visits = runs.flat_map(run => run.visits)
  for site in sites {
    busy =
      outages + visits.filter(it => site.sections.has(it.section)).map(it => (it.from, it.until))
    var reported_until = start
    for window in batches.flat_map(batch => batch.windows).filter(it => it.site == site.name) {
      expect reported_until <= window.from < window.until
      expect busy.all(((from, until)) => until <= window.from or window.until <= from)
      reported_until = window.until
    }
  }
}

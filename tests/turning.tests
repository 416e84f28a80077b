// A train goes for a walk with every step missed, and all the rest of the map is said to be vacant
// while it waits beyond its routes. However it's next reported, no window may overlap the walk.

import random { Rng }
import /quiettrack { Finder, Setup }
import /src/events { Event, Position, Step }
import /src/track { Link, Track }
import ./railway { random_setup }
import ./truth { overlaps }

fn random_walk(setup: Setup, edit rng: Rng) -> List<Text> {
  var walk: List<Text> = [setup.sections[rng.below(setup.sections.size)]]
  for _ in 0..3 + rng.below(5) {
    link = rng.choice(setup.links.filter(link => link.from == walk.last())) else break
    walk.push(link.to)
  }

  walk
}

// Whether the section is on a route between two others.
fn is_between(map: Track, name: Str, from: Str, to: Str) -> Bool {
  [section, start, end] =
    [name, from, to].filter_map(it => map.find(it)) else panic("they're on the map")
  map.on_any_route(start, end).has(section)
}

// The walk lasts from second 1 to second 3, and at second 2 the train is waiting.
fn expect_walk_is_busy(setup: Setup, walk: [Text], waiting_at: Int, report: Event) {
  var finder = Finder(setup)
  finder.push(Moment.from_seconds(1), :enter(Position { label: "T", section: walk[0] }))
  for section in setup.sections {
    if section != walk[waiting_at] { finder.push(Moment.from_seconds(2), :vacant(section)) }
  }

  end = Moment.from_seconds(3)
  finder.push(end, report)
  for section in setup.sections {
    if section != walk.last() { finder.push(end, :vacant(section)) }
  }

  passed = walk[..walk.size - 1]
  for window in finder.finish().windows {
    expect not (passed.any(section => window.site.contains(section)) and overlaps(window, 1, 3))
  }
}

test "no window overlaps a train that had nowhere on its routes to wait, however it's reported" {
  set_time_limit(120s)
  for seed in 0..3000 {
    var rng = random.new(u64(seed))
    setup = random_setup(edit rng)
    map = Track(setup.sections, setup.links)
    walk = random_walk(setup, edit rng)
    (start, end) = (walk[0], walk[walk.size - 1])
    for waiting_at, siding in walk {
      if not is_between(map, siding, start, end) {
        expect_walk_is_busy(setup, walk, waiting_at, :seen(Position { label: "T", section: end }))
      }

      for i, from in walk[..walk.size - 1] {
        // A step along a link is taken at its word, so that has to be the last one.
        if i < walk.size - 2 and setup.links.has(Link { from, to: end }) { continue }
        if is_between(map, siding, start, from) or is_between(map, siding, from, end) { continue }
        expect_walk_is_busy(setup, walk, waiting_at, :step(Step { label: "T", from, to: end }))
      }
    }
  }
}

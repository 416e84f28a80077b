// A train goes for a walk with every step missed, and the feed shows that it may have turned back.
// However it's next reported, no window may overlap the walk.

import random { Rng }
import /quiettrack { Finder, Reports, Setup }
import /src/events { Event, Position, Step }
import /src/track { Link, Track }
import ./draws { pick }
import ./railway { random_setup }
import ./replays { overlaps }
import ./stories { Story, expect_busy, story_setup }

fn random_walk(setup: Setup, edit rng: Rng) -> List<Text> {
  var walk: List<Text> = [pick(edit rng, setup.sections)]
  for _ in 0..3 + rng.below(5) {
    link = rng.choice(setup.links.filter(link => link.from == walk.last())) else break
    walk.push(link.to)
  }

  walk
}

// Whether the section is on a route between two others.
fn is_between(map: Track, name: Str, from: Str, to: Str) -> Bool {
  [section, start, end] =
    [name, from, to].filter_map(it => map.find(it)) else panic("they're on the map")
  map.on_any_route(start, end).has(section)
}

// The walk lasts from second 1 to second 3. At second 2 the train is waiting, and all the rest of
// the map is said to be vacant.
fn expect_walk_is_busy(setup: Setup, walk: [Text], waiting_at: Int, report: Event) {
  var finder = Finder(setup)
  finder.push(Moment.from_seconds(1), :enter(Position { label: "T", section: walk[0] }))
  for section in setup.sections {
    if section != walk[waiting_at] { finder.push(Moment.from_seconds(2), :vacant(section)) }
  }

  end = Moment.from_seconds(3)
  finder.push(end, report)
  for section in setup.sections {
    if section != walk.last() { finder.push(end, :vacant(section)) }
  }

  passed = walk[..walk.size - 1]
  for window in finder.finish().windows {
    expect not (passed.any(section => window.site.contains(section)) and overlaps(window, 1, 3))
  }
}

test "no window overlaps a train that had nowhere on its routes to wait, however it's reported" {
  set_time_limit(120s)
  for seed in 0..3000 {
    var rng = random.new(u64(seed))
    setup = random_setup(edit rng)
    map = Track(setup.sections, setup.links)
    walk = random_walk(setup, edit rng)
    (start, end) = (walk[0], walk[walk.size - 1])
    for waiting_at, siding in walk {
      if not is_between(map, siding, start, end) {
        expect_walk_is_busy(setup, walk, waiting_at, :seen(Position { label: "T", section: end }))
      }

      for i, from in walk[..walk.size - 1] {
        // A step along a link is taken at its word, so that has to be the last one.
        if i < walk.size - 2 and setup.links.has(Link { from, to: end }) { continue }
        if is_between(map, siding, start, from) or is_between(map, siding, from, end) { continue }
        expect_walk_is_busy(setup, walk, waiting_at, :step(Step { label: "T", from, to: end }))
      }
    }
  }
}

// The same, but any of the news that the train has nowhere to wait may be refused, and may come
// after its next report or after it has left.
fn expect_refused_news_counts(seed: u64) {
  var rng = random.new(seed), story = Story(story_setup(edit rng))
  map = Track(story.setup.sections, story.setup.links)
  walk = random_walk(story.setup, edit rng)
  (start, end) = (walk[0], walk[walk.size - 1])
  (siding, from) = (pick(edit rng, walk), pick(edit rng, walk))
  via = if from == end or story.setup.links.has(Link { from, to: end }) { end } else { from }
  if is_between(map, siding, start, via) or is_between(map, siding, via, end) { return }

  story.tell(:enter(Position { label: "T", section: start }))
  story.wait(5)
  others = story.setup.sections.filter(section => section != start and section != siding)
  for section in [start] + others {
    if rng.below(3) > 0 {
      story.offer(:vacant(section), 20, edit rng)
    } else {
      story.offer(:leave(Position { label: "U", section }), 20, edit rng)
    }
  }

  story.tell(
    if via == end {
      :seen(Position { label: "T", section: end })
    } else {
      :step(Step { label: "T", from, to: end })
    }
  )

  until = story.now
  story.tell(:leave(Position { label: "T", section: end }))
  reports = story.finish("")
  for section in walk { expect_busy(reports, section, 1, until) }
}

test "no window overlaps a train that had nowhere to wait, however the news of that is refused" {
  set_time_limit(120s)
  for seed in 0..5000 { expect_refused_news_counts(u64(seed)) }
}

// T and U wander over a map from second 1 to second 3, and never share a section. All of U's steps
// are reported, and none of T's.
data Outing { setup: Setup, walk: List<Text>, other_walk: List<Text> }

fn random_outing(edit rng: Rng) -> Outing {
  setup = random_setup(edit rng)
  var starts = copy setup.sections
  rng.shuffle(edit starts)
  var walks: [List<Text>; 2] = [[starts[0]], [starts[1]]]
  for _ in 0..16 {
    mover = rng.below(2)
    ways =
      setup.links.filter(it => it.from == walks[mover].last() and it.to != walks[1 - mover].last())
    if rng.choice(ways) is some(link) { walks[mover].push(link.to) }
  }

  Outing { setup, walk: walks[0], other_walk: walks[1] }
}

fn Outing.other_steps(self) -> List<Step> {
  List.filled_by(@other_walk.size - 1, i => Step {
    label: "U",
    from: @other_walk[i],
    to: @other_walk[i + 1],
  })
}

fn Outing.play(self, report: Event) -> Reports {
  var finder = Finder(@setup)
  finder.push(Moment.from_seconds(1), :enter(Position { label: "T", section: @walk[0] }))
  finder.push(Moment.from_seconds(1), :enter(Position { label: "U", section: @other_walk[0] }))
  for i, step in @other_steps() { finder.push(Moment.from_seconds(2) + i * 1ms, :step(step)) }

  at = Moment.from_seconds(3)
  finder.push(at, :leave(Position { label: "U", section: @other_walk[@other_walk.size - 1] }))
  finder.push(at, report)
  finder.push(at, :leave(Position { label: "T", section: @walk[@walk.size - 1] }))
  for section in @setup.sections { finder.push(at, :vacant(section)) }
  finder.finish()
}

// The report finds T in `via`, and leaves it at the end of its walk.
fn Outing.expect_meetings_count(self, via: Str, report: Event) {
  map = Track(@setup.sections, @setup.links)
  (first, last) = (@walk[0], @walk[@walk.size - 1])
  routes =
    @setup.sections.filter(it => is_between(map, it, first, via) or is_between(map, it, via, last))
  has_met = @other_steps().any(step => step.to == first and routes.has(step.from))
  reports = @play(report)
  if has_met {
    for window in reports.windows {
      expect not (@walk.any(section => window.site.contains(section)) and overlaps(window, 1, 3))
    }
  } else if not @other_walk.has(via) {
    // T had somewhere to wait, so U changes nothing.
    for run in reports.runs.filter(run => run.labels == ["T"]) {
      expect run.visits.all(visit => routes.has(visit.section))
    }
  }
}

test "no window overlaps a train that met another on its routes, and no other train moves it" {
  set_time_limit(120s)
  for seed in 0..3000 {
    var rng = random.new(u64(seed))
    outing = random_outing(edit rng)
    to = outing.walk[outing.walk.size - 1]
    outing.expect_meetings_count(to, :seen(Position { label: "T", section: to }))
    for from in outing.walk {
      if from == to or outing.setup.links.has(Link { from, to }) { continue }
      outing.expect_meetings_count(from, :step(Step { label: "T", from, to }))
    }
  }
}

// Says that a train has gone on from `walk[last]` to `walk[next]`, in any way that's true.
fn any_report(setup: Setup, walk: [Text], last: Int, next: Int, edit rng: Rng) -> Event {
  first = last + rng.below(next - last + 1)
  (from, to) = (walk[first], walk[next])
  if first == next or (first < next - 1 and setup.links.has(Link { from, to })) {
    return :seen(Position { label: "T", section: to })
  }

  :step(Step { label: "T", from, to })
}

// A train is reported at some points of its walk, and sections are said to be vacant in between.
fn expect_refused_reports_count(seed: u64) {
  var rng = random.new(seed), story = Story(story_setup(edit rng)), last = 0
  walk = random_walk(story.setup, edit rng)
  story.tell(:enter(Position { label: "T", section: walk[0] }))
  for next in 1..walk.size {
    story.wait(2)
    section = pick(edit rng, story.setup.sections)
    if section != walk[next - 1] and rng.below(2) == 0 { story.tell(:vacant(section)) }
    if rng.below(2) == 0 { continue }
    story.offer(any_report(story.setup, walk, last, next, edit rng), 20, edit rng)
    last = next
  }

  story.wait(2)
  story.tell(:leave(Position { label: "T", section: walk[walk.size - 1] }))
  visits = story.accepted_runs().flat_map(run => run.visits)
  reports = story.finish("")
  for visit in visits {
    expect_busy(reports, visit.section, visit.from.seconds(), visit.until.seconds())
  }
}

test "wherever a train's reports would have put it if they were accepted, it's busy if they aren't" {
  set_time_limit(120s)
  for seed in 0..3000 { expect_refused_reports_count(u64(seed)) }
}

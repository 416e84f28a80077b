// The track map: which sections there are, and where a train can go from each.

import graph { Graph }

// A section's position in the map's list.
pub type Section = Size

// A train can step from one section straight to the other. Two-way track needs a link each way.
pub data Link { from: Text, to: Text }

pub type MapProblem = repeated_section(Text) | unknown_section(Text)

pub type Track {
  pub readonly names: List<Text>,
  positions: Map<Text, Section>,
  pub readonly next: List<List<Section>>,
  previous: List<List<Section>>,
}
  claim @next.size == @names.size and @previous.size == @names.size
  claim is_reverse(@next, @previous)
  claim is_index(@positions, @names)

spec fn is_reverse(next: [List<Section>], previous: [List<Section>]) -> Bool {
  every from, targets in next {
    every to in targets { to < previous.size and previous[to].has(from) }
  }
}

// Whether it has these sections and just these links.
pub spec fn Track.has_map(self, names: [Text], links: [Link]) -> Bool {
  @names == names and are_linked(names, @next, links)
}

spec fn are_linked(names: [Text], next: [List<Section>], links: [Link]) -> Bool {
  next.size == names.size and every from, targets in next {
    every to in 0..names.size {
      targets.has(to) == any link in links { link.from == names[from] and link.to == names[to] }
    }
  }
}

spec fn is_index(positions: Map<Text, Section>, names: [Text]) -> Bool {
  (every section, name in names { positions.get(name) == section })
    and every name, section in positions { section < names.size and names[section] == name }
}

pub fn Track.new(names: [Text], links: [Link]) -> Track fails MapProblem {
  claim if succeeds { result.has_map(names, links) }

  var positions = Map<Text, Section>()
  for position, name in names {
    invariant is_index(positions, names[..position])

    if positions.has(name) { fail :repeated_section(name) }
    positions[name] = position
  }

  var next = List.filled(names.size, List<Section>())
  var previous = List.filled(names.size, List<Section>())
  for i, link in links {
    invariant are_linked(names, next, links[..i])

    from = positions.get(link.from) else fail :unknown_section(link.from)
    to = positions.get(link.to) else fail :unknown_section(link.to)
    next[from].push(to)
    previous[to].push(from)
  }

  Track { names, positions, next, previous }
}

pub fn Track.find(self, name: Str) -> Section? {
  claim every section, own in @names { (result == section) == (own == name) }
  claim if result is some(section) { section < @names.size }

  try @positions.get(name)
}

// It leaves out any name that isn't on the map.
pub fn Track.find_all(self, names: [Str]) -> List<Section> { names.filter_map(name => @find(name)) }

pub fn Track.has_link(self, from: Section, to: Section) -> Bool { @next[from].has(to) }

pub fn Track.has_route(self, from: Section, to: Section) -> Bool {
  routes = @on_any_route(from, to)
  routes.has(from) and routes.has(to)
}

// Whether a train could go through these sections in turn.
pub spec fn Track.is_path(self, path: [Section]) -> Bool {
  path.size > 0
    and (every section in path { section < @names.size })
    and every i in 1..path.size { @next[path[i - 1]].has(path[i]) }
}

// Whether each section has a time, and no link leads to a later one.
pub spec fn Track.never_rises(self, times: [Moment]) -> Bool { falls_along(@next, times) }

spec fn falls_along(links: [List<Section>], times: [Moment]) -> Bool {
  times.size == links.size and every from, targets in links {
    every to in targets { to < times.size and times[to] <= times[from] }
  }
}

// Whether none of these sections has a later time than `from`.
pub spec fn is_no_later(times: [Moment], sections: [Section], from: Section) -> Bool {
  every section in sections {
    section < times.size and from < times.size and times[section] <= times[from]
  }
}

// Whether these flags are set for all that leads to any section which has one.
pub spec fn Track.is_catchment(self, flags: [Bool]) -> Bool {
  flags.size == @next.size and every from, targets in @next {
    every to in targets { to < flags.size and (flags[from] or not flags[to]) }
  }
}

// All of a path that leads into a catchment is in it.
pub proof fn leads_into(track: Track, flags: [Bool], path: [Section], at: Int) {
  require track.is_catchment(flags) and track.is_path(path) and 0 <= at < path.size
  claim flags[path[0]] or not flags[path[at]]
  decreases at

  if at > 0 { leads_into(track, flags, path, at - 1) }
}

// Returns each section from which a train could get to `to`, including `to` itself.
pub fn Track.upstream(self, to: Section) -> Set<Section> {
  claim every path: [Section] {
    if @is_path(path) and path[path.size - 1] == to { result.has(path[0]) }
  }

  claim result.has(to)
  claim every from, targets in @next {
    every target in targets { result.has(from) or not result.has(target) }
  }

  found = search(@previous, to, none)

  // By induction, back along the path.
  prove every path: [Section] {
    if @is_path(path) and path[path.size - 1] == to { found.has(path[0]) }
  } by {
    found_backward(self, found, none, path, 0)
  }

  found
}

// A route is a path that doesn't come back to its start, and stops the first time that it gets to
// its end. Without that, one missed step on two-way track could have taken a train anywhere.
pub spec fn Track.is_route(self, path: [Section], from: Section, to: Section) -> Bool {
  @is_path(path)
    and path[0] == from
    and path[path.size - 1] == to
    and every i in 1..path.size { path[i] != from and path[i - 1] != to }
}

// Whether these sections include all of every route between two.
pub spec fn Track.has_all_routes(self, sections: [Section], from: Section, to: Section) -> Bool {
  every path: [Section] {
    if @is_route(path, from, to) {
      every i in 0..path.size { sections.has(path[i]) }
    }
  }
}

// Returns each section that's on any route between two, including both, nearest to `from` first.
// It's empty if there's no route.
pub fn Track.on_any_route(self, from: Section, to: Section) -> List<Section> {
  claim @has_all_routes(result, from, to)

  // They're all downstream of `from`.
  claim every times: [Moment] {
    if @never_rises(times) and from < times.size { is_no_later(times, result, from) }
  }

  ahead = search(@next, from, to)
  behind = search(@previous, to, from)
  prove every path: [Section] {
    if @is_route(path, from, to) {
      every i in 0..path.size { ahead.has(path[i]) and behind.has(path[i]) }
    }
  } by {
    prove every i in 0..path.size { ahead.has(path[i]) and behind.has(path[i]) } by {
      found_forward(self, ahead, to, path, i)
      found_backward(self, behind, from, path, i)
    }
  }

  ahead.keys().filter(section => behind.has(section))
}

// The same, but for a train that may have turned back, or gone beyond `to` and returned.
pub fn Track.on_any_path(self, from: Section, to: Section) -> List<Section> {
  claim every path: [Section] {
    if @is_path(path) and path[0] == from and path[path.size - 1] == to {
      every i in 0..path.size { result.has(path[i]) }
    }
  }

  // They're all downstream of `from`.
  claim every times: [Moment] {
    if @never_rises(times) and from < times.size { is_no_later(times, result, from) }
  }

  ahead = search(@next, from, none)
  behind = search(@previous, to, none)
  prove every path: [Section] {
    if @is_path(path) and path[0] == from and path[path.size - 1] == to {
      every i in 0..path.size { ahead.has(path[i]) and behind.has(path[i]) }
    }
  } by {
    prove every i in 0..path.size { ahead.has(path[i]) and behind.has(path[i]) } by {
      // Each search finds the whole path, from its own end.
      found_forward(self, ahead, none, path, i)
      found_backward(self, behind, none, path, i)
    }
  }

  ahead.keys().filter(section => behind.has(section))
}

// Given what either of those finds, returns the sections that no route avoids.
pub fn Track.on_every_route(self, sections: [Section], from: Section, to: Section) -> Set<Section> {
  nodes = Set.of(sections)
  start = nodes.position(from) else panic("a route has its start")
  end = nodes.position(to) else panic("a route has its end")
  routes = Graph.of(sections, (edit edges, section) => {
    edges.add_all(@next[section].filter_map(target => nodes.position(target)))
  })

  dominators = routes.dominators(start)
  var unavoidable = Set<Section>()
  for node, section in sections {
    if dominators.dominates(node, end) { unavoidable.add(section) }
  }

  unavoidable
}

// Whether following a link out of any of these sections, apart from `stop`, stays among them.
spec fn is_closed(links: [List<Section>], found: Set<Section>, stop: Section?) -> Bool {
  every section in found { leads_within(links, found, section, stop) }
}

spec fn leads_within(
  links: [List<Section>],
  found: Set<Section>,
  from: Section,
  stop: Section?,
) -> Bool {
  from == stop or (from < links.size and every to in links[from] { found.has(to) })
}

// Returns all that the links lead to from `start` without going through `stop`, nearest first.
fn search(links: [List<Section>], start: Section, stop: Section?) -> Set<Section> {
  claim result.has(start) and is_closed(links, result, stop)
  claim every times: [Moment] {
    if falls_along(links, times) and start < times.size {
      every section in result { section < times.size and times[section] <= times[start] }
    }
  }

  var found = Set.of([start]), done: Size = 0
  while done < found.size {
    invariant every i in 0..done { leads_within(links, found, found.key_at(i), stop) }

    section = found.key_at(done)
    if section != stop { found.extend(links[section]) }
    done += 1
  }

  found
}

// A search from the start of a path finds each of its sections.
proof fn found_forward(
  track: Track,
  found: Set<Section>,
  stop: Section?,
  path: [Section],
  at: Int,
) {
  require track.is_path(path) and 0 <= at < path.size
  require found.has(path[0]) and is_closed(track.next, found, stop)
  require every i in 1..path.size { path[i - 1] != stop }
  claim found.has(path[at])
  decreases at

  if at > 0 { found_forward(track, found, stop, path, at - 1) }
}

// A search back from the end of a path finds each of its sections.
proof fn found_backward(
  track: Track,
  found: Set<Section>,
  stop: Section?,
  path: [Section],
  at: Int,
) {
  require track.is_path(path) and 0 <= at < path.size
  require found.has(path[path.size - 1]) and is_closed(track.previous, found, stop)
  require every i in 1..path.size { path[i] != stop }
  claim found.has(path[at])
  decreases path.size - at

  if at < path.size - 1 { found_backward(track, found, stop, path, at + 1) }
}

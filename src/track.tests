import ./maps { links_of, sections_of }

fn track_of(layout: Str) -> Track { Track(sections_of(layout), links_of(layout)) }

fn Track.section(self, name: Str) -> Section { @find(name) else panic("no section {name}") }

fn upstream_of(layout: Str, to: Str) -> Text {
  track = track_of(layout)
  track.upstream(track.section(to)).map(section => track.names[section]).sorted().join("")
}

expect Track(["A", "B", "A"], []) fails :repeated_section("A")
expect Track(["A"], links_of("AB")) fails :unknown_section("B")
expect Track(["B"], links_of("AB")) fails :unknown_section("A")

test "a link goes one way" {
  track = track_of("AB")
  expect track.has_link(track.section("A"), track.section("B"))
  expect not track.has_link(track.section("B"), track.section("A"))
  expect track.find("C") is none
}

expect upstream_of("ABCD XC BY", "C") == "ABCX"
expect upstream_of("ABCA CD", "A") == "ABC"
expect upstream_of("A B", "A") == "A"

// The sections between two, with those that some route avoids in lower case.
fn routes_of(layout: Str, from: Str, to: Str) -> Text {
  track = track_of(layout)
  (start, end) = (track.section(from), track.section(to))
  sections = track.on_any_route(start, end)
  if sections.is_empty() { return "" }
  certain = track.on_every_route(sections, start, end)
  sections
    .map(section => {
      name = track.names[section]
      if certain.has(section) { name } else { name.lower_ascii() }
    })
    .join("")
}

expect routes_of("ABCDE", "A", "D") == "ABCD"
expect routes_of("ABCDE", "D", "A") == ""
expect routes_of("ABCD", "B", "B") == "B"
expect routes_of("ABCDE BXYD", "A", "E") == "ABcxDyE"  // The longer way counts too.
expect routes_of("AB AXB", "A", "B") == "ABx"
expect routes_of("ABC BXY", "A", "C") == "ABC"    // That branch never comes back.
expect routes_of("ABCDEDCBA", "B", "D") == "BCD"  // Two-way track beyond the ends is left out.
expect routes_of("ABC BSB", "A", "C") == "ABCs"   // It may have reversed in the siding.

type Node = Int where 0 <= it < 5

// Every route of up to `steps` more steps that begins with `path`.
fn all_routes(links: [(Node, Node)], path: [Int], to: Int, steps: Int) -> List<List<Int>> {
  here = path[path.size - 1]
  if here == to { return [copy path] }
  if steps == 0 { return [] }
  targets = Set.of(links.filter(link => link.0 == here and link.1 != path[0]).map(link => link.1))
  targets.keys().flat_map(target => all_routes(links, copy path + [target], to, steps - 1))
}

test "the sections agree with a list of every route" (links: [(Node, Node)], from: Node, to: Node) {
  track = Track(["0", "1", "2", "3", "4"], links.map(((a, b)) => Link { from: "{a}", to: "{b}" }))

  // With three other sections, any of them that a route can include is on one of six steps.
  routes = all_routes(links, [from], to, 6)
  sections = track.on_any_route(from, to)
  for node in 0..5 {
    expect sections.has(node) == routes.any(route => route.has(node))
  }

  if routes.is_empty() { return }

  certain = track.on_every_route(sections, from, to)
  for node in 0..5 {
    expect certain.has(node) == routes.all(route => route.has(node))
  }
}

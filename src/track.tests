import ./maps { links_of, sections_of }

fn track_of(lines: Str) -> Track { Track(sections_of(lines), links_of(lines)) }

fn Track.section(self, name: Str) -> Section { @find(name) else panic("no section {name}") }

fn upstream_of(lines: Str, to: Str) -> Text {
  track = track_of(lines)
  track.upstream(track.section(to)).map(section => track.names[section]).sorted().join("")
}

expect Track(["A", "B", "A"], []) fails :repeated_section("A")
expect Track(["A"], links_of("AB")) fails :unknown_section("B")
expect Track(["B"], links_of("AB")) fails :unknown_section("A")

test "a link goes one way" {
  track = track_of("AB")
  expect track.has_link(track.section("A"), track.section("B"))
  expect not track.has_link(track.section("B"), track.section("A"))
  expect track.find("C") is none
}

expect upstream_of("ABCD XC BY", "C") == "ABCX"
expect upstream_of("ABCA CD", "A") == "ABC"
expect upstream_of("A B", "A") == "A"

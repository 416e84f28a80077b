import ./maps { links_of, sections_of }

const layout = "ABCD BE"

fn site(name: Str, sections: Str) -> Site { Site { name, sections: sections_of(sections) } }

fn sites_of(sites: [Site]) -> Sites {
  Sites(sites, Track(sections_of(layout), links_of(layout)), Moment.epoch())
}

expect sites_of([site("bridge", "A"), site("bridge", "B")]) fails :repeated_site("bridge")
expect sites_of([site("bridge", "")]) fails :empty_site("bridge")
expect sites_of([site("bridge", "AZ")]) fails SiteProblem.unknown_section("Z")

const busy = Span { from: Moment.from_seconds(5), until: Moment.from_seconds(9) }

fn three_sites() -> Sites {
  sites_of([site("west", "AC"), site("east", "CD"), site("spur", "E")])
}

// The sites whose first window has closed.
fn Sites.blocked(edit self) -> List<Text> {
  var names = List<Text>()
  for position in 0..@all.size {
    for window in @release(position, busy.until) { names.push(window.site) }
  }

  names
}

test "a section blocks the sites that include it" {
  (section, blocked) = each((1, ""), (2, "west east"), (3, "east"))
  var sites = three_sites()
  sites.block_section(section, busy, :outage)
  expect sites.blocked().join(" ") == blocked
}

test "a lost train blocks the sites that it could get into" {
  (section, blocked) = each((1, "west east spur"), (2, "west east"), (4, "spur"))
  var sites = three_sites()
  sites.block_downstream(section, busy, :outage)
  expect sites.blocked().join(" ") == blocked
}

test "an outage blocks every site" {
  var sites = three_sites()
  sites.block_all(busy, :outage)
  expect sites.blocked() == ["west", "east", "spur"]
}

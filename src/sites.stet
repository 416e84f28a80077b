// The proposed work sites, each with its timeline. A site is busy if any of its sections is.

import ./causes { Cause }
import ./timeline { Span, Timeline }
import ./track { Section, Track }

// Sites may share sections.
pub data Site { name: Text, sections: List<Text> }

pub type SiteProblem = repeated_site(Text) | empty_site(Text) | unknown_section(Text)

// A time when a whole site was free of traffic.
pub data Window { site: Text, from: Moment, until: Moment, opened_by: Cause, closed_by: Cause }

pub type Watched {
  pub readonly name: Text,
  pub readonly sections: List<Section>,

  // For each section of the map, whether a train there could get into the site.
  is_upstream: List<Bool>,
  pub readonly timeline: Timeline,
}

pub type Sites {
  pub readonly all: List<Watched>,

  // For each section of the map, the positions of the sites that include it.
  by_section: List<List<Size>>,
}

pub fn Sites.new(sites: [Site], track: Track, start: Moment) -> Sites fails SiteProblem {
  var names = Set<Text>(), all = List<Watched>()
  for site in sites {
    if not names.add(site.name) { fail :repeated_site(site.name) }
    all.push(Watched(site, track, start))
  }

  by_section = List.filled_by(track.names.size, section => sites_with(all, section))
  Sites { all, by_section }
}

fn sites_with(all: [Watched], section: Section) -> List<Size> {
  var positions = List<Size>()
  for position, site in all {
    if site.sections.has(section) { positions.push(position) }
  }

  positions
}

fn Watched.new(site: Site, track: Track, start: Moment) -> Watched fails SiteProblem {
  if site.sections.is_empty() { fail :empty_site(site.name) }

  var sections = List<Section>(), is_upstream = List.filled(track.names.size, false)
  for name in site.sections {
    section = track.find(name) else fail :unknown_section(name)
    sections.push(section)
    if is_upstream[section] { continue }  // So is all that leads to it.
    for source in track.upstream(section) { is_upstream[source] = true }
  }

  Watched { name: site.name, sections, is_upstream, timeline: Timeline(start) }
}

pub fn Watched.is_reachable_from(self, section: Section) -> Bool { @is_upstream[section] }

// Blocks each site that includes the section.
pub fn Sites.block_section(edit self, section: Section, span: Span, cause: Cause) {
  for position in @by_section[section] { @all[position].timeline.block(span, cause) }
}

// Blocks each site that a train could get into from the section.
pub fn Sites.block_downstream(edit self, section: Section, span: Span, cause: Cause) {
  for edit site in @all {
    if site.is_reachable_from(section) { site.timeline.block(span, cause) }
  }
}

pub fn Sites.block_all(edit self, span: Span, cause: Cause) {
  for edit site in @all { site.timeline.block(span, cause) }
}

// Takes out one site's windows that ended by `until`.
pub fn Sites.release(edit self, position: Size, until: Moment) -> List<Window> {
  edit site = @all[position]
  site.timeline.release(until).map(gap => Window {
    site: site.name,
    from: gap.from,
    until: gap.until,
    opened_by: gap.opened_by,
    closed_by: gap.closed_by,
  })
}

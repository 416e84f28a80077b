// The proposed work sites, each with its timeline. A site is busy if any of its sections is.

import ./causes { Cause }
import ./timeline { Gap, Span, Timeline, is_in_gap }
import ./track { Section, Track }

// Sites may share sections. One whose job is zero gets no verdicts and no best slot.
pub data Site { name: Text, sections: List<Text>, job: Duration = 0s }

pub type SiteProblem = repeated_site(Text) | empty_site(Text) | unknown_section(Text)

// A time when a whole site was free of traffic.
pub data Window { site: Text, from: Moment, until: Moment, opened_by: Cause, closed_by: Cause }

pub type Watched {
  pub readonly name: Text,
  pub readonly sections: List<Section>,

  // For each section of the map, whether a train there could get into the site.
  pub readonly is_upstream: List<Bool>,
  pub readonly timeline: Timeline,
}

pub type Sites {
  pub readonly all: List<Watched>,

  // For each section of the map, the positions of the sites that include it.
  pub readonly by_section: List<List<Size>>,
}
  claim every position, site in @all {
    every section in site.sections {
      section < @by_section.size and @by_section[section].has(position)
    }
  }
  claim every section, positions in @by_section {
    every position in positions {
      position < @all.size and @all[position].sections.has(section)
    }
  }
  claim every later in 0..@all.size {
    every earlier in 0..later { @all[earlier].name != @all[later].name }
  }
  claim every method { @remembers(old self) }
  claim every method except [release, release_each, close] { @has_released_as(old self) }

pub spec fn Sites.has_released_as(self, before: Sites) -> Bool {
  @all.size == before.all.size and every i in 0..@all.size {
    @all[i].timeline.settled == before.all[i].timeline.settled
      and @all[i].timeline.released == before.all[i].timeline.released
  }
}

// Whether each site that includes the section was busy for all of this time.
pub spec fn Sites.were_busy(self, section: Section, from: Moment, until: Moment) -> Bool {
  every site in @all {
    if site.sections.has(section) { site.was_busy_during(from, until) }
  }
}

// The same, for every section of every route between two.
pub spec fn Sites.were_busy_between(
  self,
  track: Track,
  start: Section,
  end: Section,
  from: Moment,
  until: Moment,
) -> Bool {
  every path: [Section] {
    if track.is_route(path, start, end) {
      every i in 0..path.size { @were_busy(path[i], from, until) }
    }
  }
}

// Whether nothing has been recorded beyond this time.
pub spec fn Sites.ends_by(self, now: Moment) -> Bool {
  every site in @all { site.timeline.open_since <= now }
}

// Whether the site knows each section from which a train could get into it.
pub spec fn Watched.fits(self, track: Track) -> Bool {
  @sections.size > 0
    and track.is_catchment(@is_upstream)
    and every section in @sections { section < @is_upstream.size and @is_upstream[section] }
}

// No site changes, or forgets that it was busy, or that it gave out a window.
pub spec fn Sites.remembers(self, before: Sites) -> Bool {
  @all.size == before.all.size and every i in 0..@all.size {
    @all[i].name == before.all[i].name
      and @all[i].sections == before.all[i].sections
      and @all[i].is_upstream == before.all[i].is_upstream
      and @all[i].timeline.start == before.all[i].timeline.start
      and (every span in before.all[i].timeline.busy { @all[i].was_busy(span) })
      and every gap in before.all[i].timeline.released { @all[i].timeline.released.has(gap) }
  }
}

// None of the site's windows overlaps such a span, by the timeline's own claims.
pub spec fn Watched.was_busy(self, span: Span) -> Bool { @timeline.busy.has(span) }

// Whether the site was busy for the whole of a span, and perhaps before it.
pub spec fn Watched.was_busy_during(self, from: Moment, until: Moment) -> Bool {
  any span in @timeline.busy { span.from <= from and span.until == until }
}

pub spec fn Watched.stays_quiet(self, before: Watched, at: Moment) -> Bool {
  @timeline.is_quiet_at(at) or not before.timeline.is_quiet_at(at)
}

// Whether this is a quiet time that comes after all that has been given out.
pub spec fn Watched.is_owed(self, at: Moment) -> Bool {
  @timeline.start <= at and @timeline.settled <= at and @timeline.is_quiet_at(at)
}

// Whether the window has some length, and is clear of all that's been given out or was busy.
pub spec fn Watched.could_give(self, window: Window) -> Bool {
  window.site == @name
    and @timeline.settled <= window.from < window.until
    and every span in @timeline.busy { span.until <= window.from or window.until <= span.from }
}

// The part of a span that comes after the site's last window.
pub fn Watched.unreleased(self, span: Span) -> Span {
  claim result.until == span.until and result.from == max(span.from, @timeline.settled)

  Span { ..span, from: max(span.from, @timeline.settled) }
}

pub spec fn Watched.gave_out(self, window: Window) -> Bool {
  window.site == @name
    and any gap in @timeline.released { gap.from == window.from and gap.until == window.until }
}

pub spec fn Watched.is_new(self, start: Moment) -> Bool {
  @timeline.start == start
    and @timeline.settled == start
    and @timeline.open_since == start
    and @timeline.busy.size == 0
}

// Whether it has this site's name and just its sections.
pub spec fn Watched.watches(self, site: Site, track: Track) -> Bool {
  @name == site.name
    and @sections.size == site.sections.size
    and every i, section in @sections { track.names.get(section) == site.sections[i] }
}

pub spec fn Sites.watches_all(self, sites: [Site], track: Track) -> Bool {
  @all.size == sites.size and every i, site in @all { site.watches(sites[i], track) }
}

pub fn Sites.new(sites: [Site], track: Track, start: Moment) -> Sites fails SiteProblem {
  claim if succeeds { result.watches_all(sites, track) }
  claim if succeeds {
    every site in result.all { site.fits(track) and site.is_new(start) }
  }

  var names = Set<Text>(), all = List<Watched>()
  for position, site in sites {
    invariant all.size == position and every i, watched in all { watched.watches(sites[i], track) }
    invariant every watched in all { names.has(watched.name) }

    if not names.add(site.name) { fail :repeated_site(site.name) }
    all.push(Watched(site, track, start))
  }

  by_section = List.filled_by(track.names.size, section => sites_with(all, section))
  Sites { all, by_section }
}

fn sites_with(all: [Watched], section: Section) -> List<Size> {
  claim every position, site in all {
    if site.sections.has(section) { result.has(position) }
  }

  claim every position in result { position < all.size and all[position].sections.has(section) }

  var positions = List<Size>()
  for position, site in all {
    if site.sections.has(section) { positions.push(position) }
  }

  positions
}

fn Watched.new(site: Site, track: Track, start: Moment) -> Watched fails SiteProblem {
  claim if succeeds {
    result.watches(site, track) and result.fits(track) and result.is_new(start)
  }

  if site.sections.is_empty() { fail :empty_site(site.name) }

  var sections = List<Section>(), is_upstream = List.filled(track.names.size, false)
  for name in site.sections {
    section = track.find(name) else fail :unknown_section(name)
    sections.push(section)
    if is_upstream[section] { continue }  // So is all that leads to it.
    set_all(edit is_upstream, track.upstream(section))
  }

  Watched { name: site.name, sections, is_upstream, timeline: Timeline(start) }
}

fn set_all(edit flags: List<Bool>, sections: Set<Section>) {
  claim flags.size == old flags.size
  claim every section, flag in flags { flag == (old flags[section] or sections.has(section)) }

  for section in sections { flags[section] = true }
}

pub fn Watched.is_reachable_from(self, section: Section) -> Bool { @is_upstream[section] }

// Blocks each site that includes the section.
pub fn Sites.block_section(edit self, section: Section, span: Span, cause: Cause) {
  proved require @ends_by(span.until)
  proved require every site in @all {
    if site.sections.has(section) { site.timeline.can_block(span) }
  }

  claim @ends_by(span.until)
  claim every site in @all {
    if site.sections.has(section) { site.was_busy(span) }
  }

  claim every i, site in @all {
    every at: Moment {
      if at < span.from or not site.sections.has(section) { site.stays_quiet(old @all[i], at) }
    }
  }

  for i, position in @by_section[section] {
    invariant every done in @by_section[section][..i] { @all[done].was_busy(span) }

    @all[position].timeline.block(span, cause)
  }
}

// Blocks each section from its own time until the end of the record.
fn Sites.block_each_section(edit self, times: [Moment], end: Moment) {
  proved require @ends_by(end) and every since in times { since <= end }
  proved require every site in @all {
    every section in site.sections {
      section < times.size and site.timeline.settled <= times[section]
    }
  }

  claim @ends_by(end)
  claim every site in @all {
    every section in site.sections { site.was_busy(Span { from: times[section], until: end }) }
  }

  claim every i, site in @all {
    every at: Moment {
      if every section in site.sections { at < times[section] } {
        site.stays_quiet(old @all[i], at)
      }
    }
  }

  for section, from in times {
    invariant every site in @all {
      every done in site.sections {
        done >= section or site.was_busy(Span { from: times[done], until: end })
      }
    }

    @block_section(section, Span { from, until: end }, :end_of_record)
  }
}

// Blocks each site that a train could get into from the section.
pub fn Sites.block_downstream(edit self, section: Section, span: Span, cause: Cause) {
  proved require @ends_by(span.until)
  proved require every site in @all {
    if site.is_upstream.get(section) == true { site.timeline.can_block(span) }
  }

  claim @ends_by(span.until)
  claim every site in @all {
    if site.is_upstream.get(section) == true { site.was_busy(span) }
  }

  claim every i, site in @all {
    every at: Moment {
      if at < span.from or site.is_upstream.get(section) == false {
        site.stays_quiet(old @all[i], at)
      }
    }
  }

  for edit site in @all {
    if site.is_reachable_from(section) { site.timeline.block(span, cause) }
  }
}

pub fn Sites.block_all(edit self, span: Span, cause: Cause) {
  proved require every site in @all { site.timeline.can_block(span) }

  claim @ends_by(span.until)
  claim every site in @all { site.was_busy(span) }

  for edit site in @all { site.timeline.block(span, cause) }
}

// Blocks each site from the time that `since` gives for it, if any, because a message was refused.
// A late one may be older than a window that was given out. That can't be taken back, but all the
// time after it is blocked.
pub fn Sites.block_unreleased(
  edit self,
  now: Moment,
  since: fn(Watched) -> Moment?,
  cause: Cause = :outage,
) {
  proved require @ends_by(now)

  claim @ends_by(now)

  for edit site in @all {
    from = since(site) else continue
    site.timeline.block(site.unreleased(Span { from: min(from, now), until: now }), cause)
  }
}

// Takes out one site's windows that ended by `until`.
fn Sites.release(edit self, position: Size, until: Moment) -> List<Window> {
  claim every other, site in @all { other == position or identical(site, old @all[other]) }
  claim @all[position].has_released(old @all[position], until)
  claim every window in result { @all[position].gave_new(old @all[position], window) }
  claim @all[position].gave_all(old @all[position], result)
  claim has_no_repeats(result)

  edit site = @all[position]
  site.timeline.release(until).map(gap => site.window(gap))
}

// Takes out the windows that ended by each site's own time.
pub fn Sites.release_each(edit self, times: [Moment]) -> List<Window> {
  require times.size == @all.size

  claim every i, site in @all { site.has_released(old @all[i], times[i]) }
  claim @gave_just(old self, result)

  var windows = List<Window>()
  for position, until in times {
    // Each earlier site has given all its windows, and releasing another leaves it alone.
    invariant every i in 0..position {
      @all[i].has_released(old @all[i], times[i]) and @all[i].gave_all(old @all[i], windows)
    }

    windows.append(@release(position, until))
  }

  windows
}

// Ends the record, given when each section's doubt starts, and takes out all the windows.
pub fn Sites.close(edit self, doubts: [Moment], end: Moment) -> List<Window> {
  proved require @ends_by(end) and every since in doubts { since <= end }
  proved require every site in @all {
    site.sections.size > 0 and site.is_ruled_out(doubts, site.timeline.settled)
  }

  claim has_no_repeats(result)
  claim every window in result {
    any site in old @all {
      site.could_give(window) and site.is_ruled_out(doubts, window.until)
    }
  }

  claim every site in old @all {
    every at: Moment {
      if site.is_owed(at) and at < end and site.is_ruled_out(doubts, at + 1us) {
        site.is_given(at, result)
      }
    }
  }

  @block_each_section(doubts, end)
  spec blocked = self
  prove every site in @all { site.timeline.open_since == end }
  windows = @release_each(@all.map(_ => end))
  prove every site in @all { site.timeline.pending.size == 0 }
  prove every window in windows {
    every i, site in @all {
      if site.gave_new(blocked.all[i], window) {
        (old @all)[i].could_give(window) and (old @all)[i].is_ruled_out(doubts, window.until)
      }
    }
  }

  prove every i, site in old @all {
    every at: Moment {
      if site.is_owed(at) and at < end and site.is_ruled_out(doubts, at + 1us) {
        @all[i].timeline.is_quiet_at(at)
          and is_in_gap(at, @all[i].timeline.released)
          and site.is_given(at, windows)
      }
    }
  }

  windows
}

// Whether none of the site's sections is in doubt before then.
pub spec fn Watched.is_ruled_out(self, doubts: [Moment], until: Moment) -> Bool {
  every section in @sections { section < doubts.size and until <= doubts[section] }
}

pub spec fn Watched.is_given(self, at: Moment, windows: [Window]) -> Bool {
  any window in windows { window.site == @name and window.from <= at < window.until }
}

fn Watched.window(self, gap: Gap) -> Window {
  Window {
    site: @name,
    from: gap.from,
    until: gap.until,
    opened_by: gap.opened_by,
    closed_by: gap.closed_by,
  }
}

// Whether it has released the gaps that ended by `until`, and no others.
pub spec fn Watched.has_released(self, before: Watched, until: Moment) -> Bool {
  @timeline.settled <= max(before.timeline.settled, until)
    and (every gap in @timeline.pending { gap.until > until })
    and @timeline.open_since == before.timeline.open_since
    and @timeline.busy == before.timeline.busy
}

// Whether these windows are all that have been released since `before`, and each is there once.
pub spec fn Sites.gave_just(self, before: Sites, windows: [Window]) -> Bool {
  (every window in windows {
    any i in 0..@all.size { @all[i].gave_new(before.all[i], window) }
  })
    and (every i in 0..@all.size { @all[i].gave_all(before.all[i], windows) })
    and has_no_repeats(windows)
}

// Whether it gave out the window, and that came after all that it had given before.
pub spec fn Watched.gave_new(self, before: Watched, window: Window) -> Bool {
  @gave_out(window) and before.timeline.settled <= window.from < window.until
}

pub spec fn Watched.gave_all(self, before: Watched, windows: [Window]) -> Bool {
  every gap in @timeline.released {
    before.timeline.released.has(gap) or any window in windows {
      window.site == @name and window.from == gap.from and window.until == gap.until
    }
  }
}

// Whether each site's windows are in order, and don't overlap.
pub spec fn has_no_repeats(windows: [Window]) -> Bool {
  every later in 0..windows.size {
    every earlier in 0..later {
      windows[earlier].site != windows[later].site or windows[earlier].until <= windows[later].from
    }
  }
}

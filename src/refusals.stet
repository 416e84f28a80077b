// What a refused message costs. It can't be fitted into a run, but it may have been true, so:
// - It's an outage, which the inbox works out.
// - It may show that a section changed hands, so a stay there isn't sure (`add_handovers`).
// - Its train is a stray, which may be anywhere downstream until it's lost (`add_stray`).
// - That train came from somewhere (`block_ways`).
// - It may show that a followed train went further than its run says (`add_hint`).
// - It may show that a train with a reminder's label can't be followed (`Tracker.doubt_bearers`).

part of quiettrack

fn Finder.refuse(edit self, at: Moment?, event: Event, is_leap: Bool = false) {
  message = @inbox.dated(at, event)
  @add_handovers(message, @reading_of(event))
  @inbox.refuse(message, is_leap)
  @record_due()
}

// Records a refused message that has come due. Its outage has just been recorded.
fn Finder.record_refused(edit self, message: Refused) {
  reading = @reading_of(message.event)
  @add_stray(message.at, reading)
  @block_past(message, reading)
  @tracker.doubt_bearers(message.at, reading)
}

// These are the steps that can reach back before the message's own time.
fn Finder.block_past(edit self, message: Refused, reading: Reading) {
  claim identical(self, Finder { ..old self, legs: @legs, strays: @strays, sites: @sites })
  claim @sites.has_released_as(old @sites)

  @block_ways(message.at, reading)
  @add_hint(message, reading)
}

fn Finder.reading_of(self, event: Event) -> Reading {
  from event

  Reading.of(event, @tracker.track, @tracker.reminders)
}

// A refused message that's still in the inbox may be dated in a window that's about to be given
// out. So its outage and what it shows of the past are blocked now, as far as the record has got.
//
// The other steps wait until it comes due. Its stray is busy only from the message's own time,
// which the outage covers so far. And doubting a bearer blocks nothing: it changes how the messages
// after this one are followed, so it has to keep its place among them.
fn Finder.block_refused(edit self) {
  claim identical(@feed, old @feed) and @sites.has_released_as(old @sites)
  claim every span: Span {
    if @inbox.has(:outage(span)) and span.from < @feed.now {
      every site in @sites.all {
        site.was_busy_during(max(span.from, site.timeline.settled), @feed.now)
      }
    }
  }

  since = @inbox.earliest_outage() else return
  if since > @feed.now { return }

  // One that's dated at this very time has no outage yet, but its train came from somewhere.
  for message in @inbox.take_overtaken(@feed.now) {
    @block_past(message, @reading_of(message.event))
  }

  if since < @feed.now { @block_since(since) }
}

// A refused message makes nothing sure, but it can show that a train didn't stay between its
// reports. If its time is unusable, it comes just after the latest accepted one.
fn Finder.add_handovers(edit self, message: Refused, reading: Reading) {
  claim identical(self, Finder { ..old self, planner: @planner })
  claim if reading.is_reminder { identical(self, old self) }

  if reading.is_reminder { return }
  end = reading.sections.last() else return
  (after, before) = match message.timing {
    :believable | :after_leap => (message.at, message.at - 1us)
    :unusable => (@inbox.latest, @inbox.latest)
  }

  match reading.event {
    :enter(_) | :step(_) => if reading.arrival is not none { @add_handover(end, before) }
    :leave(_) | :vacant(_) => @add_handover(end, after)
    :seen(_) | :relabel(_) | :heartbeat => {}
  }

  // A step that skips sections doesn't say when its train left the first.
  if reading.is_link { @add_handover(reading.sections[0], after) }
}

fn Finder.add_handover(edit self, section: Section, at: Moment) {
  @planner.add_handover(Handover { section, at }, @sites)
}

// Remembers where a refused message's train was left.
fn Finder.add_stray(edit self, at: Moment, reading: Reading) {
  claim if reading.is_reminder { identical(self, old self) }

  label = reading.event.label() else return
  if reading.is_reminder or reading.event is :leave(_) { return }
  when = Span { from: min(at, @feed.now), until: at }
  is_bearer = reading.event is :relabel(change) and @tracker.reminders.has(change.new_label)
  if reading.sections.last() is some(section) {
    @strays.add(section, when, is_bearer)
  } else if is_bearer {
    // It doesn't say where, so it may be about any train that had the old label.
    for seen in @tracker.sightings() {
      if seen.label == label { @strays.add(seen.section, when, is_bearer) }
    }
  }
}

// Keeps what a refused message says about the trains that are followed, and blocks what it shows of
// the legs that have ended. Unless its time is believable, it comes just after the latest one.
fn Finder.add_hint(edit self, message: Refused, reading: Reading) {
  claim identical(self, Finder { ..old self, legs: @legs, strays: @strays, sites: @sites })
  claim @sites.has_released_as(old @sites)

  at = if message.timing == :believable { message.at } else { @feed.now }
  hint = Hint.of(at, reading) else return
  @apply_findings(@legs.add_hint(hint, @tracker.track, @feed))
}

fn Finder.apply_findings(edit self, findings: [Finding]) {
  claim identical(self, Finder { ..old self, strays: @strays, sites: @sites })
  claim @sites.has_released_as(old @sites)

  for finding in findings {
    match finding {
      :detour(detour) => @block_detour(detour)
      :stray(section, at) => @strays.add(section, Span { from: at, until: at }, is_bearer: true)
    }
  }
}

fn Finder.block_detour(edit self, detour: Detour) {
  claim identical(self, Finder { ..old self, sites: @sites }) and @sites.has_released_as(old @sites)

  @sites.block_unreleased(@feed.now, site => {
    if site.sections.any(section => detour.sections.has(section)) { detour.since } else { none }
  }, detour.cause)
}

// Blocks wherever a refused message's train may have come from.
fn Finder.block_ways(edit self, at: Moment, reading: Reading) {
  claim identical(self, Finder { ..old self, sites: @sites }) and @sites.has_released_as(old @sites)
  claim if reading.is_reminder { identical(self, old self) }

  label = reading.subject else return
  if reading.is_reminder or reading.event is :enter(_) { return }
  if reading.sections is [from, to] and not reading.is_link {
    @block_way_to(label, from, at, onward: @tracker.track.on_any_route(from, to))
    @block_way_to(label, to, at)
  } else if reading.sections.first() is some(section) {
    @block_way_to(label, section, at)
  }
}

// Blocks the way by which a refused message's train may have come to the section, and then gone
// through those that are `onward`. If its run has it there, its leg will show the rest.
fn Finder.block_way_to(edit self, label: Str, to: Section, at: Moment, onward: [Section] = []) {
  claim identical(self, Finder { ..old self, sites: @sites }) and @sites.has_released_as(old @sites)

  if @tracker.has_visit(label, to, at) { return }
  if @tracker.way_to(label, to, at) is some((routes, since)) {
    return @block_detour(Detour { sections: Set.of(routes + onward), since, cause: :outage })
  }

  var way = @tracker.track.upstream(to)
  way.extend(onward)
  horizon = @feed.horizon_at(at)
  @sites.block_unreleased(@feed.now, site => {
    sections = site.sections.filter(section => way.has(section))
    if sections.is_empty() { return none }
    known = horizon else return site.timeline.settled
    sections.map(section => @checks.doubtful_at(section, known, @feed.limits)).min()
  })
}

// A stray may be anywhere downstream. Blocking that before each collection saves holding windows.
fn block_strays(edit watched: Sites, told: Map<Section, Span>, now: Moment) {
  proved require watched.ends_by(now)

  claim watched.ends_by(now)
    and watched.remembers(old watched)
    and watched.has_released_as(old watched)
  claim if told.is_empty() { identical(watched, old watched) }

  for section, span in told {
    watched.block_unreleased(now, site => {
      if site.is_reachable_from(section) { span.from } else { none }
    })
  }
}

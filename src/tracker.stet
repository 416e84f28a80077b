// Follows each train over the map. It writes their runs, and marks wherever they may have been.
//
// A signaler's reminder isn't followed. But a train that's relabeled with a reminder's label is
// still a train, and is called a bearer. bearers.stet says how such a train differs.

part bearers

import ./causes { Evidence, RunId, Train }
import ./events { Event }
import ./feed { Feed }
import ./hints { Hint }
import ./legs { Leg }
import ./readings { Reading }
import ./runs { Ending, Origin, Run, Visit }
import ./track { Section, Track, is_no_later }
import ./turning { off_routes_since }

// Where a train was or may have been, up to the present.
pub data Mark {
  train: Train,
  section: Section,
  extent: Extent,

  // If a message has just put the train in the section, it has surely been there since this time.
  sure_since: Moment? = none,
}

pub type Extent =
  | within(Moment)      // In the section, since this time.
  | downstream(Moment)  // There or anywhere that it leads, since this time.
  | upstream            // There or anywhere that leads to it, and nobody knows since when.

// Where and when a train was last reported. By now it may have missed steps to anywhere downstream.
pub data Sighting { run: RunId, label: Text, section: Section, at: Moment }

// A train that's on the map.
type Tracked {
  id: RunId,
  labels: List<Text>,
  origin: Origin,
  past: List<Visit> = [],

  // The visit that's under way.
  section: Section,
  entered: Moment,
  evidence: Evidence,

  // Any step that was missed came after this.
  last_seen: Moment,

  // When the feed first showed that it had left the section of its last report.
  gone_by: Moment? = none,

  // The sections from which other trains have since stepped into that one, and when each first did.
  approaches: Map<Section, Moment> = Map(),

  // Whether one of those is known to be on its routes. A step that skips sections moves a train
  // twice, and a meeting on the first part counts for both.
  has_turned: Bool = false,

  // Whether it may have been mixed up with another train that has its label.
  is_mixed_up: Bool = false,

  // Only a bearer's is ever anything but firm.
  hold: Hold = :firm,

  // The train is given up as lost when the feed's horizon passes this.
  deadline: Moment,
}

pub type Tracker {
  pub readonly track: Track,
  pub readonly feed: Feed,

  // The labels that are used for reminders.
  pub readonly reminders: Set<Text>,
  trains: Map<RunId, Tracked> = Map(),

  // The trains that were last seen in each section, in order of arrival.
  occupants: List<List<RunId>>,

  // When each section was last said to be vacant or to hold a train.
  last_checked: List<Moment>,
  last_id: RunId = 0,

  // No train's deadline is before this, which saves looking at all of them for each message.
  next_deadline: Moment,
  pub readonly marks: List<Mark> = [],
  runs: List<Run> = [],

  // The leg that the latest message ended, if any.
  leg: Leg? = none,

  // For each section, how far windows may have been given out for the sites that it leads to.
  pub readonly promised: ProofOnly<List<Moment>>,
}
  claim every id, _ in @trains { id <= @last_id }
  claim every section, ids in @occupants {
    every id in ids { @trains.has(id) and @trains[id].section == section }
  }
  // No mark reaches back before that, and nor will one for a train that's known or yet to be found.
  claim @track.never_rises(@promised)
  claim every mark in @marks { mark.keeps(@promised, @feed.now) }
  claim every _, train in @trains {
    train.section < @promised.size and @promised[train.section] <= train.last_seen <= @feed.now
  }
  claim every time in @promised { time <= @feed.horizon }
  // No run begins with a reminder's label, and nothing under one is sure.
  claim every _, train in @trains { began_as_train(train.labels, @reminders) }
  claim every run in @runs { began_as_train(run.labels, @reminders) }
  claim every mark in @marks {
    mark.sure_since is none or not @reminders.has(mark.train.label)
  }
  // A bearer's time is up only once it has stood too long.
  claim every _, train in @trains {
    if @reminders.has(train.label()) { train.deadline == train.last_seen + @feed.limits.max_stand }
  }
  claim every method {
    identical(@track, old @track) and identical(@reminders, old @reminders)
  }
  claim every method except [take_marks] {
    every mark in old @marks { @marks.has(mark) }
  }
  claim every method except [advance] { identical(@feed, old @feed) }
  claim every method except [promise] { @promised == old @promised }

pub spec fn began_as_train(labels: [Text], reminders: Set<Text>) -> Bool {
  labels.size > 0 and not reminders.has(labels[0])
}

// Whether all the message's labels are reminders', and no train on the map bears any of them.
pub spec fn Tracker.knows_as_reminder(self, event: Event) -> Bool {
  event.has_only(@reminders) and every _, train in @trains {
    every label in event.labels() { train.label() != label }
  }
}

pub spec fn Mark.keeps(self, promised: [Moment], now: Moment) -> Bool {
  @section < promised.size and match @extent {
    :within(since) | :downstream(since) => promised[@section] <= since <= now
    :upstream => true
  }
}

// Whether a train is marked as in the section since the time, or earlier.
pub spec fn Tracker.has_marked(self, section: Section, since: Moment) -> Bool {
  any mark in @marks {
    mark.section == section and mark.extent is :within(from) and from <= since
  }
}

// Whether one is marked as there or anywhere downstream.
pub spec fn Tracker.has_lost(self, section: Section, since: Moment) -> Bool {
  any mark in @marks {
    mark.section == section and mark.extent is :downstream(from) and from <= since
  }
}

pub spec fn Tracker.has_marked_all(self, path: [Section], since: Moment) -> Bool {
  every i in 0..path.size { @has_marked(path[i], since) }
}

// Whether this is the mark that one of the trains would get if it were lost.
pub spec fn Tracker.would_lose(self, mark: Mark) -> Bool {
  any _, train in @trains {
    mark.section == train.section and mark.extent == :downstream(train.last_seen)
  }
}

spec fn Tracker.is_in(self, id: RunId, label: Str, section: Section) -> Bool {
  @trains.get(id) is some(train) and train.labels.last() == label and train.section == section
}

pub spec fn Tracker.has_just_seen(self, label: Str, section: Section) -> Bool {
  any id, train in @trains { @is_in(id, label, section) and train.last_seen == @feed.now }
}

// Whether this is the only train on the map with its label, and this is its last report.
pub spec fn Tracker.is_only(self, seen: Sighting) -> Bool {
  @trains.get(seen.run) is some(only)
    and only.section == seen.section
    and only.last_seen == seen.at
    and every id, train in @trains { (train.labels.last() == seen.label) == (id == seen.run) }
}

// Whether the only train that had this label is marked on every route from its last report to here.
pub spec fn Tracker.has_caught_up(self, before: Tracker, label: Str, to: Section) -> Bool {
  every seen: Sighting, path: [Section] {
    if before.is_only(seen) and seen.label == label and @track.is_route(path, seen.section, to) {
      @has_marked_all(path, seen.at) or @has_lost(seen.section, seen.at)
    }
  }
}

// Whether every route between two sections is marked, since the last report if that was in the
// first.
pub spec fn Tracker.has_crossed(
  self,
  before: Tracker,
  label: Str,
  from: Section,
  to: Section,
) -> Bool {
  every path: [Section] {
    if @track.is_route(path, from, to) {
      @has_marked_all(path, @feed.now) and every seen: Sighting {
        if before.is_only(seen) and seen.label == label and seen.section == from {
          @has_marked_all(path, seen.at)
        }
      }
    }
  }
}

// Whether each train in these sections has been reported since the time.
pub spec fn Tracker.has_seen_all(self, flags: [Bool], since: Moment) -> Bool {
  every _, train in @trains {
    if flags.get(train.section) == true { since <= train.last_seen }
  }
}

pub fn Tracker.new(take track: Track, feed: Feed, reminders: [Text] = []) -> Tracker {
  occupants = List.filled(track.names.size, List<RunId>())
  last_checked = List.filled(track.names.size, feed.now)
  spec start = last_checked.map(_ => feed.horizon)
  Tracker {
    track,
    feed,
    reminders: Set.of(reminders),
    occupants,
    last_checked,
    next_deadline: feed.now,
    promised: proof_only(start),
  }
}

// Notes, for the proofs alone, that no train in these sections may be marked before `until`.
pub fn Tracker.promise(edit self, flags: [Bool], until: Moment) {
  proved require @track.is_catchment(flags) and @marks.size == 0
  proved require @has_seen_all(flags, until) and until <= @feed.horizon

  claim identical(self, Tracker { ..old self, promised: @promised })
  claim every section, time in @promised {
    time >= old @promised[section] and (time >= until or not flags[section])
  }

  @promised = proof_only(
    range_list(0, flags.size).map(section => {
      if flags[section] { max(@promised[section], until) } else { @promised[section] }
    })
  )
}

pub fn Tracker.take_marks(edit self) -> List<Mark> { replace(edit @marks, []) }
pub fn Tracker.take_runs(edit self) -> List<Run> { replace(edit @runs, []) }

pub fn Tracker.take_leg(edit self) -> Leg? {
  claim identical(self, Tracker { ..old self, leg: none })

  @leg.take()
}

pub spec fn Tracker.is_listed_by(self, sightings: [Sighting]) -> Bool {
  (every _, train in @trains {
    any seen in sightings { seen.section == train.section and seen.at == train.last_seen }
  })
    and (every seen in sightings {
      any _, train in @trains { seen.section == train.section and seen.at == train.last_seen }
    })
    and every later in 0..sightings.size {
      every earlier in 0..later { sightings[earlier].at <= sightings[later].at }
    }
}

// The trains that are on the map, starting with the one that has gone longest without a report.
pub fn Tracker.sightings(self) -> List<Sighting> {
  claim @is_listed_by(result)

  @trains
    .map((run, train) => Sighting {
      run,
      label: train.label(),
      section: train.section,
      at: train.last_seen,
    })
    .sorted_by(sighting => (sighting.at, sighting.run))
}

// Whether a train on the map has had this label, and its run had begun by that time and puts it in
// the section then.
pub fn Tracker.has_visit(self, label: Str, section: Section, at: Moment) -> Bool {
  name = @track.names[section]
  @trains.any((id, train) => {
    began = train.past.first()?.from else train.entered
    if not train.labels.has(label) or began > at { return false }
    (train.section == section and train.entered <= at and @could_wait(id, [section], at))
      or train.past.any(visit => visit.section == name and visit.from <= at <= visit.until)
  })
}

// The sections on the routes by which the only train that fits could have got to a section by that
// time, and when it was last reported. It's none if it has been reported since, or has turned back.
pub fn Tracker.way_to(self, label: Str, to: Section, at: Moment) -> (List<Section>, Moment)? {
  (id, routes) = try @only_candidate(label, to)
  last_seen = @trains[id].last_seen
  if last_seen > at or not @could_wait(id, routes, at) or @trains[id].has_met(routes, at) {
    return none
  }

  (routes, last_seen)
}

// Whether the feed has just said what's in the section. A step that skips sections doesn't say that
// of its first, which its train may have left long ago.
pub fn Tracker.has_just_checked(self, section: Section) -> Bool {
  @last_checked[section] == @feed.now
}

// Catches up with the feed's clock, and gives up on the trains that are overdue.
pub fn Tracker.advance(edit self, feed: Feed) {
  proved require feed.now >= @feed.now and feed.horizon >= @feed.horizon
  proved require feed.limits == @feed.limits
  claim identical(@feed, feed)

  // A bearer isn't lost while it could still be standing, whatever the feed has said.
  claim every id, train in old @trains {
    if @reminders.has(train.label()) and feed.horizon <= train.last_seen + feed.limits.max_stand {
      @trains.has(id)
    }
  }

  claim every seen: Sighting {
    if (old self).is_only(seen) { @is_only(seen) or @has_lost(seen.section, seen.at) }
  }

  @feed = feed
  if @next_deadline >= feed.horizon { return }

  overdue = @trains.filter_map((id, train) => if train.deadline < feed.horizon { id } else { none })
  for id in overdue.sorted() { @end(id, :lost) }

  @next_deadline = @trains.map((_, train) => train.deadline).min() else feed.now
}

pub fn Tracker.section(self, name: Str) -> Section {
  @track.find(name) else panic("a message with an unknown section is refused")
}

pub fn Tracker.follow(edit self, event: Event) {
  claim if event is :heartbeat or (old self).knows_as_reminder(event) { identical(self, old self) }
  claim if event.has_own_label(@reminders) {
    every name in event.sections() {
      @track.find(name) is some(section)
        and (@has_marked(section, @feed.now) or @has_lost(section, @feed.now))
    }
  }

  claim if event.new_position() is some(train) and event.has_own_label(@reminders) {
    @track.find(train.section) is some(section) and @has_just_seen(train.label, section)
  }

  claim if event.known_position() is some(train) and not @reminders.has(train.label) {
    @track.find(train.section) is some(section) and @has_caught_up(old self, train.label, section)
  }

  claim if event is :step(step) and not @reminders.has(step.label) {
    @track.find(step.from) is some(from)
      and @track.find(step.to) is some(to)
      and (@track.next[from].has(to) or @has_crossed(old self, step.label, from, to))
  }

  if @is_about_reminder(event) {
    // A train's label may take its place, and the train may have been there for some time.
    if event is :relabel(change) and not @reminders.has(change.new_label) {
      return @see(change.new_label, @section(change.section))
    }

    return @doubt_bearers(@feed.now, Reading.of(event, @track, @reminders))
  }

  match event {
    :step(step) => @step(step.label, @section(step.from), @section(step.to))
    :enter(train) => @enter(train.label, @section(train.section))
    :leave(train) => @leave(train.label, @section(train.section))
    :seen(train) => @see(train.label, @section(train.section))
    :relabel(train) => @relabel(train.label, @section(train.section), train.new_label)
    :vacant(name) => @vacate(@section(name))
    :heartbeat => {}
  }
}

// Labels aren't unique, so a train that comes onto the map is always a new one.
fn Tracker.enter(edit self, label: Str, section: Section) {
  proved require not @reminders.has(label)
  claim @has_marked(section, @feed.now) and @has_just_seen(label, section)

  @confirm(@begin(label, section, :entered, @feed.now))
}

fn Tracker.step(edit self, label: Str, from: Section, to: Section) {
  proved require @may_place(label, from)
    and (@track.has_link(from, to) or @may_skip(label, from, to))

  claim @has_marked(to, @feed.now) and (@has_marked(from, @feed.now) or @has_lost(from, @feed.now))
  claim @has_just_seen(label, to) and @has_caught_up(old self, label, from)
  claim @track.next[from].has(to) or @has_crossed(old self, label, from, to)

  if not @track.has_link(from, to) { return @long_step(label, from, to) }
  id = @place(label, from)
  @depart(id)
  @arrive(id, to, @feed.now, :reported)
  @confirm(id, from)
}

// A step that skips sections. Its train may have left the first long ago, so if several with its
// label were last seen there, it could be any of them, and they all stay where they are.
fn Tracker.long_step(edit self, label: Str, from: Section, to: Section) {
  proved require @may_place(label, from) and @may_skip(label, from, to)

  claim @has_marked(to, @feed.now) and (@has_marked(from, @feed.now) or @has_lost(from, @feed.now))
  claim @has_just_seen(label, to) and @has_caught_up(old self, label, from)
  claim @has_crossed(old self, label, from, to)

  known_ids = @last_id
  namesakes = @namesakes(label, from)
  is_in_doubt = namesakes.first() != namesakes.last()
  id = if is_in_doubt { @discover(label, from) } else { @locate(label, from) }
  prove every seen: Sighting {
    if (old self).is_only(seen) and seen.label == label and seen.section == from {
      not is_in_doubt and @trains[id].last_seen == seen.at
    }
  } by {
    prove @track.is_route([from], from, from)
  }

  @cross(id, label, to, is_new: id > known_ids)
}

fn Tracker.cross(edit self, id: RunId, label: Str, to: Section, is_new: Bool) {
  proved require not @reminders.has(label) or @track.has_route(@trains[id].section, to)

  spec train = old @trains[id]

  claim @has_marked(to, @feed.now)
  claim if train.labels.last() == label { @has_just_seen(label, to) }
  claim @has_marked(train.section, train.last_seen) or @has_lost(train.section, train.last_seen)
  claim every path: [Section] {
    if @track.is_route(path, train.section, to) { @has_marked_all(path, train.last_seen) }
  }

  from = @trains[id].section
  routes = @track.on_any_route(from, to)
  if routes.has(from) and routes.has(to) {
    @catch_up(id, to, routes)
    if is_new { @doubt_past(id) }
    @confirm(id, from)
  } else {
    // Nothing says where the train went, so we take it for two trains, which covers all that
    // follows one and precedes the other.
    @end(id, :lost)
    @confirm(@discover(label, to), from)
  }
}

// A train that's found by a step that skips sections may have been hidden on the way, so it may
// have crossed them before the times of its visits.
fn Tracker.doubt_past(edit self, id: RunId) {
  claim @trains.has(id) and @trains[id].section == old @trains[id].section
  claim @trains[id].labels == old @trains[id].labels
  claim @trains[id].last_seen == old @trains[id].last_seen

  @mark(id, @trains[id].section, :upstream, :possible)
  for i, edit visit in @trains[id].past {
    if i > 0 { visit.evidence = :possible }
  }
}

fn Tracker.leave(edit self, label: Str, section: Section) {
  proved require @may_place(label, section)

  @end(@place(label, section), :left)
}

fn Tracker.see(edit self, label: Str, section: Section) {
  proved require @may_place(label, section)

  _ = @place(label, section)
}

fn Tracker.relabel(edit self, label: Str, section: Section, new_label: Str) {
  proved require @may_place(label, section)

  id = @place(label, section)
  if new_label != label { @trains[id].labels.push(new_label) }
}

fn Tracker.vacate(edit self, section: Section) { @displace(section, none, none) }

pub fn Tracker.finish(edit self) {
  // Each train is marked as anywhere downstream since its last report, and that's all.
  claim every _, train in old @trains { @has_lost(train.section, train.last_seen) }
  claim every mark in @marks { (old @marks).has(mark) or (old self).would_lose(mark) }

  ids = @trains.keys().sorted()
  for i, id in ids {
    invariant every other, train in @trains { identical((old @trains).get(other), train) }
    invariant every done in ids[..i] {
      @has_lost(old @trains[done].section, old @trains[done].last_seen)
    }

    invariant every mark in @marks { (old @marks).has(mark) or (old self).would_lose(mark) }

    @end(id, :unfinished)
  }
}

// Records that a train with this label is in the section now, and returns it.
fn Tracker.place(edit self, label: Str, section: Section) -> RunId {
  proved require @may_place(label, section)

  claim @is_in(result, label, section)
  claim @has_marked(section, @feed.now) and @trains[result].last_seen == @feed.now
  claim @trains[result].deadline == @feed.now + @feed.limits.max_stand
  claim @has_caught_up(old self, label, section)

  was_here = @occupant(label, section) is not none
  id = @locate(label, section)
  has_stood = was_here and @could_wait(id, [section], @feed.now) and not @trains[id].is_mixed_up
  if was_here { @catch_up(id, section, [section]) }  // It may have left and come back.
  @confirm(id, has_stood: has_stood)
  id
}

// Returns the train that a message is about, having brought it to the section that's named.
fn Tracker.locate(edit self, label: Str, section: Section) -> RunId {
  proved require @may_place(label, section)

  claim @is_in(result, label, section)
  claim every seen: Sighting, path: [Section] {
    if (old self).is_only(seen)
        and seen.label == label
        and @track.is_route(path, seen.section, section) {
      result == seen.run
        and @trains[result].last_seen == seen.at
        and (seen.section == section or @has_marked_all(path, seen.at))
    }
  }

  if @occupant(label, section) is some(id) { return id }

  // Some steps were missed. If several trains could be the one, any choice might clear the section
  // that another still stands in, so they all stay where they are.
  (id, routes) = @only_candidate(label, section) else return @discover(label, section)
  @catch_up(id, section, routes)
  id
}

// The latest train with this label that was last seen in the section.
fn Tracker.occupant(self, label: Str, section: Section) -> RunId? {
  try @occupants[section].last_where(id => @trains[id].label() == label)
}

// All of those, in order of arrival.
fn Tracker.namesakes(self, label: Str, section: Section) -> List<RunId> {
  @occupants[section].filter(id => @trains[id].label() == label)
}

// The one train with this label that could have got to the section, and the sections on its routes.
fn Tracker.only_candidate(self, label: Str, to: Section) -> (RunId, List<Section>)? {
  claim if result is some((id, routes)) {
    @trains.has(id)
      and @trains[id].labels.last() == label
      and routes.has(to)
      and is_no_later(@promised, routes, @trains[id].section)
  }

  claim every seen: Sighting, path: [Section] {
    if @is_only(seen) and seen.label == label and @track.is_route(path, seen.section, to) {
      result is some((id, routes))
        and id == seen.run
        and @track.has_all_routes(routes, seen.section, to)
    }
  }

  var found: (RunId, List<Section>)? = none
  for id, train in @trains {
    invariant if found is some((other, routes)) {
      not _rest.has(other)
        and @trains[other].labels.last() == label
        and @track.has_all_routes(routes, @trains[other].section, to)
    }

    invariant every seen: Sighting, path: [Section] {
      if @is_only(seen) and seen.label == label and @track.is_route(path, seen.section, to) {
        _rest.has(seen.run) or found is not none
      }
    }

    if train.label() != label { continue }
    routes = @track.on_any_route(train.section, to)
    if not routes.has(to) { continue }
    if found is not none { return none }
    found = (id, routes)
  }

  found
}

// Moves a train over steps that were missed, given the sections on its possible routes. It may have
// been in each of them at any time since it was last seen.
fn Tracker.catch_up(edit self, id: RunId, to: Section, routes: [Section]) {
  proved require @trains.has(id) and routes.has(to)
  proved require is_no_later(@promised, routes, @trains[id].section)
  claim @trains.has(id)
    and @trains[id].section == to
    and @trains[id].labels == old @trains[id].labels
  claim @trains[id].last_seen == old @trains[id].last_seen
  claim if old @trains[id].section != to {
    every section in routes { @has_marked(section, old @trains[id].last_seen) }
  }

  @extend_leg(id, to, routes)
  from = @trains[id].section
  if @trains[id].has_met(routes, @feed.now) { @trains[id].has_turned = true }
  @trains[id].gone_by = @off_routes_since(id, routes, @feed.now)
  if @trains[id].has_turned or @trains[id].hold == :loose or @trains[id].gone_by is not none {
    direct = Set.of(routes)
    detours = @track.on_any_path(from, to).filter(section => not direct.has(section))
    if not detours.is_empty() { return @fill_in(id, to, routes + detours) }
  }

  if from != to { @fill_in(id, to, routes) }
}

// A step that skips sections catches its train up twice, and both parts are one leg.
fn Tracker.extend_leg(edit self, id: RunId, to: Section, routes: [Section]) {
  claim identical(self, Tracker { ..old self, leg: @leg })

  checked = routes.map(section => (section, @last_checked[section]))
  if edit @leg is some(leg) {
    leg.stops.push(to)
    return leg.checked.append(checked)
  }

  train = @trains[id]
  @leg = Leg {
    train: Train { run: id, label: train.label(), evidence: :possible },
    is_bearer: train.is_bearer(@reminders),
    since: train.last_seen,
    until: @feed.now,
    stops: [train.section, to],
    gone_by: train.gone_by,
    checked,
  }
}

fn Tracker.off_routes_since(self, id: RunId, routes: [Section], at: Moment) -> Moment? {
  off_routes_since(@trains[id].gone_by, routes, at, section => @last_checked[section])
}

// Whether the train could have been somewhere on these routes from its last report until then.
fn Tracker.could_wait(self, id: RunId, routes: [Section], at: Moment) -> Bool {
  @off_routes_since(id, routes, at) is none
}

// Whether another train had come at it along its routes by then, so it may have turned back.
fn Tracked.has_met(self, routes: [Section], at: Moment) -> Bool {
  @approaches.any((section, when) => when <= at and routes.has(section))
}

fn Tracker.fill_in(edit self, id: RunId, to: Section, sections: [Section]) {
  proved require @trains.has(id) and sections.has(to)
  proved require is_no_later(@promised, sections, @trains[id].section)
  claim @trains.has(id)
    and @trains[id].section == to
    and @trains[id].labels == old @trains[id].labels
  claim @trains[id].last_seen == old @trains[id].last_seen
  claim every section in sections { @has_marked(section, old @trains[id].last_seen) }

  (from, since) = (@trains[id].section, @trains[id].last_seen)
  @trains[id].evidence = :inferred
  @depart(id)
  unavoidable = @track.on_every_route(sections, from, to)
  for section in sections {
    evidence: Evidence = if unavoidable.has(section) { :inferred } else { :possible }
    @mark(id, section, :within(since), evidence)
    if section == from or section == to { continue }
    visit = Visit { section: @track.names[section], from: since, until: @feed.now, evidence }
    @trains[id].past.push(visit)
  }

  @arrive(id, to, since, :inferred)
}

fn Tracker.discover(edit self, label: Str, section: Section) -> RunId {
  proved require not @reminders.has(label)

  claim @is_in(result, label, section)
  claim @trains[result].last_seen == @feed.horizon
  claim any mark in @marks { mark.section == section and mark.extent == :upstream }

  is_mixed_up = @could_be_known(label, section)
  id = @begin(label, section, :found, @feed.horizon)
  @trains[id].is_mixed_up = is_mixed_up
  @mark(id, section, :upstream, :possible)
  id
}

// Whether any train on the map with this label could have got to the section.
fn Tracker.could_be_known(self, label: Str, to: Section) -> Bool {
  @trains.any((_, train) => train.label() == label and @track.has_route(train.section, to))
}

fn Tracker.begin(
  edit self,
  label: Str,
  section: Section,
  origin: Origin,
  last_seen: Moment,
) -> RunId {
  require section < @track.names.size
  proved require @feed.horizon <= last_seen <= @feed.now and not @reminders.has(label)

  @last_id += 1
  id = @last_id
  now = @feed.now
  evidence: Evidence = if origin == :entered { :reported } else { :inferred }
  @trains[id] = Tracked {
    id,
    labels: [label],
    origin,
    section,
    entered: now,
    evidence,
    last_seen,
    deadline: now,
  }

  @arrive(id, section, now, evidence)
  id
}

// Records that a message has just put the train in the section where we have it. If that's a step,
// `from` is its first section. `has_stood` says that it hasn't moved since its last report.
fn Tracker.confirm(edit self, id: RunId, from: Section? = none, has_stood: Bool = false) {
  claim @has_marked(old @trains[id].section, old @trains[id].last_seen)
  claim @trains.has(id) and @trains[id].section == old @trains[id].section
  claim @trains[id].labels == old @trains[id].labels and @trains[id].last_seen == @feed.now
  claim @trains[id].deadline == @feed.now + @feed.limits.max_stand

  since = @trains[id].last_seen
  sure_since = @sure_since(id, if has_stood { since } else { @feed.now })
  @mark(id, @trains[id].section, :within(since), :reported, sure_since)
  if @trains[id].is_mixed_up { @mix_up_namesakes(id) }
  edit train = @trains[id]
  train.last_seen = @feed.now
  train.gone_by = none
  train.approaches.clear()
  train.has_turned = false
  train.hold = :firm
  train.deadline = @feed.now + @feed.limits.max_stand
  @next_deadline = min(@next_deadline, train.deadline)
  @displace(train.section, id, from)
}

// A report that was taken for this train's may have been of any other with its label. So it's those
// that may no longer be where we have them.
fn Tracker.mix_up_namesakes(edit self, id: RunId) {
  label = copy @trains[id].label()
  for other, edit train in @trains {
    if train.label() == label { train.is_mixed_up = other != id }
  }
}

// The trains that came into this section before `by` have gone, so they should be reported soon.
fn Tracker.displace(edit self, section: Section, by: RunId?, from: Section?) {
  claim if by is some(id) and (old @trains).has(id) { identical(@trains[id], old @trains[id]) }

  @last_checked[section] = @feed.now
  var is_earlier = true
  for id in @occupants[section] {
    if id == by {
      is_earlier = false
      continue
    }

    edit train = @trains[id]
    if train.is_bearer(@reminders) {
      train.oust(@feed.now)
    } else if is_earlier {
      train.gone_by = train.gone_by else @feed.now
      if from is some(start) and start != section {
        _ = train.approaches.get_or_insert(start, @feed.now)
      }

      train.deadline = min(train.deadline, @feed.now)
      @next_deadline = min(@next_deadline, @feed.now)
    }
  }
}

fn Tracker.arrive(edit self, id: RunId, section: Section, entered: Moment, evidence: Evidence) {
  proved require @trains.has(id) and section < @promised.size
  proved require @promised[section] <= @trains[id].last_seen
  proved require every ids in @occupants { not ids.has(id) }

  @occupants[section].push(id)
  edit train = @trains[id]
  train.section = section
  train.entered = entered
  train.evidence = evidence
}

fn Tracker.depart(edit self, id: RunId) {
  claim every ids in @occupants { not ids.has(id) }

  edit train = @trains[id]
  @occupants[train.section].retain(other => other != id)
  section = @track.names[train.section]
  train.past.push(Visit {
    section,
    from: train.entered,
    until: @feed.now,
    evidence: train.evidence,
  })
}

fn Tracker.end(edit self, id: RunId, ending: Ending) {
  claim ending == :left or @has_lost(old @trains[id].section, old @trains[id].last_seen)
  claim every mark in @marks { (old @marks).has(mark) or (old self).would_lose(mark) }
  claim every other, train in @trains { identical((old @trains).get(other), train) }
  claim every other, _ in old @trains { other == id or @trains.has(other) }
  claim every seen: Sighting {
    if (old self).is_only(seen) and seen.run != id { @is_only(seen) }
  }

  if ending != :left {
    @mark(id, @trains[id].section, :downstream(@trains[id].last_seen), :possible)
    @trains[id].evidence = :inferred
  }

  @depart(id)
  train = @trains.swap_remove(id) else panic("a run ends once")
  @runs.push(Run { id, labels: train.labels, visits: train.past, origin: train.origin, ending })
}

fn Tracker.mark(
  edit self,
  id: RunId,
  section: Section,
  extent: Extent,
  evidence: Evidence,
  sure_since: Moment? = none,
) {
  proved require section < @promised.size
  proved require if extent is :within(since) | :downstream(since) {
    @promised[section] <= since <= @feed.now
  }

  proved require sure_since is none or not @reminders.has(@trains[id].label())

  train = Train { run: id, label: @trains[id].label(), evidence }
  @marks.push(Mark { train, section, extent, sure_since })
}

fn Tracked.label(self) -> Str { @labels[@labels.size - 1] }

// A refused message changes no run, but it can show that a train went further between two reports
// than its run says. It may come before the second report or after it, so both the messages and the
// trains' latest legs are kept here, and each is tried against the other.

import ./causes { Cause, Train }
import ./feed { Feed }
import ./hints { Hint }
import ./track { Section, Track }
import ./turning { off_routes_since }

// A train's way from one accepted report to its next.
pub data Leg {
  train: Train,

  // Whether its label is a reminder's.
  is_bearer: Bool,
  since: Moment,
  until: Moment,

  // Where those had it. A step that skips sections has it in two.
  stops: List<Section>,

  // When the first of those was first said to be vacant or to hold another train.
  gone_by: Moment?,

  // The sections on its routes, which are busy already, and when that was last said of each.
  checked: List<(Section, Moment)>,

  // The refused messages that may be its own, in time order.
  own: List<Hint> = [],

  // Whether one shows that the second report may have been a reminder's.
  is_ousted: Bool = false,
}

// Where a train may also have been, up to the present.
pub data Detour { sections: Set<Section>, since: Moment, cause: Cause }

pub type Finding =
  | detour(Detour)
  // This may have been the last report of a train with a reminder's label.
  | stray(Section, Moment)

pub type Legs {
  // These are in the order that they ended, and the hints are in time order.
  recent: Deque<Leg> = Deque(),
  hints: List<Hint> = [],
}

// A leg is kept while a message within the limits could be dated in it. So are this many in any
// case, for one that's later still.
const spare_legs = 10_000

pub fn Legs.new() -> Legs { Legs {} }

// Takes a leg that has just ended.
pub fn Legs.add(edit self, take leg: Leg, track: Track, feed: Feed) -> List<Finding> {
  var is_hinted = false
  for hint in @hints[@hints_before(leg.since)..] {
    if hint.at > leg.until { break }
    if leg.note(hint) { is_hinted = true }
  }

  findings = if is_hinted { leg.findings(track) } else { [] }
  @recent.push_back(leg)
  oldest = feed.now - max(feed.limits.max_unseen, feed.limits.max_delay)
  while @recent.size > spare_legs and @recent[0].until < oldest { @recent.pop_front() }
  findings
}

// Takes a hint, which changes nothing if it has been taken before.
pub fn Legs.add_hint(edit self, take hint: Hint, track: Track, feed: Feed) -> List<Finding> {
  var findings = List<Finding>()
  for i in reverse 0..@recent.size {
    edit leg = @recent[i]
    if leg.until < hint.at { break }
    if leg.since <= hint.at and leg.note(hint) { findings.append(leg.findings(track)) }
  }

  // No train that's still on the map was last reported before this.
  @hints.remove_range(0, @hints_before(feed.horizon - feed.limits.max_stand))
  @hints.insert(@hints_before(hint.at + 1us), hint)
  findings
}

fn Legs.hints_before(self, at: Moment) -> Size { @hints.partition_point(hint => hint.at < at) }

// Notes a hint that's dated in the leg. Returns whether it says anything about it.
fn Leg.note(edit self, hint: Hint) -> Bool {
  if @is_bearer and hint.at < @until and hint.ousts(@train.label, @stops[0]) {
    @is_ousted = true
    return true
  }

  if hint.label == @train.label {
    // One that leaves the train just where and when the first report did says nothing new.
    if @own.has(hint) or (hint.at == @since and hint.end == @stops[0]) { return false }
    @own.insert(@own.partition_point(other => other.at <= hint.at), hint)
    return true
  }

  var is_relevant = false
  for edit checked in @checked {
    section = checked.0
    if not hint.checked.has(section) { continue }
    checked.1 = max(checked.1, hint.at)
    if section == @stops[0] { @gone_by = min(@gone_by else hint.at, hint.at) }
    is_relevant = true
  }

  is_relevant
}

fn Leg.findings(self, track: Track) -> List<Finding> {
  if @is_ousted { return [:stray(@stops[0], @since)] }
  @detours(track).filter(detour => not detour.sections.is_empty()).map(it => Finding.detour(it))
}

// Follows the train from its first report to its second, by way of each of its own hints that fits.
fn Leg.detours(self, track: Track) -> List<Detour> {
  var detours = List<Detour>(), walk = Walk(self)
  for hint in @own {
    sections = walk.way_through(hint.reached, hint.at, track) else continue
    way_there = Detour { sections, since: walk.since, cause: :outage }

    // At the time of the second report, there's no way on to look for.
    if hint.at == @until or walk.follow(hint, track) { detours.push(way_there) }
  }

  sections = walk.way_through(walk.ahead, @until, track)
    else panic("a hint is followed only if it has a way on")
  detours + [Detour { sections, since: walk.since, cause: walk.cause }]
}

// How far a leg's train has been followed through its own hints.
type Walk {
  // Where and when it was last placed, and when it was known to have left there.
  section: Section,
  since: Moment,
  gone_by: Moment?,

  // That's an outage once it has been placed by a hint.
  cause: Cause,

  // The leg's stops that it has yet to get to.
  ahead: List<Section>,

  // These are the leg's.
  checked: Map<Section, Moment>,
  until: Moment,
}

fn Walk.new(leg: Leg) -> Walk {
  Walk {
    section: leg.stops[0],
    since: leg.since,
    gone_by: leg.gone_by,
    cause: :train(leg.train),
    ahead: copy leg.stops[1..],
    checked: Map.of_pairs(leg.checked),
    until: leg.until,
  }
}

// Nothing is kept of a section that's off the leg's routes, so that may have been at any time.
fn Walk.last_checked(self, section: Section) -> Moment { @checked.get(section) else @until }

// Where the train may have been, apart from the leg's own routes, if it went on through each of
// these sections by that time. It's none if there's no such way.
fn Walk.way_through(self, targets: [Section], at: Moment, track: Track) -> Set<Section>? {
  var sections = Set<Section>(), from = @section, gone_by = @gone_by
  for to in targets {
    routes = track.on_any_route(from, to)
    if routes.is_empty() { return none }
    gone_by = off_routes_since(gone_by, routes, at, section => @last_checked(section))
    way = if gone_by is none { routes } else { track.on_any_path(from, to) }
    sections.extend(way.filter(section => not @checked.has(section)))
    from = to
  }

  sections
}

// Places the train where the hint leaves it. Returns false if it would have no way on from there.
fn Walk.follow(edit self, hint: Hint, track: Track) -> Bool {
  next = @ahead.find_where(stop => hint.end == @section or track.has_route(hint.end, stop))
    else return false
  @ahead.remove_range(0, next)
  (@section, @since, @cause) = (hint.end, hint.at, :outage)
  @gone_by = if @last_checked(hint.end) >= hint.at { hint.at } else { none }
  true
}

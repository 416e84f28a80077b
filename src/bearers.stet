// A bearer is a train that has been given a reminder's label. Its messages look just like a
// reminder's, so it differs from other trains in these ways:
// - A message is taken for its own only if it starts where the bearer was last reported
//   (`is_about_reminder`).
// - Any other with its label is taken for a reminder's, but may have been its own
//   (`doubt_bearers`).
// - Once something else may be in its section, it's no longer followed at all (`oust`).
// - It's lost only by standing too long, since its reports may not be recognized. So ousting it
//   leaves its deadline alone.
// - Nothing that's said of it is sure (`sure_since`), or rules out a hidden train
//   (`Finder.record`).
//
// If the news that ousts it comes only after its next report, `Leg.note` finds that out, and leaves
// a stray in its place. `Strays` keeps such a one, too, until it has stood too long.

part of tracker

// How well a train is still followed, since its last report.
type Hold =
  | firm
  | loose   // A message that was taken for a reminder's may have been its own.
  | ousted  // No later message is taken for its own.

fn Tracked.is_bearer(self, reminders: Set<Text>) -> Bool { reminders.has(@label()) }

// Stops following a bearer, which is taken to have left its section.
fn Tracked.oust(edit self, now: Moment) {
  @hold = :ousted
  @gone_by = @gone_by else now
}

// The time since which a report makes its train sure. It's none for a bearer, since a reminder's
// label may have stayed up after its train had gone.
fn Tracker.sure_since(self, id: RunId, since: Moment) -> Moment? {
  if @trains[id].is_bearer(@reminders) { none } else { since }
}

// Whether a message with this label and section can be placed without a reminder becoming a train.
spec fn Tracker.may_place(self, label: Str, section: Section) -> Bool {
  not @reminders.has(label) or @occupant(label, section) is not none
}

// The same, for a step that skips sections.
spec fn Tracker.may_skip(self, label: Str, from: Section, to: Section) -> Bool {
  not @reminders.has(label) or (@namesakes(label, from).size == 1 and @track.has_route(from, to))
}

// Whether the message has a reminder's label, and doesn't fit a train that bears it. No missed step
// is filled in to make it fit, since another reminder would then draw the train out of its section.
fn Tracker.is_about_reminder(self, event: Event) -> Bool {
  label = event.label() else return false
  if not @reminders.has(label) { return false }
  if event is :enter(_) { return true }

  from = @section(event.sections()[0])
  id = @occupant(label, from) else return true
  if @trains[id].hold == :ousted { return true }

  :step(step) = event else return false
  to = @section(step.to)
  if @track.has_link(from, to) { return false }
  @namesakes(label, from).size != 1 or not @track.has_route(from, to)
}

// Allows for a message that's refused, or is taken for a reminder's. A bearer that it ousts is no
// longer followed. And if it shows or moves the label where a bearer could have got, it may really
// be about that train.
pub fn Tracker.doubt_bearers(edit self, at: Moment, reading: Reading) {
  proved require reading.is_of(@reminders)

  claim if (old self).knows_as_reminder(reading.event) { identical(self, old self) }

  hint = Hint.of(at, reading) else return
  for section in reading.sections {
    for id in @occupants[section] {
      edit train = @trains[id]
      if not train.is_bearer(@reminders) or train.last_seen > at { continue }
      if hint.ousts(train.label(), section) { train.oust(@feed.now) }
    }
  }

  if not reading.is_reminder or reading.event is :enter(_) | :leave(_) { return }
  for _, edit train in @trains {
    if train.label() != hint.label or train.hold == :ousted { continue }
    if not reading.sections.all(section => @track.has_route(train.section, section)) { continue }
    train.hold = :loose
    if reading.event is :step(step) and step.from == @track.names[train.section] {
      train.oust(@feed.now)
    }
  }
}

// A simulated railway, which knows where its trains really were, and a feed that loses messages.
// Time is in ticks of one second.

import random { Rng }
import /src/events { Event, Position, Relabeling, Step }
import /src/feed { Limits }
import /src/maps { sections_of }
import /src/nights { Night }
import /src/sites { Site }
import /src/track { Link }
import /quiettrack { Setup }

pub const last_tick = 300
const max_silence = 3
const max_unseen = 6
const max_stand = 60
const longest_outage = 8

// Several trains may have this label at once. Each of the others has its own.
pub const shared_label = "0Z00"

pub data Stay {
  train: Int,
  section: Text,
  from: Int,
  until: Int,
  first_label: Text,
  last_label: Text,
}

pub data Faults {
  loss_percent: Int = 0,

  // How many of the messages that aren't lost are late or garbled. They're refused, unless they're
  // within the library's `max_delay`.
  refusal_percent: Int = 0,
  longest_delay: Int = max_unseen - 1,
  max_delay: Int = 0,

  // The same, for a train whose last message was lost. A refused one is then the only news of where
  // it has been, so its run needn't be true.
  hidden_refusal_percent: Int = 0,

  // Whether the report of a train that's overdue comes late.
  delays_overdue: Bool = false,
}

// What the service does with the library.
pub type Call = push(Int, Event) | refused(Int, Event) | interrupt | collect

pub type Railway {
  pub setup: Setup,
  pub stays: List<Stay> = [],
  pub calls: List<Call> = [],
  pub outages: List<(Int, Int)> = [],

  // The trains that no program could follow all the way, given what the feed left out.
  pub untraceable: Set<Int> = Set(),

  // The trains that have two messages with one time, which may be pushed the wrong way round.
  pub misordered: Set<Int> = Set(),
  rng: Rng,
  faults: Faults,
  delayed: List<Delayed> = [],
  trains: List<RealTrain> = [],
  train_count: Int = 0,
  now: Int = 0,
  up_since: Int = 0,
}

// It's the only news of what its train has done since the tick `owed`.
type Delayed { event: Event, owed: Int, sent: Int, due: Int }

type RealTrain {
  // The stay that's under way.
  stay: Stay,

  // Where it has been since it entered, and since it was last reported.
  path: List<Text>,
  trail: List<Text>,

  // When a message last reported it further along its trail, if that may be accepted late.
  reported_late: Int? = none,

  // When it left the start of its trail.
  moved: Int = 0,

  // When the feed first showed that it had left the start of its trail.
  gone_by: Int? = none,
  can_reverse: Bool,
  news: News = :current,
  heard: Int,
}

// The limits promise that a train that's `overdue` is reported in time, so the feed sees to that.
type News =
  | current       // Its last message arrived.
  | hidden        // One message was missed, and it may now stand unseen for a long time.
  | overdue(Int)  // At this tick, it left a section where nobody knew it to be.

// With no loss there are no outages either, and the map starts empty.
pub fn Railway.run(seed: u64, faults: Faults) -> Railway {
  var rng = random.new(seed)
  var setup = random_setup(edit rng)
  setup.limits.max_delay = faults.max_delay * 1s
  add_nights(edit setup, seed)
  var railway = Railway { setup, rng, faults }
  if faults.loss_percent > 0 { railway.add_train(is_missed: true) }
  for tick in 1..last_tick {
    railway.now = tick
    railway.tick()
  }

  railway.now = last_tick
  railway.take_stock()
  railway
}

pub fn random_setup(edit rng: Rng) -> Setup {
  sections: List<Text> = ["A", "B", "C", "D", "E", "F", "G"]
  is_two_way = rng.below(2) == 0
  var links = List<Link>()
  for i, from in sections {
    for to in sections[i + 1..].first_items(3) {
      is_linked = rng.below(2) == 0
      if is_linked { links.push(Link { from, to }) }
      if is_two_way and rng.below(3) < (if is_linked { 2 } else { 1 }) {
        links.push(Link { from: to, to: from })
      }
    }
  }

  sites = "A B C D E F G ABC DF".words().map(name => Site { name, sections: sections_of(name) })
  limits = Limits {
    max_silence: max_silence * 1s,
    max_unseen: max_unseen * 1s,
    max_stand: max_stand * 1s,
  }

  Setup { sections, links, sites, limits, start: Moment.epoch() }
}

// The nights differ in length, some touch, and the last ones may run past the end of the record.
fn add_nights(edit setup: Setup, seed: u64) {
  var rng = random.new(~seed), end = setup.start
  while end.seconds() <= last_tick {
    start = end + rng.below(3) * 5s
    end = start + 12s + rng.below(20) * 1s
    setup.nights.push(Night { start, end })
  }

  for edit site in setup.sites { site.job = rng.below(13) * 1s }
}

fn Railway.is_up(self) -> Bool { @now >= @up_since }

fn Railway.is_free(self, section: Str) -> Bool {
  @trains.all(train => train.stay.section != section)
}

fn Railway.chance(edit self, percent: Int) -> Bool { @rng.below(100) < percent }
fn Railway.misses(edit self) -> Bool { not @is_up() or @chance(@faults.loss_percent) }
fn Railway.any_section(edit self) -> Text { @setup.sections[@rng.below(@setup.sections.size)] }

fn Railway.tick(edit self) {
  if @is_up() {
    @deliver(:heartbeat)
    @deliver_delayed(@now)
  }

  if @chance(6) { @add_train(@misses()) }
  for i in reverse 0..@trains.size {
    if @chance(2) { @relabel(i) }
    if @chance(25) { @advance(i) }
  }

  for train in @trains {
    if train.trail.size > 1 and @now - train.moved >= max_unseen {
      @untraceable.add(train.stay.train)
    }
  }

  if not @is_up() { return }
  for i in 0..@trains.size {
    if @must_report(@trains[i]) and not @delay_overdue(i) { @report_position(i) }
  }

  section = @any_section()
  if @is_free(section) and @chance(30) { @deliver(:vacant(section)) }
  if @faults.loss_percent > 0 and @now < last_tick - longest_outage and @chance(2) { @go_down() }
}

// An outage that's too short to show as a silence is announced.
fn Railway.go_down(edit self) {
  length = 1 + @rng.below(longest_outage)
  if length <= max_silence { @calls.push(:interrupt) }
  @up_since = @now + length
  @outages.push((@now, @up_since))
}

fn Railway.must_report(self, train: RealTrain) -> Bool {
  if train.news is :overdue(since) and @now - max(since, @up_since) >= max_unseen { return true }
  @now - max(train.heard, train.stay.from) >= max_stand - longest_outage
}

fn Railway.report_position(edit self, i: Int) { @send(i, :seen(@trains[i].position()), false) }

// Returns whether it sent the train's report late.
fn Railway.delay_overdue(edit self, i: Int) -> Bool {
  :overdue(owed) = @trains[i].news else return false
  if not @faults.delays_overdue or @trains[i].shares_label() { return false }

  due = @now + 1 + @rng.below(@faults.longest_delay)
  @delay(i, Delayed { event: :seen(@trains[i].position()), owed, sent: @now, due })
  (@trains[i].news, @trains[i].heard) = (:hidden, @now)
  true
}

fn Railway.delay(edit self, i: Int, message: Delayed) {
  @note_tie(i)
  if min(message.due, last_tick) - @now <= @faults.max_delay { @trains[i].reported_late = @now }
  @delayed.push(message)
}

fn Railway.note_tie(edit self, i: Int) {
  if @trains[i].reported_late == @now { @misordered.add(@trains[i].stay.train) }
}

fn RealTrain.position(self) -> Position {
  Position { label: @stay.last_label, section: @stay.section }
}

fn RealTrain.shares_label(self) -> Bool { @stay.last_label == shared_label }

fn Railway.deliver(edit self, event: Event) {
  @calls.push(:push(@now, event))

  // A window that's been collected can't allow for a message that's later than the limits say.
  if @delayed.all(message => message.owed > @now - max_unseen) { @calls.push(:collect) }
  for edit train in @trains {
    if event.sections().last() == train.trail[0] { train.gone_by = train.gone_by else @now }
  }
}

fn Railway.deliver_delayed(edit self, due: Int) {
  for message in @delayed.filter(message => message.due <= due) {
    if @now - message.sent <= @faults.max_delay {
      @calls.push(:push(message.sent, message.event))
    } else {
      @calls.push(:refused(message.sent, message.event))
      @outages.push((message.sent, @now))
    }
  }

  @delayed.retain(message => message.due > due)
}

// Sends a train's message late, or without its label. The library was still told of the train, so
// the feed owes it nothing more, and the train may go on to leave without a word.
fn Railway.spoil(edit self, i: Int, event: Event) {
  @trains[i].heard = @now
  if @chance(50) {
    due = @now + 1 + @rng.below(@faults.longest_delay)
    @delay(i, Delayed { event, owed: @now, sent: @now, due })
    return
  }

  @calls.push(:refused(@now, match event {
    :step(step) => :step(Step { ..step, label: "" })
    :enter(train) => :enter(Position { ..train, label: "" })
    :leave(train) => :leave(Position { ..train, label: "" })
    else => :seen(Position { ..@trains[i].position(), label: "" })
  }))
}

// The library takes a label for the one train that fits, so the feed mustn't make that a wrong one.
// It loses only the steps of a train with the shared label, and not while another's is missing.
fn Railway.may_miss(self, i: Int, event: Event) -> Bool {
  if not @trains[i].shares_label() { return true }
  event is :step(_) and @trains.all(train => not train.shares_label() or train.news == :current)
}

fn Railway.spoils(edit self, i: Int) -> Bool {
  if @trains[i].shares_label() { return false }
  match @trains[i].news {
    :current => @chance(@faults.refusal_percent)
    :hidden => @faults.hidden_refusal_percent > 0 and @chance(@faults.hidden_refusal_percent)
    :overdue(_) => false
  }
}

// Sends a message that the limits don't depend on, so it may be refused.
fn Railway.offer(edit self, i: Int, event: Event, is_missed: Bool) {
  is_spoiled = not is_missed and @spoils(i)
  if (is_missed or is_spoiled) and event is not :step(_) { @untraceable.add(@trains[i].stay.train) }
  if is_spoiled { @spoil(i, event) } else { @send(i, event, is_missed) }
}

fn Railway.send(edit self, i: Int, event: Event, is_missed: Bool) {
  @note_tie(i)
  if not is_missed { @deliver(event) }
  edit train = @trains[i]
  if not is_missed {
    (train.news, train.heard) = (:current, @now)
    (train.trail, train.gone_by) = ([train.stay.section], none)
    train.reported_late = none
  } else if train.news == :current {
    train.news = if train.shares_label() { :overdue(@now) } else { :hidden }
  } else if train.news == :hidden and event is :step(_) {
    train.news = :overdue(@now)
  }
}

fn Railway.add_train(edit self, is_missed: Bool) {
  section = @any_section()
  if not @is_free(section) { return }
  @train_count += 1
  label: Text = if not is_missed and @chance(30) { shared_label } else { "T{@train_count}" }
  stay = Stay {
    train: @train_count,
    section,
    from: @now,
    until: @now,
    first_label: label,
    last_label: label,
  }

  can_reverse = @chance(50)
  @trains.push(RealTrain { stay, path: [section], trail: [section], can_reverse, heard: @now })
  @offer(@trains.size - 1, :enter(Position { label, section }), is_missed)
}

fn Railway.relabel(edit self, i: Int) {
  if @trains[i].shares_label() { return }
  Position { label, section } = @trains[i].position()
  new_label = "{label}x"
  @trains[i].stay.last_label = new_label
  @offer(i, :relabel(Relabeling { label, section, new_label }), @misses())
}

// Moves a train on if its way is free, or takes it off the map at the end of its line.
fn Railway.advance(edit self, i: Int) {
  Position { label, section: from } = @trains[i].position()
  ways = @setup.links.filter(link => {
    link.from == from and (@trains[i].can_reverse or not @trains[i].path.has(link.to))
  })

  if ways.is_empty() or @chance(10) { return @remove_train(i) }

  to = ways[@rng.below(ways.size)].to
  if not @is_free(to) { return }

  // No program could notice a train coming back unreported, unless it was known to have gone.
  step = Event.step(Step { label, from, to })
  is_return = @trains[i].trail.has(to)
  is_shown = to == @trains[i].trail[0] and @trains[i].gone_by is some(at) and at < @now
  must_send = not @may_miss(i, step) or (is_return and not is_shown)
  if (must_send or is_return) and not @is_up() { return }

  edit train = @trains[i]
  @stays.push(Stay { ..train.stay, until: @now })
  train.stay = Stay { ..train.stay, section: to, from: @now, first_label: label }
  train.path.push(to)
  if train.trail.size == 1 { train.moved = @now }
  train.trail.push(to)
  is_missed = not must_send and (@misses() or (is_return and @chance(50)))
  if is_return and @faults.hidden_refusal_percent > 0 and not is_missed {
    @offer(i, step, false)
  } else if is_return {
    @send(i, step, is_missed)
    if is_missed { @report_position(i) }
  } else {
    @offer(i, if is_missed or @chance(70) { step } else { @long_step(i) }, is_missed)
  }
}

// The latest step, said as one with those that were missed before it. Along a link it would be
// taken at its word, so then it's said as it was. So it is if an earlier step wasn't missed but
// late.
fn Railway.long_step(self, i: Int) -> Event {
  trail = @trains[i].trail
  (start, last, to) = (trail[0], trail[trail.size - 2], trail[trail.size - 1])
  from = if @setup.links.has(Link { from: start, to }) or @trains[i].reported_late is not none {
    last
  } else {
    start
  }

  :step(Step { label: @trains[i].stay.last_label, from, to })
}

// A hidden train that left without a word couldn't be detected by any program, so it waits.
fn Railway.remove_train(edit self, i: Int) {
  is_missed = @misses()
  leave = Event.leave(@trains[i].position())
  if is_missed and (@trains[i].news != :current or not @may_miss(i, leave)) { return }
  @offer(i, leave, is_missed)
  @stays.push(Stay { ..@trains.remove(i).stay, until: @now })
}

// Ends the record by saying what's in each section, though a train that's just hidden stays so.
fn Railway.take_stock(edit self) {
  @deliver(:heartbeat)
  @deliver_delayed(Int.max_value())
  for i in 0..@trains.size {
    if @trains[i].news != :hidden { @report_position(i) }
    if @trains[i].trail.size > 1 { @untraceable.add(@trains[i].stay.train) }
    @stays.push(Stay { ..@trains[i].stay, until: @now })
  }

  for section in copy @setup.sections {
    if @is_free(section) { @deliver(:vacant(section)) }
  }
}

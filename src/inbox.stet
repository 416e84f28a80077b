// Puts the feed in time order. A message waits here until the feed is `max_delay` past it, since an
// earlier one could be accepted until then. A refusal or an interruption waits its turn too, behind
// the latest message that was accepted before it.

import sorted { SortedMap }
import ./events { Event }
import ./feed { Limits }
import ./timeline { Span }

pub data Message { at: Moment, event: Event }

// How far a message's time is believed.
pub type Timing =
  | believable
  // It's far ahead, but follows on from another such time, as a long outage's end does.
  | after_leap
  | unusable  // It's missing, or too far ahead.

// One that has no time is dated at the latest accepted message.
pub data Refused { at: Moment, event: Event, timing: Timing }

// A refusal is boxed, so that its extra field doesn't make every entry of the queue larger.
pub type News =
  | accepted(Message)
  | refused(Box<Refused>)  // Its outage comes just before it.
  | outage(Span)

pub type Inbox {
  pub readonly limits: Limits,

  // The time of the latest accepted message, and the earliest that another could have.
  pub readonly latest: Moment,
  pub readonly earliest: Moment,

  // Each key is a time, and then a number that keeps ties in the order that they came.
  queue: SortedMap<(Moment, Int), News> = SortedMap(),
  count: Int = 0,

  // The accepted messages since `earliest`, and some older ones. It's swept when that passes
  // `swept`.
  recent: Set<Message> = Set(),
  swept: Moment,

  // Whether something was refused or interrupted, and no message has ended that outage yet.
  pub readonly is_down: Bool = false,

  // The times of that outage's refused messages, if they're after `latest`.
  pub readonly ahead: List<Moment> = [],

  // The time of the last message, if that was refused for being too far ahead.
  pub readonly leap: Moment? = none,

  // What `take_overtaken` has covered: the news up to this number, if it's dated by this time.
  covered: (Int, Moment),

  // The time of the last news that was taken out, and every message that has been accepted.
  pub readonly passed: ProofOnly<Moment>,
  pub readonly accepted: ProofOnly<List<Message>> = proof_only([]),
}
  claim @queue.is_valid() and @limits.are_valid()
  // Nothing that's waiting, or is yet to be accepted, comes before what has been taken out.
  claim @passed <= @earliest and @latest - @limits.max_delay <= @earliest <= @latest
  claim every entry in @queue.entries() {
    @passed <= entry.key.0 <= @latest
      and entry.key.1 <= @count
      and if entry.value is :accepted(message) { message.at == entry.key.0 }
  }
  // No message is forgotten while it could be repeated.
  claim every message in @accepted { message.at < @earliest or @recent.has(message) }
  claim every message in @recent { @accepted.has(message) }
  claim every message in @accepted { message.at <= @latest }
  claim every method { @limits == old @limits }
  claim every method except [take_due] { @passed == old @passed and @has_all(old self) }

pub spec fn Inbox.has(self, news: News) -> Bool {
  any entry in @queue.entries() { entry.value == news }
}

pub spec fn Inbox.has_all(self, before: Inbox) -> Bool {
  every news: News { @has(news) or not before.has(news) }
}

// Whether the only difference is that some news has been taken out.
pub spec fn Inbox.only_gave_out(self, before: Inbox) -> Bool {
  identical(self, Inbox { ..before, queue: @queue, passed: @passed })
}

// Whether it has nothing that's due.
pub spec fn Inbox.is_drained(self) -> Bool {
  every entry in @queue.entries() { @earliest < entry.key.0 }
}

pub fn Inbox.new(start: Moment, limits: Limits) -> Inbox {
  require limits.are_valid()

  Inbox {
    limits,
    latest: start,
    earliest: start,
    swept: start,
    covered: (0, start),
    passed: proof_only(start),
  }
}

// A time that's far ahead is either garbled or the end of a long outage. It's taken for the second
// once a message follows on from it.
pub fn Inbox.timing(self, at: Moment) -> Timing {
  if at - @latest <= @limits.max_lead() { return :believable }
  if @leap is some(before) and before < at { :after_leap } else { :unusable }
}

// Judges the time of a message that's about to be refused.
pub fn Inbox.dated(self, at: Moment?, event: Event) -> Refused {
  time = at else return Refused { at: @latest, event, timing: :unusable }
  Refused { at: time, event, timing: @timing(time) }
}

// Returns false for a repeat. That changes nothing, so it doesn't end an outage either.
pub fn Inbox.accept(edit self, message: Message) -> ignorable Bool {
  proved require @earliest <= message.at

  spec is_repeat = (old @accepted).has(message)
  spec is_latest = not is_repeat and message.at >= old @latest

  claim result == not is_repeat
  claim if is_repeat { identical(self, old self) }
  claim if not is_repeat {
    @has(:accepted(message)) and @accepted == old @accepted + [message] and @leap is none
  }

  claim @latest == (if is_latest { message.at } else { old @latest })
    and @earliest == max(old @earliest, @latest - @limits.max_delay)
  claim @is_down == (old @is_down and not is_latest)
  claim if not is_latest { @ahead == old @ahead }
  claim if is_latest and old @is_down {
    @has(:outage(Span { from: old @latest, until: (old self).end_of_outage(message.at) }))
  }

  if @recent.has(message) { return false }

  at = message.at
  @leap = none
  if at >= @latest {
    if @is_down {
      @add(@latest, :outage(Span { from: @latest, until: @end_of_outage(at) }))
    }

    @is_down = false
    @ahead.clear()
    @latest = at
    @earliest = max(@earliest, at - @limits.max_delay)
  }

  @add(at, :accepted(message))
  @recent.add(message)
  @accepted = proof_only(@accepted + [message])
  if @earliest > @swept {
    @recent = @recent.filter(other => other.at >= @earliest)
    @swept = @latest
  }

  true
}

// A refused message may have overtaken others, so its outage lasts until its own time. But if
// that's too far ahead of the next message to be true, it counts as just `max_unseen` ahead.
pub fn Inbox.end_of_outage(self, next: Moment) -> Moment {
  claim next <= result <= next + max(@limits.max_delay, @limits.max_unseen)
  claim every at in @ahead {
    min(at, next + @limits.max_unseen) <= result and (at <= result or at - next > @limits.max_delay)
  }

  var end = next
  for at in @ahead {
    is_credible = at - next <= max(@limits.max_delay, @limits.max_unseen)
    end = max(end, if is_credible { at } else { next + @limits.max_unseen })
  }

  end
}

pub fn Inbox.refuse(edit self, message: Refused, is_leap: Bool = false) {
  claim @has(:refused(Box.of(message))) and @is_down
  claim @has(:outage(Span { from: min(message.at, @latest), until: @latest }))
  claim @ahead == if message.at > @latest { old @ahead + [message.at] } else { old @ahead }

  @leap = if is_leap { message.at } else { none }
  @interrupt(min(message.at, @latest))
  if message.at > @latest { @ahead.push(message.at) }
  @add(@latest, :refused(Box.of(message)))
}

// Takes the feed to be down since this time, until a message is accepted that's no earlier than the
// latest.
pub fn Inbox.interrupt(edit self, from: Moment) {
  @is_down = true
  @add(@latest, :outage(Span { from, until: @latest }))
}

fn Inbox.add(edit self, at: Moment, take news: News) {
  proved require @passed <= at <= @latest and if news is :accepted(message) { message.at == at }

  claim @has(old news) and identical(self, Inbox { ..old self, queue: @queue, count: @count })

  @count += 1
  _ = @queue.put((at, @count), news)
}

// Stops waiting for earlier messages, so that all the news is due.
pub fn Inbox.close(edit self) { @earliest = @latest }

// Takes out the next news, unless a message could still be accepted that comes before it.
pub fn Inbox.take_due(edit self) -> News? {
  claim @only_gave_out(old self)
  claim old @passed <= @passed and if result is some(:accepted(message)) { message.at == @passed }
  claim every news: News {
    if (old self).has(news) { @has(news) or result == news }
  }

  claim if result is none { @is_drained() }

  first = try @queue.first()
  if first.key.0 > @earliest { return none }
  @passed = proof_only(first.key.0)
  @queue.pop_first()?.value
}

// The earliest start of any outage that's still waiting.
pub fn Inbox.earliest_outage(self) -> Moment? {
  claim every span: Span {
    if @has(:outage(span)) { result is some(since) and since <= span.from }
  }

  var earliest: Moment? = none
  for entry in @queue.iter() {
    invariant every other in @queue.entries() {
      if other.value is :outage(span) {
        _rest.entries().has(other) or (earliest is some(since) and since <= span.from)
      }
    }

    if entry.value is :outage(span) { earliest = min(earliest else span.from, span.from) }
  }

  earliest
}

// Returns the refused messages that are still waiting and are dated no later than `now`, apart from
// those that it has returned before.
pub fn Inbox.take_overtaken(edit self, now: Moment) -> List<Refused> {
  claim identical(self, Inbox { ..old self, covered: @covered })

  (count, until) = replace(edit @covered, (@count, now))
  @queue.iter().filter_map((key, news) => {
    :refused(message) = news else return none
    is_new = key.1 > count or message.at > until
    if is_new and message.at <= now { message } else { none }
  })
}

// Puts the feed in time order. A message waits here until the feed is `max_delay` past it, since an
// earlier one could be accepted until then. A refusal or an interruption waits its turn too, behind
// the latest message that was accepted before it.

import sorted { SortedMap }
import ./events { Event }
import ./feed { Limits }
import ./timeline { Span }

pub data Message { at: Moment, event: Event }

pub type News =
  | accepted(Message)
  | refused(Message)  // Its outage comes just before it.
  | outage(Span)

pub type Inbox {
  pub readonly limits: Limits,

  // The time of the latest accepted message, and the earliest that another could have.
  pub readonly latest: Moment,
  pub readonly earliest: Moment,

  // Each key is a time, and then a number that keeps ties in the order that they came.
  queue: SortedMap<(Moment, Int), News> = SortedMap(),
  count: Int = 0,

  // The accepted messages since `earliest`, and some older ones. It's swept when that passes
  // `swept`.
  recent: Set<Message> = Set(),
  swept: Moment,

  // Whether something was refused or interrupted, and no message has ended that outage yet.
  pub readonly is_down: Bool = false,

  // The times of that outage's refused messages, if they're after `latest`.
  pub readonly ahead: List<Moment> = [],

  // The time of the last message, if that was refused for being too far ahead.
  pub readonly leap: Moment? = none,

  // What `take_overtaken` has covered: the news up to this number, if it's dated before this time.
  covered: (Int, Moment),
}

pub fn Inbox.new(start: Moment, limits: Limits) -> Inbox {
  Inbox { limits, latest: start, earliest: start, swept: start, covered: (0, start) }
}

// A time that's far ahead is either garbled or the end of a long outage. It's taken for the second
// once a message follows on from it.
pub fn Inbox.is_too_far_ahead(self, at: Moment) -> Bool {
  at - @latest > max(24h, @limits.max_silence) and not (@leap is some(before) and before < at)
}

// A repeat changes nothing, so it doesn't end an outage either.
pub fn Inbox.accept(edit self, take message: Message) {
  if not @recent.add(message) { return }

  at = message.at
  @leap = none
  if at >= @latest {
    if @is_down {
      @add(@latest, :outage(Span { from: @latest, until: @end_of_outage(at) }))
    }

    @is_down = false
    @ahead.clear()
    @latest = at
    @earliest = max(@earliest, at - @limits.max_delay)
  }

  @add(at, :accepted(message))
  if @earliest > @swept {
    @recent = @recent.filter(other => other.at >= @earliest)
    @swept = @latest
  }
}

// A refused message may have overtaken others, so its outage lasts until its own time. But if
// that's too far ahead of the next message to be true, it counts as just `max_unseen` ahead.
fn Inbox.end_of_outage(self, next: Moment) -> Moment {
  var end = next
  for at in @ahead {
    is_credible = at - next <= max(@limits.max_delay, @limits.max_unseen)
    end = max(end, if is_credible { at } else { next + @limits.max_unseen })
  }

  end
}

pub fn Inbox.refuse(edit self, take message: Message, is_leap: Bool = false) {
  @leap = if is_leap { message.at } else { none }
  @interrupt(min(message.at, @latest))
  if message.at > @latest { @ahead.push(message.at) }
  @add(@latest, :refused(message))
}

// Takes the feed to be down since this time, until a message is accepted that's no earlier than the
// latest.
pub fn Inbox.interrupt(edit self, from: Moment) {
  @is_down = true
  @add(@latest, :outage(Span { from, until: @latest }))
}

fn Inbox.add(edit self, at: Moment, take news: News) {
  @count += 1
  _ = @queue.put((at, @count), news)
}

// Stops waiting for earlier messages, so that all the news is due.
pub fn Inbox.close(edit self) { @earliest = @latest }

// Takes out the next news, unless a message could still be accepted that comes before it.
pub fn Inbox.take_due(edit self) -> News? {
  first = try @queue.first()
  if first.key.0 > @earliest { return none }
  @queue.pop_first()?.value
}

// The earliest start of any outage that's still waiting.
pub fn Inbox.earliest_outage(self) -> Moment? {
  @queue.iter().filter_map((_, news) => if news is :outage(span) { span.from } else { none }).min()
}

// Returns the refused messages that are still waiting and are dated before `now`, apart from those
// that it has returned before.
pub fn Inbox.take_overtaken(edit self, now: Moment) -> List<Message> {
  (count, before) = replace(edit @covered, (@count, now))
  @queue.iter().filter_map((key, news) => {
    :refused(message) = news else return none
    is_new = key.1 > count or message.at >= before
    if is_new and message.at < now { message } else { none }
  })
}

// The feed's clock: when it was down, and how far back its news can still reach.

import ./timeline { Span }

// What the caller knows about the feed and the railway. Each has to be more than zero, except that
// `max_delay` may be zero.
pub data Limits {
  // A longer wait between two messages is an outage.
  max_silence: Duration,

  // A train that moves without a message is reported again within this long.
  max_unseen: Duration,

  // No train stays in one section for longer than this without being reported.
  max_stand: Duration,

  // A message may be dated up to this long before the latest one.
  max_delay: Duration = 0s,
}

pub fn Limits.are_valid(self) -> Bool {
  @max_silence > 0s and @max_unseen > 0s and @max_stand > 0s and @max_delay >= 0s
}

// A message that's further ahead of the latest than this isn't believed.
pub fn Limits.max_lead(self) -> Duration { max(24h, @max_silence) }

pub type Feed {
  pub readonly limits: Limits,

  // The time of the latest message.
  pub readonly now: Moment,

  // A train that moved before this has had over `max_unseen` of unbroken feed to be reported in.
  pub readonly horizon: Moment,
  pub readonly is_down: Bool = false,

  // An outage lasts until this time at least, whatever messages are dated in it.
  pub readonly down_until: Moment,
  up_since: Moment,
}
  claim @horizon <= @up_since or @horizon <= @now - @limits.max_unseen
  claim @horizon <= @now and @up_since <= @now and @limits.are_valid()

pub fn Feed.new(start: Moment, limits: Limits) -> Feed {
  require limits.are_valid()

  Feed { limits, now: start, horizon: start, down_until: start, up_since: start }
}

// Moves the clock on to a new message. Returns the time since the last one, if that was an outage.
pub fn Feed.advance(edit self, to: Moment) -> Span? {
  require @now <= to

  claim (result is not none)
    == (old @is_down or old @now < old @down_until or to - old @now > @limits.max_silence)
  claim if result is some(outage) { outage.from == old @now and outage.until == to }
  claim @now == to and not @is_down and @limits == old @limits and @horizon >= old @horizon

  // An outage gives a hidden train no chance to show itself, so it settles nothing.
  claim if result is not none { @horizon == old @horizon }
  claim @down_until == old @down_until

  since = replace(edit @now, to)
  if @is_down or since < @down_until or to - since > @limits.max_silence {
    @is_down = false
    @up_since = to
    return Span { from: since, until: to }
  }

  if to - @up_since > @limits.max_unseen { @horizon = to - @limits.max_unseen }
  none
}

// Where the horizon stood at this time. It's none if an outage makes that unknown.
pub fn Feed.horizon_at(self, at: Moment) -> Moment? {
  latest = at - @limits.max_unseen
  if @horizon <= latest { return @horizon }
  if @up_since < latest { latest } else { none }
}

// Takes the feed to be down until the next message, and until this time at least.
pub fn Feed.interrupt(edit self, until: Moment) {
  claim identical(self, Feed { ..old self, is_down: true, down_until: max(old @down_until, until) })

  @is_down = true
  @down_until = max(@down_until, until)
}

// The quiet time of one site. It starts as all time, and each busy span is cut out of it.

import ./causes { Cause }

pub data Span { from: Moment, until: Moment }

// The time between two busy spans.
pub data Gap { from: Moment, until: Moment, opened_by: Cause, closed_by: Cause }

pub type Timeline {
  // These gaps have closed, but news of a missed step could still cut them.
  pub readonly pending: List<Gap> = [],

  // The start of the gap that's still open.
  pub readonly open_since: Moment,
  opened_by: Cause = :start_of_record,

  // The end of the last gap that was released. Nothing before this can change.
  pub readonly settled: Moment,

  pub readonly start: ProofOnly<Moment>,
  pub readonly busy: ProofOnly<List<Span>> = proof_only([]),
  pub readonly released: ProofOnly<List<Gap>> = proof_only([]),
}
  // No released gap overlaps a busy span, whichever of the two came first.
  claim every gap in @released { gap.until <= @settled and is_clear(gap, @busy) }
  claim every gap in @pending { is_clear(gap, @busy) }
  claim every span in @busy { span.until <= @open_since }
  claim @start <= @settled <= @open_since
  claim every gap in @pending { @settled <= gap.from < gap.until <= @open_since }
  claim is_in_order(@pending)
  // No quiet time is lost.
  claim every at: Moment {
    if @start <= at < @open_since and @is_quiet_at(at) {
      is_in_gap(at, @pending) or is_in_gap(at, @released)
    }
  }

pub spec fn Timeline.is_quiet_at(self, at: Moment) -> Bool {
  every span in @busy { at < span.from or span.until <= at }
}

pub spec fn is_in_gap(at: Moment, gaps: [Gap]) -> Bool {
  any gap in gaps { gap.from <= at < gap.until }
}

// A span with no length still overlaps a gap that it's inside.
pub spec fn is_clear(gap: Gap, busy: [Span]) -> Bool {
  every span in busy { span.until <= gap.from or gap.until <= span.from }
}

spec fn is_in_order(gaps: [Gap]) -> Bool {
  every later in 0..gaps.size {
    every earlier in 0..later { gaps[earlier].until <= gaps[later].from }
  }
}

// Whether a span runs up to the present, and starts after the last gap that was released.
pub spec fn Timeline.can_block(self, span: Span) -> Bool {
  @settled <= span.from <= span.until and @open_since <= span.until
}

pub fn Timeline.new(start: Moment) -> Timeline {
  Timeline { open_since: start, settled: start, start: proof_only(start) }
}

// Records that the site was busy. A span always runs up to the present, however far back it starts.
pub fn Timeline.block(edit self, span: Span, cause: Cause) {
  require @settled <= span.from, "a window that was reported is final"
  require span.from <= span.until and @open_since <= span.until
  proved require @can_block(span)

  claim @busy == old @busy + [span] and @released == old @released
  claim @open_since == span.until and @opened_by == cause and @settled == old @settled

  // The quiet time before the span is all kept.
  claim every i, gap in old @pending {
    if gap.from < span.from {
      i < @pending.size
        and @pending[i].from == gap.from
        and @pending[i].until == min(gap.until, span.from)
    }
  }

  claim if old @open_since < span.from {
    @pending.last() is some(gap) and gap.from == old @open_since and gap.until == span.from
  }

  if @open_since < span.from {
    gap = Gap { from: @open_since, until: span.from, opened_by: @opened_by, closed_by: cause }
    @pending.push(gap)
  } else {
    cut_back(edit @pending, span.from, cause)
  }

  @open_since = span.until
  @opened_by = cause
  @busy = proof_only(@busy + [span])
}

// Removes all the time after `end` from the gaps.
fn cut_back(edit gaps: List<Gap>, end: Moment, cause: Cause) {
  while gaps.last() is some(gap) and gap.from >= end { _ = gaps.pop() }
  if edit gaps.last() is some(gap) and gap.until > end {
    gap.until = end
    gap.closed_by = cause
  }
}

// Takes out the gaps that ended by `until`. The caller must never block any time before that again.
pub fn Timeline.release(edit self, until: Moment) -> List<Gap> {
  claim result + @pending == old @pending
  claim every gap in result { old @settled <= gap.from < gap.until <= until }
  claim every gap in @pending { gap.until > until }
  claim @released == old @released + result and @busy == old @busy
  claim old @settled <= @settled <= max(old @settled, until) and @open_since == old @open_since

  // No time is given out twice.
  claim is_in_order(result)
  claim every gap in result {
    every earlier in old @released { earlier.until <= gap.from }
  }

  count = @pending.find_where(gap => gap.until > until) else @pending.size
  gaps = copy @pending[..count]
  @pending.remove_range(0, count)
  if gaps.last() is some(gap) { @settled = gap.until }
  @released = proof_only(@released + gaps)
  gaps
}

// No gap that's yet to be released starts before this.
pub fn Timeline.next_start(self) -> Moment { @pending.first()?.from else @open_since }

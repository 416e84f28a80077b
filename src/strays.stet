// Trains that only a refused message told of. Such a message can't be fitted into a run, but its
// train may stand where it was put, or go anywhere from there, long after the feed is back.

import ./checks { Checks }
import ./timeline { Span }
import ./track { Section }

pub type Strays {
  start: Moment,

  // For each section, from the first time that a stray was put there until the last.
  pub readonly told: Map<Section, Span> = Map(),

  // The last time for one that bears a reminder's label. Its reports would be taken for a
  // reminder's, so it's lost only by standing too long.
  bearers: Map<Section, Moment> = Map(),
}

pub fn Strays.new(start: Moment) -> Strays { Strays { start } }

// Records that a stray was put in the section at some time in this span. Every section counts as
// checked when the record starts, so one that was put there earlier counts from then.
pub fn Strays.add(edit self, section: Section, given: Span, is_bearer: Bool = false) {
  when = Span { from: max(given.from, @start), until: max(given.until, @start) }
  edit span = @told.get_or_insert(section, when)
  span.from = min(span.from, when.from)
  span.until = max(span.until, when.until)
  if is_bearer {
    @bearers[section] = max(@bearers.get(section) else when.until, when.until)
  }
}

// Stops believing any time that's later than this, so that a garbled one can't last forever.
pub fn Strays.limit_to(edit self, latest: Moment) {
  for _, edit span in @told { span.until = min(span.until, latest) }
  for _, edit at in @bearers { at = min(at, latest) }
}

// Takes out each section whose strays have since moved on, and had time to be reported.
pub fn Strays.take_lost(edit self, checks: Checks) -> Map<Section, Span> {
  @bearers.retain((_, at) => at >= checks.earliest_stand)
  lost = @told.filter((section, span) => {
    span.until < checks.doubtful_since(section) and not @bearers.has(section)
  })

  @told.retain((section, _) => not lost.has(section))
  lost
}

// A route doesn't come back to its start or go beyond its end, and a train that has missed steps is
// taken to have kept to its routes. But one that had nowhere on them to wait must have gone off
// them and turned back, so it may have been on any path between its reports.
//
// The tracker asks this of the accepted messages, and a leg asks again with the refused ones too.

import ./track { Section }

// A section is checked when it's said to be vacant or to hold a train. `gone_by` is when a check
// first showed that the train had left the section of its last report.
//
// Returns `gone_by` if the train had nowhere to wait, since every section on its routes has been
// checked from then on. That's what to ask with for the next part of its way, if there is one: a
// train that could wait on these routes needn't have left any that come after them.
pub fn off_routes_since(
  gone_by: Moment?,
  routes: [Section],
  at: Moment,
  last_checked: fn(Section) -> Moment,
) -> Moment? {
  since = try gone_by

  // A check at the very time of the train's report shows only the order of the two messages.
  if since < at and routes.all(section => last_checked(section) >= since) { since } else { none }
}

// The record of one train's journey over the map.

import ./causes { Evidence, RunId }

// Unless the evidence is `reported`, the stay was somewhere between the two times.
pub data Visit { section: Text, from: Moment, until: Moment, evidence: Evidence }

pub type Origin =
  | entered  // It was reported coming onto the map.
  | found    // It was already on the map. Its first visit dates from when it was found.

pub type Ending =
  | left        // It was reported leaving the map.
  | lost        // It stopped being reported, and may have gone anywhere downstream.
  | unfinished  // It was still on the map when the record ended.

pub data Run {
  id: RunId,

  // Each label that it had, in order.
  labels: List<Text>,
  visits: List<Visit>,
  origin: Origin,
  ending: Ending,
}

// What keeps a site from being quiet.

// Runs are numbered from 1, in the order that their trains were first reported.
pub type RunId = Int

// How sure it is that a train was in a section.
pub type Evidence =
  | reported  // The feed said so, and gave the times.
  | inferred  // It was there at some point, but a step was missed, so the times are only bounds.
  | possible  // It may have been there.

// A train, under the label that it had at the time.
pub data Train { run: RunId, label: Text, evidence: Evidence }

// What opened or closed a quiet window.
pub type Cause =
  | train(Train)
  | outage  // Or a train that only a refused message told of.
  | start_of_record
  | end_of_record  // The record ended before it could show that the site stayed empty any longer.

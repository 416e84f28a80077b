# Notes

## Open questions
- A message that's far ahead is accepted if it follows on from another such time. If it's refused for
  some other reason, should its time be believed? Today it is for which stays are sure, so it breaks no
  stay that's under way, but it isn't for where other trains went. Never believing it would be safer
  for rule 8, and would change some answers.

## Rules that must always hold
1. A quiet window never overlaps a time when a train was, or may have been, in any section of the
   site.
2. When a missed step allows several routes, all of them count as possibly occupied.
3. A feed outage never counts as quiet time.
4. A window that I've been given is final: nothing that the feed says later takes it back, and I'm
   never given the same time twice.
5. I'm told of all the time that's known to be quiet, and each window names what opened and closed
   it.
6. A train stays one run through a relabeling or a missed step, and each run is reported once. One
   that stays unreported until it's lost begins a new run when it's found.
7. If nothing is refused or interrupted, a feed that's out of order within `max_delay`, or has
   repeats, gives me exactly the runs and windows of the same feed sorted and without them, however
   often I collect.
8. A slot is called clear only if one window that I've been given covers it, and spoiled only if a
   train really was in the site during it.
9. A verdict is given once, and nothing that the feed says later changes it.
10. Nothing that's known to be a reminder is reported to me as a train.

README.md's known bugs include one that breaks rule 1, and one that breaks rule 8.

## Other rules
These are the ones that neither SPEC.md nor README.md gives.

### Following trains
- Labels needn't be unique. `Enter` always starts a run, and a message that fits no one train starts a
  run as found. So does a step that skips sections, if several trains with its label were last seen in
  its first.
- Every route counts, however long, since the map has no distances or speeds.
- A step that skips sections is filled in like a missed step, and doesn't count as a use of its first.
  If the map has no route for it, one run ends as lost and another begins as found. A step from a
  section to itself, with no such link, skips sections.
- If a train may have turned back, every section on any path between its two reports counts. A meeting
  shows that even at the very time of its next report, but news that it had left its section has to
  come before then.
- A found train may have been in any section that leads to it, since that section was last used
  `max_unseen` or more ago. If it's found by a step that skips sections, that goes for the step's end
  too. Its visits on the way then reach back only about `max_unseen`, so they're called possible.
- A train's time is up `max_unseen` after another comes into its section or that's said to be vacant,
  or `max_stand` plus `max_unseen` after its last report. After an outage, the wait of `max_unseen`
  starts again. It's lost at the first accepted message after its time is up. Every section that it
  could get to is busy from its last report until then, or until the end of the record.

### Refused messages
- **Errors.** One that's within `max_delay` but unsound gives the error for its fault, and costs as much
  as a late one. One with bytes that aren't UTF-8 is malformed and never a repeat, even if they're in a
  field that its kind doesn't use.
- **Its time.** If it's dated ahead of the next accepted message, its train counts at its own time, or
  at the end of the outage if that's earlier. In what it shows of other trains, one that has no usable
  time or is too far ahead counts as just after the latest accepted one. A malformed heartbeat from Go
  has no usable time, and nor has a `Vacant` whose time is out of range.
- **Its train.** It changes no run, but its train counts, with an outage named as the cause. Every
  section that the train could get to is busy until it's lost, from the last known section that's
  named. A message of an unknown kind may have told of a train in each section that it names.
- **The way by which that train came** is busy too, unless it's entering, or the run of a train on the
  map already puts it there. If just one train fits, and it has no later report and hasn't turned back,
  that's every route since its last report. Otherwise it's all that's upstream, at least as for a train
  that was found at the message's own time. For a step that skips sections, every route between its
  ends is part of that way.
- **Between two reports of a followed train,** it counts even if it comes after the second. One that's
  dated at the very time of a report counts on both sides of it. The train's run doesn't change, and it
  isn't lost any sooner.
  - If it has the train's label, it may be the train's own, if that could have gone that way. Wherever
    it would then have put the train, on the way there or on to the second report, is busy until that
    report.
  - Otherwise, unless it's about a reminder, it says that each section that it names is vacant or holds
    another train, apart from the first of a step that skips sections. A missing label counts as
    another train's. If the train may then have turned back, its paths are busy and name it.
- A repeat, an interruption or a line that's just an outage doesn't come between the two messages
  that end a long outage. Any other message does.

### Reminders
- A message is about a reminder only if each of its labels is a reminder's. One of an unknown kind isn't
  known to be, and nor is a relabeling to or from a missing label. A relabeling from a reminder's label
  to any other counts as a `Seen` of a train with the new one, even if it's refused.
- A reminder's message is a repeat only of the same message, and not of a heartbeat at its time.
- A train that has been given a reminder's label is followed only by accepted messages. `Enter` is never
  about it, and nor is a step that skips sections if it has no route or several such trains were last
  seen in its first. What's said of it under that label doesn't count as a use of a section. Any other
  message with the label is taken for a reminder's, but if it shows or moves one where the train could
  have got, the train may have turned back before its next report.
- Such a train also stops being followed if a reminder is relabeled with its label in its section, or
  at a step out of that section that may have been its own but wasn't followed. A refused message can
  stop it too, unless it's dated before the train's last report. If it comes too late for that, the run
  stands, but a train also counts as left in that section, and is lost only by standing too long.
- After a refused or untimed relabeling to a reminder's label, any run that the train had ends as
  usual, though the train is kept. If the section is unknown, each train on the map with the old label
  is kept, from where it was last reported.

### Windows and nights
- Every window is reported, however short, as long as it has some length. It may start at the instant
  that a train leaves. In a tie, it names the last train to open it and the first to close it.
- A stay isn't sure, though its two reports still are, if:
  - The train may have turned back, even if the map has no way for it to come back.
  - A train with its label was found where it could have got. All the others on the map with that label
    are then unsure from their last report until their next, which does the same to the rest.
  - A refused message that's dated within it, and isn't about a reminder, says that the section was
    vacant, or that a train came into it or left it.
- A train that's relabeled during a slot is named by the first label that it surely had there.
- Spare time ends where the night does, even if the window goes on.

### Setup
- With no nights, any job that isn't negative is valid. Go rounds a job up to a whole microsecond.
- A key in the command's setup may be in any case. One that's given twice in an object is refused,
  since only one of its values could be used.
- State is kept only in memory. After a restart, replay the feed or begin a new record.

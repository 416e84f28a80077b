# Notes

## Rules that must always hold
1. A quiet window never overlaps a time when a train was, or may have been, in any section of the
   site.
2. When a missed step allows several routes, all of them count as possibly occupied.
3. A feed outage never counts as quiet time.
4. A window that I've been given is final: nothing that the feed says later takes it back, and I'm
   never given the same time twice.
5. I'm told of all the time that's known to be quiet, and each window names what opened and closed
   it.
6. A train stays one run through a relabeling or a missed step, and each run is reported once. One
   that stays unreported until it's lost begins a new run when it's found.
7. If nothing is refused or interrupted, a feed that's out of order within `max_delay`, or has
   repeats, gives me exactly the runs and windows of the same feed sorted and without them, however
   often I collect.
8. A slot is called clear only if one window that I've been given covers it, and spoiled only if a
   train really was in the site during it.
9. A verdict is given once, and nothing that the feed says later changes it.
10. Nothing that's known to be a reminder is reported to me as a train.
11. With no reminder labels listed, every answer is as it would be if the library knew nothing of
    reminders.

## Other rules
- A step along a link is taken at its word. One that skips sections is filled in like a missed step.
  If the map has no route for it, one run ends as lost and another begins as found.
- Every route counts, however long, since the map has no distances or speeds. Each of its sections is
  busy from the train's last report until its next.
- A route doesn't come back to its start or go beyond its end. But if a train's section was said to
  be vacant or to hold another train before its next report, and every section on its routes has
  been since, then it may have turned back. So it may if another train stepped into its section from
  another on its routes, even at the very time of its next report. Every section on any path between
  its two reports then counts.
- A refused message that's dated between those reports counts as saying that a section is vacant or
  holds another train, even if it comes after the second. It does so for each section that it names,
  apart from the first of a step that skips sections, unless it may be the train's own or is about a
  reminder. A missing label counts as another train's. The paths are then busy and name the train,
  but its run doesn't change, and it isn't lost any sooner. One that's dated at the very time of the
  first report counts as after it.
- Labels needn't be unique. `Enter` always starts a run. Any other message is about the latest
  train with that label in that section, or else the only one with it that could have got there, or
  else a new train, whose run begins as found. So is a step that skips sections, if several
  trains with its label were last seen in its first.
- A found train may have been in any section that leads to it, since that section was last used
  `max_unseen` or more ago. If it's found by a step that skips sections, that goes for the step's end
  too. Its visits on the way then reach back only about `max_unseen`, so they're called possible.
- A train's time is up `max_unseen` after another comes into its section or that's said to be vacant,
  or `max_stand` plus `max_unseen` after its last report. Only the second counts if it has a
  reminder's label. It's lost at the first accepted message after its time is up. Every section that
  it could get to is busy from that report until it's lost, or until the end of the record if that
  comes first.
- A step that skips sections doesn't count as a use of its first.
- After an outage, the wait of `max_unseen` starts again.
- An interruption or a refusal is an outage from the latest time accepted before it until the next
  accepted message that's no earlier, even if messages dated between them follow.
- A late message's outage starts at its own time, however long ago that was, or for each site at the
  end of the last window that was collected, if that's later.
- A refused message that's dated ahead of the next accepted one counts at its own time, up to
  `max_unseen` ahead. Its outage lasts until then. If it's further ahead but within `max_delay`, its
  own time still stands.
- A repeat doesn't end an outage. A message with bytes that aren't UTF-8 is malformed and never a
  repeat, even if they're in a field that its kind doesn't use.
- A repeat, an interruption or a line that's just an outage doesn't come between the two messages
  that end a long outage. Any other message does.
- A message that's within `max_delay` but refused for another reason gives that error, and costs as
  much as a late one.
- A refused message changes no run, but its train counts, with an outage named as the cause. Every
  section that it could get to is busy until it's lost, from the last known section that's named.
- The way by which that train came is busy too, unless it's entering, or the run of a train on the
  map already puts it there. If just one train fits, and it has no later report and hasn't turned
  back, that's every route since its last report. Otherwise it's all that's upstream, at least as for
  a train that was found at the message's own time.
- Every route between the ends of a refused step that skips sections is busy from its train's last
  report before it. If no known train fits, it's busy as for a found one.
- A refused message that's dated between two reports of a train with its label may be that train's, if
  it could have gone that way. Wherever the message would then have put it, on the way there or on to
  the second report, is busy until that report. One at the very time of a report counts on both sides.
- A message of an unknown kind may have told of a train in each section that it names.
- Every window is reported, however short, as long as it has some length. It may start at the instant
  that a train leaves. In a tie, it names the last train to open it and the first to close it.
- A train that may have turned back isn't sure between its two reports, even if the map has no way
  for it to come back. A step from a section to itself, with no such link, skips sections.
- If a train is found where another with its label could have got, all the others on the map with
  that label may be mixed up with it. Each is unsure from its last report until its next, and that
  next report does the same to the rest.
- A stay between two reports isn't sure if a refused message, dated within it, says that the section
  was vacant, or that a train came into it or left it. The two reports still are.
- In what it shows of other trains, a message with no usable time, or one that's too far ahead, counts
  as just after the latest accepted one.
- A job has to fit the shortest night. With no nights, any job that isn't negative is valid. Go rounds
  a job up to a whole microsecond.
- Spare time ends where the night does, even if the window goes on.
- A train that's relabeled during a slot is named by the first label that it surely had there.
- A key in the command's setup may be in any case. One that's given twice in an object is refused,
  since only one of its values could be used.
- A reminder's message is a repeat only of the same message, and not of a heartbeat at its time.
- A reminder that's relabeled with another reminder's label is still one. If it gets any other label,
  that counts as a `Seen` of a train with the new one, which may have been there before. So does any
  refused relabeling from a reminder's label to one that isn't.
- A train is still there once it's given a reminder's label.
- A train that has been given a reminder's label is followed only by accepted messages that have that
  label and start in the section of its last report. `Enter` is never about it, and nor is a step that
  skips sections if it has no route or several such trains were last seen in its first. What's said of
  it under that label makes no stay sure, and doesn't count as a use of a section.
- Any other message with that label, accepted or not, is taken for a reminder's. But if it shows or
  moves one where that train could have got, it may have been the train's. Until its next report,
  that train may then have turned back.
- No later message is taken for that train's own once the section of its last report is said to be
  vacant or to hold another train, or a reminder with its label is put up, moved or relabeled there.
  A refused message counts, unless it's dated before that report. So does a step out of that section
  that may have been the train's but wasn't followed. If it comes too late for that, the run stands,
  but a train also counts as left in that section, and is lost only by standing too long.
- The train of a refused or untimed relabeling to a reminder's label is lost only by standing too
  long, though any run that it had ends as usual. If the section is unknown, that goes for each train
  on the map with the old label, from where it was last reported.
- A refused message about a reminder makes no stay unsure. A message of an unknown kind isn't known to
  be about a reminder, whatever its label, and nor is a relabeling to or from a missing label.
- State is kept only in memory. After a restart, replay the feed or begin a new record.

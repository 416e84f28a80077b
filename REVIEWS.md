# Reviews

Bugs 2, 3, 4 and 10 below are open. Bugs 1 and 5 to 9 are fixed, and bug 11 is now the rule in NOTES.md.
Of the gaps, these are closed: a relabeled train that misses a step or whose relabeling is refused, a
reminder that's put up behind it or taken for it once it has gone, a train's own refused step on a loop,
and unknown keys in the setup.

## 2027-01-09, at 1ccd309
I read the code and its claims, and ran the built library from Go, and the command. I tried most of
the ticket's cases, reminders against relabelings, refusals and missed steps, the limits and times at
their extremes, an empty map, eight callers at once, and feeds that were cut short, sent twice, in
CRLF or Latin-1, or the command's own output. On 60,000 random feeds, nothing stopped the library,
no window overlapped a run, and "fits" agreed with the windows. In the half with no relabeling between
a train and a reminder, reminders gave exactly the reports of heartbeats. Both large Go tests took
about 11 seconds.

Below, times are minutes from `Start`, a time alone is a heartbeat, and `Finish` follows. `MaxSilence`
is 24 hours, `MaxUnseen` 10 minutes, `MaxStand` 72 hours and `MaxDelay` zero. BLOK is a reminder's
label, the job is 60, and the one night is 0-100.

### Bugs, worst first
**1. A false window, when a reminder's relabeling to a train is refused.** The links are A to C, S to
C and C to D, and the site is S.
- Input: 5 V enters A; 6 V is relabeled BLOK in A; 80 S vacant; 83; 82 BLOK is relabeled T in C, which
  is refused as late; 84; 200 S vacant.
- Right: no window before 84, and the night is unknown. By NOTES.md the relabeling is a `Seen` of T,
  which may have stood in S until 79, so a window there breaks rule 1. That's the answer if the refused
  message is a `Seen` of T, or if V keeps its label. Accepted, it gives no window before 82.
- Got: S is quiet 0-82, the night fits, and the best slot begins at 0. If that line has no time, the
  command gives 0-80 and "fits".

**2. The command accepts bytes that aren't UTF-8, with no warning, and can give a false window.** The
map and site are those of bug 1, and the feed is in Latin-1.
- Input: 5 Ä1 enters A; 80 S vacant; 82 Ö1 leaves C; 200 S vacant.
- Right: a warning for each of the two lines, and no window before 82, since Ö1 may have come from S.
  NOTES.md says that such a message is malformed. In UTF-8 there are two runs, the one window is
  82-200, and the night is unknown.
- Got: one run of a train `�1`, S is quiet 0-200, and the night fits. Likewise a BLOK with one garbled
  byte is reported as the train `BL�K`, with no warning.

**3. Reminders take minutes once a few trains have been relabeled BLOK.** The map is `network()` in
hosts/go/scale_test.go, with its limits.
- Input: at 0, a train enters section 49 of each of ten lines, and is relabeled BLOK there. Then each
  minute for three days has a heartbeat, ten `Seen` of BLOK in random sections from 0 to 44 of any
  line, and a `Collect`. That's 43,200 reminder messages.
- Right: seconds. It takes under one without the ten trains, and 1.6 million ordinary messages on this
  map take 11.
- Got: 248 seconds. One day takes 0.06 seconds with no such train, 5.7 with one and 68 with ten.

**4. A night is called blocked by a train that a refused message shows leaving.** The map is A, B, C,
D in a two-way line, and the site is B.
- Input: 10 T enters B; 21; 20 T steps B to D, which is refused as late; 22; 90 T is seen in B; 91 T
  leaves B; 200 B vacant.
- Right: unknown. T was away for some of 20-90, so rule 8 forbids calling every slot spoiled, and
  NOTES.md says that a stay isn't sure if a refused message says that a train left the section. It's
  unknown if that step is accepted, or if the refused one is from B to C.
- Got: blocked. So it is if the refused message at 20 is T stepping from B to the unknown section X, T
  stepping from C to D, or U seen in B, though each shows that T wasn't standing there.

**5. A malformed `Vacant` from Go loses its time and what it said.** Here its unused `NewLabel` is
"\xff", so it gives `ErrMalformed`. The map is one-way from A to B to C to D, and the site is B.
- Input: 10; 20 B vacant, malformed; 12; 21; 200 B vacant. Right: B is quiet 0-10 and 21-200, since by
  NOTES.md a refused message's outage lasts until its own time. A `Vacant` that's refused for an
  unknown section gives that. Got: 0-10 and 12-200.
- Input: 50; 40 B vacant, malformed; 60; 200 B vacant. Right: the first window is 0-40, as for any late
  message. Got: 0-50.
- Input: bug 4's map and messages, with B vacant at 20, malformed, in place of the second and third.
  Right: unknown, as when it's refused as late. Got: blocked.

### Known gaps, for the owner to decide
README.md or NOTES.md names each of these. Unless it says otherwise, the map is one-way from A to B
to C to D, the site is B, and the feed ends with 200 B vacant.

**A site is called quiet with a train in it, and the night fits:**
- A train that's relabeled BLOK misses one step, and then stands. 10 T enters A; 11 T is relabeled
  BLOK; 20 A vacant; 31; 150 BLOK steps B to C. B is quiet 31-200, though the train stood there until
  150. It's the same if the relabeling is missed, or refused as late, and BLOK's step to B arrives.
- A reminder is put up and taken down behind such a train. 10 T enters A; 11 T is relabeled BLOK; 12 A
  vacant; 13 BLOK enters A; 14 BLOK leaves A; 150 BLOK leaves B. The run ends as left at 14, and B is
  quiet 0-200, though the feed showed at 12 that the train had moved on.
- A train's only line is unreadable, as with `"label": 4711` entering B at 5. After a heartbeat at 6, B
  is quiet 6-200. There's a warning.
- A train comes in during one outage, and leaves during the next. 10; `Interrupt`; 30; 140;
  `Interrupt`; 160. B is quiet 30-140.
- A step from A to C is believed if there's such a link, though the train took a loop through B.
- A hidden train has a namesake. With links from A and B to C: 10 T enters A; 150 another T, from B,
  leaves C. B is quiet 0-200.
- A meeting's own step is missed. The map is W, A, B, C in a two-way line, with the site S off A. 10 T
  enters A; 15 U enters C; 20 U steps C to B; 22 U steps A to W; 23 U leaves W; 28 T leaves C; 100 S
  vacant. S is quiet 0-100, though T could only have let U by from there.
- A message is later than `MaxUnseen`. 80 B vacant; 95 T enters B; 96 T leaves B; 110; `Collect` gives
  0-95; then 79 V steps B to C is refused, too late to take it back.

**Quiet time is lost:**
- One unrelated reminder can cost three days. 10 T enters A; 11 T is relabeled BLOK; 12 A vacant; 13
  BLOK is seen in D; 30; and B is said to be vacant daily. B is busy from 11 to 4345. With a heartbeat
  in place of the reminder, it's quiet from 30 and the night fits.
- A reminder is reported as a train that's known to have gone. 10 T enters B; 11 T is relabeled BLOK;
  12 B vacant; 15 BLOK is seen in B; 90 BLOK leaves B. The run has B 10-90 as reported, and the next
  window is opened by BLOK at 90, though the train had no way back to B. This sits badly with rule 10.
- A site with a section that's never used gets no window. With the site B and C, 10 T enters B and 20 T
  leaves B, there's none, even before 10.
- Two rising times far ahead end the record. After 10; 100000; 100001, every true message is late.

## 2027-01-09, a second review, at 07e0ecf
The code is the same as above, so those bugs stand, and I looked elsewhere. From Go, I simulated over
two million small railways with loops, then made one true message late, untimed or unlabeled, and
compared the reports with where the trains were. I also tried the start of the record, the command's
setup, and the large map with other links, feeds and delays. Two things held throughout. With no
reminder labels, 100,000 random feeds gave exactly the reports and errors of d38a133, which knew
nothing of reminders. And 50,000 shuffled feeds with repeats, half with trains relabeled BLOK, gave
the reports of the tidy ones.

Times, limits, labels, the job and the night are as above.

### Bugs, worst first
**6. A false window, when a train's message is dated just before `Start`.** That's likely whenever a
record begins on a running feed. The map is one-way from A to B to C to D, and the site is B.
- Input: -1 T steps A to B, which is refused as late; 1; 12; 150 B vacant; 170; 199 T leaves C; 200 B
  vacant. T stood in B until 149, and only its step to C was missed.
- Right: no window before 170, and the night is unknown. By NOTES.md a refused message's train keeps
  B busy until it's lost, and nothing shows it gone until 150. That's the answer if the step is dated
  0, whether it's accepted or refused as late.
- Got: B is quiet 12-150 with T in it, the night fits, and the best slot begins at 12. The command
  also says "fits", with its default limits, a heartbeat each minute and the step one second early.

**7. A false window, when the `Vacant` that shows a train has turned back is refused.** The links are A
to S, S to A and A to C, and the site is S.
- Input: 10 T enters A; 21; 20 A vacant, which is refused as late; 22; 90 T is seen in A; 91 T leaves
  A; 200 S vacant.
- Right: no window in 10-90, and the night is unknown, as when that message is accepted. T wasn't in A
  at 20 and was back by 90, so it can only have been in S. README.md says that a return is allowed for
  if the train's section is said to be vacant, and it excepts refused messages only for meetings.
- Got: S is quiet 0-20 and 22-200, and the night fits. With no time on that message, it's 0-19 and
  22-200 if the heartbeat before is at 19.

**8. A false window, when a step by a train that's relabeled BLOK is overtaken by its next.** The map
and site are those of bug 7.
- Input: 5 T enters A; 6 T is relabeled BLOK in A; 81 BLOK steps A to C; 80 BLOK steps S to A, which is
  refused as late; 82 BLOK leaves C; 93; 200 S vacant. The train's step into S was missed.
- Right: no window in 6-80, and the night is unknown, by rule 1. That's the answer if the two steps come
  in order, if the late one is refused just before the step to C, or if T keeps its label.
- Got: S is quiet 0-80 with the train in it, the night fits, and the best slot begins at 0.

**9. A false window on the only route of a refused step that skips sections.** A and J are linked both
ways, a one-way loop goes from J to B to S to J, and the site is S.
- Input: 5 T enters A; 81; 80 T steps B to J, which is refused as late; 82 T steps J to A; 83 T leaves
  A; 94; 200 S vacant.
- Right: no window in 5-80, and the night is unknown. T can only get from B to J through S, and NOTES.md
  says that the way by which a refused message's train came is busy. That's the answer if the step is
  accepted, or if the refused one is from S to J.
- Got: S is quiet 0-80, the night fits, and the best slot begins at 0. It's also "fits" if the step has
  no time.

**10. Missed steps take minutes on a large two-way map, even where each has just one short route.** The
map is 200 two-way lines of 50 sections, with each line's first section linked both ways to the next
line's, so it has no loops. The sites and traffic are those of `TestThreeDaysOnALargeNetwork`.
- Input: one day, or 550,800 messages, with each step given as a `Seen` in the section that it leads to.
- Right: seconds. As steps, the same day takes 2.6, and gives as many runs, visits and windows.
- Got: 278 seconds. Three days of steps, with one in ten missed, take 95.

**11. A train isn't lost until the next message after its time is up, which costs quiet time.** The map
and site are those of bug 6. This errs on the safe side, and a busy feed hides it.
- Input: 10 T enters A; 12 A vacant; 200 B vacant.
- Right: by NOTES.md T is lost at 22, and the feed is up throughout. So by rule 5, B is quiet 0-10 and
  22-200, and the night fits. With a heartbeat at 23, it's quiet from 23 and does fit.
- Got: the only window is 0-10, and the night is unknown. Some tests expect this, so the owner may
  prefer to change the note.

### More gaps, for the owner to decide
README.md or NOTES.md names all but the last.

- **A train's own refused step doesn't show that it came back.** The map is a one-way loop from A to B
  to S to A, and the site is S. 5 T enters A; 7; 6 T steps A to B, refused as late; 8 B vacant; 19; 150
  T is seen in A; 151 T leaves A; 200 S vacant. S is quiet 19-200 and the night fits, though T had to
  pass through it. If the step is accepted, there's no window before 150.
- **A stay is sure though another train passed through.** A, C and S are each linked both ways to the
  site, B. 10 T enters B; 40 U enters A; 50 U steps A to C; 51 U leaves C; 90 T is seen in B; 91 T leaves
  B; 200 B vacant. The night is blocked, though U's own run has it in B at some time in 40-50.
- **On two-way track with a loop, one missed step makes the whole loop busy.** With the large test's
  lines made two-way, its three days give 4,200 windows, and take 129 seconds for 157 million visits.
  A feed that misses nothing gives 162,000 windows on the test's own map.
- **A few late messages cost every night.** With one message in 1,000 dated two minutes early, and so
  refused, the large test's three days give no window at all, even at `Finish`.
- **The command ignores a key that it doesn't know in its setup, with no warning.** Take
  testdata/nights.json with `link` for `links`, and `-max-silence 24h -job 1h`. 10 T enters A; 90 T leaves
  C; 199 B vacant. B is quiet 0-199 and the night fits, though T crossed it. The setup's `limits` are
  ignored too, in favor of the flags.

# Reviews

## 2027-01-09, at 1ccd309
I read the code and its claims, and ran the built library from Go, and the command. I tried most of
the ticket's cases, reminders against relabelings, refusals and missed steps, the limits and times at
their extremes, an empty map, eight callers at once, and feeds that were cut short, sent twice, in
CRLF or Latin-1, or the command's own output. On 60,000 random feeds, nothing stopped the library,
no window overlapped a run, and "fits" agreed with the windows. In the half with no relabeling between
a train and a reminder, reminders gave exactly the reports of heartbeats. Both large Go tests took
about 11 seconds.

Below, times are minutes from `Start`, a time alone is a heartbeat, and `Finish` follows. `MaxSilence`
is 24 hours, `MaxUnseen` 10 minutes, `MaxStand` 72 hours and `MaxDelay` zero. BLOK is a reminder's
label, the job is 60, and the one night is 0-100.

### Bugs, worst first
**1. A false window, when a reminder's relabeling to a train is refused.** The links are A to C, S to
C and C to D, and the site is S.
- Input: 5 V enters A; 6 V is relabeled BLOK in A; 80 S vacant; 83; 82 BLOK is relabeled T in C, which
  is refused as late; 84; 200 S vacant.
- Right: no window before 84, and the night is unknown. By NOTES.md the relabeling is a `Seen` of T,
  which may have stood in S until 79, so a window there breaks rule 1. That's the answer if the refused
  message is a `Seen` of T, or if V keeps its label. Accepted, it gives no window before 82.
- Got: S is quiet 0-82, the night fits, and the best slot begins at 0. If that line has no time, the
  command gives 0-80 and "fits".

**2. The command accepts bytes that aren't UTF-8, with no warning, and can give a false window.** The
map and site are those of bug 1, and the feed is in Latin-1.
- Input: 5 Ä1 enters A; 80 S vacant; 82 Ö1 leaves C; 200 S vacant.
- Right: a warning for each of the two lines, and no window before 82, since Ö1 may have come from S.
  NOTES.md says that such a message is malformed. In UTF-8 there are two runs, the one window is
  82-200, and the night is unknown.
- Got: one run of a train `�1`, S is quiet 0-200, and the night fits. Likewise a BLOK with one garbled
  byte is reported as the train `BL�K`, with no warning.

**3. Reminders take minutes once a few trains have been relabeled BLOK.** The map is `network()` in
hosts/go/scale_test.go, with its limits.
- Input: at 0, a train enters section 49 of each of ten lines, and is relabeled BLOK there. Then each
  minute for three days has a heartbeat, ten `Seen` of BLOK in random sections from 0 to 44 of any
  line, and a `Collect`. That's 43,200 reminder messages.
- Right: seconds. It takes under one without the ten trains, and 1.6 million ordinary messages on this
  map take 11.
- Got: 248 seconds. One day takes 0.06 seconds with no such train, 5.7 with one and 68 with ten.

**4. A night is called blocked by a train that a refused message shows leaving.** The map is A, B, C,
D in a two-way line, and the site is B.
- Input: 10 T enters B; 21; 20 T steps B to D, which is refused as late; 22; 90 T is seen in B; 91 T
  leaves B; 200 B vacant.
- Right: unknown. T was away for some of 20-90, so rule 8 forbids calling every slot spoiled, and
  NOTES.md says that a stay isn't sure if a refused message says that a train left the section. It's
  unknown if that step is accepted, or if the refused one is from B to C.
- Got: blocked. So it is if the refused message at 20 is T stepping from B to the unknown section X, T
  stepping from C to D, or U seen in B, though each shows that T wasn't standing there.

**5. A malformed `Vacant` from Go loses its time and what it said.** Here its unused `NewLabel` is
"\xff", so it gives `ErrMalformed`. The map is one-way from A to B to C to D, and the site is B.
- Input: 10; 20 B vacant, malformed; 12; 21; 200 B vacant. Right: B is quiet 0-10 and 21-200, since by
  NOTES.md a refused message's outage lasts until its own time. A `Vacant` that's refused for an
  unknown section gives that. Got: 0-10 and 12-200.
- Input: 50; 40 B vacant, malformed; 60; 200 B vacant. Right: the first window is 0-40, as for any late
  message. Got: 0-50.
- Input: bug 4's map and messages, with B vacant at 20, malformed, in place of the second and third.
  Right: unknown, as when it's refused as late. Got: blocked.

### Known gaps, for the owner to decide
README.md or NOTES.md names each of these. Unless it says otherwise, the map is one-way from A to B
to C to D, the site is B, and the feed ends with 200 B vacant.

**A site is called quiet with a train in it, and the night fits:**
- A train that's relabeled BLOK misses one step, and then stands. 10 T enters A; 11 T is relabeled
  BLOK; 20 A vacant; 31; 150 BLOK steps B to C. B is quiet 31-200, though the train stood there until
  150. It's the same if the relabeling is missed, or refused as late, and BLOK's step to B arrives.
- A reminder is put up and taken down behind such a train. 10 T enters A; 11 T is relabeled BLOK; 12 A
  vacant; 13 BLOK enters A; 14 BLOK leaves A; 150 BLOK leaves B. The run ends as left at 14, and B is
  quiet 0-200, though the feed showed at 12 that the train had moved on.
- A train's only line is unreadable, as with `"label": 4711` entering B at 5. After a heartbeat at 6, B
  is quiet 6-200. There's a warning.
- A train comes in during one outage, and leaves during the next. 10; `Interrupt`; 30; 140;
  `Interrupt`; 160. B is quiet 30-140.
- A step from A to C is believed if there's such a link, though the train took a loop through B.
- A hidden train has a namesake. With links from A and B to C: 10 T enters A; 150 another T, from B,
  leaves C. B is quiet 0-200.
- A meeting's own step is missed. The map is W, A, B, C in a two-way line, with the site S off A. 10 T
  enters A; 15 U enters C; 20 U steps C to B; 22 U steps A to W; 23 U leaves W; 28 T leaves C; 100 S
  vacant. S is quiet 0-100, though T could only have let U by from there.
- A message is later than `MaxUnseen`. 80 B vacant; 95 T enters B; 96 T leaves B; 110; `Collect` gives
  0-95; then 79 V steps B to C is refused, too late to take it back.

**Quiet time is lost:**
- One unrelated reminder can cost three days. 10 T enters A; 11 T is relabeled BLOK; 12 A vacant; 13
  BLOK is seen in D; 30; and B is said to be vacant daily. B is busy from 11 to 4345. With a heartbeat
  in place of the reminder, it's quiet from 30 and the night fits.
- A reminder is reported as a train that's known to have gone. 10 T enters B; 11 T is relabeled BLOK;
  12 B vacant; 15 BLOK is seen in B; 90 BLOK leaves B. The run has B 10-90 as reported, and the next
  window is opened by BLOK at 90, though the train had no way back to B. This sits badly with rule 10.
- A site with a section that's never used gets no window. With the site B and C, 10 T enters B and 20 T
  leaves B, there's none, even before 10.
- Two rising times far ahead end the record. After 10; 100000; 100001, every true message is late.

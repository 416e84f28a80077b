# Quiet Track Window Finder

This is a library for Go that tells a planner of rail work how long each stretch of track really
stays empty. You give it a track map and your proposed work sites, and then push the signaling
messages that say where trains have moved. It rebuilds each train's journey, and reports the past
times when a whole site was free of traffic, with the trains that came before and after. If you also
give it your nights and a job's length, it says whether the job would have fitted each night, and
which hours to book. It comes with a small command that replays a recorded feed.

## The words that it uses
- A **section** is a named piece of track that holds one train at a time. A **link** says that a
  train can move from one section straight to another, so two-way track needs a link each way. The
  sections and links are the **map**, and a **site** is a group of sections where you might work.
- A **label** is the name that the signalers give a train, such as 1A01. A train can be relabeled
  on its way, and two trains can have the same label.
- The **feed** is the stream of messages, and the **record** is all of it from the start time that
  you give until you finish. A train's **report** is an accepted message that says where it is.
- A **step** is a train's move from one section to another. If its message never arrives, it's a
  **missed step**, and each way that the train could have gone is a **route**. A step between two
  sections that have no link **skips sections**.
- A **run** is one train's journey over the map, and has a **visit** for each section. A visit is
  *reported* if the feed gave its times, *inferred* if the train must have been there, and *possible*
  if it may have been.
- A **hidden** train is one that's on the map though the feed hasn't said so. It's **found** when a
  message first names it. A train that stops being reported is given up as **lost**.
- An **outage** is a time when the feed was down. A message that's late, malformed or otherwise
  unsound is **refused**, and that counts as an outage too.
- A **window** is a time when a whole site was quiet. A site is **busy**, and has no window, whenever
  a train was or may have been in any of its sections, and during every outage.

You also set four limits, which say what you know about your feed and your railway.

| In Go | The command's flag and default | What it says |
|-|-|-|
| `MaxSilence` | `-max-silence 2m` | A longer wait between two messages is an outage. |
| `MaxUnseen` | `-max-unseen 15m` | A train that moves without a message is reported again within this long. |
| `MaxStand` | `-max-stand 72h` | No train stays in one section unreported for longer than this. |
| `MaxDelay` | `-max-delay 1m` | A message may be dated up to this long before the latest one. |

## Try it
You need Stet, Go and a C compiler. From the top of this project, these commands build the library
and replay a short night that has a relabeling, some missed steps and an outage:

```sh
stet build --lib c quiettrack.stet -o hosts/go/lib
cd hosts/go/cmd/quietwindows
go run . -max-silence 1h testdata/setup.json < testdata/night.jsonl
```
The last one prints each run, and then each site's windows:
```text
run 1, 1A01 then 5A01: entered, West Bridge Main East, left
run 2, 6F22: entered, West Bridge(inferred) Main(possible) Loop(possible) East(inferred), left
run 3, 2B02: entered, West Bridge Main East, left
bridge works: quiet for 11m0s from 2027-01-08T23:00:00Z, opened by start of record, closed by 1A01
bridge works: quiet for 2h22m0s from 2027-01-08T23:20:00Z, opened by 5A01, closed by 6F22
bridge works: quiet for 40m0s from 2027-01-09T01:50:00Z, opened by 6F22(possible), closed by outage
bridge works: quiet for 1h31m0s from 2027-01-09T04:00:00Z, opened by outage, closed by 2B02
loop works: quiet for 2h42m0s from 2027-01-08T23:00:00Z, opened by start of record, closed by 6F22(possible)
loop works: quiet for 40m0s from 2027-01-09T01:50:00Z, opened by 6F22(possible), closed by outage
loop works: quiet for 2h0m0s from 2027-01-09T04:00:00Z, opened by outage, closed by end of record
```
Train 6F22 was reported in Bridge and next in East, so it may have taken either Main or Loop, and both
count as busy. The feed was silent from 02:30 until 04:00, which is over the hour that was allowed.

**The feed** has one JSON object on each line. Here is one of each kind:
```json
{"at": "2027-01-08T23:10:00Z", "kind": "enter", "label": "1A01", "section": "West"}
{"at": "2027-01-08T23:11:00Z", "kind": "step", "label": "1A01", "from": "West", "to": "Bridge"}
{"at": "2027-01-08T23:12:00Z", "kind": "seen", "label": "1A01", "section": "Bridge"}
{"at": "2027-01-08T23:13:00Z", "kind": "relabel", "label": "1A01", "section": "Bridge", "newLabel": "5A01"}
{"at": "2027-01-08T23:14:00Z", "kind": "leave", "label": "5A01", "section": "Bridge"}
{"at": "2027-01-08T23:15:00Z", "kind": "vacant", "section": "Loop"}
{"at": "2027-01-08T23:16:00Z", "kind": "heartbeat"}
```
These say that a train came onto the map, moved, was in a section, got a new label and went off the
map, that no train was in Loop, and that the feed was still up. A line may have extra keys. The
command warns on standard error of each line that it can't use, and carries on.

**The setup** is a JSON file such as [setup.json](hosts/go/cmd/quietwindows/testdata/setup.json). Its
keys are `start`, `sections`, `links` (each with `from` and `to`), `sites` (`name` and `sections`), and
any `nights` (`start` and `end`) and `reminders`. The limits and the job come only from flags. Given
any other key, the command names it on standard error, prints no reports and exits with 1.

## Call it from Go
The package is in hosts/go. Build the library as above, or with `release` in place of `build` when you
ship it. Then add `require quiettrack v0.0.0` and `replace quiettrack => PATH/hosts/go` to your go.mod,
where PATH is this project's folder, and start from [example_test.go](hosts/go/example_test.go).
[types.go](hosts/go/types.go) describes each message and result.

| Call | What it does |
|-|-|
| `New(setup)` | It takes the sections, their links, the sites, the limits, the start time, and any nights and reminder labels. |
| `Push(message)` | It takes a `Step`, `Enter`, `Leave`, `Seen`, `Relabel`, `Vacant` or `Heartbeat`. A refused message returns an error and counts as an outage, and its train counts as one that may be about. |
| `PushUntimed(message)` | It takes a message that has no usable time. That counts as a refused one, dated at the latest accepted. |
| `Interrupt()` | It says that the feed, or any part of it, is down until the next message that's no earlier than the latest. |
| `Collect()` | It takes out the runs that have ended, and the windows and verdicts that are final. Call it now and then, such as once a minute. |
| `Progress()` | It says what each site's later windows are waiting for. |
| `BestSlots()` | It gives each site's best slot, if it has one, over the nights whose verdicts you've been given. |
| `Finish()` | It ends the record, and returns the rest, with the best slots. Whatever is still in doubt counts as occupied. |

## Which hours are free night after night
List the `Nights` in the setup, and give a site a `Job`, which is how long its work takes. Nights have
some length, are in order, may touch but not overlap, and don't begin before `Start`. A job can't be
longer than any of them, and a site whose job is zero gets none of this. The command's `-job` gives
every site the same one. Run this in the same folder as the first example:

```sh
go run . -max-silence 24h -job 1h testdata/nights.json < testdata/nights.jsonl
```
```text
line 6 counts as an outage: invalid character 'c' looking for beginning of value
run 1, T: entered, B, left
run 2, U: entered, B, left
B: quiet for 20m0s from 2027-01-09T00:00:00Z, opened by start of record, closed by T
B: quiet for 3h35m0s from 2027-01-09T00:30:00Z, opened by T, closed by U
B: quiet for 3h5m0s from 2027-01-09T04:15:00Z, opened by U, closed by outage
B: quiet for 2h20m0s from 2027-01-09T07:40:00Z, opened by outage, closed by end of record
B: night of 2027-01-09T00:00:00Z: fits, longest quiet for 1h10m0s from 2027-01-09T00:30:00Z, opened by T, closed by U
B: night of 2027-01-09T03:20:00Z: blocked, longest quiet for 45m0s from 2027-01-09T03:20:00Z, opened by T, closed by U
B: night of 2027-01-09T06:40:00Z: unknown, longest quiet for 40m0s from 2027-01-09T06:40:00Z, opened by U, closed by outage
B: best slot begins 30m0s into the night, with 10m0s spare
B: best slot on night of 2027-01-09T00:00:00Z: clear
B: best slot on night of 2027-01-09T03:20:00Z: spoiled by U (run 2)
B: best slot on night of 2027-01-09T06:40:00Z: unknown
```
The first line is a warning, on standard error. Line 6 of that feed says "connection lost", which
isn't JSON, and the outage is why the third night is unknown.

**A slot** is any stretch of a night that's as long as the job. It's *clear* if it lies within one
window, *spoiled* if a train was surely in the site during it, and otherwise *unknown*. A train that
only touches its start or end doesn't spoil it.

**A verdict** says that a night *fits* if some slot is clear, is *blocked* if every slot is spoiled,
and is otherwise *unknown*. It also has the night's longest quiet stretch. It comes once, with the
first `Collect` after which the site's progress has reached the night's end and all the night's
windows have been given. So it waits for the night's last window to close, however long that takes.
`Finish` gives the rest, for each night that began before the record ended.

**The best slot** is clear on the most nights, and is the earliest in a tie. It begins the same
elapsed time after each night's start, and is unknown on a night that it overruns. It comes with its
spare time, the nights on which it's clear, spoiled and unknown, and the trains that spoiled it.

**Only a sure train spoils a slot.** A train was surely in a section at the moment that an accepted
message has it there, which for a step that skips sections is only its last. It was also there from a
report that left it there until its next, if that finds it still there, and that time is its *stay*.
A stay isn't sure if the train may have turned back or been mixed up with another that has its label,
or if a refused message shows that the section changed hands. Nothing else is sure: not a missed
step's route, nor where a lost, hidden or refused train may have been. So an unknown night may really
have been busy, and a spoiled one may have had more trains than it lists. A stay rests on the
assumptions below, even across an outage: a train that left and came back with no sign in the feed is
taken to have stood there.

## Reminders
Signalers also put up labels such as BLOK or T3, as reminders to themselves. List them in the setup's
`Reminders`, or for the command as `"reminders": ["BLOK", "T3"]`. There are none by default. They
match exactly, case included, and none may be empty.

A reminder isn't a train. A message that puts one up, shows it, moves it or takes it down counts as a
heartbeat, so it doesn't show that a section is empty either. It's refused for the usual reasons. If
it's refused or has no usable time, it's an outage, but there's no train to allow for.

**Relabelings.** If a reminder is given a train's label, that train is seen there. A train that's
given a reminder's label is still a train. It stays one run, keeps sites busy and is named by that
label, but spoils no slot while it has it. It's followed only from the section of its last report, so
that other reminders aren't taken for it. It's no longer followed at all once that section is said to
be vacant or to hold another train, or a reminder with its label is put up or moved there. It's lost
only by standing too long, and so is the train of a refused or untimed message that gives it the
label. So one missed step can keep all the track beyond it busy for `MaxStand`.

## An untidy feed
**Out of order.** A message that's dated at most `MaxDelay` before the latest accepted one, and not
before `Start`, takes its place in time order, with ties in the order pushed. An older one is *late*.
It gives `ErrLate`, and costs all the quiet time since its own that hasn't been collected. If it's
before `Start`, its train counts as if it were dated at `Start`. If refusals come more often than
`MaxUnseen`, `Collect` gives no more windows. `Collect` and `Progress` leave a message out until the
feed is `MaxDelay` past it, and `Finish` leaves none out.

**Repeats.** A message that matches an accepted one in time, to the microsecond, and in every field
that its kind uses, returns no error and changes nothing. If it's more than `MaxDelay` old, it's late
like any other.

**Times in the future.** An otherwise sound message gives `ErrFuture` if it's ahead of the latest
accepted one, or of `Start`, by more than both a day and `MaxSilence`. But it's accepted if the
message just before was refused for that reason and has an earlier time, since that's how a long
outage ends. So these bad times still get through:

- A time is accepted if it's ahead by no more than a day, or `MaxSilence` if that's longer. True
  messages are then late until they're within `MaxDelay` of it, and that time is lost. They're also
  about a hundred times slower to refuse than to accept, and are kept in memory until the feed moves on.
- So is the second of two in a row that are further ahead and rising, as from a clock that's set
  wrong. That ends the useful record, so check times against your own clock if it can happen.
- A time that's behind by no more than `MaxDelay` is believed, like one that's a little ahead.

**Unreadable lines.** If a line's time is missing or unreadable but the rest can be read, the command
passes it to `PushUntimed`, so its train counts. Any other unreadable line is just an outage, so a
train that only that line told of isn't allowed for. Each gives a warning.

## When a window is reported
A missed step only shows later, so a window is held back until nothing can contradict it:

- Each train that could get to the site has been reported since the window ended, or has left or
  been given up as lost. So a train that's stabled upstream holds the night's windows until it moves.
- Each section of the site has been *used* since then, which means that a train was reported in it or
  it was said to be vacant, and `MaxUnseen` has passed. Until then it's *in doubt*, since a train whose
  arrival was missed could be standing in it. An unused section takes `MaxStand` longer.

If your service knows where trains are, it can end these waits by pushing `Seen` and `Vacant`. Do so
before `Finish` too, or **a site with a section that hasn't been used since a window loses that
window.**

## What it assumes
No program can see a train that the feed never mentions. In Go, you have to set `MaxSilence`,
`MaxUnseen` and `MaxStand`, and `MaxDelay` is zero unless you set it. Apart from the known bugs below,
the results are right so long as all of this holds:

- The messages that arrive are true, the map has every link, and a section holds one train at a time.
- Messages with the same time are pushed in the order that they happened, and no train does the same
  thing twice at one time.
- A message with no usable time is in order: it comes after those before it, and before the rest.
- The feed is up whenever its messages are at most `MaxSilence` apart, unless you say otherwise.
- The feed announces each relabeling. A label that changes without one is taken for a second train,
  which gives two runs and less quiet time.
- A train has a reminder's label only by a `Relabel` that you push, even if that's refused. It has left
  the map or has a label of its own within `MaxStand` of losing its own, or of the last report that
  was followed. Otherwise it's taken for a reminder, and its section may be called quiet.
- While such a train is followed, a message with its label that starts where it was last reported is
  its own. A reminder with that label is taken for the train if it was there before that report, or got
  there with no message. The train's run can then end while it still stands in a site.
- No train stays in one section unreported for longer than `MaxStand`.
- A train that leaves a section unreported, after its arrival there was missed too, is reported
  within `MaxUnseen` of unbroken feed, and before `Finish`.
- If that report is also refused as late, `MaxUnseen` covers the two waits together, so set it to
  their sum. Otherwise a window that's collected before the report arrives can overlap the train.
- No train comes and goes with no message. One that comes in during an outage, stands in a site and
  leaves the map during the next leaves the time between called quiet.
- Between two reports, a train doesn't come back to where it was last seen, or go beyond where it's
  next seen and return. That's allowed for in three cases:
  - Its section, and from then on every other one on its routes, is said to be vacant or to hold
    another train, even by a refused or untimed message.
  - It meets a train that steps into its section from another on its routes.
  - A refused or untimed message with its label shows where it went.
- A late message that shows where a train went between two reports comes before the second, or before
  the next `Collect`. Otherwise a window that the second made final may have been collected, and stays.
- A meeting shows only in an accepted `Step` that ends where the train was last seen, and starts on
  its routes. So a siding that it used to let another by can still be called quiet if that step was
  missed or refused, or skipped sections from beyond those routes or to beyond that section, or if
  the other train turned off, turned back or left the map before it got there. Nor does it show that
  a train drew back to let a follower overtake.
- A step along a link went straight along it. With a link from A to C and a loop through B, a step
  from A to C leaves B quiet.
- A step that skips sections doesn't say when its train left the first. That may have been at any
  time since its last report, so all of its routes are busy from then.
- A label that turns up in a section is the latest known train with that label there, or else the
  only one that could have got there, if there is one. If a hidden train is taken for another that
  has its label, the way that it really came is called quiet.
- No message is later than both `MaxDelay` and `MaxUnseen`. Such a one cuts every window that hasn't
  been collected, but it can't take back one that has. It shows where a followed train went only if
  that train's next report is still to come, or is among the feed's last 10,000.

Larger values of `MaxUnseen` and `MaxStand` are safer, but delay windows and find less quiet time.

## Known bugs
- **The command accepts a feed that isn't UTF-8, and can then give a false window.** It replaces each
  bad byte with the same character, and gives no warning. So two labels such as Ä1 and Ö1 in Latin-1
  become one, two trains are taken for one, and the way by which the second came can be called quiet.
  Convert such a feed to UTF-8 first. The Go package itself refuses those bytes.
- **A night can be called blocked when it should be unknown.** A train that's reported twice in a
  section can be taken to have stood there all along, though a refused message shows that it had left,
  as a late step from there that skips sections does. So it can if another train's missed step crossed
  the site in between. A slot can be called spoiled in the same way. The windows aren't affected.
- **On a large map, reminders take minutes once a few trains have been given their label.** On 10,000
  sections, 43,200 reminder messages took four minutes with ten such trains, and under a second with
  none.
- **On a large two-way map, many missed steps take minutes,** even if each has just one short route.
  On 10,000 sections, a day with every step missed took nearly five minutes, and the same day with
  none missed took three seconds.

## What's proved, and what isn't
Stet's compiler proves claims that are written beside the code, so those hold for every input. The
rest is only tested, on chosen and random inputs.

The library records times as busy for each site, and its windows are the time in between. It's proved
that no window overlaps a busy time, and that the trains and outages below are recorded as busy.
**That every real train is recorded is only tested,** and rests on the assumptions above.

The proofs cover calls that return, so they don't rule out every `ErrStopped`. They cover none of the
Go code or the command. Go itself refuses a message with an unknown kind, a time that's out of range
or bytes that aren't UTF-8, and what such a message costs is only tested.

**Proved:**
- **Setup.** The library has just the links and reminder labels that it was given, and watches every
  section of each site. It refuses an empty reminder label.
- **Accepting.** The library refuses a message just when it's late, lacks a label, names an unknown
  section or is too far ahead, by the rules above. A repeat that isn't late changes nothing.
- **Order.** Accepted messages are recorded in time order, as soon as the feed is `MaxDelay` past
  them, or at `Finish`. No outage is dropped while it waits, and nor is an accepted message with a
  train's label, which is any label that isn't a reminder's. The rest is about recorded messages.
- **Windows.** No window from `Collect` or `Finish` overlaps a time that's recorded as busy for its
  site, whether that was recorded before or afterward. No time is given twice.
- **Trains.** An accepted message with a train's label makes a site busy at that moment, if it names
  one of the site's sections. Unless the train leaves, that becomes its last report.
- **Missed steps.** Say that an accepted message finds a train somewhere new, and no other train on
  the map has its label. Every route from its last report to there is then busy for all the time
  between. A route is any way that doesn't come back to its start or go beyond its end.
- **Steps that skip sections.** Every route between the step's ends is busy at that moment. If its
  train was last seen at its start, and no other has its label, they're busy since that report.
- **Reminders.** No run begins with a reminder's label, and no train is marked as surely in a section
  while it has one. A message with only reminders' labels moves no train and uses no run number,
  unless a train on the map has been given one of them. A run that has such a label doesn't time out
  until over `MaxStand` after the last report that was taken for its own.
- **Outages.** These are recorded as busy for every site, and no window overlaps one that's still
  waiting to be recorded:
  - A silence that's too long, once a message ends it.
  - The time from the latest message before a refusal or an interruption, until the next that's no
    earlier.
  - All the time since a late message's own, or since the site's last collected window if that's later.
  - The time until a refused message's own, if it's ahead of the next accepted one. If it's ahead by
    more than both `MaxDelay` and `MaxUnseen`, it counts as `MaxUnseen` ahead.
- **Holding.** A window is *final* once each train on the map that could get to the site has been
  reported since it ended, and no section of the site is in doubt before its end. Only final windows
  are given, and no accepted message can then reach back into one. That's also checked on every call.
- **Giving.** `Collect` gives every window that has closed and is final, and `Progress` gives exactly
  the time up to which they're final. `Finish` doesn't wait for `MaxUnseen`. It gives all the final
  time that isn't busy, though that's proved only if no refused message's train is still about.
- **Verdicts.** They're worked out from a diary of each night, which holds the site's windows and its
  trains' sure stays. It has only windows that you've been given, so a night that *fits* has one that
  covers a slot. By the diary, a night fits whenever a window does that, and is otherwise *blocked*
  just when every slot is spoiled. Its longest stretch is the longest window, cut to the night.
  `Collect` judges only nights that hadn't been judged, and a judged night's diary never changes.
- **Best slots.** By the judged nights' diaries, no slot is clear on more nights, and no earlier one
  on as many. On each night that's called clear, one window covers it and its spare time. Each train
  that's named has a stay during it. A night is called unknown only if it's neither clear nor spoiled.

**Only tested:**
- You get all the time that's known to be quiet. The proofs would allow time to be recorded as busy,
  or kept in doubt, for no reason.
- Ties keep the order pushed, and an untidy feed gives exactly the results of the tidy one.
- A train stays on the map, with its label and last report, until it leaves or is lost. The proofs
  about missed steps and holding cover only the trains that are on the map.
- No proof says when a section stops being in doubt, when any other train is given up as lost, or
  where a lost or found train may have been.
- Trains that share a label, and trains that meet or turn back, are allowed for.
- A refused or untimed message's train is allowed for, and so is what such a message shows of where
  other trains went. Only its outage is proved.
- A reminder keeps no site busy, spoils no slot and does all that a heartbeat does, and a refused one
  costs only its outage.
- No proof says which messages are taken for a train that has been given a reminder's label, or by
  which way a train came if it takes over from a reminder. Those about missed and skipping steps cover
  neither.
- No proof says which stays are sure, so it's only tested that a train really was there in a spoiled
  slot or a blocked night, and that each night's diary gets all of its windows and stays.
- The other invalid setups are refused. Each night gets just one verdict, at the time given above. A
  tie between longest stretches goes to the earliest, the spare time is all there is, a spoiled night
  names all of its sure trains, and a site with a clear slot gets a best one.
- The runs are right, and so are the trains that a window names.

A simulated railway checks the windows and runs against where its trains really were. They reverse,
share labels and get new ones. Its feed loses messages, skips sections, goes down, and sends
messages late or without a label, within the assumptions above. No window may overlap a real train
or an outage, and a perfect feed has to give exactly the true windows and runs. With a faulty feed,
a train with a label of its own has to have true visits, and to be one whole run if only steps were
missed, each for less than `MaxUnseen`. A train that only a refused message tells of has to keep
sites busy for as long as if that had been accepted. A feed that's shuffled within `MaxDelay` and has
repeats has to give the same reports as the sorted one, however often it's collected, and a refusal
has to cost the same with `MaxDelay` as without. Verdicts and best slots are checked by trying
every slot of every night. A slot that's called spoiled has to have had a real train in it, and a
perfect feed has to give exactly the true verdicts and trains. Reminders in place of its heartbeats
have to change no report, and no window may overlap a train that's given a reminder's label, even if
its steps are refused.

Single trains also take random walks, with messages that are late, untimed, malformed or far ahead. No
window may overlap one that has a reminder's label and misses steps, or one that only such messages
show to have turned back. Nor may it overlap any visit that a train's refused reports would have given
if they'd been accepted. A message before `Start` has to cost just what one at `Start` does.

## Speed and memory
Three days on 10,000 sections and 1,000 sites, which is 1.6 million messages with 1% of them a second
late, took about 13 seconds and 140 MB. A year of eight-hour nights on 300 sites, with 70 trains
a day through each, took about 8 seconds and 260 MB, and `BestSlots` then took 50 ms. Any slot may
turn out to be the best, so each night's trains are kept until the end, at about 100 bytes for each
at each site. With nights that fill the day, that year took 850 MB.

## Working on it
`stet prove --thorough` proves the claims. `stet test --thorough --scripts` runs the tests, including
the Go ones, which test/hosts.sh starts. Read [NOTES.md](NOTES.md) before you change a rule.

Start reading at quiettrack.stet, which has the calls that Go makes, and says how the modules in src/
fit together. The hand-written cases are in tests/cases/, with a file for each subject, and the
simulations are in tests/.

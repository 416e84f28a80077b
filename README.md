# Quiet Track Window Finder

A library for Go that rebuilds train movements from a stream of signaling steps, and reports when
whole work sites were really free of traffic. You give it a track map and the proposed sites, and
push the feed's messages. It gives back each train's run, and each site's quiet windows with the
trains that opened and closed them.

## Try it
You need Stet, Go and a C compiler. This builds the library, and replays a short night that has a
relabeling, some missed steps and an outage:

```sh
stet build --lib c quiettrack.stet -o hosts/go/lib
cd hosts/go/cmd/quietwindows
go run . -max-silence 1h testdata/setup.json < testdata/night.jsonl
```
```text
run 1, 1A01 then 5A01: entered, West Bridge Main East, left
run 2, 6F22: entered, West Bridge(inferred) Main(possible) Loop(possible) East(inferred), left
run 3, 2B02: entered, West Bridge Main East, left
bridge works: quiet for 11m0s from 2027-01-08T23:00:00Z, opened by start of record, closed by 1A01
bridge works: quiet for 2h22m0s from 2027-01-08T23:20:00Z, opened by 5A01, closed by 6F22
bridge works: quiet for 40m0s from 2027-01-09T01:50:00Z, opened by 6F22(possible), closed by outage
...
```
To ship it, build with `release` in place of `build`. test/hosts.sh runs the Go tests.

## Call it from Go
The package is in hosts/go. Add `require quiettrack v0.0.0` and `replace quiettrack => PATH/hosts/go`
to your go.mod, and start from [example_test.go](hosts/go/example_test.go).
[types.go](hosts/go/types.go) describes each message and report.

| Call | What it does |
|-|-|
| `New(setup)` | Takes the sections, their one-way links, the sites, the limits and the start time. |
| `Push(message)` | Takes a `Step`, `Enter`, `Leave`, `Seen`, `Relabel`, `Vacant` or `Heartbeat`, in time order. A refused message returns an error, and counts as an outage. |
| `Interrupt()` | Says that the feed, or any part of it, is down until the next message. |
| `Collect()` | Takes out the runs that have ended and the windows that are final. Call it now and then, such as once a minute. |
| `Progress()` | Says what each site's later windows are waiting for. |
| `Finish()` | Ends the record, and returns the rest. Whatever is still in doubt counts as occupied. |

## When a window is reported
A missed step only shows later, so a window is held back until nothing can contradict it:

- Each train that could get to the site has been reported since the window ended, or has left or
  been given up as lost. So a train that's stabled upstream holds the night's windows until it moves.
- Each section of the site has been used since then, and `MaxUnseen` has passed. Until then, a train
  whose arrival was missed could be standing in it. An unused section takes `MaxStand` longer.

If your service knows where trains are, it can end these waits by pushing `Seen` and `Vacant`. Do so
before `Finish` too, or **a site with a section that hasn't been used since a window loses that
window.**

## What it assumes
No program can see a train that the feed never mentions. The windows are right if:

- The messages that arrive are true, the map has every link, and a section holds one train at a time.
- The feed is up whenever its messages are at most `MaxSilence` apart, unless you say otherwise.
- No train stays in one section unreported for longer than `MaxStand`.
- A train that leaves a section unreported, after its arrival there was missed too, is reported
  within `MaxUnseen` of unbroken feed, and before `Finish`.
- Between two reports, a train doesn't come back to where it was last seen, or go beyond where it's
  next seen and return.
- A label that turns up further on is the same train, if just one known train with that label could
  have got there.

Larger values of `MaxUnseen` and `MaxStand` are safer, but delay windows and find less quiet time.

## What's proved, and what isn't
**Proved:**
- No window that `Collect` gives overlaps a time that's recorded as busy for its site, whether that
  was recorded before or afterward. A site's timeline never gives out the same time twice, and
  recording a busy time takes away none of the quiet time before it.
- A silence that's too long is recorded as busy for every site, when the next message is accepted. So
  is the time between the accepted messages on each side of a refusal or an interruption.
- The search for missed steps finds every section of every route. Filling in those steps marks each
  section that it's given from the train's last report, and applying such a mark makes every site with
  that section busy.

**Checked on every call:** no later news reaches back into a window that was given out. If a bug let
that happen, the call would return `ErrStopped`.

**Only tested:** loading the map and sites; matching messages to trains and passing their marks on,
and so that every real occupation is recorded; how long windows are held; `Finish`; the runs; the
trains that a window names; and all of the Go code. A simulated railway with lost messages and outages
checks that no window overlaps a real train, and that a perfect feed gives exactly the true windows
and runs. Three days on 10,000 sections and 1,000 sites, which is 1.6 million messages, took about 14
seconds and 130 MB.

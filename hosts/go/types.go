// Package quiettrack rebuilds train movements from signaling steps, and reports when whole work
// sites were free of traffic. Times are kept to the microsecond, and come back in UTC.
package quiettrack

import (
	"errors"
	"time"
)

// Setup is the track map, the proposed sites, and what's known about the feed.
type Setup struct {
	Sections []string
	Links    []Link
	Sites    []Site
	Limits   Limits
	Start    time.Time // When the record begins. The feed is taken to be up from then.
	Nights   []Night   // In order. They may touch but not overlap, and don't begin before Start.

	// The labels that signalers put up as reminders, which aren't trains. They match exactly, and
	// none may be empty.
	Reminders []string
}

// Night is a time when work could be booked. It has to have some length.
type Night struct{ Start, End time.Time }

// Link lets a train step from one section straight to another. Two-way track needs one each way.
type Link struct{ From, To string }

// Site is a proposed work site. Sites may share sections.
type Site struct {
	Name     string
	Sections []string
	Job      time.Duration // No longer than any night. If it's zero, there are no verdicts or best slot.
}

// Limits are what the caller knows about the feed and the railway. Each has to be more than zero,
// except that MaxDelay may be zero.
type Limits struct {
	MaxSilence time.Duration // A longer wait between two messages is an outage.
	MaxUnseen  time.Duration // A train that moves without a message is reported again within this.
	MaxStand   time.Duration // No train stays in one section unreported for longer than this.
	MaxDelay   time.Duration // A message may be dated up to this long before the latest accepted one.
}

// Kind is what a Message says.
type Kind string

const (
	Step      Kind = "step"      // Label moved from From to To.
	Enter     Kind = "enter"     // Label came onto the map in Section.
	Leave     Kind = "leave"     // Label went off the map from Section.
	Seen      Kind = "seen"      // Label is in Section now.
	Relabel   Kind = "relabel"   // Label, which is in Section, is now NewLabel.
	Vacant    Kind = "vacant"    // No train is in Section now.
	Heartbeat Kind = "heartbeat" // The feed is up.
)

// Message is one message of the feed. Its Kind says which of the other fields are used.
type Message struct {
	At                                 time.Time
	Kind                               Kind
	Label, From, To, Section, NewLabel string
}

// Evidence is how sure it is that a train was in a section.
type Evidence string

const (
	Reported Evidence = "reported" // The feed said so, and gave the times.
	Inferred Evidence = "inferred" // It was there at some point, but the times are only bounds.
	Possible Evidence = "possible" // It may have been there.
)

// Origin is how a run began.
type Origin string

const (
	Entered Origin = "entered" // It was reported coming onto the map.
	Found   Origin = "found"   // It was already on the map. Its first visit dates from then.
)

// Ending is how a run ended.
type Ending string

const (
	Left       Ending = "left"       // It was reported leaving the map.
	Lost       Ending = "lost"       // It stopped being reported.
	Unfinished Ending = "unfinished" // It was still on the map when the record ended.
)

// Run is one train's journey over the map.
type Run struct {
	ID     int64
	Labels []string // Each label that it had, in order.
	Visits []Visit
	Origin Origin
	Ending Ending
}

// Visit is a train's stay in one section.
type Visit struct {
	Section     string
	From, Until time.Time
	Evidence    Evidence
}

// Train names a run, with the label that it had at the time.
type Train struct {
	Run      int64
	Label    string
	Evidence Evidence
}

// Reason is the kind of thing that opened or closed a window.
type Reason string

const (
	ByTrain       Reason = "train"
	Outage        Reason = "outage" // Or a train that only a refused message told of.
	StartOfRecord Reason = "start of record"
	EndOfRecord   Reason = "end of record" // It ended before it could show any more quiet time.
)

// Cause is what opened or closed a window. Train is set if the Reason is ByTrain.
type Cause struct {
	Reason Reason
	Train  Train
}

// Window is a time when a whole site was free of traffic.
type Window struct {
	Site               string
	From, Until        time.Time
	OpenedBy, ClosedBy Cause
}

// Outcome is whether a site's job would have fitted a night. A slot is any stretch of the night
// that's as long as the job.
type Outcome string

const (
	Fits    Outcome = "fits"    // Some slot lies within one window.
	Blocked Outcome = "blocked" // A train was surely in the site during every slot.
	Unknown Outcome = "unknown"
)

// Verdict is given once for each night, at each site that has a job.
type Verdict struct {
	Site    string
	Night   Night
	Outcome Outcome
	Longest *Window // The longest quiet stretch, which is a window cut to the night. It's nil if there's none.
}

// BestSlot is the slot that's clear on the most nights, and the earliest in a tie. Each night that
// has had its verdict is in one of the three lists.
type BestSlot struct {
	Site    string
	Offset  time.Duration // How long after a night's start it begins.
	Spare   time.Duration // How much longer it could run, and stay clear on all of its clear nights.
	Clear   []Night
	Spoiled []SpoiledNight
	Unknown []Night
}

// SpoiledNight has each train that was surely in the site during the slot, in order of run.
type SpoiledNight struct {
	Night  Night
	Trains []Train
}

// Reports has runs in the order that they ended, and windows and verdicts by site and then by time.
type Reports struct {
	Runs      []Run
	Windows   []Window
	Verdicts  []Verdict
	BestSlots []BestSlot // Only Finish gives these.
}

// Progress says how far a site's windows are final, and what the rest are waiting for. That's either
// a Section of the site, where a hidden train may have been, or a Train that may have got in.
// Only a refused message can still cut a window that's final but hasn't been collected.
type Progress struct {
	Site       string
	FinalUntil time.Time
	Section    string
	Train      Train
}

// Test for these with errors.Is.
var (
	ErrSetup          = errors.New("invalid setup")
	ErrLate           = errors.New("message is out of order")
	ErrFuture         = errors.New("message is too far in the future")
	ErrUnknownSection = errors.New("message has an unknown section")
	ErrMalformed      = errors.New("message is malformed")
	ErrClosed         = errors.New("finder is closed")
	ErrStopped        = errors.New("library stopped") // By a bug or a lack of memory. It closes the Finder.
)

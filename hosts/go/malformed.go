package quiettrack

// The feed's rules for a message that the library's types can't hold. It's refused here, and what can
// be read of it is passed on, so that it costs what any other refused message does.

import (
	"fmt"
	"slices"
	"strings"
	"time"
	"unicode/utf8"
)

// The library's times are within 2^59 microseconds of 1970.
var earliest, latest = time.UnixMicro(-1 << 59), time.UnixMicro(1 << 59)

func isInRange(at time.Time) bool { return !at.Before(earliest) && !at.After(latest) }

// check refuses what the library's types can't hold, since passing that would close the Finder.
func (m Message) check() error {
	if !isInRange(m.At) {
		return fmt.Errorf("%w: its time is out of range", ErrMalformed)
	}
	for _, text := range []string{m.Label, m.From, m.To, m.Section, m.NewLabel} {
		if !utf8.ValidString(text) {
			return fmt.Errorf("%w: %q isn't UTF-8", ErrMalformed, text)
		}
	}
	switch m.Kind {
	case Step, Enter, Leave, Seen, Relabel, Vacant, Heartbeat:
		return nil
	}
	return fmt.Errorf("%w: there's no kind %q", ErrMalformed, m.Kind)
}

// keepsItsTime says whether a message that failed its check counts at its own time, or at the nearest
// that's in range. Otherwise it counts as having none.
func (m Message) keepsItsTime() bool {
	switch m.Kind {
	case Heartbeat:
		return false // It's just an outage, like a line that can't be read.
	case Vacant:
		// It matters only between two reports of a train, where it can show that the train turned back.
		// The earliest time is before them all, so that news would be lost.
		return isInRange(m.At)
	}
	return true
}

// salvage returns what a message that failed its check may have said. There's always at least one
// part, and each passes the check.
func (m Message) salvage(reminders []string) []Message {
	at := m.At
	if at.Before(earliest) {
		at = earliest
	} else if at.After(latest) {
		at = latest
	}
	valid := func(name string) string { return strings.ToValidUTF8(name, "\uFFFD") }
	from, to, section := valid(m.From), valid(m.To), valid(m.Section)

	switch m.Kind {
	case Heartbeat, Vacant:
		return []Message{{At: at, Kind: m.Kind, Section: section}}
	case Step, Enter, Leave, Seen, Relabel:
		// It may be about any train, so it's passed on with no labels, apart from a reminder's.
		part := Message{At: at, Kind: m.Kind, From: from, To: to, Section: section}
		if slices.Contains(reminders, m.Label) {
			part.Label = m.Label
		}
		if slices.Contains(reminders, m.NewLabel) {
			part.NewLabel = m.NewLabel
		}
		// A train's label that can be read is passed on as well, in a second part. If the message was
		// that train's, it may show more of where that has been.
		if m.Label != part.Label && utf8.ValidString(m.Label) {
			labeled := part
			labeled.Label = m.Label
			return []Message{part, labeled}
		}
		return []Message{part}
	}
	// One of an unknown kind may have told of a train in each section that it names.
	return []Message{
		{At: at, Kind: Seen, Section: from},
		{At: at, Kind: Seen, Section: to},
		{At: at, Kind: Seen, Section: section},
	}
}

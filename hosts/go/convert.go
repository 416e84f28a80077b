package quiettrack

// #include "library.h"
import "C"

import (
	"cmp"
	"fmt"
	"runtime"
	"time"
	"unsafe"
)

// payload reads a C union as one of its members.
func payload[Member, Union any](union *Union) *Member { return (*Member)(unsafe.Pointer(union)) }

// A lender lets the library read Go's memory in place, until Unpin.
type lender struct{ runtime.Pinner }

func (l *lender) text(text string) C.quiettrack_Text {
	if text == "" {
		return C.quiettrack_Text{}
	}
	data := unsafe.StringData(text)
	l.Pin(data)
	return C.quiettrack_Text{data: (*C.char)(unsafe.Pointer(data)), size: C.size_t(len(text))}
}

func lendAll[From, To any](l *lender, items []From, convert func(From) To) (*To, C.size_t) {
	if len(items) == 0 {
		return nil, 0
	}
	converted := make([]To, len(items))
	for i, item := range items {
		converted[i] = convert(item)
	}
	l.Pin(&converted[0])
	return &converted[0], C.size_t(len(items))
}

func (l *lender) setup(setup Setup) (out C.quiettrack_Setup) {
	out.sections.data, out.sections.size = lendAll(l, setup.Sections, l.text)
	out.links.data, out.links.size = lendAll(l, setup.Links, func(link Link) C.quiettrack_Link {
		return C.quiettrack_Link{from: l.text(link.From), to: l.text(link.To)}
	})
	out.sites.data, out.sites.size = lendAll(l, setup.Sites, func(site Site) (out C.quiettrack_Site) {
		out.name = l.text(site.Name)
		out.sections.data, out.sections.size = lendAll(l, site.Sections, l.text)
		out.job = jobLength(site.Job)
		return out
	})
	out.limits.max_silence = C.quiettrack_Duration(setup.Limits.MaxSilence.Microseconds())
	out.limits.max_unseen = C.quiettrack_Duration(setup.Limits.MaxUnseen.Microseconds())
	out.limits.max_stand = C.quiettrack_Duration(setup.Limits.MaxStand.Microseconds())
	out.limits.max_delay = C.quiettrack_Duration(setup.Limits.MaxDelay.Microseconds())
	out.start = C.quiettrack_Moment(setup.Start.UnixMicro())
	out.nights.data, out.nights.size = lendAll(l, setup.Nights, func(night Night) C.quiettrack_Night {
		return C.quiettrack_Night{
			start: C.quiettrack_Moment(night.Start.UnixMicro()), end: C.quiettrack_Moment(night.End.UnixMicro()),
		}
	})
	out.reminders.data, out.reminders.size = lendAll(l, setup.Reminders, l.text)
	return out
}

// jobLength rounds away from zero, so that a job is never shortened or taken for no job.
func jobLength(job time.Duration) C.quiettrack_Duration {
	return C.quiettrack_Duration(job.Microseconds() + int64(cmp.Compare(job%time.Microsecond, 0)))
}

func (l *lender) event(m Message) *C.quiettrack_Event {
	event := new(C.quiettrack_Event)
	position := func(kind C.uint8_t) {
		event.kind = kind
		*payload[C.quiettrack_Position](&event.anon0) =
			C.quiettrack_Position{label: l.text(m.Label), section: l.text(m.Section)}
	}
	switch m.Kind {
	case Step:
		event.kind = C.quiettrack_Event_step
		*payload[C.quiettrack_Step](&event.anon0) =
			C.quiettrack_Step{label: l.text(m.Label), from: l.text(m.From), to: l.text(m.To)}
	case Enter:
		position(C.quiettrack_Event_enter)
	case Leave:
		position(C.quiettrack_Event_leave)
	case Seen:
		position(C.quiettrack_Event_seen)
	case Relabel:
		event.kind = C.quiettrack_Event_relabel
		*payload[C.quiettrack_Relabeling](&event.anon0) = C.quiettrack_Relabeling{
			label: l.text(m.Label), section: l.text(m.Section), new_label: l.text(m.NewLabel),
		}
	case Vacant:
		event.kind = C.quiettrack_Event_vacant
		*payload[C.quiettrack_Text](&event.anon0) = l.text(m.Section)
	case Heartbeat:
		event.kind = C.quiettrack_Event_heartbeat
	default:
		panic("quiettrack: a message's kind is checked first")
	}
	return event
}

// The rest copies the library's results into Go's memory.

var (
	evidences = []Evidence{
		C.quiettrack_Evidence_reported: Reported,
		C.quiettrack_Evidence_inferred: Inferred,
		C.quiettrack_Evidence_possible: Possible,
	}
	origins = []Origin{C.quiettrack_Origin_entered: Entered, C.quiettrack_Origin_found: Found}
	endings = []Ending{
		C.quiettrack_Ending_left:       Left,
		C.quiettrack_Ending_lost:       Lost,
		C.quiettrack_Ending_unfinished: Unfinished,
	}
	reasons = []Reason{
		C.quiettrack_Cause_train:           ByTrain,
		C.quiettrack_Cause_outage:          Outage,
		C.quiettrack_Cause_start_of_record: StartOfRecord,
		C.quiettrack_Cause_end_of_record:   EndOfRecord,
	}
	outcomes = []Outcome{
		C.quiettrack_Outcome_fits:    Fits,
		C.quiettrack_Outcome_blocked: Blocked,
		C.quiettrack_Outcome_unknown: Unknown,
	}
)

func copyAll[From, To any](data *From, size C.size_t, convert func(*From) To) []To {
	items := unsafe.Slice(data, size)
	copies := make([]To, len(items))
	for i := range items {
		copies[i] = convert(&items[i])
	}
	return copies
}

// copyAny is like copyAll, but gives nil for an empty list.
func copyAny[From, To any](data *From, size C.size_t, convert func(*From) To) []To {
	if size == 0 {
		return nil
	}
	return copyAll(data, size, convert)
}

func copyText(text *C.quiettrack_Text) string {
	return string(unsafe.Slice((*byte)(unsafe.Pointer(text.data)), text.size))
}

func copyTime(at C.quiettrack_Moment) time.Time { return time.UnixMicro(int64(at)).UTC() }

// The library's durations can be longer than Go's. Sub then gives the longest that Go has.
func copyDuration(length C.quiettrack_Duration) time.Duration {
	return time.UnixMicro(int64(length)).Sub(time.UnixMicro(0))
}

func copyTrain(train *C.quiettrack_Train) Train {
	return Train{int64(train.run), copyText(&train.label), evidences[train.evidence]}
}

func copyCause(cause *C.quiettrack_Cause) Cause {
	out := Cause{Reason: reasons[cause.kind]}
	if out.Reason == ByTrain {
		out.Train = copyTrain(payload[C.quiettrack_Train](&cause.anon0))
	}
	return out
}

func copyVisit(visit *C.quiettrack_Visit) Visit {
	return Visit{
		Section:  copyText(&visit.section),
		From:     copyTime(visit.from),
		Until:    copyTime(visit.until),
		Evidence: evidences[visit.evidence],
	}
}

func copyRun(run *C.quiettrack_Run) Run {
	return Run{
		ID:     int64(run.id),
		Labels: copyAll(run.labels.data, run.labels.size, copyText),
		Visits: copyAll(run.visits.data, run.visits.size, copyVisit),
		Origin: origins[run.origin],
		Ending: endings[run.ending],
	}
}

func copyWindow(window *C.quiettrack_Window) Window {
	return Window{
		Site:     copyText(&window.site),
		From:     copyTime(window.from),
		Until:    copyTime(window.until),
		OpenedBy: copyCause(&window.opened_by),
		ClosedBy: copyCause(&window.closed_by),
	}
}

func copyNight(night *C.quiettrack_Night) Night {
	return Night{copyTime(night.start), copyTime(night.end)}
}

func copyVerdict(verdict *C.quiettrack_Verdict) Verdict {
	out := Verdict{Site: copyText(&verdict.site), Night: copyNight(&verdict.night), Outcome: outcomes[verdict.outcome]}
	if verdict.longest.is_some {
		longest := copyWindow(&verdict.longest.value)
		out.Longest = &longest
	}
	return out
}

func copySpoiledNight(spoiled *C.quiettrack_SpoiledNight) SpoiledNight {
	return SpoiledNight{copyNight(&spoiled.night), copyAll(spoiled.trains.data, spoiled.trains.size, copyTrain)}
}

func copyBestSlot(slot *C.quiettrack_BestSlot) BestSlot {
	return BestSlot{
		Site:    copyText(&slot.site),
		Offset:  copyDuration(slot.offset),
		Spare:   copyDuration(slot.spare),
		Clear:   copyAny(slot.clear.data, slot.clear.size, copyNight),
		Spoiled: copyAny(slot.spoiled.data, slot.spoiled.size, copySpoiledNight),
		Unknown: copyAny(slot.unknown.data, slot.unknown.size, copyNight),
	}
}

func copyReports(reports *C.quiettrack_Reports) Reports {
	return Reports{
		Runs:      copyAll(reports.runs.data, reports.runs.size, copyRun),
		Windows:   copyAll(reports.windows.data, reports.windows.size, copyWindow),
		Verdicts:  copyAny(reports.verdicts.data, reports.verdicts.size, copyVerdict),
		BestSlots: copyAny(reports.best_slots.data, reports.best_slots.size, copyBestSlot),
	}
}

func copyProgress(progress *C.quiettrack_Progress) Progress {
	out := Progress{Site: copyText(&progress.site), FinalUntil: copyTime(progress.final_until)}
	if obstacle := &progress.waiting_for; obstacle.kind == C.quiettrack_Obstacle_train {
		out.Train = copyTrain(payload[C.quiettrack_Train](&obstacle.anon0))
	} else {
		out.Section = copyText(payload[C.quiettrack_Text](&obstacle.anon0))
	}
	return out
}

func setupError(problem *C.quiettrack_SetupProblem) error {
	switch problem.kind {
	case C.quiettrack_SetupProblem_invalid_limits:
		return fmt.Errorf("%w: each limit has to be at least a microsecond", ErrSetup)
	case C.quiettrack_SetupProblem_invalid_nights:
		return fmt.Errorf("%w: a night is empty, or begins before the record or the last one's end", ErrSetup)
	case C.quiettrack_SetupProblem_empty_reminder:
		return fmt.Errorf("%w: a reminder's label is empty", ErrSetup)
	}
	description := []string{
		C.quiettrack_SetupProblem_repeated_section: "repeated section",
		C.quiettrack_SetupProblem_unknown_section:  "unknown section",
		C.quiettrack_SetupProblem_repeated_site:    "repeated site",
		C.quiettrack_SetupProblem_empty_site:       "empty site",
		C.quiettrack_SetupProblem_invalid_job:      "job is negative or longer than a night at site",
	}[problem.kind]
	name := copyText(payload[C.quiettrack_Text](&problem.anon0))
	return fmt.Errorf("%w: %s %q", ErrSetup, description, name)
}

func refusalError(refusal *C.quiettrack_Refusal) error {
	withLatest := func(err error) error {
		now := copyTime(*payload[C.quiettrack_Moment](&refusal.anon0))
		return fmt.Errorf("%w: the feed has reached %s", err, now.Format(time.RFC3339Nano))
	}
	switch refusal.kind {
	case C.quiettrack_Refusal_late:
		return withLatest(ErrLate)
	case C.quiettrack_Refusal_future:
		return withLatest(ErrFuture)
	case C.quiettrack_Refusal_unknown_section:
		name := copyText(payload[C.quiettrack_Text](&refusal.anon0))
		return fmt.Errorf("%w: %q", ErrUnknownSection, name)
	case C.quiettrack_Refusal_no_label:
		return fmt.Errorf("%w: it lacks a label", ErrMalformed)
	}
	panic("quiettrack: unknown kind of refusal")
}

package quiettrack

import (
	"errors"
	"fmt"
	"reflect"
	"slices"
	"sync"
	"testing"
	"time"
)

func minute(n int) time.Time { return time.Date(2027, 1, 9, 0, n, 0, 0, time.UTC) }

func night(start, end int) Night { return Night{minute(start), minute(end)} }

// A train can get from A to D through B or through C. The site is B.
func diamond() Setup {
	return Setup{
		Sections: []string{"A", "B", "C", "D"},
		Links:    []Link{{"A", "B"}, {"B", "D"}, {"A", "C"}, {"C", "D"}},
		Sites:    []Site{{Name: "bridge", Sections: []string{"B"}}},
		Limits:   Limits{MaxSilence: time.Hour, MaxUnseen: 5 * time.Minute, MaxStand: 72 * time.Hour},
		Start:    minute(0),
	}
}

func must[T any](value T, err error) T {
	if err != nil {
		panic(err)
	}
	return value
}

func open(t *testing.T, messages ...Message) *Finder {
	finder := must(New(diamond()))
	t.Cleanup(finder.Close)
	push(t, finder, messages...)
	return finder
}

func push(t *testing.T, finder *Finder, messages ...Message) {
	t.Helper()
	for _, message := range messages {
		if err := finder.Push(message); err != nil {
			t.Error(err)
		}
	}
}

func expect[T any](t *testing.T, got, want T) {
	t.Helper()
	if !reflect.DeepEqual(got, want) {
		t.Errorf("\n got %+v\nwant %+v", got, want)
	}
}

func heartbeat(at int) Message { return Message{At: minute(at), Kind: Heartbeat} }

func vacant(at int) Message { return Message{At: minute(at), Kind: Vacant, Section: "B"} }

func unusedField(m *Message) *string {
	if m.Kind == Step {
		return &m.Section
	}
	return &m.From
}

// A scene is a feed that has a place in it for some news.
type scene struct {
	setup         Setup
	before, after []Message
}

// usualScene has the feed up at 10 and again at 12, and the site vacant at 50.
func usualScene() scene {
	return scene{diamond(), []Message{heartbeat(10)}, []Message{heartbeat(12), vacant(50)}}
}

// reminderScene is the same with these reminders, and the feed up at 20 too.
func reminderScene(reminders ...string) scene {
	s := usualScene()
	s.setup.Reminders, s.after = reminders, []Message{heartbeat(12), heartbeat(20), vacant(50)}
	return s
}

func (s scene) reportsAround(t *testing.T, news func(*Finder)) Reports {
	s.setup.Reminders = slices.Clone(s.setup.Reminders)
	finder := must(New(s.setup))
	clear(s.setup.Reminders) // The Finder has its own copy.
	push(t, finder, s.before...)
	news(finder)
	push(t, finder, s.after...)
	return must(finder.Finish())
}

func (s scene) windowsAround(t *testing.T, news func(*Finder)) []Window {
	return s.reportsAround(t, news).Windows
}

// refused is the news of a message that has to give this error.
func refused(t *testing.T, message Message, want error) func(*Finder) {
	return func(finder *Finder) {
		if err := finder.Push(message); !errors.Is(err, want) {
			t.Errorf("%+v gave %v, want %v", message, err, want)
		}
	}
}

// untimed is the news of a message that has no usable time.
func untimed(t *testing.T, message Message) func(*Finder) {
	return func(finder *Finder) { expect(t, finder.PushUntimed(message), nil) }
}

// quietUntil is the window from the start of the record until an outage.
func quietUntil(down int) Window {
	return Window{"bridge", minute(0), minute(down), Cause{Reason: StartOfRecord}, Cause{Reason: Outage}}
}

// quietFrom is the window from an outage until the end of the record.
func quietFrom(up, end int) Window {
	return Window{"bridge", minute(up), minute(end), Cause{Reason: Outage}, Cause{Reason: EndOfRecord}}
}

func TestRunsAndWindows(t *testing.T) {
	finder := open(t,
		Message{At: minute(10), Kind: Enter, Label: "1A01", Section: "A"},
		Message{At: minute(11), Kind: Step, Label: "1A01", From: "A", To: "B"},
		Message{At: minute(12), Kind: Relabel, Label: "1A01", Section: "B", NewLabel: "5Å01"},
		Message{At: minute(13), Kind: Step, Label: "5Å01", From: "B", To: "D"},
		Message{At: minute(14), Kind: Leave, Label: "5Å01", Section: "D"},
		Message{At: minute(50), Kind: Enter, Label: "2B02", Section: "A"},
		Message{At: minute(55), Kind: Seen, Label: "2B02", Section: "D"},
	)
	expect(t, must(finder.Collect()), Reports{
		Runs: []Run{{1, []string{"1A01", "5Å01"}, []Visit{
			{"A", minute(10), minute(11), Reported},
			{"B", minute(11), minute(13), Reported},
			{"D", minute(13), minute(14), Reported},
		}, Entered, Left}},
		Windows: []Window{
			{"bridge", minute(0), minute(11), Cause{Reason: StartOfRecord}, Cause{ByTrain, Train{1, "1A01", Reported}}},
		},
	})

	push(t, finder, Message{At: minute(70), Kind: Vacant, Section: "B"})
	second := Cause{ByTrain, Train{2, "2B02", Possible}}
	expect(t, must(finder.Finish()), Reports{
		Runs: []Run{{2, []string{"2B02"}, []Visit{
			{"A", minute(50), minute(55), Inferred},
			{"B", minute(50), minute(55), Possible},
			{"C", minute(50), minute(55), Possible},
			{"D", minute(50), minute(70), Inferred},
		}, Entered, Unfinished}},
		Windows: []Window{
			{"bridge", minute(13), minute(50), Cause{ByTrain, Train{1, "5Å01", Reported}}, second},
			{"bridge", minute(55), minute(70), second, Cause{Reason: EndOfRecord}},
		},
	})
}

func TestVerdictsAndBestSlots(t *testing.T) {
	setup := diamond()
	setup.Limits.MaxSilence = 24 * time.Hour
	setup.Nights = []Night{night(0, 100), night(200, 300), night(400, 500)}
	setup.Sites[0].Job = time.Hour
	finder := must(New(setup))
	defer finder.Close()
	expect(t, must(finder.BestSlots()), nil)

	push(t, finder,
		Message{At: minute(20), Kind: Enter, Label: "T", Section: "B"},
		Message{At: minute(30), Kind: Leave, Label: "T", Section: "B"},
		Message{At: minute(245), Kind: Enter, Label: "U", Section: "B"},
		Message{At: minute(255), Kind: Leave, Label: "U", Section: "B"},
		Message{At: minute(390), Kind: Heartbeat},
	)
	first, second := Cause{ByTrain, Train{1, "T", Reported}}, Cause{ByTrain, Train{2, "U", Reported}}
	expect(t, must(finder.Collect()).Verdicts,
		[]Verdict{{"bridge", night(0, 100), Fits, &Window{"bridge", minute(30), minute(100), first, second}}})
	best := BestSlot{Site: "bridge", Offset: 30 * time.Minute, Spare: 10 * time.Minute, Clear: setup.Nights[:1]}
	expect(t, must(finder.BestSlots()), []BestSlot{best})

	expect(t, finder.Interrupt(), nil)
	push(t, finder, Message{At: minute(600), Kind: Vacant, Section: "B"})
	reports := must(finder.Finish())
	expect(t, reports.Verdicts, []Verdict{
		{"bridge", night(200, 300), Blocked, &Window{"bridge", minute(200), minute(245), first, second}},
		{"bridge", night(400, 500), Unknown, nil},
	})
	best.Spoiled, best.Unknown = []SpoiledNight{{night(200, 300), []Train{second.Train}}}, setup.Nights[2:]
	expect(t, reports.BestSlots, []BestSlot{best})
}

func TestProgress(t *testing.T) {
	finder := open(t, Message{At: minute(1), Kind: Enter, Label: "5S01", Section: "A"})
	expect(t, must(finder.Progress()), []Progress{{Site: "bridge", FinalUntil: minute(0), Section: "B"}})
	push(t, finder, Message{At: minute(2), Kind: Vacant, Section: "B"}, Message{At: minute(9), Kind: Heartbeat})
	expect(t, must(finder.Progress()),
		[]Progress{{Site: "bridge", FinalUntil: minute(1), Train: Train{1, "5S01", Possible}}})
}

func TestRefusedMessageIsAnOutage(t *testing.T) {
	for name, test := range map[string]struct {
		message Message
		want    error
	}{
		"late":       {Message{At: minute(9), Kind: Heartbeat}, ErrLate},
		"section":    {Message{At: minute(11), Kind: Vacant, Section: "Z"}, ErrUnknownSection},
		"no section": {Message{At: minute(11), Kind: Vacant}, ErrUnknownSection},
		"no label":   {Message{At: minute(11), Kind: Enter, Section: "D"}, ErrMalformed},
		"kind":       {Message{At: minute(11), Kind: "jump"}, ErrMalformed},
		"bytes":      {Message{At: minute(11), Kind: Enter, Label: "\xff", Section: "D"}, ErrMalformed},
		"time":       {Message{At: minute(0).AddDate(300_000, 0, 0), Kind: Heartbeat}, ErrMalformed},
	} {
		t.Run(name, func(t *testing.T) {
			s := usualScene()
			s.after = []Message{heartbeat(12), vacant(20)}
			down := 10
			if test.want == ErrLate {
				down = 9
			}
			expect(t, s.windowsAround(t, refused(t, test.message, test.want)), []Window{quietUntil(down), quietFrom(12, 20)})
		})
	}
}

func TestMessagesWithinMaxDelayArePutInOrder(t *testing.T) {
	setup := diamond()
	setup.Limits.MaxDelay = 5 * time.Minute
	finder := must(New(setup))
	defer finder.Close()
	push(t, finder,
		Message{At: minute(10), Kind: Enter, Label: "1A01", Section: "A"},
		Message{At: minute(25), Kind: Leave, Label: "1A01", Section: "B"},
		Message{At: minute(20), Kind: Step, Label: "1A01", From: "A", To: "B"},
	)
	expect(t, errors.Is(finder.Push(Message{At: minute(19), Kind: Heartbeat}), ErrLate), true)
	expect(t, must(finder.Finish()).Runs, []Run{{1, []string{"1A01"}, []Visit{
		{"A", minute(10), minute(20), Reported},
		{"B", minute(20), minute(25), Reported},
	}, Entered, Left}})
}

func TestARepeatMayDifferInAnUnusedField(t *testing.T) {
	message := Message{At: minute(10), Kind: Enter, Label: "1A01", Section: "A"}
	finder := open(t, message)
	*unusedField(&message) = "B"
	push(t, finder, message)
	expect(t, len(must(finder.Finish()).Runs), 1)
}

func TestALongOutageEndsAtTwoMessagesInARow(t *testing.T) {
	s := usualScene()
	s.after = []Message{heartbeat(3001), vacant(3060)}
	windows := s.windowsAround(t, func(finder *Finder) {
		refused(t, heartbeat(2998), ErrFuture)(finder)
		refused(t, Message{At: minute(2999), Kind: Heartbeat, Label: "\xff"}, ErrMalformed)(finder)
		refused(t, heartbeat(3000), ErrFuture)(finder)
	})
	expect(t, windows, []Window{quietUntil(10), quietFrom(3001, 3060)})
}

func TestNoWindowOverlapsALateTrain(t *testing.T) {
	s := scene{diamond(), []Message{heartbeat(30)}, []Message{heartbeat(31), vacant(50)}}
	step := Message{At: minute(10), Kind: Step, Label: "1A01", From: "A", To: "B"}
	expect(t, s.windowsAround(t, refused(t, step, ErrLate)), []Window{quietUntil(10)})
}

func TestNoWindowOverlapsATrainWhoseLabelIsNotUTF8(t *testing.T) {
	enter := Message{At: minute(11), Kind: Enter, Label: "5\xc501", Section: "B"}
	expect(t, usualScene().windowsAround(t, refused(t, enter, ErrMalformed)), []Window{quietUntil(10)})
}

func TestAnUntimedMessageMayBeMalformedToo(t *testing.T) {
	for message, want := range map[Message][]Window{
		{Kind: Enter, Label: "\xff", Section: "B"}: {quietUntil(10)},
		{Kind: "jump", Label: "1A01", To: "B"}:     {},
		{Kind: Vacant, Section: "\xff"}:            {quietUntil(10), quietFrom(12, 50)},
	} {
		expect(t, usualScene().windowsAround(t, untimed(t, message)), want)
	}
}

// Whatever is wrong with a message, it can't leave quiet any time that it makes busy when it's right.
func TestSpoilingAMessageGivesNoMoreQuietTime(t *testing.T) {
	s := usualScene()
	s.before = []Message{vacant(2), heartbeat(10)}
	windows := func(message Message) (found []Window, err error) {
		found = s.windowsAround(t, func(finder *Finder) { err = finder.Push(message) })
		return found, err
	}
	var messages []Message
	for _, link := range diamond().Links {
		messages = append(messages, Message{At: minute(11), Kind: Step, Label: "1A01", From: link.From, To: link.To})
	}
	for _, section := range diamond().Sections {
		for _, kind := range []Kind{Enter, Leave, Seen, Relabel} {
			messages = append(messages, Message{At: minute(11), Kind: kind, Label: "1A01", Section: section, NewLabel: "5A01"})
		}
	}

	for name, spoil := range map[string]func(*Message){
		"no label":     func(m *Message) { m.Label = "" },
		"label":        func(m *Message) { m.Label = "\xff" },
		"new label":    func(m *Message) { m.NewLabel = "\xff" },
		"kind":         func(m *Message) { m.Kind = "jump" },
		"late":         func(m *Message) { m.At = minute(9) },
		"future":       func(m *Message) { m.At = m.At.AddDate(1, 0, 0) },
		"far past":     func(m *Message) { m.At = m.At.AddDate(-300_000, 0, 0) },
		"far future":   func(m *Message) { m.At = m.At.AddDate(300_000, 0, 0) },
		"unused field": func(m *Message) { *unusedField(m) = "\xff" },
	} {
		for _, message := range messages {
			quiet := must(windows(message))
			spoil(&message)
			found, err := windows(message)
			if err == nil || errors.Is(err, ErrStopped) {
				t.Errorf("%s: %+v gave %v", name, message, err)
			}
			for _, window := range found {
				if !slices.ContainsFunc(quiet, func(it Window) bool {
					return !it.From.After(window.From) && !it.Until.Before(window.Until)
				}) {
					t.Errorf("%s: %+v leaves %+v", name, message, window)
				}
			}
		}
	}
}

func TestAMalformedReminderIsAnOutageWithNoTrain(t *testing.T) {
	for _, test := range []struct {
		message  Message
		down, up int
	}{
		{Message{At: minute(11), Kind: Step, Label: "BLOK", From: "B", To: "\xff"}, 10, 12},
		{Message{At: minute(5), Kind: Enter, Label: "BLOK", Section: "B", To: "\xff"}, 5, 12},
		{Message{At: minute(0).AddDate(300_000, 0, 0), Kind: Seen, Label: "BLOK", Section: "B"}, 10, 20},
		{Message{At: minute(11), Kind: Relabel, Label: "BLOK", Section: "B", NewLabel: "T3", To: "\xff"}, 10, 12},
	} {
		s := reminderScene("BLOK", "T3")
		expect(t, s.windowsAround(t, refused(t, test.message, ErrMalformed)),
			[]Window{quietUntil(test.down), quietFrom(test.up, 50)})
		expect(t, s.windowsAround(t, untimed(t, test.message)), []Window{quietUntil(10), quietFrom(12, 50)})
	}
}

func TestAMalformedMessageThatMayBeATrainsIsAllowedFor(t *testing.T) {
	for _, message := range []Message{
		{At: minute(11), Kind: Relabel, Label: "BLOK", Section: "B", NewLabel: "\xff"},
		{At: minute(11), Kind: Relabel, Label: "\xff", Section: "B", NewLabel: "BLOK"},
		{At: minute(11), Kind: Seen, Label: "BLOK\xff", Section: "B", NewLabel: "BLOK"},
		{At: minute(11), Kind: "jump", Label: "BLOK", Section: "B"},
	} {
		expect(t, reminderScene("BLOK").windowsAround(t, refused(t, message, ErrMalformed)), []Window{})
	}
}

func TestAMalformedRelabelingKeepsATrainThatGetsARemindersLabel(t *testing.T) {
	for _, section := range []string{"A", "\xff"} {
		relabel := Message{At: minute(11), Kind: Relabel, Label: "T", Section: section, NewLabel: "BLOK", To: "\xff"}
		windows := reminderScene("BLOK").windowsAround(t, func(finder *Finder) {
			push(t, finder, Message{At: minute(10), Kind: Enter, Label: "T", Section: "A"})
			refused(t, relabel, ErrMalformed)(finder)
			push(t, finder, Message{At: minute(12), Kind: Vacant, Section: "A"})
		})
		expect(t, slices.ContainsFunc(windows, func(window Window) bool { return window.Until.After(minute(10)) }), false)
	}
}

func TestAMalformedStepReachesBackToItsTrainsLastReport(t *testing.T) {
	s := scene{
		setup:  diamond(),
		before: []Message{{At: minute(5), Kind: Enter, Label: "T", Section: "A"}, vacant(20), heartbeat(39)},
		after:  []Message{{At: minute(41), Kind: Leave, Label: "T", Section: "D"}},
	}
	s.setup.Links = []Link{{"A", "D"}, {"D", "C"}, {"C", "B"}, {"B", "D"}}
	step := Message{At: minute(40), Kind: Step, Label: "T", From: "C", To: "D", Section: "\xff"}
	expect(t, s.windowsAround(t, refused(t, step, ErrMalformed)), []Window{quietUntil(5)})
}

func TestAMalformedVacantShowsThatATrainTurnedBack(t *testing.T) {
	s := scene{
		setup:  diamond(),
		before: []Message{{At: minute(10), Kind: Enter, Label: "T", Section: "A"}, heartbeat(19)},
		after:  []Message{heartbeat(22), {At: minute(90), Kind: Leave, Label: "T", Section: "A"}, vacant(200)},
	}
	s.setup.Links = []Link{{"A", "B"}, {"B", "A"}}
	s.setup.Limits.MaxSilence = 24 * time.Hour
	train := Cause{ByTrain, Train{1, "T", Possible}}
	want := []Window{
		{"bridge", minute(0), minute(10), Cause{Reason: StartOfRecord}, train},
		{"bridge", minute(90), minute(200), train, Cause{Reason: EndOfRecord}},
	}
	for _, at := range []time.Time{minute(20), latest.Add(time.Hour), earliest.Add(-time.Hour)} {
		message := Message{At: at, Kind: Vacant, Section: "A", NewLabel: "\xff"}
		expect(t, s.windowsAround(t, refused(t, message, ErrMalformed)), want)
		expect(t, s.windowsAround(t, untimed(t, message)), want)
	}
}

func TestAMalformedVacantKeepsItsOwnTimeIfThatIsInRange(t *testing.T) {
	setup := diamond()
	setup.Links = []Link{{"A", "B"}, {"B", "C"}, {"C", "D"}}
	setup.Limits = Limits{MaxSilence: 24 * time.Hour, MaxUnseen: 10 * time.Minute, MaxStand: 72 * time.Hour}
	setup.Nights, setup.Sites[0].Job, setup.Reminders = []Night{night(0, 100)}, time.Hour, []string{"BLOK"}
	early := scene{setup, []Message{heartbeat(10)}, []Message{heartbeat(12), heartbeat(21), vacant(200)}}
	late := scene{setup, []Message{heartbeat(50)}, []Message{heartbeat(60), vacant(200)}}
	for _, test := range []struct {
		scene
		message  Message
		down, up int
		outcome  Outcome
	}{
		{early, Message{At: minute(20), Kind: Vacant, Section: "B", NewLabel: "\xff"}, 10, 21, Fits},
		{late, Message{At: minute(40), Kind: Vacant, Section: "B", NewLabel: "\xff"}, 40, 60, Unknown},
		{early, Message{At: minute(0).AddDate(190_000, 0, 0), Kind: Vacant, Section: "B"}, 10, 12, Fits},
	} {
		reports := test.reportsAround(t, refused(t, test.message, ErrMalformed))
		expect(t, reports.Windows, []Window{quietUntil(test.down), quietFrom(test.up, 200)})
		expect(t, reports.Verdicts[0].Outcome, test.outcome)
	}
}

func TestInvalidSetup(t *testing.T) {
	for want, spoil := range map[string]func(*Setup){
		`repeated section "A"`:                        func(s *Setup) { s.Sections[1] = "A" },
		`unknown section "Z"`:                         func(s *Setup) { s.Links[0].To = "Z" },
		`repeated site "bridge"`:                      func(s *Setup) { s.Sites = append(s.Sites, s.Sites[0]) },
		`empty site "bridge"`:                         func(s *Setup) { s.Sites[0].Sections = nil },
		"each limit has to be at least a microsecond": func(s *Setup) { s.Limits.MaxStand = 0 },
		"a reminder's label is empty":                 func(s *Setup) { s.Reminders = []string{"BLOK", ""} },
		"MaxDelay is negative":                        func(s *Setup) { s.Limits.MaxDelay = -time.Nanosecond },
		"its start is out of range":                   func(s *Setup) { s.Start = s.Start.AddDate(-30_000, 0, 0) },
	} {
		setup := diamond()
		spoil(&setup)
		_, err := New(setup)
		expect(t, fmt.Sprint(err), "invalid setup: "+want)
	}

	setup := diamond()
	setup.Sites[0].Name = "\xff"
	_, err := New(setup)
	expect(t, errors.Is(err, ErrSetup), true)
}

func TestInvalidNightsAndJobs(t *testing.T) {
	const (
		badNight = "a night is empty, or begins before the record or the last one's end"
		badJob   = `job is negative or longer than a night at site "bridge"`
	)
	for _, test := range []struct {
		nights []Night
		job    time.Duration
		want   string
	}{
		{[]Night{night(50, 50)}, time.Hour, badNight},
		{[]Night{night(0, 100), night(99, 200)}, time.Hour, badNight},
		{[]Night{night(200, 300), night(0, 100)}, time.Hour, badNight},
		{[]Night{night(-1, 100)}, time.Hour, badNight},
		{[]Night{{minute(0), minute(0).AddDate(300_000, 0, 0)}}, time.Hour, "a night is out of range"},
		{[]Night{night(0, 100)}, 101 * time.Minute, badJob},
		{[]Night{night(0, 100)}, 100*time.Minute + time.Nanosecond, badJob},
		{[]Night{night(0, 100)}, -time.Minute, badJob},
		{nil, -time.Nanosecond, badJob},
	} {
		setup := diamond()
		setup.Nights, setup.Sites[0].Job = test.nights, test.job
		_, err := New(setup)
		expect(t, errors.Is(err, ErrSetup), true)
		expect(t, fmt.Sprint(err), "invalid setup: "+test.want)
	}
}

func TestClosed(t *testing.T) {
	finder := open(t)
	must(finder.Finish())
	_, err := finder.Collect()
	expect(t, errors.Is(err, ErrClosed), true)
	_, err = finder.BestSlots()
	expect(t, errors.Is(err, ErrClosed), true)
	expect(t, errors.Is(finder.Push(Message{At: minute(1), Kind: Heartbeat}), ErrClosed), true)
}

func TestGoroutinesShareAFinder(t *testing.T) {
	const workers, trains = 8, 200
	finder := open(t)
	runs := make([][]Run, workers)
	var group sync.WaitGroup
	for worker := range workers {
		group.Add(1)
		go func() {
			defer group.Done()
			for train := range trains {
				label := fmt.Sprint(worker, "-", train)
				push(t, finder,
					Message{At: minute(1), Kind: Enter, Label: label, Section: "A"},
					Message{At: minute(1), Kind: Leave, Label: label, Section: "A"})
				runs[worker] = append(runs[worker], must(finder.Collect()).Runs...)
			}
		}()
	}
	group.Wait()

	count, labels := 0, map[string]bool{}
	for _, batch := range runs {
		for _, run := range batch {
			count++
			labels[run.Labels[0]] = true
		}
	}
	expect(t, []int{count, len(labels)}, []int{workers * trains, workers * trains})
}

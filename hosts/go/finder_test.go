package quiettrack

import (
	"errors"
	"fmt"
	"reflect"
	"slices"
	"sync"
	"testing"
	"time"
)

func minute(n int) time.Time { return time.Date(2027, 1, 9, 0, n, 0, 0, time.UTC) }

func night(start, end int) Night { return Night{minute(start), minute(end)} }

// A train can get from A to D through B or through C. The site is B.
func diamond() Setup {
	return Setup{
		Sections: []string{"A", "B", "C", "D"},
		Links:    []Link{{"A", "B"}, {"B", "D"}, {"A", "C"}, {"C", "D"}},
		Sites:    []Site{{Name: "bridge", Sections: []string{"B"}}},
		Limits:   Limits{MaxSilence: time.Hour, MaxUnseen: 5 * time.Minute, MaxStand: 72 * time.Hour},
		Start:    minute(0),
	}
}

func must[T any](value T, err error) T {
	if err != nil {
		panic(err)
	}
	return value
}

func open(t *testing.T, messages ...Message) *Finder {
	finder := must(New(diamond()))
	t.Cleanup(finder.Close)
	push(t, finder, messages...)
	return finder
}

func push(t *testing.T, finder *Finder, messages ...Message) {
	t.Helper()
	for _, message := range messages {
		if err := finder.Push(message); err != nil {
			t.Error(err)
		}
	}
}

func expect[T any](t *testing.T, got, want T) {
	t.Helper()
	if !reflect.DeepEqual(got, want) {
		t.Errorf("\n got %+v\nwant %+v", got, want)
	}
}

func TestRunsAndWindows(t *testing.T) {
	finder := open(t,
		Message{At: minute(10), Kind: Enter, Label: "1A01", Section: "A"},
		Message{At: minute(11), Kind: Step, Label: "1A01", From: "A", To: "B"},
		Message{At: minute(12), Kind: Relabel, Label: "1A01", Section: "B", NewLabel: "5Å01"},
		Message{At: minute(13), Kind: Step, Label: "5Å01", From: "B", To: "D"},
		Message{At: minute(14), Kind: Leave, Label: "5Å01", Section: "D"},
		Message{At: minute(50), Kind: Enter, Label: "2B02", Section: "A"},
		Message{At: minute(55), Kind: Seen, Label: "2B02", Section: "D"},
	)
	expect(t, must(finder.Collect()), Reports{
		Runs: []Run{{1, []string{"1A01", "5Å01"}, []Visit{
			{"A", minute(10), minute(11), Reported},
			{"B", minute(11), minute(13), Reported},
			{"D", minute(13), minute(14), Reported},
		}, Entered, Left}},
		Windows: []Window{
			{"bridge", minute(0), minute(11), Cause{Reason: StartOfRecord}, Cause{ByTrain, Train{1, "1A01", Reported}}},
		},
	})

	push(t, finder, Message{At: minute(70), Kind: Vacant, Section: "B"})
	second := Cause{ByTrain, Train{2, "2B02", Possible}}
	expect(t, must(finder.Finish()), Reports{
		Runs: []Run{{2, []string{"2B02"}, []Visit{
			{"A", minute(50), minute(55), Inferred},
			{"B", minute(50), minute(55), Possible},
			{"C", minute(50), minute(55), Possible},
			{"D", minute(50), minute(70), Inferred},
		}, Entered, Unfinished}},
		Windows: []Window{
			{"bridge", minute(13), minute(50), Cause{ByTrain, Train{1, "5Å01", Reported}}, second},
			{"bridge", minute(55), minute(70), second, Cause{Reason: EndOfRecord}},
		},
	})
}

func TestVerdictsAndBestSlots(t *testing.T) {
	setup := diamond()
	setup.Limits.MaxSilence = 24 * time.Hour
	setup.Nights = []Night{night(0, 100), night(200, 300), night(400, 500)}
	setup.Sites[0].Job = time.Hour
	finder := must(New(setup))
	defer finder.Close()
	expect(t, must(finder.BestSlots()), nil)

	push(t, finder,
		Message{At: minute(20), Kind: Enter, Label: "T", Section: "B"},
		Message{At: minute(30), Kind: Leave, Label: "T", Section: "B"},
		Message{At: minute(245), Kind: Enter, Label: "U", Section: "B"},
		Message{At: minute(255), Kind: Leave, Label: "U", Section: "B"},
		Message{At: minute(390), Kind: Heartbeat},
	)
	first, second := Cause{ByTrain, Train{1, "T", Reported}}, Cause{ByTrain, Train{2, "U", Reported}}
	expect(t, must(finder.Collect()).Verdicts,
		[]Verdict{{"bridge", night(0, 100), Fits, &Window{"bridge", minute(30), minute(100), first, second}}})
	best := BestSlot{Site: "bridge", Offset: 30 * time.Minute, Spare: 10 * time.Minute, Clear: setup.Nights[:1]}
	expect(t, must(finder.BestSlots()), []BestSlot{best})

	expect(t, finder.Interrupt(), nil)
	push(t, finder, Message{At: minute(600), Kind: Vacant, Section: "B"})
	reports := must(finder.Finish())
	expect(t, reports.Verdicts, []Verdict{
		{"bridge", night(200, 300), Blocked, &Window{"bridge", minute(200), minute(245), first, second}},
		{"bridge", night(400, 500), Unknown, nil},
	})
	best.Spoiled, best.Unknown = []SpoiledNight{{night(200, 300), []Train{second.Train}}}, setup.Nights[2:]
	expect(t, reports.BestSlots, []BestSlot{best})
}

func TestProgress(t *testing.T) {
	finder := open(t, Message{At: minute(1), Kind: Enter, Label: "5S01", Section: "A"})
	expect(t, must(finder.Progress()), []Progress{{Site: "bridge", FinalUntil: minute(0), Section: "B"}})
	push(t, finder, Message{At: minute(2), Kind: Vacant, Section: "B"}, Message{At: minute(9), Kind: Heartbeat})
	expect(t, must(finder.Progress()),
		[]Progress{{Site: "bridge", FinalUntil: minute(1), Train: Train{1, "5S01", Possible}}})
}

func TestRefusedMessageIsAnOutage(t *testing.T) {
	for name, test := range map[string]struct {
		message Message
		want    error
	}{
		"late":       {Message{At: minute(9), Kind: Heartbeat}, ErrLate},
		"section":    {Message{At: minute(11), Kind: Vacant, Section: "Z"}, ErrUnknownSection},
		"no section": {Message{At: minute(11), Kind: Vacant}, ErrUnknownSection},
		"no label":   {Message{At: minute(11), Kind: Enter, Section: "D"}, ErrMalformed},
		"kind":       {Message{At: minute(11), Kind: "jump"}, ErrMalformed},
		"bytes":      {Message{At: minute(11), Kind: Enter, Label: "\xff", Section: "D"}, ErrMalformed},
		"time":       {Message{At: minute(0).AddDate(300_000, 0, 0), Kind: Heartbeat}, ErrMalformed},
	} {
		t.Run(name, func(t *testing.T) {
			finder := open(t, Message{At: minute(10), Kind: Heartbeat})
			if err := finder.Push(test.message); !errors.Is(err, test.want) {
				t.Errorf("got %v, want %v", err, test.want)
			}
			push(t, finder, Message{At: minute(12), Kind: Heartbeat}, Message{At: minute(20), Kind: Vacant, Section: "B"})
			down := minute(10)
			if test.want == ErrLate {
				down = test.message.At
			}
			expect(t, must(finder.Finish()).Windows, []Window{
				{"bridge", minute(0), down, Cause{Reason: StartOfRecord}, Cause{Reason: Outage}},
				{"bridge", minute(12), minute(20), Cause{Reason: Outage}, Cause{Reason: EndOfRecord}},
			})
		})
	}
}

func TestMessagesWithinMaxDelayArePutInOrder(t *testing.T) {
	setup := diamond()
	setup.Limits.MaxDelay = 5 * time.Minute
	finder := must(New(setup))
	defer finder.Close()
	push(t, finder,
		Message{At: minute(10), Kind: Enter, Label: "1A01", Section: "A"},
		Message{At: minute(25), Kind: Leave, Label: "1A01", Section: "B"},
		Message{At: minute(20), Kind: Step, Label: "1A01", From: "A", To: "B"},
	)
	expect(t, errors.Is(finder.Push(Message{At: minute(19), Kind: Heartbeat}), ErrLate), true)
	expect(t, must(finder.Finish()).Runs, []Run{{1, []string{"1A01"}, []Visit{
		{"A", minute(10), minute(20), Reported},
		{"B", minute(20), minute(25), Reported},
	}, Entered, Left}})
}

func TestARepeatMayDifferInAnUnusedField(t *testing.T) {
	message := Message{At: minute(10), Kind: Enter, Label: "1A01", Section: "A"}
	finder := open(t, message)
	*unusedField(&message) = "B"
	push(t, finder, message)
	expect(t, len(must(finder.Finish()).Runs), 1)
}

func TestALongOutageEndsAtTwoMessagesInARow(t *testing.T) {
	finder := open(t, Message{At: minute(10), Kind: Heartbeat})
	refuse := func(message Message, want error) { expect(t, errors.Is(finder.Push(message), want), true) }
	refuse(Message{At: minute(2998), Kind: Heartbeat}, ErrFuture)
	refuse(Message{At: minute(2999), Kind: Heartbeat, Label: "\xff"}, ErrMalformed)
	refuse(Message{At: minute(3000), Kind: Heartbeat}, ErrFuture)
	push(t, finder, Message{At: minute(3001), Kind: Heartbeat}, Message{At: minute(3060), Kind: Vacant, Section: "B"})
	expect(t, must(finder.Finish()).Windows, []Window{
		{"bridge", minute(0), minute(10), Cause{Reason: StartOfRecord}, Cause{Reason: Outage}},
		{"bridge", minute(3001), minute(3060), Cause{Reason: Outage}, Cause{Reason: EndOfRecord}},
	})
}

func TestNoWindowOverlapsALateTrain(t *testing.T) {
	finder := open(t, Message{At: minute(30), Kind: Heartbeat})
	err := finder.Push(Message{At: minute(10), Kind: Step, Label: "1A01", From: "A", To: "B"})
	expect(t, errors.Is(err, ErrLate), true)
	push(t, finder, Message{At: minute(31), Kind: Heartbeat}, Message{At: minute(50), Kind: Vacant, Section: "B"})
	expect(t, must(finder.Finish()).Windows, []Window{
		{"bridge", minute(0), minute(10), Cause{Reason: StartOfRecord}, Cause{Reason: Outage}},
	})
}

func TestNoWindowOverlapsATrainWhoseLabelIsNotUTF8(t *testing.T) {
	finder := open(t, Message{At: minute(10), Kind: Heartbeat})
	err := finder.Push(Message{At: minute(11), Kind: Enter, Label: "5\xc501", Section: "B"})
	expect(t, errors.Is(err, ErrMalformed), true)
	push(t, finder, Message{At: minute(12), Kind: Heartbeat}, Message{At: minute(50), Kind: Vacant, Section: "B"})
	expect(t, must(finder.Finish()).Windows, []Window{
		{"bridge", minute(0), minute(10), Cause{Reason: StartOfRecord}, Cause{Reason: Outage}},
	})
}

func TestAnUntimedMessageMayBeMalformedToo(t *testing.T) {
	for message, count := range map[Message]int{
		{Kind: Enter, Label: "\xff", Section: "B"}: 1,
		{Kind: "jump", Label: "1A01", To: "B"}:     0,
		{Kind: Vacant, Section: "\xff"}:            2,
	} {
		finder := open(t, Message{At: minute(10), Kind: Heartbeat})
		expect(t, finder.PushUntimed(message), nil)
		push(t, finder, Message{At: minute(12), Kind: Heartbeat}, Message{At: minute(50), Kind: Vacant, Section: "B"})
		expect(t, must(finder.Finish()).Windows, []Window{
			{"bridge", minute(0), minute(10), Cause{Reason: StartOfRecord}, Cause{Reason: Outage}},
			{"bridge", minute(12), minute(50), Cause{Reason: Outage}, Cause{Reason: EndOfRecord}},
		}[:count])
	}
}

// Whatever is wrong with a message, it can't leave quiet any time that it makes busy when it's right.
func TestSpoilingAMessageGivesNoMoreQuietTime(t *testing.T) {
	windows := func(message Message) ([]Window, error) {
		finder := open(t, Message{At: minute(2), Kind: Vacant, Section: "B"}, Message{At: minute(10), Kind: Heartbeat})
		err := finder.Push(message)
		push(t, finder, Message{At: minute(12), Kind: Heartbeat}, Message{At: minute(50), Kind: Vacant, Section: "B"})
		return must(finder.Finish()).Windows, err
	}
	var messages []Message
	for _, link := range diamond().Links {
		messages = append(messages, Message{At: minute(11), Kind: Step, Label: "1A01", From: link.From, To: link.To})
	}
	for _, section := range diamond().Sections {
		for _, kind := range []Kind{Enter, Leave, Seen, Relabel} {
			messages = append(messages, Message{At: minute(11), Kind: kind, Label: "1A01", Section: section, NewLabel: "5A01"})
		}
	}

	for name, spoil := range map[string]func(*Message){
		"no label":     func(m *Message) { m.Label = "" },
		"label":        func(m *Message) { m.Label = "\xff" },
		"new label":    func(m *Message) { m.NewLabel = "\xff" },
		"kind":         func(m *Message) { m.Kind = "jump" },
		"late":         func(m *Message) { m.At = minute(9) },
		"future":       func(m *Message) { m.At = m.At.AddDate(1, 0, 0) },
		"far past":     func(m *Message) { m.At = m.At.AddDate(-300_000, 0, 0) },
		"far future":   func(m *Message) { m.At = m.At.AddDate(300_000, 0, 0) },
		"unused field": func(m *Message) { *unusedField(m) = "\xff" },
	} {
		for _, message := range messages {
			quiet := must(windows(message))
			spoil(&message)
			found, err := windows(message)
			if err == nil || errors.Is(err, ErrStopped) {
				t.Errorf("%s: %+v gave %v", name, message, err)
			}
			for _, window := range found {
				if !slices.ContainsFunc(quiet, func(it Window) bool {
					return !it.From.After(window.From) && !it.Until.Before(window.Until)
				}) {
					t.Errorf("%s: %+v leaves %+v", name, message, window)
				}
			}
		}
	}
}

// windowsAround gives the windows if the feed is up at 10, and then again from 12.
func windowsAround(t *testing.T, reminders []string, news func(*Finder)) []Window {
	setup := diamond()
	setup.Reminders = slices.Clone(reminders)
	finder := must(New(setup))
	clear(setup.Reminders) // The Finder has its own copy.
	push(t, finder, Message{At: minute(10), Kind: Heartbeat})
	news(finder)
	push(t, finder, Message{At: minute(12), Kind: Heartbeat}, Message{At: minute(20), Kind: Heartbeat},
		Message{At: minute(50), Kind: Vacant, Section: "B"})
	return must(finder.Finish()).Windows
}

func TestAMalformedReminderIsAnOutageWithNoTrain(t *testing.T) {
	for _, test := range []struct {
		message  Message
		down, up int
	}{
		{Message{At: minute(11), Kind: Step, Label: "BLOK", From: "B", To: "\xff"}, 10, 12},
		{Message{At: minute(5), Kind: Enter, Label: "BLOK", Section: "B", To: "\xff"}, 5, 12},
		{Message{At: minute(0).AddDate(300_000, 0, 0), Kind: Seen, Label: "BLOK", Section: "B"}, 10, 20},
		{Message{At: minute(11), Kind: Relabel, Label: "BLOK", Section: "B", NewLabel: "T3", To: "\xff"}, 10, 12},
	} {
		outage := func(down, up int) []Window {
			return []Window{
				{"bridge", minute(0), minute(down), Cause{Reason: StartOfRecord}, Cause{Reason: Outage}},
				{"bridge", minute(up), minute(50), Cause{Reason: Outage}, Cause{Reason: EndOfRecord}},
			}
		}
		timed := func(finder *Finder) { expect(t, errors.Is(finder.Push(test.message), ErrMalformed), true) }
		untimed := func(finder *Finder) { expect(t, finder.PushUntimed(test.message), nil) }
		expect(t, windowsAround(t, []string{"BLOK", "T3"}, timed), outage(test.down, test.up))
		expect(t, windowsAround(t, []string{"BLOK", "T3"}, untimed), outage(10, 12))
	}
}

func TestAMalformedMessageThatMayBeATrainsIsAllowedFor(t *testing.T) {
	for _, message := range []Message{
		{At: minute(11), Kind: Relabel, Label: "BLOK", Section: "B", NewLabel: "\xff"},
		{At: minute(11), Kind: Relabel, Label: "\xff", Section: "B", NewLabel: "BLOK"},
		{At: minute(11), Kind: Seen, Label: "BLOK\xff", Section: "B", NewLabel: "BLOK"},
		{At: minute(11), Kind: "jump", Label: "BLOK", Section: "B"},
	} {
		news := func(finder *Finder) { expect(t, errors.Is(finder.Push(message), ErrMalformed), true) }
		expect(t, windowsAround(t, []string{"BLOK"}, news), []Window{})
	}
}

func unusedField(m *Message) *string {
	if m.Kind == Step {
		return &m.Section
	}
	return &m.From
}

func TestInvalidSetup(t *testing.T) {
	for want, spoil := range map[string]func(*Setup){
		`repeated section "A"`:                        func(s *Setup) { s.Sections[1] = "A" },
		`unknown section "Z"`:                         func(s *Setup) { s.Links[0].To = "Z" },
		`repeated site "bridge"`:                      func(s *Setup) { s.Sites = append(s.Sites, s.Sites[0]) },
		`empty site "bridge"`:                         func(s *Setup) { s.Sites[0].Sections = nil },
		"each limit has to be at least a microsecond": func(s *Setup) { s.Limits.MaxStand = 0 },
		"a reminder's label is empty":                 func(s *Setup) { s.Reminders = []string{"BLOK", ""} },
		"MaxDelay is negative":                        func(s *Setup) { s.Limits.MaxDelay = -time.Nanosecond },
		"its start is out of range":                   func(s *Setup) { s.Start = s.Start.AddDate(-30_000, 0, 0) },
	} {
		setup := diamond()
		spoil(&setup)
		_, err := New(setup)
		expect(t, fmt.Sprint(err), "invalid setup: "+want)
	}

	setup := diamond()
	setup.Sites[0].Name = "\xff"
	_, err := New(setup)
	expect(t, errors.Is(err, ErrSetup), true)
}

func TestInvalidNightsAndJobs(t *testing.T) {
	const (
		badNight = "a night is empty, or begins before the record or the last one's end"
		badJob   = `job is negative or longer than a night at site "bridge"`
	)
	for _, test := range []struct {
		nights []Night
		job    time.Duration
		want   string
	}{
		{[]Night{night(50, 50)}, time.Hour, badNight},
		{[]Night{night(0, 100), night(99, 200)}, time.Hour, badNight},
		{[]Night{night(200, 300), night(0, 100)}, time.Hour, badNight},
		{[]Night{night(-1, 100)}, time.Hour, badNight},
		{[]Night{{minute(0), minute(0).AddDate(300_000, 0, 0)}}, time.Hour, "a night is out of range"},
		{[]Night{night(0, 100)}, 101 * time.Minute, badJob},
		{[]Night{night(0, 100)}, 100*time.Minute + time.Nanosecond, badJob},
		{[]Night{night(0, 100)}, -time.Minute, badJob},
		{nil, -time.Nanosecond, badJob},
	} {
		setup := diamond()
		setup.Nights, setup.Sites[0].Job = test.nights, test.job
		_, err := New(setup)
		expect(t, errors.Is(err, ErrSetup), true)
		expect(t, fmt.Sprint(err), "invalid setup: "+test.want)
	}
}

func TestClosed(t *testing.T) {
	finder := open(t)
	must(finder.Finish())
	_, err := finder.Collect()
	expect(t, errors.Is(err, ErrClosed), true)
	_, err = finder.BestSlots()
	expect(t, errors.Is(err, ErrClosed), true)
	expect(t, errors.Is(finder.Push(Message{At: minute(1), Kind: Heartbeat}), ErrClosed), true)
}

func TestGoroutinesShareAFinder(t *testing.T) {
	const workers, trains = 8, 200
	finder := open(t)
	runs := make([][]Run, workers)
	var group sync.WaitGroup
	for worker := range workers {
		group.Add(1)
		go func() {
			defer group.Done()
			for train := range trains {
				label := fmt.Sprint(worker, "-", train)
				push(t, finder,
					Message{At: minute(1), Kind: Enter, Label: label, Section: "A"},
					Message{At: minute(1), Kind: Leave, Label: label, Section: "A"})
				runs[worker] = append(runs[worker], must(finder.Collect()).Runs...)
			}
		}()
	}
	group.Wait()

	count, labels := 0, map[string]bool{}
	for _, batch := range runs {
		for _, run := range batch {
			count++
			labels[run.Labels[0]] = true
		}
	}
	expect(t, []int{count, len(labels)}, []int{workers * trains, workers * trains})
}

func TestAMalformedVacantShowsThatATrainTurnedBack(t *testing.T) {
	setup := diamond()
	setup.Links = []Link{{"A", "B"}, {"B", "A"}}
	setup.Limits.MaxSilence = 24 * time.Hour
	for _, at := range []time.Time{minute(20), latest.Add(time.Hour), earliest.Add(-time.Hour)} {
		for _, isTimed := range []bool{true, false} {
			finder := must(New(setup))
			push(t, finder, Message{At: minute(10), Kind: Enter, Label: "T", Section: "A"}, Message{At: minute(19), Kind: Heartbeat})
			vacant := Message{At: at, Kind: Vacant, Section: "A", NewLabel: "\xff"}
			if isTimed {
				expect(t, errors.Is(finder.Push(vacant), ErrMalformed), true)
			} else {
				expect(t, finder.PushUntimed(vacant), nil)
			}
			push(t, finder,
				Message{At: minute(22), Kind: Heartbeat},
				Message{At: minute(90), Kind: Leave, Label: "T", Section: "A"},
				Message{At: minute(200), Kind: Vacant, Section: "B"},
			)
			train := Cause{ByTrain, Train{1, "T", Possible}}
			expect(t, must(finder.Finish()).Windows, []Window{
				{"bridge", minute(0), minute(10), Cause{Reason: StartOfRecord}, train},
				{"bridge", minute(90), minute(200), train, Cause{Reason: EndOfRecord}},
			})
		}
	}
}

func TestAMalformedStepReachesBackToItsTrainsLastReport(t *testing.T) {
	setup := diamond()
	setup.Links = []Link{{"A", "D"}, {"D", "C"}, {"C", "B"}, {"B", "D"}}
	finder := must(New(setup))
	push(t, finder,
		Message{At: minute(5), Kind: Enter, Label: "T", Section: "A"},
		Message{At: minute(20), Kind: Vacant, Section: "B"},
		Message{At: minute(39), Kind: Heartbeat},
	)
	err := finder.Push(Message{At: minute(40), Kind: Step, Label: "T", From: "C", To: "D", Section: "\xff"})
	expect(t, errors.Is(err, ErrMalformed), true)
	push(t, finder, Message{At: minute(41), Kind: Leave, Label: "T", Section: "D"})
	expect(t, must(finder.Finish()).Windows, []Window{
		{"bridge", minute(0), minute(5), Cause{Reason: StartOfRecord}, Cause{Reason: Outage}},
	})
}

func TestAMalformedRelabelingKeepsATrainThatGetsARemindersLabel(t *testing.T) {
	for _, section := range []string{"A", "\xff"} {
		windows := windowsAround(t, []string{"BLOK"}, func(finder *Finder) {
			push(t, finder, Message{At: minute(10), Kind: Enter, Label: "T", Section: "A"})
			err := finder.Push(Message{At: minute(11), Kind: Relabel, Label: "T", Section: section, NewLabel: "BLOK", To: "\xff"})
			expect(t, errors.Is(err, ErrMalformed), true)
			push(t, finder, Message{At: minute(12), Kind: Vacant, Section: "A"})
		})
		expect(t, slices.ContainsFunc(windows, func(window Window) bool { return window.Until.After(minute(10)) }), false)
	}
}

func TestAMalformedVacantKeepsItsOwnTimeIfThatIsInRange(t *testing.T) {
	for _, test := range []struct {
		before   int
		vacant   Message
		after    []int
		down, up int
		outcome  Outcome
	}{
		{10, Message{At: minute(20), Kind: Vacant, Section: "B", NewLabel: "\xff"}, []int{12, 21}, 10, 21, Fits},
		{50, Message{At: minute(40), Kind: Vacant, Section: "B", NewLabel: "\xff"}, []int{60}, 40, 60, Unknown},
		{10, Message{At: minute(0).AddDate(190_000, 0, 0), Kind: Vacant, Section: "B"}, []int{12, 21}, 10, 12, Fits},
	} {
		setup := diamond()
		setup.Links = []Link{{"A", "B"}, {"B", "C"}, {"C", "D"}}
		setup.Limits = Limits{MaxSilence: 24 * time.Hour, MaxUnseen: 10 * time.Minute, MaxStand: 72 * time.Hour}
		setup.Nights, setup.Sites[0].Job, setup.Reminders = []Night{night(0, 100)}, time.Hour, []string{"BLOK"}
		finder := must(New(setup))
		push(t, finder, Message{At: minute(test.before), Kind: Heartbeat})
		expect(t, errors.Is(finder.Push(test.vacant), ErrMalformed), true)
		for _, at := range test.after {
			push(t, finder, Message{At: minute(at), Kind: Heartbeat})
		}
		push(t, finder, Message{At: minute(200), Kind: Vacant, Section: "B"})
		reports := must(finder.Finish())
		expect(t, reports.Windows, []Window{
			{"bridge", minute(0), minute(test.down), Cause{Reason: StartOfRecord}, Cause{Reason: Outage}},
			{"bridge", minute(test.up), minute(200), Cause{Reason: Outage}, Cause{Reason: EndOfRecord}},
		})
		expect(t, reports.Verdicts[0].Outcome, test.outcome)
	}
}

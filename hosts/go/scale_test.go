package quiettrack

import (
	"fmt"
	"math/rand"
	"testing"
	"time"
)

const lines, length = 200, 50

func sectionName(line, position int) string { return fmt.Sprint(line, "/", position) }

// A ring of lines, with a crossover from each to the next. Every section leads to every other, so a
// train that goes missing puts the whole map in doubt, which is the most work for the library.
func network() Setup {
	setup := Setup{
		Limits: Limits{MaxSilence: 2 * time.Minute, MaxUnseen: 15 * time.Minute, MaxStand: 72 * time.Hour},
		Start:  minute(0),
	}
	for line := range lines {
		for position := range length {
			name := sectionName(line, position)
			setup.Sections = append(setup.Sections, name)
			setup.Links = append(setup.Links, Link{name, sectionName(line, (position+1)%length)})
			if position%10 == 5 {
				setup.Sites = append(setup.Sites, Site{Name: name, Sections: []string{name, sectionName(line, position+1)}})
				setup.Links = append(setup.Links, Link{name, sectionName((line+1)%lines, position+1)})
			}
		}
	}
	return setup
}

// Three days on 10,000 sections and 1,000 sites, with 1 in 100 steps missed. From 05:00 to 23:00, a
// train starts down each line every 20 minutes, and takes a minute for each section. Another 1 in 100
// messages are a second late.
func TestThreeDaysOnALargeNetwork(t *testing.T) {
	setup := network()
	setup.Limits.MaxDelay = time.Minute
	finder := must(New(setup))
	defer finder.Close()

	random := rand.New(rand.NewSource(1))
	var messages, trains, runs, nights int
	count := func(reports Reports) {
		runs += len(reports.Runs)
		for _, window := range reports.Windows {
			if length := window.Until.Sub(window.From); length > 6*time.Hour+20*time.Minute {
				t.Fatalf("%+v is longer than the night", window)
			} else if length > 5*time.Hour && window.OpenedBy.Reason == ByTrain {
				nights++
			}
		}
	}

	for now := range 3 * 24 * 60 {
		push(t, finder, Message{At: minute(now), Kind: Heartbeat})
		for position := now % 20; position <= length; position += 20 {
			started := now - position
			if hour := started / 60 % 24; hour < 5 || hour >= 23 {
				continue
			}
			for line := range lines {
				names := setup.Sections[line*length:]
				message := Message{At: minute(now), Label: fmt.Sprint(line, "-", started%1440)}
				switch {
				case position == 0:
					message.Kind, message.Section = Enter, names[0]
					trains++
				case position == length:
					message.Kind, message.Section = Leave, names[length-1]
				case random.Intn(100) == 0:
					continue
				default:
					message.Kind, message.From, message.To = Step, names[position-1], names[position]
				}
				if messages%100 == 0 {
					message.At = message.At.Add(-time.Second)
				}
				push(t, finder, message)
				messages++
			}
		}
		count(must(finder.Collect()))
	}
	count(must(finder.Finish()))

	t.Logf("%d messages", messages)
	expect(t, runs, trains)
	expect(t, nights, 2*len(setup.Sites))
}

// A year of eight-hour nights on 300 sites, which share a line of 30 sections. A train starts down it
// every 20 minutes, but the three after 02:00 run only once a week.
func TestAYearOfNights(t *testing.T) {
	const days, day, sections = 365, 24 * 60, 30
	setup := Setup{
		Limits: Limits{MaxSilence: 2 * time.Hour, MaxUnseen: 15 * time.Minute, MaxStand: 72 * time.Hour},
		Start:  minute(0),
	}
	for position := range sections {
		setup.Sections = append(setup.Sections, sectionName(0, position))
		setup.Links = append(setup.Links, Link{sectionName(0, position), sectionName(0, (position+1)%sections)})
	}
	for i := range 300 {
		setup.Sites = append(setup.Sites, Site{fmt.Sprint(i), setup.Sections[i%28:][:3], time.Hour})
	}
	for i := range days {
		setup.Nights = append(setup.Nights, night(i*day, i*day+8*60))
	}
	finder := must(New(setup))
	defer finder.Close()

	outcomes := map[Outcome]int{}
	count := func(reports Reports) []BestSlot {
		for _, verdict := range reports.Verdicts {
			outcomes[verdict.Outcome]++
		}
		return reports.BestSlots
	}
	for started := 0; started < days*day; started += 20 {
		if offset := started % day; 120 < offset && offset < 200 && started/day%7 != 0 {
			continue
		}
		at := func(position int) time.Time { return minute(started).Add(time.Duration(position) * 30 * time.Second) }
		label, names := fmt.Sprint("T", started%day), setup.Sections
		push(t, finder, Message{At: at(0), Kind: Enter, Label: label, Section: names[0]})
		for i := 1; i < sections; i++ {
			push(t, finder, Message{At: at(i), Kind: Step, Label: label, From: names[i-1], To: names[i]})
		}
		push(t, finder, Message{At: at(sections), Kind: Leave, Label: label, Section: names[sections-1]})
		count(must(finder.Collect()))
	}

	asked := time.Now()
	best := must(finder.BestSlots())
	t.Logf("BestSlots took %s", time.Since(asked))
	expect(t, count(must(finder.Finish())), best)
	expect(t, outcomes, map[Outcome]int{Fits: 312 * 300, Blocked: 53 * 300})
	expect(t, len(best), 300)
	for i, slot := range best {
		expect(t, slot.Offset, 2*time.Hour+time.Duration(i%28+3)*30*time.Second)
		expect(t, slot.Spare, 18*time.Minute+30*time.Second)
		expect(t, []int{len(slot.Clear), len(slot.Spoiled), len(slot.Spoiled[0].Trains)}, []int{312, 53, 3})
	}
}

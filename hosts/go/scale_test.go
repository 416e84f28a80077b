package quiettrack

import (
	"fmt"
	"math/rand"
	"testing"
	"time"
)

const lines, length = 200, 50

func sectionName(line, position int) string { return fmt.Sprint(line, "/", position) }

// A ring of lines, with a crossover from each to the next. Every section leads to every other, so a
// train that goes missing puts the whole map in doubt, which is the most work for the library.
func network() Setup {
	setup := Setup{
		Limits: Limits{MaxSilence: 2 * time.Minute, MaxUnseen: 15 * time.Minute, MaxStand: 72 * time.Hour},
		Start:  minute(0),
	}
	for line := range lines {
		for position := range length {
			name := sectionName(line, position)
			setup.Sections = append(setup.Sections, name)
			setup.Links = append(setup.Links, Link{name, sectionName(line, (position+1)%length)})
			if position%10 == 5 {
				setup.Sites = append(setup.Sites, Site{Name: name, Sections: []string{name, sectionName(line, position+1)}})
				setup.Links = append(setup.Links, Link{name, sectionName((line+1)%lines, position+1)})
			}
		}
	}
	return setup
}

// Three days on 10,000 sections and 1,000 sites, with 1 in 100 steps missed. From 05:00 to 23:00, a
// train starts down each line every 20 minutes, and takes a minute for each section. Another 1 in 100
// messages are a second late.
func TestThreeDaysOnALargeNetwork(t *testing.T) {
	setup := network()
	setup.Limits.MaxDelay = time.Minute
	finder := must(New(setup))
	defer finder.Close()

	random := rand.New(rand.NewSource(1))
	var messages, trains, runs, nights int
	count := func(reports Reports) {
		runs += len(reports.Runs)
		for _, window := range reports.Windows {
			if length := window.Until.Sub(window.From); length > 6*time.Hour+20*time.Minute {
				t.Fatalf("%+v is longer than the night", window)
			} else if length > 5*time.Hour && window.OpenedBy.Reason == ByTrain {
				nights++
			}
		}
	}

	for now := range 3 * 24 * 60 {
		push(t, finder, Message{At: minute(now), Kind: Heartbeat})
		for position := now % 20; position <= length; position += 20 {
			started := now - position
			if hour := started / 60 % 24; hour < 5 || hour >= 23 {
				continue
			}
			for line := range lines {
				names := setup.Sections[line*length:]
				message := Message{At: minute(now), Label: fmt.Sprint(line, "-", started%1440)}
				switch {
				case position == 0:
					message.Kind, message.Section = Enter, names[0]
					trains++
				case position == length:
					message.Kind, message.Section = Leave, names[length-1]
				case random.Intn(100) == 0:
					continue
				default:
					message.Kind, message.From, message.To = Step, names[position-1], names[position]
				}
				if messages%100 == 0 {
					message.At = message.At.Add(-time.Second)
				}
				push(t, finder, message)
				messages++
			}
		}
		count(must(finder.Collect()))
	}
	count(must(finder.Finish()))

	t.Logf("%d messages", messages)
	expect(t, runs, trains)
	expect(t, nights, 2*len(setup.Sites))
}

package quiettrack_test

import (
	"fmt"
	"log"
	"time"

	"quiettrack"
)

func Example() {
	start := time.Date(2027, 1, 9, 0, 0, 0, 0, time.UTC)
	finder, err := quiettrack.New(quiettrack.Setup{
		Sections: []string{"Bridge", "East"},
		Links:    []quiettrack.Link{{From: "Bridge", To: "East"}},
		Sites:    []quiettrack.Site{{Name: "bridge works", Sections: []string{"Bridge"}}},
		Limits: quiettrack.Limits{
			MaxSilence: 2 * time.Minute,
			MaxUnseen:  15 * time.Minute,
			MaxStand:   72 * time.Hour,
		},
		Start: start,
	})
	if err != nil {
		log.Fatal(err)
	}
	defer finder.Close()

	// This stands for the feed, which has a heartbeat in each minute with no other message.
	traffic := map[int]quiettrack.Message{
		0:   {Kind: quiettrack.Enter, Label: "1A01", Section: "Bridge"},
		1:   {Kind: quiettrack.Step, Label: "1A01", From: "Bridge", To: "East"},
		2:   {Kind: quiettrack.Leave, Label: "1A01", Section: "East"},
		300: {Kind: quiettrack.Enter, Label: "2B02", Section: "Bridge"},
	}
	for minute := range 360 {
		message, ok := traffic[minute]
		if !ok {
			message.Kind = quiettrack.Heartbeat
		}
		message.At = start.Add(time.Duration(minute) * time.Minute)
		if err := finder.Push(message); err != nil {
			log.Print(err) // A refused message counts as an outage, so it's safe to carry on.
		}

		reports, err := finder.Collect()
		if err != nil {
			log.Fatal(err)
		}
		for _, window := range reports.Windows {
			fmt.Printf("%s: quiet for %s between %s and %s\n", window.Site,
				window.Until.Sub(window.From), window.OpenedBy.Train.Label, window.ClosedBy.Train.Label)
		}
	}
	// Output: bridge works: quiet for 4h59m0s between 1A01 and 2B02
}

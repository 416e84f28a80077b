// Quietwindows replays a recorded feed, and prints its runs and each site's quiet windows. With -job,
// it also prints a verdict on each of the setup's nights, and each site's best slot.
//
//	quietwindows [FLAGS] SETUP.json < FEED.jsonl
package main

import (
	"bufio"
	"bytes"
	"encoding/json"
	"errors"
	"flag"
	"fmt"
	"io"
	"os"
	"slices"
	"strings"
	"time"

	"quiettrack"
)

func main() {
	var limits quiettrack.Limits
	flag.DurationVar(&limits.MaxSilence, "max-silence", 2*time.Minute, "a longer wait between messages is an outage")
	flag.DurationVar(&limits.MaxUnseen, "max-unseen", 15*time.Minute, "how soon a train is reported after a missed step")
	flag.DurationVar(&limits.MaxStand, "max-stand", 72*time.Hour, "how long a train may stand unreported")
	flag.DurationVar(&limits.MaxDelay, "max-delay", time.Minute, "how far out of order a message may be")
	job := flag.Duration("job", 0, "how long the work at each site takes")
	flag.Parse()
	if flag.NArg() != 1 {
		fmt.Fprintln(os.Stderr, "usage: quietwindows [FLAGS] SETUP.json < FEED.jsonl")
		os.Exit(2)
	}
	if err := run(flag.Arg(0), limits, *job, os.Stdin, os.Stdout, os.Stderr); err != nil {
		fmt.Fprintln(os.Stderr, "quietwindows:", err)
		os.Exit(1)
	}
}

func run(setupPath string, limits quiettrack.Limits, job time.Duration, feed io.Reader, out, warnings io.Writer) error {
	contents, err := os.ReadFile(setupPath)
	if err != nil {
		return err
	}
	setup, err := parseSetup(contents)
	if err != nil {
		return fmt.Errorf("%s: %w", setupPath, err)
	}
	setup.Limits = limits
	for i := range setup.Sites {
		setup.Sites[i].Job = job
	}
	finder, err := quiettrack.New(setup)
	if err != nil {
		return err
	}
	defer finder.Close()

	lines := bufio.NewReader(feed)
	for number, isLast := 1, false; !isLast; number++ {
		line, err := lines.ReadBytes('\n')
		if isLast = err == io.EOF; err != nil && !isLast {
			return err
		}
		if err := pushLine(finder, line); errors.Is(err, quiettrack.ErrStopped) {
			return err
		} else if err != nil {
			fmt.Fprintf(warnings, "line %d counts as an outage: %v\n", number, err)
		}

		// Collecting looks at every site and train, so it's done now and then.
		if number%1000 == 0 {
			reports, err := finder.Collect()
			if err != nil {
				return err
			}
			if err := printReports(reports, out); err != nil {
				return err
			}
		}
	}
	reports, err := finder.Finish()
	if err != nil {
		return err
	}
	return errors.Join(printReports(reports, out), printBestSlots(setup.Sites, reports.BestSlots, out))
}

func pushLine(finder *quiettrack.Finder, line []byte) error {
	if len(bytes.TrimSpace(line)) == 0 {
		return nil
	}
	var message quiettrack.Message
	err := json.Unmarshal(line, &message)
	if err == nil {
		if !message.At.IsZero() {
			return finder.Push(message)
		}
		err = errors.New("it has no time")
	}

	var untimed struct {
		quiettrack.Message
		At json.RawMessage // This hides the message's own, so the rest is read whatever it holds.
	}
	if json.Unmarshal(line, &untimed) != nil {
		return errors.Join(err, finder.Interrupt())
	}
	return errors.Join(err, finder.PushUntimed(untimed.Message))
}

func printReports(reports quiettrack.Reports, out io.Writer) error {
	buffer := bufio.NewWriter(out)
	for _, run := range reports.Runs {
		fmt.Fprintf(buffer, "run %d, %s: %s,", run.ID, strings.Join(run.Labels, " then "), run.Origin)
		for _, visit := range run.Visits {
			fmt.Fprintf(buffer, " %s%s", visit.Section, doubt[visit.Evidence])
		}
		fmt.Fprintf(buffer, ", %s\n", run.Ending)
	}
	for _, window := range reports.Windows {
		fmt.Fprintf(buffer, "%s: %s\n", window.Site, describeWindow(window))
	}
	for _, verdict := range reports.Verdicts {
		longest := "no quiet time"
		if verdict.Longest != nil {
			longest = "longest " + describeWindow(*verdict.Longest)
		}
		fmt.Fprintf(buffer, "%s: %s: %s, %s\n", verdict.Site, describeNight(verdict.Night), verdict.Outcome, longest)
	}
	return buffer.Flush()
}

func printBestSlots(sites []quiettrack.Site, slots []quiettrack.BestSlot, out io.Writer) error {
	buffer := bufio.NewWriter(out)
	for _, site := range sites {
		if i := slices.IndexFunc(slots, func(slot quiettrack.BestSlot) bool { return slot.Site == site.Name }); i >= 0 {
			printBestSlot(slots[i], buffer)
		} else if site.Job > 0 {
			fmt.Fprintf(buffer, "%s: no best slot, since none is ever clear\n", site.Name)
		}
	}
	return buffer.Flush()
}

func printBestSlot(slot quiettrack.BestSlot, out *bufio.Writer) {
	fmt.Fprintf(out, "%s: best slot begins %s into the night, with %s spare\n", slot.Site, slot.Offset, slot.Spare)
	for _, night := range slot.Clear {
		fmt.Fprintf(out, "%s: best slot on %s: clear\n", slot.Site, describeNight(night))
	}
	for _, spoiled := range slot.Spoiled {
		var trains []string
		for _, train := range spoiled.Trains {
			trains = append(trains, fmt.Sprintf("%s (run %d)", train.Label, train.Run))
		}
		fmt.Fprintf(out, "%s: best slot on %s: spoiled by %s\n",
			slot.Site, describeNight(spoiled.Night), strings.Join(trains, ", "))
	}
	for _, night := range slot.Unknown {
		fmt.Fprintf(out, "%s: best slot on %s: unknown\n", slot.Site, describeNight(night))
	}
}

func describeNight(night quiettrack.Night) string {
	return "night of " + night.Start.Format(time.RFC3339)
}

func describeWindow(window quiettrack.Window) string {
	return fmt.Sprintf("quiet for %s from %s, opened by %s, closed by %s", window.Until.Sub(window.From),
		window.From.Format(time.RFC3339), describe(window.OpenedBy), describe(window.ClosedBy))
}

var doubt = map[quiettrack.Evidence]string{quiettrack.Inferred: "(inferred)", quiettrack.Possible: "(possible)"}

func describe(cause quiettrack.Cause) string {
	if cause.Reason == quiettrack.ByTrain {
		return cause.Train.Label + doubt[cause.Train.Evidence]
	}
	return string(cause.Reason)
}

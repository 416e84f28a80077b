// Quietwindows replays a recorded feed, and prints its runs and each site's quiet windows.
//
//	quietwindows [FLAGS] SETUP.json < FEED.jsonl
package main

import (
	"bufio"
	"bytes"
	"encoding/json"
	"errors"
	"flag"
	"fmt"
	"io"
	"os"
	"strings"
	"time"

	"quiettrack"
)

func main() {
	var limits quiettrack.Limits
	flag.DurationVar(&limits.MaxSilence, "max-silence", 2*time.Minute, "a longer wait between messages is an outage")
	flag.DurationVar(&limits.MaxUnseen, "max-unseen", 15*time.Minute, "how soon a train is reported after a missed step")
	flag.DurationVar(&limits.MaxStand, "max-stand", 72*time.Hour, "how long a train may stand unreported")
	flag.DurationVar(&limits.MaxDelay, "max-delay", time.Minute, "how far out of order a message may be")
	flag.Parse()
	if flag.NArg() != 1 {
		fmt.Fprintln(os.Stderr, "usage: quietwindows [FLAGS] SETUP.json < FEED.jsonl")
		os.Exit(2)
	}
	if err := run(flag.Arg(0), limits, os.Stdin, os.Stdout, os.Stderr); err != nil {
		fmt.Fprintln(os.Stderr, "quietwindows:", err)
		os.Exit(1)
	}
}

func run(setupPath string, limits quiettrack.Limits, feed io.Reader, out, warnings io.Writer) error {
	contents, err := os.ReadFile(setupPath)
	if err != nil {
		return err
	}
	var setup quiettrack.Setup
	if err := json.Unmarshal(contents, &setup); err != nil {
		return fmt.Errorf("%s: %w", setupPath, err)
	}
	setup.Limits = limits
	finder, err := quiettrack.New(setup)
	if err != nil {
		return err
	}
	defer finder.Close()

	lines := bufio.NewReader(feed)
	for number, isLast := 1, false; !isLast; number++ {
		line, err := lines.ReadBytes('\n')
		if isLast = err == io.EOF; err != nil && !isLast {
			return err
		}
		if err := pushLine(finder, line); errors.Is(err, quiettrack.ErrStopped) {
			return err
		} else if err != nil {
			fmt.Fprintf(warnings, "line %d counts as an outage: %v\n", number, err)
		}

		// Collecting looks at every site and train, so it's done now and then.
		if number%1000 == 0 {
			if err := printFrom(finder.Collect, out); err != nil {
				return err
			}
		}
	}
	return printFrom(finder.Finish, out)
}

func pushLine(finder *quiettrack.Finder, line []byte) error {
	if len(bytes.TrimSpace(line)) == 0 {
		return nil
	}
	var message quiettrack.Message
	err := json.Unmarshal(line, &message)
	if err == nil {
		if !message.At.IsZero() {
			return finder.Push(message)
		}
		err = errors.New("it has no time")
	}

	var untimed struct {
		quiettrack.Message
		At json.RawMessage // This hides the message's own, so the rest is read whatever it holds.
	}
	if json.Unmarshal(line, &untimed) != nil {
		return errors.Join(err, finder.Interrupt())
	}
	return errors.Join(err, finder.PushUntimed(untimed.Message))
}

func printFrom(source func() (quiettrack.Reports, error), out io.Writer) error {
	reports, err := source()
	if err != nil {
		return err
	}
	buffer := bufio.NewWriter(out)
	for _, run := range reports.Runs {
		fmt.Fprintf(buffer, "run %d, %s: %s,", run.ID, strings.Join(run.Labels, " then "), run.Origin)
		for _, visit := range run.Visits {
			fmt.Fprintf(buffer, " %s%s", visit.Section, doubt[visit.Evidence])
		}
		fmt.Fprintf(buffer, ", %s\n", run.Ending)
	}
	for _, window := range reports.Windows {
		fmt.Fprintf(buffer, "%s: quiet for %s from %s, opened by %s, closed by %s\n",
			window.Site, window.Until.Sub(window.From), window.From.Format(time.RFC3339),
			describe(window.OpenedBy), describe(window.ClosedBy))
	}
	return buffer.Flush()
}

var doubt = map[quiettrack.Evidence]string{quiettrack.Inferred: "(inferred)", quiettrack.Possible: "(possible)"}

func describe(cause quiettrack.Cause) string {
	if cause.Reason == quiettrack.ByTrain {
		return cause.Train.Label + doubt[cause.Train.Evidence]
	}
	return string(cause.Reason)
}

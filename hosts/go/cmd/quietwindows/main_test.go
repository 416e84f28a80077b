package main

import (
	"encoding/json"
	"errors"
	"fmt"
	"os"
	"path/filepath"
	"regexp"
	"slices"
	"strings"
	"testing"
	"time"

	"quiettrack"
)

// roomy lets a feed be silent for a day.
var roomy = quiettrack.Limits{MaxSilence: 24 * time.Hour, MaxUnseen: 10 * time.Minute, MaxStand: 72 * time.Hour}

// hourly suits testdata/night.jsonl, which has a message each hour while its feed is up.
var hourly = quiettrack.Limits{MaxSilence: time.Hour, MaxUnseen: 15 * time.Minute, MaxStand: 72 * time.Hour}

// printed is all that a replay gives.
type printed struct {
	out, warnings string
	err           error
}

func replay(setupPath string, limits quiettrack.Limits, job time.Duration, feed string) printed {
	var out, warnings strings.Builder
	err := run(setupPath, limits, job, strings.NewReader(feed), &out, &warnings)
	return printed{out.String(), warnings.String(), err}
}

func (p printed) String() string { return fmt.Sprintf("%s%serror: %v", p.out, p.warnings, p.err) }

func expect(t *testing.T, got, want printed) {
	t.Helper()
	if got != want {
		t.Errorf("got\n%s\nwant\n%s", got, want)
	}
}

func read(t *testing.T, path string) string {
	contents, err := os.ReadFile(path)
	if err != nil {
		t.Fatal(err)
	}
	return string(contents)
}

// check replays the feed on testdata/setup.json, with and without a MaxDelay.
func check(t *testing.T, feed, wantOut, wantWarnings string) {
	t.Helper()
	for _, maxDelay := range []time.Duration{0, time.Minute} {
		limits := hourly
		limits.MaxDelay = maxDelay
		expect(t, replay("testdata/setup.json", limits, 0, feed), printed{out: wantOut, warnings: wantWarnings})
	}
}

// The night has a relabeling, missed steps with two routes, and an outage from 02:30 to 04:00.
func TestNight(t *testing.T) {
	check(t, read(t, "testdata/night.jsonl"), `run 1, 1A01 then 5A01: entered, West Bridge Main East, left
run 2, 6F22: entered, West Bridge(inferred) Main(possible) Loop(possible) East(inferred), left
run 3, 2B02: entered, West Bridge Main East, left
bridge works: quiet for 11m0s from 2027-01-08T23:00:00Z, opened by start of record, closed by 1A01
bridge works: quiet for 2h22m0s from 2027-01-08T23:20:00Z, opened by 5A01, closed by 6F22
bridge works: quiet for 40m0s from 2027-01-09T01:50:00Z, opened by 6F22(possible), closed by outage
bridge works: quiet for 1h31m0s from 2027-01-09T04:00:00Z, opened by outage, closed by 2B02
loop works: quiet for 2h42m0s from 2027-01-08T23:00:00Z, opened by start of record, closed by 6F22(possible)
loop works: quiet for 40m0s from 2027-01-09T01:50:00Z, opened by 6F22(possible), closed by outage
loop works: quiet for 2h0m0s from 2027-01-09T04:00:00Z, opened by outage, closed by end of record
`, "")
}

func TestUnreadableLinesAreAnOutage(t *testing.T) {
	check(t, `{"at": "2027-01-08T23:10:00Z", "kind": "heartbeat"}
{"at": "2027-01-08T23:11:00Z", "kind": "ent

{"kind": "heartbeat"}
{"at": "2027-01-08T23:20:00Z", "kind": "vacant", "section": "Loop"}`,
		"loop works: quiet for 10m0s from 2027-01-08T23:00:00Z, opened by start of record, closed by outage\n",
		"line 2 counts as an outage: invalid character '\\n' in string literal\n"+
			"line 4 counts as an outage: it has no time\n")
}

func TestALineWithNoUsableTimeKeepsItsTrain(t *testing.T) {
	for at, warning := range map[string]string{
		``:                "it has no time",
		`"at": "00:11", `: `parsing time "00:11" as "2006-01-02T15:04:05Z07:00": cannot parse "00:11" as "2006"`,
	} {
		check(t, `{"at": "2027-01-08T23:10:00Z", "kind": "heartbeat"}
{`+at+`"kind": "enter", "label": "T", "section": "Loop"}
{"at": "2027-01-08T23:12:00Z", "kind": "heartbeat"}
{"at": "2027-01-09T00:00:00Z", "kind": "vacant", "section": "Loop"}`,
			"loop works: quiet for 10m0s from 2027-01-08T23:00:00Z, opened by start of record, closed by outage\n",
			"line 2 counts as an outage: "+warning+"\n")
	}
}

// Each line of the night loses its time in turn, just after a heartbeat. It has to cost just what it
// does if it has that heartbeat's time, and is refused for being a microsecond late.
func TestALineWithNoUsableTimeIsARefusedMessage(t *testing.T) {
	lines := strings.Split(strings.TrimSpace(read(t, "testdata/night.jsonl")), "\n")
	for i, line := range lines {
		var message quiettrack.Message
		if err := json.Unmarshal([]byte(line), &message); err != nil {
			t.Fatal(err)
		}
		at := func(microseconds time.Duration) string {
			return `"at": "` + message.At.Add(microseconds*time.Microsecond).Format(time.RFC3339Nano) + `",`
		}
		heartbeat := func(microseconds time.Duration) string { return "{" + at(microseconds) + `"kind": "heartbeat"}` }
		output := func(middle ...string) string {
			feed := slices.Concat(lines[:i], []string{heartbeat(1)}, middle, []string{heartbeat(3)}, lines[i+1:])
			got := replay("testdata/setup.json", hourly, 0, strings.Join(feed, "\n"))
			if got.err != nil {
				t.Fatal(got.err)
			}
			return got.out
		}

		_, rest, _ := strings.Cut(line, ",")
		want := output(heartbeat(2), "{"+at(1)+rest)
		for _, unusable := range []string{``, `"at": null,`, `"at": "",`, `"at": "00:11",`, `"at": 11,`, `"at": {},`} {
			if out := output("{" + unusable + rest); out != want {
				t.Errorf("line %d with %s gave\n%swant\n%s", i+1, unusable, out, want)
			}
		}
	}
}

// The nights are minutes 0-100, 200-300 and 400-500, and the feed's unreadable line is an interruption.
func TestAJobAddsVerdictsAndTheBestSlot(t *testing.T) {
	feed := read(t, "testdata/nights.jsonl")
	const warning = "line 6 counts as an outage: invalid character 'c' looking for beginning of value\n"
	const usual = `run 1, T: entered, B, left
run 2, U: entered, B, left
B: quiet for 20m0s from 2027-01-09T00:00:00Z, opened by start of record, closed by T
B: quiet for 3h35m0s from 2027-01-09T00:30:00Z, opened by T, closed by U
B: quiet for 3h5m0s from 2027-01-09T04:15:00Z, opened by U, closed by outage
B: quiet for 2h20m0s from 2027-01-09T07:40:00Z, opened by outage, closed by end of record
`
	verdicts := func(first string) string {
		return "B: night of 2027-01-09T00:00:00Z: " + first +
			`, longest quiet for 1h10m0s from 2027-01-09T00:30:00Z, opened by T, closed by U
B: night of 2027-01-09T03:20:00Z: blocked, longest quiet for 45m0s from 2027-01-09T03:20:00Z, opened by T, closed by U
B: night of 2027-01-09T06:40:00Z: unknown, longest quiet for 40m0s from 2027-01-09T06:40:00Z, opened by U, closed by outage
`
	}
	for job, want := range map[time.Duration]string{
		0: usual,
		time.Hour: usual + verdicts("fits") + `B: best slot begins 30m0s into the night, with 10m0s spare
B: best slot on night of 2027-01-09T00:00:00Z: clear
B: best slot on night of 2027-01-09T03:20:00Z: spoiled by U (run 2)
B: best slot on night of 2027-01-09T06:40:00Z: unknown
`,
		80 * time.Minute: usual + verdicts("blocked") + "B: no best slot, since none is ever clear\n",
	} {
		expect(t, replay("testdata/nights.json", roomy, job, feed), printed{out: want, warnings: warning})
	}

	for _, job := range []time.Duration{-time.Minute, 101 * time.Minute} {
		if err := replay("testdata/nights.json", roomy, job, feed).err; !errors.Is(err, quiettrack.ErrSetup) {
			t.Errorf("a job of %s gave %v", job, err)
		}
	}
}

func TestVerdictsArePrintedAsTheyCome(t *testing.T) {
	feed := read(t, "testdata/nights.jsonl") + strings.Repeat("\n", 1000)
	got := replay("testdata/nights.json", roomy, time.Hour, feed)
	before, after, _ := strings.Cut(got.out, "closed by end of record")
	if strings.Count(before, "B: night of") != 1 || strings.Count(after, "B: night of") != 2 || got.err != nil {
		t.Errorf("got\n%s", got)
	}
}

func TestTheSetupListsTheReminders(t *testing.T) {
	const feed = `{"at": "2027-01-09T00:10:00Z", "kind": "enter", "label": "BLOK", "section": "B"}
{"at": "2027-01-09T01:30:00Z", "kind": "leave", "label": "BLOK", "section": "B"}
{"at": "2027-01-09T03:20:00Z", "kind": "vacant", "section": "B"}`
	const want = `B: quiet for 3h20m0s from 2027-01-09T00:00:00Z, opened by start of record, closed by end of record
B: night of 2027-01-09T00:00:00Z: fits, longest quiet for 1h40m0s from 2027-01-09T00:00:00Z, opened by start of record, closed by end of record
B: best slot begins 0s into the night, with 40m0s spare
B: best slot on night of 2027-01-09T00:00:00Z: clear
`
	expect(t, replay("testdata/reminders.json", roomy, time.Hour, feed), printed{out: want})
}

func TestAReminderWithNoUsableTimeIsJustAnOutage(t *testing.T) {
	const feed = `{"at": "2027-01-09T00:40:00Z", "kind": "heartbeat"}
{"kind": "enter", "label": "BLOK", "section": "B"}
{"at": "2027-01-09T01:00:00Z", "kind": "heartbeat"}
{"at": "2027-01-09T03:20:00Z", "kind": "vacant", "section": "B"}`
	const want = `B: quiet for 40m0s from 2027-01-09T00:00:00Z, opened by start of record, closed by outage
B: quiet for 2h20m0s from 2027-01-09T01:00:00Z, opened by outage, closed by end of record
`
	const warning = "line 2 counts as an outage: it has no time\n"
	expect(t, replay("testdata/reminders.json", roomy, 0, feed), printed{out: want, warnings: warning})
}

const soundSetup = `{
  "start": "2027-01-09T00:00:00Z",
  "sections": ["A", "B", "C", "D"],
  "links": [{"from": "A", "to": "B"}, {"from": "B", "to": "C"}, {"from": "C", "to": "D"}],
  "nights": [{"start": "2027-01-09T00:00:00Z", "end": "2027-01-09T01:40:00Z"}],
  "reminders": ["BLOK"],
  "sites": [{"name": "B", "sections": ["B"]}]
}`

// A train crosses the site unreported. Its first line has a key that the command doesn't use.
const crossing = `{"at": "2027-01-09T00:10:00Z", "kind": "enter", "label": "T", "section": "A", "area": "West"}
{"at": "2027-01-09T01:30:00Z", "kind": "leave", "label": "T", "section": "C"}
{"at": "2027-01-09T03:19:00Z", "kind": "vacant", "section": "B"}`

// save returns the path of a new file that has this setup.
func save(t *testing.T, setup string) string {
	path := filepath.Join(t.TempDir(), "setup.json")
	if err := os.WriteFile(path, []byte(setup), 0o600); err != nil {
		t.Fatal(err)
	}
	return path
}

func TestASoundSetupIsAccepted(t *testing.T) {
	const want = `run 1, T: entered, A(inferred) B(inferred) C(inferred), left
B: quiet for 10m0s from 2027-01-09T00:00:00Z, opened by start of record, closed by T(inferred)
B: quiet for 1h49m0s from 2027-01-09T01:30:00Z, opened by T(inferred), closed by end of record
`
	const unknown = "B: night of 2027-01-09T00:00:00Z: unknown, longest quiet for 10m0s from 2027-01-09T00:00:00Z, " +
		"opened by start of record, closed by T(inferred)\n"
	const noSlot = "B: no best slot, since none is ever clear\n"
	lines := strings.Split(soundSetup, "\n")
	for setup, want := range map[string]string{
		soundSetup: want + unknown + noSlot,
		strings.Replace(soundSetup, "links", "Links", 1): want + unknown + noSlot,
		strings.Join(slices.Delete(lines, 4, 6), "\n"):   want + noSlot, // It has no nights or reminders.
	} {
		expect(t, replay(save(t, setup), roomy, time.Hour, crossing), printed{out: want})
	}
}

func expectRefused(t *testing.T, setup, key string) {
	t.Helper()
	got := replay(save(t, setup), roomy, time.Hour, crossing)
	if got.out != "" || got.warnings != "" || got.err == nil || !strings.Contains(got.err.Error(), `"`+key+`"`) {
		t.Errorf("%s gave\n%s", setup, got)
	}
}

func TestASetupWithAnUnusedKeyIsRefused(t *testing.T) {
	for _, edit := range []struct{ old, new, key string }{
		{`"links"`, `"link"`, "link"},
		{`"reminders"`, `"reminder"`, "reminder"},
		{`"links"`, `"limits": {"maxStand": 1}, "links"`, "limits"},
		{`"links"`, `"limits": "none", "links"`, "limits"},
		{`"name"`, `"job": 60, "name"`, "job"},
		{`"name"`, `"job": "1h", "name"`, "job"},
		{`"to": "C"`, `"to": "C", "via": "D"`, "via"},
		{`"sites"`, `"links": [], "sites"`, "links"},
	} {
		expectRefused(t, strings.Replace(soundSetup, edit.old, edit.new, 1), edit.key)
	}
}

// Each key of the setup is misspelled in turn. Then each of its objects is given each key that belongs
// elsewhere or nowhere, and each of its own a second time.
func TestEveryKeyOfAnAcceptedSetupIsUsed(t *testing.T) {
	keys := []string{"limits", "job", "maxUnseen", "", "-"}
	for _, at := range regexp.MustCompile(`"(\w+)":`).FindAllStringSubmatchIndex(soundSetup, -1) {
		key := soundSetup[at[2]:at[3]]
		keys = append(keys, key, strings.ToUpper(key))
		expectRefused(t, soundSetup[:at[3]]+"x"+soundSetup[at[3]:], key+"x")
	}
	for _, at := range regexp.MustCompile(`}`).FindAllStringIndex(soundSetup, -1) {
		for _, key := range keys {
			expectRefused(t, soundSetup[:at[0]]+`, "`+key+`": null`+soundSetup[at[0]:], key)
		}
	}
}

package main

import (
	"os/exec"
	"path/filepath"
	"strings"
	"testing"
)

// Only the built command shows its default limits, its exit codes and which stream gets what.
func TestTheBuiltCommand(t *testing.T) {
	program := filepath.Join(t.TempDir(), "quietwindows")
	if out, err := exec.Command("go", "build", "-o", program, ".").CombinedOutput(); err != nil {
		t.Fatalf("%v\n%s", err, out)
	}

	const feed = `{"at": "2027-01-09T00:02:00Z", "kind": "heartbeat"}
{"at": "2027-01-09T00:04:00Z", "kind": "heartbeat"}
{"at": "2027-01-09T00:07:00Z", "kind": "heartbeat"}
{"at": "2027-01-09T00:06:00Z", "kind": "heartbeat"}
{"at": "2027-01-09T00:09:00Z", "kind": "heartbeat"}
{"at": "2027-01-09T00:07:00Z", "kind": "vacant", "section": "C"}
{"at": "2027-01-09T00:10:00Z", "kind": "heartbeat"}
{"at": "2027-01-09T00:13:00Z", "kind": "heartbeat"}
{"at": "2027-01-09T00:15:00Z", "kind": "vacant", "section": "B"}
`
	for name, test := range map[string]struct {
		args           []string
		stdout, stderr string
		exitCode       int
	}{
		"no flags": {
			args: []string{"testdata/nights.json"},
			stdout: `B: quiet for 7m0s from 2027-01-09T00:00:00Z, opened by start of record, closed by outage
B: quiet for 2m0s from 2027-01-09T00:13:00Z, opened by outage, closed by end of record
`,
			stderr: "line 6 counts as an outage: message is out of order: the feed has reached 2027-01-09T00:09:00Z\n",
		},
		"no arguments": {stderr: "usage: quietwindows [FLAGS] SETUP.json < FEED.jsonl\n", exitCode: 2},
		"no setup file": {
			args:     []string{"testdata/missing.json"},
			stderr:   "quietwindows: open testdata/missing.json: no such file or directory\n",
			exitCode: 1,
		},
	} {
		t.Run(name, func(t *testing.T) {
			var stdout, stderr strings.Builder
			command := exec.Command(program, test.args...)
			command.Stdin, command.Stdout, command.Stderr = strings.NewReader(feed), &stdout, &stderr
			err := command.Run()
			if stdout.String() != test.stdout || stderr.String() != test.stderr ||
				command.ProcessState.ExitCode() != test.exitCode {
				t.Errorf("got %v, with the output\n%sand the warnings\n%s", err, &stdout, &stderr)
			}
		})
	}
}

package main

import (
	"bytes"
	"encoding/json"
	"fmt"
	"slices"
	"strings"

	"quiettrack"
)

// The keys of each object in a setup, by the key that it's under. The limits and the sites' job aren't
// here, since they come only from flags.
var setupKeys = map[string][]string{
	"setup":  {"start", "sections", "links", "sites", "nights", "reminders"},
	"links":  {"from", "to"},
	"sites":  {"name", "sections"},
	"nights": {"start", "end"},
}

// parseSetup refuses a key that would be ignored, since a link that's left out can give a false window.
func parseSetup(contents []byte) (setup quiettrack.Setup, err error) {
	if json.Valid(contents) {
		if err := checkKeys(json.NewDecoder(bytes.NewReader(contents)), "setup"); err != nil {
			return setup, err
		}
	}
	err = json.Unmarshal(contents, &setup)
	return setup, err
}

// checkKeys reads the next value, which is under this key. Like Unmarshal, it ignores a key's case.
func checkKeys(decoder *json.Decoder, under string) error {
	opening, err := decoder.Token()
	if _, isNested := opening.(json.Delim); err != nil || !isNested {
		return err
	}
	var used []string
	for decoder.More() {
		inner := under
		if opening == json.Delim('{') {
			key, err := decoder.Token()
			if err != nil {
				return err
			}
			i := slices.IndexFunc(setupKeys[under], func(known string) bool { return strings.EqualFold(known, key.(string)) })
			if i < 0 {
				return fmt.Errorf("unknown key %q in the %s", key, under)
			}
			if inner = setupKeys[under][i]; slices.Contains(used, inner) {
				return fmt.Errorf("repeated key %q in the %s", key, under)
			}
			used = append(used, inner)
		}
		if err := checkKeys(decoder, inner); err != nil {
			return err
		}
	}
	_, err = decoder.Token()
	return err
}

// A reminder isn't a train. bearers.tests has the trains that are given a reminder's label.

import /quiettrack { Finder, Refusal, Setup }
import /src/diary { Outcome }
import /src/feed { Limits }
import ./scripts {
  event_of, finished, minute, outcomes_of, patient, play, runs_of, setup_with_nights,
  setup_with_reminders, setup_with_siding, slots_of, usual, verdicts_of, windows_of,
}

test "a reminder has no run, and neither keeps a site busy nor spoils a slot" {
  reminders: List<Text> = each(["BLOK", "T3"], ["BLOK", "BLOK"])
  reports = finished(Setup { ..setup_with_reminders(), reminders }, "BLOK 10..90; 200 vacant B")
  expect reports.runs.is_empty() and windows_of(reports) == ["B 0-200 start end"]
  expect verdicts_of(reports) == ["fits 0-100 start end"]
  expect slots_of(reports.best_slots) == ["0+40, clear 0, spoiled, unknown"]
}

test "with no reminder labels, a reminder is taken for a train" {
  reports = finished(setup_with_nights("0..100"), "BLOK 10..90; 200 vacant B")
  expect runs_of(reports) == ["1 BLOK entered left"]
  expect windows_of(reports) == ["B 0-10 start BLOK", "B 90-200 BLOK end"]
  expect verdicts_of(reports) == ["blocked 0-10 start BLOK"]
}

test "a reminder uses up no run number, and holds back no window or verdict" {
  var finder = Finder(setup_with_reminders())
  play(edit finder, "5 BLOK enters A; T 20..30; 40 T3 in B; 50 T3 B D; U 150..151; 170")
  first = finder.collect()
  expect runs_of(first) == ["1 T entered left", "2 U entered left"]
  expect windows_of(first) == ["B 0-20 start T", "B 30-150 T U"]
  expect verdicts_of(first) == ["fits 30-100 T U"]
  last = finder.finish()
  expect last.runs.is_empty() and slots_of(last.best_slots) == ["30+10, clear 0, spoiled, unknown"]
}

test "a message about a reminder shows that the feed is up" {
  (news, windows, verdict) = each(
    ("45 BLOK in B;", "B 0-95 start end", Outcome.fits),
    ("45 BLOK in B becomes T3;", "B 0-95 start end", :fits),
    ("", "B 0-20 start outage, B 70-95 outage end", :unknown),
  )

  setup = Setup { ..setup_with_reminders(), limits: Limits { ..usual, max_silence: 30m } }
  reports = finished(setup, "20 BLOK enters B; {news} 70 BLOK leaves B; 95 vacant B")
  expect reports.runs.is_empty() and windows_of(reports).join(", ") == windows
  expect outcomes_of(reports) == [verdict]
}

test "a message about a reminder ends an outage, unless it's a repeat" {
  (news, windows) = each(
    ("10 BLOK in B", "B 0-10 start outage, B 20-200 outage end"),
    ("10 T3 in B", "B 0-10 start outage, B 10-200 outage end"),
    ("15 BLOK in B", "B 0-10 start outage, B 15-200 outage end"),
  )

  reports = finished(setup_with_reminders(), "10; 10 BLOK in B; down; {news}; 20; 200 vacant B")
  expect windows_of(reports).join(", ") == windows
}

test "a reminder doesn't show that a section is empty, or that its train has gone" {
  news = each("BLOK enters B", "BLOK in B", "BLOK A B", "BLOK B C", "BLOK leaves B")
  expect finished(setup_with_reminders(), "50 {news}; 200").windows.is_empty()
  reports = finished(setup_with_reminders(), "10 T enters B; 50 {news}; 70; 90 T leaves B")
  expect runs_of(reports) == ["1 T entered left"]
  expect verdicts_of(reports) == ["blocked 0-10 start T"]
}

test "a reminder's label has to match exactly" {
  reports = finished(setup_with_reminders(), "blok 10..20; BLOK1 30..40; 200 vacant B")
  expect runs_of(reports) == ["1 blok entered left", "2 BLOK1 entered left"]
  expect windows_of(reports) == ["B 0-10 start blok", "B 20-30 blok BLOK1", "B 40-200 BLOK1 end"]
}

test "a train whose label takes a reminder's place is seen there, and may have come earlier" {
  (before, train, windows) = each(
    ("20 vacant B; 40", "1 T found left", "B 0-20 start T?, B 60-200 T end"),
    ("40 T enters A", "1 T entered left", "B 0-40 start T?, B 60-200 T end"),
  )

  script = "10 BLOK enters B; {before}; 50 BLOK in B becomes T; 60 T leaves B; 200 vacant B"
  reports = finished(setup_with_reminders(), script)
  expect runs_of(reports) == [train] and windows_of(reports).join(", ") == windows
}

// Refused messages

test "a refused message about a reminder is an outage, with no train to allow for" {
  news = each("enters B", "in B", "A B", "leaves B", "leaves C", "in B becomes T3")
  var late = Finder(setup_with_reminders()), unknown = copy late, untimed = copy late
  expect play(edit late, "50; 40 BLOK {news}") fails :late(minute(50))
  expect play(edit unknown, "40; 50 BLOK A X") fails Refusal.unknown_section("X")
  play(edit untimed, "40")
  untimed.push_untimed(event_of("BLOK {news}".words().list()))

  var finder = each(late, unknown, untimed)
  play(edit finder, "60; 200 vacant B")
  reports = finder.finish()
  expect reports.runs.is_empty()
  expect windows_of(reports) == ["B 0-40 start outage", "B 60-200 outage end"]
}

test "a reminder's message may be too far ahead, like any other" {
  var finder = Finder(setup_with_reminders())
  expect play(edit finder, "40; 9000 BLOK enters B") fails :future(minute(40))
  play(edit finder, "41; 60; 200 vacant B")
  expect windows_of(finder.finish()) == ["B 0-40 start outage", "B 60-200 outage end"]
}

test "with no reminder labels, a refused reminder is a train to allow for" {
  var finder = Finder(setup_with_nights("0..100"))
  expect play(edit finder, "50; 40 BLOK enters B") fails :late(minute(50))
  play(edit finder, "60; 200 vacant B")
  expect windows_of(finder.finish()) == ["B 0-40 start outage"]
}

test "a refused relabeling has a train to allow for unless both its labels are listed" {
  (label, new_label) = each(("BLOK", "T"), ("BLOK", ""), ("T", "BLOK"), ("", "BLOK"))
  var finder = Finder(setup_with_reminders())
  play(edit finder, "20 vacant B; 50")
  expect finder.push(minute(40), event_of([label, "in", "B", "becomes", new_label])) fails _
  play(edit finder, "60; 200 vacant B")
  expect windows_of(finder.finish()) == ["B 0-20 start outage"]
}

test "a refused relabeling of a reminder isn't taken for a train elsewhere that has its label" {
  news = "{each("83; late 82", "82; untimed")} BLOK in C becomes T"
  script = "5 V enters A; 6 V in A becomes BLOK; 80 vacant S; {news}; 84; 200 vacant S"
  expect windows_of(finished(setup_with_siding("ACD SC"), script)) == ["S 84-200 outage end"]
}

test "a late reminder that's still in the inbox cuts a window only by its outage" {
  var finder = Finder(Setup { ..setup_with_reminders(), limits: patient })
  play(edit finder, "60 T enters B; 61 T leaves B; 100; 110")
  expect play(edit finder, "50 BLOK leaves B") fails :late(minute(110))
  expect windows_of(finder.collect()) == ["B 0-50 start outage"]
}

test "a refused message about a reminder doesn't break a train's stay" {
  var finder = Finder(setup_with_reminders())
  play(edit finder, "10 T enters B; 90 T leaves B")
  news = each("enters B", "leaves B", "A B", "B C")
  expect play(edit finder, "50 BLOK {news}") fails :late(minute(90))
  play(edit finder, "200 vacant B")
  expect outcomes_of(finder.finish()) == [:blocked]
}

test "a reminder that's dated before the start leaves no train to allow for" {
  reports = finished(setup_with_reminders(), "late -1 BLOK enters B; 1; 12; 200 vacant B")
  expect windows_of(reports) == ["B 1-200 outage end"]
  expect verdicts_of(reports) == ["fits 1-100 outage end"]
}

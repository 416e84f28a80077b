// When a train may have gone off its routes between two reports, and come back.

import /quiettrack { Finder }
import /src/diary { Outcome }
import /src/feed { Limits }
import ./scripts {
  event_of, finished, minute, outcomes_of, patient, play, setup_of, setup_with_siding, verdicts_of,
  visits_of, windows_of,
}

// T enters A at 10 and is seen there again at 90, so it can only have been away in the siding.
const siding_start = "10 T enters A"
const siding_end = "90 T in A; 91 T leaves A; 200 vacant S"

// Accepted messages

test "a train that left its section and came back may have been wherever it could return from" {
  var finder = Finder(setup_of("ABCBA CD", "C D"))
  play(edit finder, "10 T enters A; 11 T A B; 15 vacant B; 20 T B A; 31 T leaves A")
  play(edit finder, "100 vacant C; 100 vacant D")
  reports = finder.finish()
  expect windows_of(reports) == ["C 0-11 start T?", "C 20-100 T? end", "D 0-100 start end"]
  expect reports.runs[0].visits.map(visit => "{visit.section} {visit.evidence}")
    == ["A reported", "B inferred", "C possible", "A possible", "B inferred", "A reported"]
}

test "a train that had nowhere to wait may have turned back, though its step starts further on" {
  var finder = Finder(setup_of("ABCDED", "E"))
  play(edit finder, "10 T enters A; 11 vacant A; 12 vacant B; 13 vacant C; 14 vacant D")
  play(edit finder, "15 T B D; 16 T leaves D; 200 vacant E")
  expect windows_of(finder.finish()) == ["E 0-10 start T?", "E 15-200 T? end"]
}

test "a train that let an oncoming one by may have been in the siding behind it" {
  var finder = Finder(setup_of("WABCBAW ASA", "S"))
  play(edit finder, "10 T enters A; 15 U enters C; 20 U C B; 21 U B A; 22 U A W; 23 U leaves W")
  play(edit finder, "28 T leaves C; 100 vacant S")
  reports = finder.finish()
  expect windows_of(reports) == ["S 0-10 start T?", "S 28-100 T? end"]
  expect reports.runs.map(run => run.labels.join(" ")) == ["U", "T"]
}

test "a train that's merely followed hasn't been in the siding behind it" {
  var finder = Finder(setup_of("WABCBAW ASA", "S"))
  play(edit finder, "10 T enters A; 20 U enters W; 21 U W A; 28 T leaves C")
  play(edit finder, "29 U A B; 30 U B C; 31 U leaves C; 100 vacant S")
  expect windows_of(finder.finish()) == ["S 0-100 start end"]
}

test "a meeting counts for all of a step that skips sections, and not after it" {
  var finder = Finder(setup_of("ABA BCDED", "E"))
  play(edit finder, "10 T enters A; 11 U enters B; 12 U B A; 13 U leaves A")
  play(edit finder, "15 T B D; 20 T leaves D; 200 vacant E")
  expect windows_of(finder.finish()) == ["E 0-10 start T?", "E 15-200 T? end"]
}

// Refused messages

test "a refused Vacant shows that a train turned back, and changes no run" {
  news = each("21; late 20 vacant A", "19; untimed vacant A")
  script = "10 T enters A; {news}; 22; 90 T in A; 91 T leaves A; 200 vacant S"
  reports = finished(setup_with_siding(), script)
  expect windows_of(reports) == ["S 0-10 start T?", "S 90-200 T? end"]
  expect verdicts_of(reports) == ["unknown 0-10 start T?"]
  expect visits_of(reports) == ["A 10-91 reported"]
}

test "a refused Vacant still shows that a train turned back after a much later refusal" {
  news = "21; late 20 vacant A; 22; 50; late 49 vacant C; 51"
  reports = finished(setup_with_siding(), "{siding_start}; {news}; {siding_end}")
  expect windows_of(reports) == ["S 0-10 start T?", "S 90-200 T? end"]
  expect outcomes_of(reports) == [:unknown]
}

test "a refused Vacant that's dated at the very time of a train's report counts as after it" {
  (time, windows, outcome) = each(
    (10, "S 0-10 start outage, S 90-200 T? end", Outcome.unknown),
    (9, "S 0-9 start outage, S 22-200 outage end", :fits),
  )

  news = "21; late {time} vacant A; 22"
  reports = finished(setup_with_siding(), "{siding_start}; {news}; {siding_end}")
  expect windows_of(reports).join(", ") == windows and outcomes_of(reports) == [outcome]
}

test "a refused message with no label shows that a train turned back, as another train's would" {
  var finder = Finder(setup_with_siding())
  play(edit finder, "{siding_start}; 19")
  expect finder.push(minute(20), event_of(["", "leaves", "A"])) fails :no_label
  play(edit finder, "22; {siding_end}")
  reports = finder.finish()
  expect windows_of(reports) == ["S 90-200 T? end"] and outcomes_of(reports) == [:unknown]
}

test "a refused message about a reminder doesn't show that a train turned back" {
  news = "21; late 20 BLOK leaves A; 22"
  reports = finished(setup_with_siding(), "{siding_start}; {news}; {siding_end}")
  expect windows_of(reports) == ["S 0-20 start outage", "S 22-200 outage end"]
  expect outcomes_of(reports) == [:fits]
}

test "a refused Vacant far ahead shows that a train turned back, even if it follows on from another" {
  var finder = Finder(setup_with_siding())
  play(edit finder, "{siding_start}; 19")
  if each(false, true) { expect play(edit finder, "3000") fails :future(minute(19)) }
  finder.push_malformed(minute(3001), :vacant("A"))
  play(edit finder, "22; {siding_end}")
  expect windows_of(finder.finish()) == ["S 0-10 start T?", "S 90-200 T? end"]
}

test "a late Vacant shows that a train turned back, even after its next report or its run's end" {
  (rest, window) = each(
    ("late 85 vacant A; 91 T leaves A", "S 91-200 outage end"),
    (
      "91 T leaves A; 120 U enters A; 121 U leaves A; 150; late 20 vacant A; 151",
      "S 151-200 outage end",
    ),
  )

  reports = finished(setup_with_siding(), "10 T enters A; 90 T in A; {rest}; 200 vacant S")
  expect windows_of(reports) == ["S 0-10 start T?", window]
}

test "a Vacant within max_unseen shows that a train turned back, however many reports came since" {
  var finder = Finder(setup_with_siding())
  play(edit finder, "10 T enters A; 90 T leaves A; 90 U enters C")
  for i in 0..10_100 {
    finder.push(minute(91) + i * 1ms, event_of(["U", "in", "C"]))
  }

  play(edit finder, "late 85 vacant A; 92; 200 vacant S")
  expect windows_of(finder.finish()) == ["S 0-10 start T?", "S 92-200 outage end"]
}

test "a refused Vacant shows no turning back if the train had somewhere to wait, or wasn't there" {
  (before, section, after) = each(
    ("10 T enters A", "C", "90 T in A; 91 T leaves A"),
    ("10 T enters A", "A", "90 T leaves C"),
    ("10 T enters A; 20 T leaves A", "A", "90 U enters A; 91 U leaves A"),
    ("21 T enters A", "A", "90 T leaves A"),
    ("10 T enters A; 15 vacant C", "A", "90 T leaves C"),
  )

  script = "{before}; 21; late 20 vacant {section}; 22; {after}; 200 vacant S"
  expect windows_of(finished(setup_with_siding(), script))
    == ["S 0-20 start outage", "S 22-200 outage end"]
}

test "a refused Vacant may be the last of the news that leaves a train nowhere to wait" {
  news = each(
    "20 vacant A; 22; late 21 vacant C; 23; 25 T leaves C",
    "21 vacant C; late 20 vacant A; 23; 25 T leaves C",
    "22; late 21 vacant C; 25 T leaves C; late 20 vacant A; 25 vacant C",
  )

  reports = finished(setup_with_siding(), "10 T enters A; {news}; 200 vacant S")
  expect reports.windows.map(it => (it.from, it.until))
    == [(minute(0), minute(10)), (minute(25), minute(200))]
}

test "a refused Vacant counts while it's in the inbox, but a collected window stays final" {
  var finder = Finder(setup_with_siding("ASA", Limits { ..patient, max_silence: 24h }))
  play(edit finder, "10 T enters A; 30 U enters S; 31 U leaves S; 90 T in A; 96")
  is_collected = each(false, true)
  if is_collected { expect windows_of(finder.collect()) == ["S 0-30 start U"] }
  play(edit finder, "late 85 vacant A")
  expect windows_of(finder.collect()).join("") == if is_collected { "" } else { "S 0-10 start T?" }
  play(edit finder, "97 T leaves A; 200 vacant S")
  expect windows_of(finder.finish()) == ["S 97-200 outage end"]
}

test "a train's own refused step shows that it came back round a loop" {
  script = "5 T enters A; 7; late 6 T A B; 8 vacant B; 19; 150 T in A; 151 T leaves A; 200 vacant S"
  expect windows_of(finished(setup_with_siding("ABSA"), script))
    == ["S 0-6 start outage", "S 150-200 outage end"]
}

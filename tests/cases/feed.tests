// Which messages are accepted, and what becomes of those that are out of order, repeated or far
// ahead.

import /quiettrack { Finder, Refusal, Reports }
import /src/feed { Limits }
import ./scripts {
  event_of, finished, minute, patient, play, setup_of, usual, visits_of, windows_after, windows_of,
}

test "every kind of message needs its labels" {
  words: List<Str> = each(
    ["", "A", "B"],
    ["", "enters", "A"],
    ["", "leaves", "A"],
    ["", "in", "A"],
    ["", "in", "A", "becomes", "5A01"],
    ["1A01", "in", "A", "becomes", ""],
  )

  var finder = Finder(setup_of("AB", "A"))
  expect finder.push(minute(1), event_of(words)) fails :no_label
}

// Out of order

test "a message that's within max_delay takes its place in time order" {
  var finder = Finder(setup_of("ABC", "B", patient))
  play(edit finder, "10 T enters A; 22 T B C; 20 T A B; 23 T leaves C; 100 vacant B")
  reports = finder.finish()
  expect visits_of(reports) == ["A 10-20 reported, B 20-22 reported, C 22-23 reported"]
  expect windows_of(reports) == ["B 0-20 start T", "B 22-100 T end"]
}

test "a message may be exactly max_delay late, and no more" {
  var finder = Finder(setup_of("ABC", "B", patient))
  play(edit finder, "30")
  is_late = each(false, true)
  if is_late {
    expect play(edit finder, "24") fails :late(minute(30))
  } else {
    play(edit finder, "25")
  }

  play(edit finder, "40; 100 vacant B")
  expect windows_of(finder.finish()).join(", ")
    == if is_late { "B 0-24 start outage, B 40-100 outage end" } else { "B 0-100 start end" }
}

test "a message within max_delay still has its own error, and none may be before the start" {
  var finder = Finder(setup_of("ABC", "B", patient))
  play(edit finder, "2; 0")
  expect play(edit finder, "-1") fails :late(minute(2))
  expect play(edit finder, "1 vacant Z") fails Refusal.unknown_section("Z")
  expect finder.push(minute(1), event_of(["", "in", "A"])) fails :no_label
}

test "an outage lasts until the next message that's no earlier, whatever is dated in between" {
  var finder = Finder(setup_of("ABC", "B", patient))
  play(edit finder, "10")
  if each(true, false) {
    finder.interrupt()
  } else {
    expect play(edit finder, "10 vacant Z") fails _
  }

  play(edit finder, "8; 20; 18; 100 vacant B")
  expect windows_of(finder.finish()) == ["B 0-10 start outage", "B 20-100 outage end"]
}

// Repeats

test "a message that's sent twice changes nothing" {
  (max_delay, script) = each(
    (0m, "10 T enters A; 11 T A B; 11 T A B; 12 T B C"),
    (5m, "10 T enters A; 11 T A B; 12 T B C; 11 T A B"),
  )

  var finder = Finder(setup_of("ABC", "A", Limits { ..patient, max_delay }))
  play(edit finder, "{script}; 13 T leaves C; 100 vacant A")
  reports = finder.finish()
  expect visits_of(reports) == ["A 10-11 reported, B 11-12 reported, C 12-13 reported"]
  expect windows_of(reports) == ["A 0-10 start T", "A 11-100 T end"]
}

test "a repeat doesn't end an outage, and is late once it's over max_delay old" {
  var finder = Finder(setup_of("ABC", "B", patient))
  play(edit finder, "10")
  finder.interrupt()
  play(edit finder, "10; 20; 25; 20; 26")
  expect play(edit finder, "20") fails :late(minute(26))
  expect windows_after(edit finder, "27; 30 vacant B; 41; 50") == ["B 0-10 start outage"]
}

test "a message that differs in any field, or was refused before, isn't a repeat" {
  var finder = Finder(setup_of("ABC", "B", patient))
  play(edit finder, "10 T enters A; 10 U enters A; 10 T enters B; 11 T enters A")
  for _ in 0..2 {
    expect play(edit finder, "11 vacant Z") fails Refusal.unknown_section("Z")
  }

  expect finder.finish().runs.size == 4
}

// Times in the future

test "one time far in the future doesn't end the record" {
  var finder = Finder(setup_of("ABC", "B", Limits { ..patient, max_delay: each(0m, 5m, 1h) }))
  play(edit finder, "10")
  expect play(edit finder, "525610") fails :future(minute(10))
  play(edit finder, "12; 25; 30 T enters B; 31 T leaves B; 100 vacant B")
  reports = finder.finish()
  expect visits_of(reports) == ["B 30-31 reported"]
  expect windows_of(reports) == ["B 0-10 start outage", "B 25-30 outage T", "B 31-100 T end"]
}

test "a message from the far future is an outage, and an empty record has no windows" {
  var finder = Finder(setup_of("AB", "A"))
  expect Finder(setup_of("AB", "A")).finish() == Reports { runs: [], windows: [] }
  expect play(edit finder, "10 vacant A; 9000000000") fails :future(minute(10))
  play(edit finder, "9000000001 vacant A")
  expect windows_of(finder.finish()) == ["A 0-10 start outage"]
}

test "a long outage ends at its second message" {
  var finder = Finder(setup_of("ABC", "B", patient))
  expect play(edit finder, "10; 3000") fails :future(minute(10))
  play(edit finder, "3001; 3060 vacant B")
  expect windows_of(finder.finish()) == ["B 0-10 start outage", "B 3001-3060 outage end"]
}

test "a time may be a day ahead, or max_silence if that's longer" {
  (max_silence, last, windows) = each(
    (2h, 1450, "B 0-10 start outage, B 1450-1510 outage end"),
    (48h, 2890, "B 0-2950 start end"),
  )

  setup = setup_of("ABC", "B", Limits { ..usual, max_silence })
  expect finished(setup, "{last - 9}") fails :future(minute(0))
  expect finished(setup, "10; {last + 1}") fails :future(minute(10))
  reports = finished(setup, "10; {last}; {last + 1}; {last + 60} vacant B")
  expect windows_of(reports).join(", ") == windows
}

test "a time far ahead is accepted only straight after an earlier one that was refused as such" {
  (between, next, is_accepted) = each(
    ("10", "3001", true),  // A repeat changes nothing.
    ("2998", "2999", true),
    ("10", "3000", false),
    ("10", "2999", false),
    ("9", "3001", false),
    ("11", "3001", false),
    ("1", "3001", false),
    ("2999 vacant Z", "3001", false),
  )

  var finder = Finder(setup_of("ABC", "B", patient))
  expect play(edit finder, "10; 3000") fails :future(minute(10))
  play(edit finder, between) catch _ {}
  finder.interrupt()  // That isn't a message.
  if is_accepted {
    play(edit finder, next)
  } else {
    expect play(edit finder, next) fails :future(_)
  }
}

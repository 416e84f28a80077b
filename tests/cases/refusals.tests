// What a refused message costs. What it shows of turning back, stays and reminders is tested with
// those subjects.

import /quiettrack { Finder, Refusal }
import /src/feed { Limits }
import ./scripts {
  event_of, finished, minute, patient, play, setup_of, setup_with_reminders, setup_with_siding,
  usual, verdicts_of, visits_of, windows_after, windows_of,
}

// Its outage

test "a refused message counts as an outage, even where its train can't get" {
  var finder = Finder(setup_of("AB S", "S"))
  play(edit finder, "20")
  expect play(edit finder, "21 1A01 A Z") fails Refusal.unknown_section("Z")
  play(edit finder, "22; 30")
  expect play(edit finder, "27 1A01 enters A") fails :late(minute(30))
  play(edit finder, "31; 40")
  expect finder.push(minute(40), event_of(["", "in", "A"])) fails :no_label
  play(edit finder, "42; 50 vacant S")
  reports = finder.finish()
  expect reports.runs.is_empty()
  expect windows_of(reports) == [
    "S 0-20 start outage",
    "S 22-27 outage outage",
    "S 31-40 outage outage",
    "S 42-50 outage end",
  ]
}

test "a late message's outage starts at its own time, however long ago" {
  var finder = Finder(setup_of("ABC", "B"))
  play(edit finder, "100")
  expect play(edit finder, "50") fails :late(minute(100))
  play(edit finder, "101; 200 vacant B")
  expect windows_of(finder.finish()) == ["B 0-50 start outage", "B 101-200 outage end"]
}

test "a late message leaves alone a window that was given out, but not another site's" {
  var finder = Finder(setup_of("AB C", "B C"))
  expect windows_after(edit finder, "60 1A01 enters B; 61 1A01 leaves B; 100")
    == ["B 0-60 start 1A01"]
  expect play(edit finder, "50") fails :late(minute(100))
  play(edit finder, "101; 200 vacant B; 200 vacant C")
  expect windows_of(finder.finish())
    == ["B 101-200 outage end", "C 0-50 start outage", "C 101-200 outage end"]
}

test "a late message cuts a window that's collected while it's still in the inbox" {
  (news, windows) =
    each(("50", "B 0-50 start outage"), ("80 U leaves B", "B 0-60 start T"), ("50 U leaves B", ""))

  var finder = Finder(setup_of("AB", "B", patient))
  play(edit finder, "30 vacant B; 60 T enters B; 61 T leaves B; 100; 110")
  expect play(edit finder, news) fails :late(minute(110))
  expect windows_of(finder.collect()).join(", ") == windows
}

test "a refused message that overtook others still counts at its own time" {
  var finder = Finder(setup_of("AB", "A B"))
  play(edit finder, "20")
  expect finder.push(minute(25), event_of(["", "A", "B"])) fails :no_label
  play(edit finder, "22 vacant B; 26; 40; 200 vacant A; 200 vacant B")
  expect windows_of(finder.finish()) == ["A 26-200 outage end", "B 0-20 start outage"]
}

test "a refused message that overtook others by up to max_delay counts at its own time" {
  var finder = Finder(setup_of("AB", "B", Limits { ..patient, max_delay: 30m }))
  play(edit finder, "10")
  expect finder.push(minute(35), event_of(["", "enters", "B"])) fails :no_label
  play(edit finder, "12; 25 vacant B; 36; 50; 100 vacant B")
  expect windows_of(finder.finish()) == ["B 0-10 start outage"]
}

// Where its train may have gone on to

test "no window overlaps the train of a late step, before the step or after it" {
  var finder = Finder(setup_of("ABC", "A B C"))
  play(edit finder, "100")
  expect play(edit finder, "50 1A01 A B") fails :late(minute(100))
  play(edit finder, "101; 200 vacant A; 200 vacant B; 200 vacant C")
  expect windows_of(finder.finish())
    == ["A 101-200 outage end", "B 0-50 start outage", "C 0-50 start outage"]
}

test "a refused message's train is lost once its section has been used or empty for max_unseen" {
  words: List<Str> =
    each(["", "enters", "A"], ["", "in", "A"], ["1A01", "A", "Z"], ["1A01", "Z", "A"])
  var finder = Finder(setup_of("AB", "B"))
  play(edit finder, "20")
  expect finder.push(minute(20), event_of(words)) fails _
  expect windows_after(edit finder, "21; 30 vacant B; 50 vacant A; 60") == ["B 0-20 start outage"]
  play(edit finder, "61; 100 vacant B")
  expect windows_of(finder.finish()) == ["B 61-100 outage end"]
}

test "a second refused train doesn't hide the first, and a time in the future doesn't prolong it" {
  var finder = Finder(setup_of("AB", "B"))
  for time in [20, 30] {
    play(edit finder, "{time}")
    expect finder.push(minute(9000), event_of(["", "enters", "A"])) fails :no_label
    play(edit finder, "{time + 1}")
  }

  play(edit finder, "50 vacant A; 61; 100 vacant B")
  expect windows_of(finder.finish()) == ["B 0-20 start outage", "B 61-100 outage end"]
}

test "a step over several sections doesn't show that a refused train has left its first" {
  var finder = Finder(setup_of("ABC", "A"))
  play(edit finder, "10 1A01 enters A")
  expect finder.push(minute(20), event_of(["", "enters", "A"])) fails :no_label
  play(edit finder, "21; 22 1A01 A C; 23 1A01 leaves C; 40; 200 vacant A")
  expect windows_of(finder.finish()) == ["A 0-10 start 1A01"]
}

test "a refused train may stand for max_stand from its own time, however long the feed was silent" {
  var finder = Finder(setup_of("AB", "A", Limits { ..usual, max_stand: 2h }))
  play(edit finder, "20")
  expect finder.push(minute(300), event_of(["", "enters", "A"])) fails :no_label
  play(edit finder, "301; 312; 400 vacant A")
  expect windows_of(finder.finish()) == ["A 0-20 start outage"]
}

test "the train of a message that's far ahead counts" {
  var finder = Finder(setup_of("ABC", "B", patient))
  expect play(edit finder, "10; 3000 T enters B") fails :future(minute(10))
  play(edit finder, "12; 25; 100 vacant B")
  expect windows_of(finder.finish()) == ["B 0-10 start outage"]
}

test "the train of a message that's dated before the start counts from the start" {
  news = "{each(-1, -500, -100_000)} T {each("A B", "enters B", "in B")}"
  script = "late {news}; 1; 12; 150 vacant B; 170; 199 T leaves C; 200 vacant B"
  reports = finished(setup_with_reminders(), script)
  expect windows_of(reports) == ["B 199-200 T? end"] and verdicts_of(reports) == ["unknown"]
}

// The way by which its train came

test "a late message takes no earlier quiet time if its train is already followed" {
  var finder = Finder(setup_of("ABC", "A"))
  play(edit finder, "70 2B02 enters A; 71 2B02 A B; 72 2B02 in B becomes 5B02")
  expect play(edit finder, "71 2B02 in B") fails :late(minute(72))
  expect windows_of(finder.finish()) == ["A 0-70 start 2B02"]
}

test "a late message's train isn't taken for one with its label that can't have got there" {
  var finder = Finder(setup_of("ABC X", "B"))
  play(edit finder, "5 0Z00 enters X; 100")
  expect play(edit finder, "95 0Z00 leaves B") fails :late(minute(100))
  play(edit finder, "101; 200 vacant B")
  expect windows_of(finder.finish()) == ["B 101-200 outage end"]
}

test "a late message shows that a followed train was in a siding that its run leaves out" {
  (earlier, later, windows) = each(
    ("61 1A01 A B", "62", "S 90-200 outage end"),
    ("61", "62 1A01 A B", "S 0-10 start outage, S 90-200 outage end"),
  )

  var finder = Finder(setup_of("ASAB", "S"))
  play(edit finder, "10 1A01 enters A; {earlier}")
  expect play(edit finder, "60 1A01 S A") fails :late(minute(61))
  play(edit finder, "{later}; 63 1A01 leaves B; 70 vacant A; 90; 200 vacant S")
  expect windows_of(finder.finish()).join(", ") == windows
}

test "a followed train's late message reaches back to its last report, unless it turned back" {
  (news, windows) = each(
    ("75", "B 0-70 start outage, B 81-200 1A01? end, S 0-79 start outage, S 81-200 outage end"),
    ("75 vacant A; 76 vacant B; 77 vacant C", "B 81-200 1A01? end, S 81-200 outage end"),
  )

  var finder = Finder(setup_of("ABC SA", "B S"))
  play(edit finder, "70 1A01 enters A; {news}; 80")
  expect play(edit finder, "79 1A01 leaves C") fails :late(minute(80))
  play(edit finder, "81 1A01 leaves C; 200 vacant B; 200 vacant S")
  expect windows_of(finder.finish()).join(", ") == windows
}

test "a late message's train may have come by any route, since each section was last checked" {
  (news, windows) = each(
    ("95 1A01 leaves B", "B 0-30 start outage, B 101-200 outage end"),
    ("95 1A01 A C", "B 0-30 start outage, B 101-200 outage end"),
    ("95 1A01 enters C", "B 0-95 start outage, B 101-200 outage end"),
    ("30 1A01 leaves B", "B 101-200 outage end"),
  )

  var finder = Finder(setup_of("ABC", "B"))
  play(edit finder, "30 vacant B; 100")
  expect play(edit finder, news) fails :late(minute(100))
  play(edit finder, "101; 200 vacant B")
  expect windows_of(finder.finish()).join(", ") == windows
}

test "a late train may have been in any section of a site, for as long as it can stand" {
  (time, max_stand, windows) = each(
    (95, 72h, "BC 0-30 start outage"),
    (61, 72h, "BC 0-30 start outage"),
    (60, 72h, ""),
    (55, 72h, ""),
    (45, 30m, "BC 0-5 start outage"),
  )

  var finder = Finder(setup_of("ABC", "BC", Limits { ..usual, max_stand }))
  play(edit finder, "30 vacant B; 50 vacant C; 100")
  expect play(edit finder, "{time} 1A01 leaves C") fails :late(minute(100))
  expect windows_of(finder.finish()).join(", ") == windows
}

test "a check just before a very late message's time doesn't rule out its train" {
  var finder = Finder(setup_of("ABC", "B"))
  play(edit finder, "51 vacant B; 100")
  expect play(edit finder, "59 1A01 leaves C") fails :late(minute(100))
  play(edit finder, "101; 200 vacant B")
  expect windows_of(finder.finish()) == ["B 101-200 outage end"]
}

test "a check that an outage kept from counting in time doesn't rule out a late message's train" {
  var finder = Finder(setup_of("ABC", "B"))
  play(edit finder, "51 vacant B; 52")
  finder.interrupt()
  play(edit finder, "80; 92")
  expect play(edit finder, "85 1A01 leaves C") fails :late(minute(92))
  expect windows_of(finder.finish()).is_empty()
}

test "a late message counts for a train that has been found since, with visits that reach back" {
  var finder = Finder(setup_of("ABCD", "A"))
  play(edit finder, "51 vacant A; 65 1A01 B D")
  expect play(edit finder, "59 1A01 in C") fails :late(minute(65))
  expect windows_of(finder.finish()).is_empty()
}

// A refused step that skips sections

test "every route of a refused step that skips sections is busy since its train's last report" {
  news = each(
    "81; late 80 T B J; 82 T J A; 83 T leaves A",
    "79; untimed T B J; 82 T J A; 83 T leaves A",
    "40 vacant S; 82 T J A; late 80 T B J; 83 T leaves A",
    "40 vacant S; 82 T J A; 83 T leaves A; late 80 T B J; 83",
  )

  reports = finished(setup_with_siding("AJA JBSJ"), "5 T enters A; {news}; 94; 200 vacant S")
  expect windows_of(reports) == ["S 0-5 start outage", "S 94-200 outage end"]
  expect verdicts_of(reports) == ["unknown 94-100 outage end"]
  expect visits_of(reports) == ["A 5-82 inferred, J 5-82 inferred, A 82-83 reported"]
}

test "a siding that's on no route of a refused step that skips sections isn't busy" {
  script = "5 T enters A; 81; late 80 T B J; 82 T J A; 83 T leaves A; 94; 200 vacant S"
  expect windows_of(finished(setup_with_siding("AJA JBCJ ASA"), script))
    == ["S 0-80 start outage", "S 94-200 outage end"]
}

test "a refused step's routes are busy as for a found train, if no known one could have made it" {
  script = "5 T enters A; 30 vacant S; 81; late 80 T B J; 82 T leaves J; 94; 200 vacant S"
  expect windows_of(finished(setup_with_siding("AJ BSJ"), script))
    == ["S 0-30 start outage", "S 82-200 outage end"]
}

test "a refused step's routes are busy before a window is collected, if it's still in the inbox" {
  var finder = Finder(setup_with_siding("AJA JBSJ", Limits { ..patient, max_silence: 24h }))
  play(edit finder, "5 T enters A; 30 U enters S; 31 U leaves S; 50; 82 T J A; 88")
  play(edit finder, "late {each(80, 82)} T B J")
  expect windows_of(finder.collect()) == ["S 0-5 start outage"]
}

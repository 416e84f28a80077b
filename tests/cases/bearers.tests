// A bearer is a train that has been given a reminder's label.

import /quiettrack { Finder, Setup }
import /src/diary { Outcome }
import /src/feed { Limits }
import ./scripts {
  finished, minute, outcomes_of, play, runs_of, setup_with_reminders, setup_with_siding, usual,
  verdicts_of, visits_of, windows_after, windows_of,
}

const relabeled = "10 T enters A; 11 T in A becomes BLOK"

// Each of these says that A is vacant or holds another train, or puts a BLOK there.
fn any_news_of_a() -> Str {
  each(
    "vacant A",
    "U enters A",
    "U in A",
    "U S A",
    "U A B",
    "U leaves A",
    "U in A becomes V",
    "T3 in A becomes U",
    "BLOK enters A",
    "BLOK S A",
    "T3 in A becomes BLOK",
  )
}

// Following a bearer

test "a train that's given a reminder's label stays one run, and keeps its site busy" {
  (rest, train, window) = each(
    ("90 BLOK leaves B", "1 T BLOK entered left", "B 90-200 BLOK end"),
    ("90 BLOK B C; 91 BLOK leaves C", "1 T BLOK entered left", "B 90-200 BLOK end"),
    ("90 BLOK B D; 91 BLOK leaves D", "1 T BLOK entered left", "B 90-200 BLOK? end"),
    ("80 BLOK in B becomes U; 90 U leaves B", "1 T BLOK U entered left", "B 90-200 U end"),
    ("80 BLOK in B becomes T3; 90 T3 leaves B", "1 T BLOK T3 entered left", "B 90-200 T3 end"),
    ("79 vacant B; 1400; 2800; 4200; 4351", "1 T BLOK entered lost", "B 4351-5000 BLOK? end"),
  )

  end = if train.ends_with("lost") { 5000 } else { 200 }
  script = "10 T enters B; 20 T in B becomes BLOK; {rest}; {end} vacant B"
  reports = finished(setup_with_reminders(), script)
  expect runs_of(reports) == [train] and windows_of(reports) == ["B 0-10 start T", window]
  expect verdicts_of(reports) == ["unknown 0-10 start T"]
}

test "a train whose messages all arrive is still followed under a reminder's label" {
  script = "10 T enters A; 15 T in A becomes BLOK; 20 BLOK A B; 25 vacant A; 90 BLOK B C"
  reports = finished(setup_with_reminders(), "{script}; 95 BLOK leaves C; 200 vacant B")
  expect runs_of(reports) == ["1 T BLOK entered left"]
  expect windows_of(reports) == ["B 0-20 start BLOK", "B 90-200 BLOK end"]
}

test "reminders with that label in other sections neither move the train nor become trains" {
  news = each("BLOK enters C", "BLOK in C", "BLOK C D", "BLOK B A", "BLOK leaves D", "BLOK A C")
  script = "10 T enters B; 20 T in B becomes BLOK; 30 {news}; 90 BLOK leaves B; 200 vacant B"
  reports = finished(setup_with_reminders(), script)
  expect visits_of(reports) == ["B 10-90 reported"]
  expect windows_of(reports) == ["B 0-10 start T", "B 90-200 BLOK end"]
}

test "a step over several sections starts no run if two trains there bear its label" {
  script = "10 T enters B; 10 T in B becomes BLOK; 20 U enters B; 20 U in B becomes BLOK"
  expect finished(setup_with_reminders(), "{script}; 21 BLOK B D").runs.size == 2
}

test "a train under a reminder's label doesn't rule out a hidden one" {
  script = "10 T enters A; 11 T in A becomes BLOK; 50 BLOK A B; 51 BLOK leaves B; 100"
  var finder = Finder(setup_with_reminders())
  expect windows_after(edit finder, script).is_empty()
  expect windows_after(edit finder, "101 vacant B; 112") == ["B 0-50 start BLOK"]
}

test "a bearer may have been where a reminder was shown, if it could have come back" {
  (layout, windows) =
    each(("AB", "B 0-200 start end"), ("ABA", "B 0-11 start BLOK?, B 50-200 BLOK? end"))
  script = "10 T enters A; 11 T in A becomes BLOK; 30 BLOK in B; 50 BLOK leaves A; 200 vacant B"
  expect windows_of(finished(setup_with_reminders(layout), script)).join(", ") == windows
}

// When it's no longer followed

test "no message is taken for a bearer's once its section may hold something else" {
  news = "{each("20", "untimed", "21; late 20")} {any_news_of_a()}"
  script = "{each("", "5 U enters A; ")}{relabeled}; {news}; 22 BLOK leaves A; 200 vacant B"
  expect runs_of(finished(setup_with_reminders("SABC"), script))
    .any(train => train.ends_with("T BLOK entered unfinished"))
}

test "a bearer is still followed after news of other labels, other sections or earlier times" {
  news = each(
    "20 T3 enters A",
    "20 T3 S A",
    "20 BLOK enters B",
    "20 BLOK in A becomes BLOK",
    "20 U A C",
    "untimed U A C",
    "untimed vacant B",
    "20; late 9 vacant A",
    "20; late 9 BLOK enters A",
  )

  script = "{relabeled}; {news}; 22 BLOK leaves A; 200 vacant B"
  expect runs_of(finished(setup_with_reminders("SABC"), script)).has("1 T BLOK entered left")
}

test "a reminder that's put up behind a bearer isn't taken for it, once it's known to have gone" {
  var finder = Finder(setup_with_reminders())
  play(edit finder, "10 T enters A; 11 T in A becomes BLOK; 20")
  play(edit finder, each("19 BLOK A B", "21 BLOK in B; 22 vacant A")) catch :late(_) {}
  play(edit finder, "{each("30 BLOK enters A", "30")}; 40 BLOK leaves A; 200 vacant B")
  reports = finder.finish()
  expect runs_of(reports) == ["1 T BLOK entered unfinished"]
  expect windows_of(reports) == ["B 0-11 start BLOK?"]
}

test "a reminder that comes and goes where a bearer was last reported doesn't end its run" {
  (script, window) = each(
    (
      "{relabeled}; 12 vacant A; 13 BLOK enters A; 14 BLOK leaves A; 150 BLOK leaves B",
      "0-11 start BLOK?",
    ),
    (
      "10 T enters A; 15 T in A becomes BLOK; 20 BLOK A B; 22 BLOK enters B; 25 BLOK leaves B; "
        + "90 BLOK leaves B",
      "0-20 start BLOK",
    ),
  )

  reports = finished(setup_with_reminders(), "{script}; 200 vacant B")
  expect runs_of(reports) == ["1 T BLOK entered unfinished"]
  expect windows_of(reports) == ["B {window}"] and verdicts_of(reports) == ["unknown {window}"]
}

// When it's lost

test "a train that bears a reminder's label isn't lost early, whatever reminders are shown" {
  news = each(
    "30 BLOK in B",
    "30 BLOK B C",
    "19 BLOK A B",  // This one is refused as late.
    "30 T3 in B",
    "30 BLOK enters B",
    "30 BLOK leaves B",
    "30 BLOK in S",
    "30 BLOK B S",
  )

  (first, second) = each(("; 25 vacant A", ""), ("", "31 vacant A; "))
  var finder = Finder(setup_with_reminders("SABC"))
  play(edit finder, "10 T enters A; 11 T in A becomes BLOK; 20{first}")
  play(edit finder, news) catch :late(_) {}
  play(edit finder, "{second}42; 200 vacant B")
  expect windows_of(finder.finish()) == ["B 0-11 start BLOK?"]
}

test "a train that bears a reminder's label and misses a step is lost only by standing too long" {
  (rest, train, windows) = each(
    ("150 BLOK B C; 200", "1 T BLOK entered unfinished", "B 0-11 start BLOK?"),
    (
      "1400; 2800; 4200; 4345; 5000",
      "1 T BLOK entered lost",
      "B 0-11 start BLOK?, B 4345-5000 BLOK? end",
    ),
  )

  reports = finished(setup_with_reminders(), "{relabeled}; 20 vacant A; 31; {rest} vacant B")
  expect runs_of(reports) == [train] and windows_of(reports).join(", ") == windows
  expect verdicts_of(reports) == ["unknown 0-11 start BLOK?"]
}

test "a bearer is lost once it has stood too long since the last report that was followed" {
  (rest, window) = each(
    ("31 vacant A; 100 BLOK in B; 141; 142", "B 142-200 BLOK? end"),
    ("40 BLOK in A; 50 vacant A; 61; 170; 171", "B 171-200 BLOK? end"),
  )

  setup = Setup { ..setup_with_reminders(), limits: Limits { ..usual, max_stand: 2h } }
  script = "10 T enters A; 11 T in A becomes BLOK; 30 BLOK in B; {rest}; 200 vacant B"
  expect windows_of(finished(setup, script)).last() == window
}

// Refused messages

test "the train of a refused relabeling to a reminder's label is lost only by standing too long" {
  news = "{each("16; late 15", "15; untimed")} T in {each("A", "X")} becomes BLOK"
  (rest, windows) = each(
    ("90 BLOK leaves B; 200", "B 0-10 start T?"),
    ("1400; 2800; 4200; 4345; 4346; 5000", "B 0-10 start T?, B 4346-5000 outage end"),
  )

  script = "10 T enters A; {news}; 20 BLOK A B; 25 vacant A; 50; {rest} vacant B"
  expect windows_of(finished(setup_with_reminders(), script)).join(", ") == windows
}

test "a relabeling that's dated far ahead keeps its train no longer than max_unseen ahead would" {
  var finder = Finder(setup_with_reminders())
  expect play(edit finder, "10; 9000 T in A becomes BLOK") fails :future(minute(10))
  play(edit finder, "12; 30; 1400; 2800; 4200; 4352; 4353; 5000 vacant B")
  reports = finder.finish()
  expect windows_of(reports) == ["B 0-10 start outage", "B 4353-5000 outage end"]
  expect outcomes_of(reports) == [:unknown]
}

test "a refused relabeling in an unknown section keeps only the trains with its old label" {
  (label, windows, outcome) = each(
    ("U", "B 0-15 start outage, B 17-200 outage end", Outcome.fits),
    ("T", "B 0-15 start outage", :unknown),
  )

  script = "10 {label} enters A; 16; late 15 T in X becomes BLOK; 17 {label} leaves A; 30"
  reports = finished(setup_with_reminders(), "{script}; 200 vacant B")
  expect windows_of(reports).join(", ") == windows and outcomes_of(reports) == [outcome]
}

test "a late message shows that what was taken for a bearer's report may have been a reminder's" {
  news = each("12 vacant A", "12 U in A", "13 BLOK enters A")
  reports = finished(
    setup_with_reminders(),
    "{relabeled}; 14 BLOK leaves A; late {news}; 15; 50; 200 vacant B",
  )
  expect windows_of(reports) == ["B 0-11 start outage"]
  expect runs_of(reports) == ["1 T BLOK entered left"]
}

test "a step under a reminder's label that's overtaken by the next shows where the train had been" {
  script = "5 T enters A; 6 T in A becomes BLOK; 81 BLOK A C; late 80 BLOK S A; 82 BLOK leaves C"
  expect windows_of(finished(setup_with_siding(), "{script}; 93; 200 vacant S"))
    == ["S 0-6 start outage"]
}

test "a bearer's run accounts for a late message only until a reminder may have taken its place" {
  (news, window) = each(("13", "B 0-25 start outage"), ("13 BLOK enters A", "B 0-5 start outage"))
  script = "5 vacant B; {relabeled}; {news}; 30 vacant A; late 25 T in A; 31; 200 vacant B"
  expect windows_of(finished(setup_with_reminders("BA"), script)) == [window, "B 31-200 outage end"]
}

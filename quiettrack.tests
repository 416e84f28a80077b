// What a window is. tests/cases/ has the hand-written cases on each other subject, and the rest of
// tests/ checks the library against random railways and feeds.

import ./src/causes { Evidence }
import ./tests/cases/scripts { evening, morning, play, setup_of, usual, windows_after, windows_of }

test "a window runs from the last train out of any section to the first train into any" {
  var finder = Finder(setup_of("ABCD", "BC"))
  expect windows_after(edit finder, "{evening}; {morning}; 312").is_empty()
  expect windows_after(edit finder, "313") == ["BC 3-301 1A01 2B02"]
  expect windows_of(finder.finish()).is_empty()
}

test "a window names each train by the label that it had then" {
  var finder = Finder(setup_of("AB", "A"))
  play(
    edit finder,
    "5 1A01 enters A; 6 1A01 in A becomes 5A01; 7 5A01 A B; 8 5A01 leaves B; 20 vacant A",
  )
  reports = finder.finish()
  expect windows_of(reports) == ["A 0-5 start 1A01", "A 7-20 5A01 end"]
  expect reports.runs.map(run => run.labels.join(" ")) == ["1A01 5A01"]
  expect reports.windows[1].opened_by is :train(train) and train.run == reports.runs[0].id
}

test "a missed step blocks every route that it allows, and nothing else" {
  var finder = Finder(setup_of("ABD ACD AE", "B C E"))
  play(edit finder, "10 1A01 enters A; 15 1A01 leaves D; 60 vacant B; 60 vacant C; 60 vacant E")
  expect windows_of(finder.finish()) == [
    "B 0-10 start 1A01?",
    "B 15-60 1A01? end",
    "C 0-10 start 1A01?",
    "C 15-60 1A01? end",
    "E 0-60 start end",
  ]
}

test "a window says whether a train that missed steps must have crossed the site" {
  var finder = Finder(setup_of("ABCE BDE", "B C"))
  play(edit finder, "10 1A01 enters A; 15 1A01 leaves E; 15 vacant B; 15 vacant C")
  expect finder.finish().windows.map(it => it.closed_by)
    == [Evidence.inferred, :possible].map(evidence => {
      Cause.train(Train { run: 1, label: "1A01", evidence })
    })
}

test "a silence that's too long, or an interruption, isn't quiet" {
  var finder = Finder(setup_of("AB", "A", Limits { ..usual, max_silence: 5m }))
  play(edit finder, "5; 10; 16; 20")
  finder.interrupt()
  play(edit finder, "21; 25 vacant A")
  expect windows_of(finder.finish())
    == ["A 0-10 start outage", "A 16-20 outage outage", "A 21-25 outage end"]
}

test "a train that's found by a step over several sections may have stood in one for long" {
  var finder = Finder(setup_of("ABC", "B"))
  play(
    edit finder,
    "5 vacant B; 10 1A01 enters A; 12 vacant A; 40; 100 1A01 A C; 101 1A01 leaves C",
  )
  play(edit finder, "200 vacant B")
  reports = finder.finish()
  expect windows_of(reports) == ["B 0-5 start 1A01?", "B 100-200 1A01? end"]
  expect reports.runs[1].visits.map(it => "{it.section} {it.from.seconds() / 60} {it.evidence}")
    == ["A 100 inferred", "B 90 possible", "C 90 inferred"]
}

test "a step over several sections may be that of either train with its label there" {
  var finder = Finder(setup_of("ABC", "B"))
  play(
    edit finder,
    "5 vacant B; 20 0Z00 enters A; 30 0Z00 enters A; 31 0Z00 A C; 32 0Z00 leaves C; 45",
  )
  expect finder.tracker.sightings().map(seen => (seen.run, seen.section)) == [(2, 0)]
  play(edit finder, "50 0Z00 leaves A; 60 vacant B")
  expect windows_of(finder.finish()) == ["B 0-5 start 0Z00?", "B 45-60 0Z00? end"]
}

test "a train that's found by a step with no route may have gone on for max_unseen" {
  var finder = Finder(setup_of("AB C", "B"))
  play(edit finder, "30 1A01 A C; 60 vacant B")
  expect windows_of(finder.finish()) == ["B 0-20 start 1A01?", "B 30-60 1A01? end"]
}

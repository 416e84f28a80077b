// A window is held back until no train, known or hidden, could turn out to have been in the site.

import /quiettrack { Finder }
import /src/feed { Limits }
import ./scripts {
  evening, minute, morning, patient, play, setup_of, usual, windows_after, windows_of,
}

// What the first site is waiting for, as in "1A01 since 5".
fn Finder.obstacle(self) -> Text {
  progress = @progress()[0]
  name = match progress.waiting_for {
    :section(section) => section
    :train(train) => train.label
  }

  "{name} since {progress.final_until.seconds() / 60}"
}

test "a window waits for a stabled train that could have crossed the site" {
  var finder = Finder(setup_of("ABCD SB", "BC"))
  expect windows_after(edit finder, "0 5S01 enters S; {evening}; {morning}; 400").is_empty()
  expect finder.obstacle() == "5S01 since 0"

  // Only its next report shows whether it stayed in the siding.
  (news, count) = each(("401 5S01 S B", 1), ("401 5S01 leaves D", 0))
  play(edit finder, news)
  expect finder.finish().windows.count(window => window.from == minute(3)) == count
}

test "a window doesn't wait for a train that can't get to the site" {
  var finder = Finder(setup_of("ABCD DS", "BC"))
  expect windows_after(edit finder, "0 5S01 enters S; {evening}; {morning}; 400")
    == ["BC 3-301 1A01 2B02"]
}

test "a window waits until every section of the site has been checked" {
  var finder = Finder(setup_of("ABCD SB", "BCS"))
  expect windows_after(edit finder, "{evening}; {morning}; 400").is_empty()
  expect finder.obstacle() == "S since 0"
  expect windows_after(edit finder, "401 vacant S; 412") == ["BCS 3-301 1A01 2B02"]
}

test "a step checks the section that it leaves, as well as the one that it enters" {
  var finder = Finder(setup_of("AB", "A"))
  play(edit finder, "5 1A01 enters A; 20 1A01 A B; 20 1A01 leaves B; 40")
  expect finder.obstacle() == "A since 20"
}

test "a window on an unused section waits no longer than a train could stand there" {
  var finder = Finder(setup_of("ABCD SB", "BCS", Limits { ..usual, max_stand: 10h }))
  expect windows_after(edit finder, "{evening}; {morning}; 910").is_empty()
  expect windows_after(edit finder, "911") == ["BCS 3-301 1A01 2B02"]
}

test "a window is collected once the feed is max_delay past the message that makes it final" {
  var finder = Finder(setup_of("AB", "B", patient))
  expect windows_after(edit finder, "60 T enters B; 61 T leaves B; 71; 75").is_empty()
  expect windows_after(edit finder, "76") == ["B 0-60 start T"]
}

test "a train that stood in the site since before the record began leaves no window" {
  var finder = Finder(setup_of("ABCD SD", "BCS"))
  expect windows_after(edit finder, "{evening}; {morning}; 400 5S01 S D; 401 5S01 leaves D; 500")
    .is_empty()
  expect windows_of(finder.finish()).is_empty()
}

test "a train that came in during an outage and stayed leaves no window" {
  var finder = Finder(setup_of("ABCD ASD", "BCS"))
  play(edit finder, "{evening}; 20 vacant S")
  finder.interrupt()
  expect windows_after(edit finder, "25; {morning}; 400 5S01 S D; 500") == ["BCS 3-20 1A01 outage"]
  expect windows_of(finder.finish()).is_empty()
}

test "a train whose step into a siding was missed is lost, but the siding isn't called quiet" {
  var finder = Finder(setup_of("AS AB SB", "S"))
  play(
    edit finder,
    "5 vacant S; 10 5S01 enters A; 20 1A01 enters A; 21 1A01 A B; 22 1A01 leaves B; 40",
  )
  reports = finder.collect()
  expect reports.runs.map(run => run.ending) == [:left, :lost] and reports.windows.is_empty()
  play(edit finder, "300 5S01 S B; 301 5S01 leaves B")
  expect windows_of(finder.finish()) == ["S 0-5 start 5S01?"]
}

test "a train that's on the map at the end may have been anywhere downstream" {
  var finder = Finder(setup_of("ABC", "A C"))
  play(edit finder, "10 5S01 enters B; 60 vacant A; 60 vacant C")
  expect windows_of(finder.finish()) == ["A 0-60 start end", "C 0-10 start 5S01?"]
}

test "a hidden train is still in time exactly max_unseen after an outage" {
  var finder = Finder(setup_of("AB", "A"))
  play(edit finder, "20 vacant A; 21")
  finder.interrupt()
  expect windows_after(edit finder, "30; 40").is_empty()
  play(edit finder, "40 1A01 leaves B")
  expect windows_of(finder.finish()).is_empty()
}

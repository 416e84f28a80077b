import ./feed { Limits }
import ./maps { links_of, sections_of }

fn tracker_of(layout: Str) -> Tracker {
  limits = Limits { max_silence: 1h, max_unseen: 10s, max_stand: 100s }
  Tracker(Track(sections_of(layout), links_of(layout)), Feed(Moment.epoch(), limits))
}

fn Tracker.wait_until(edit self, seconds: Int) {
  var clock = copy @feed
  _ = clock.advance(Moment.from_seconds(seconds))
  @advance(clock)
}

// A test's sections are the first letters of the alphabet.
const a = 0
const b = 1
const c = 2
const d = 3
const e = 4

// Each run that has ended, as in "1A01 entered, A 0-5 reported, left".
fn Tracker.stories(edit self) -> List<Text> {
  @take_runs().map(run => {
    visits = run.visits.map(v => "{v.section} {v.from.seconds()}-{v.until.seconds()} {v.evidence}")
    "{run.labels.join("/")} {run.origin}, {visits.join(", ")}, {run.ending}"
  })
}

test "a train stays one run through a relabeling, and is reported once" {
  var tracker = tracker_of("AB")
  tracker.enter("1A01", a)
  tracker.wait_until(3)
  tracker.relabel("1A01", a, "5A01")
  tracker.wait_until(5)
  tracker.step("5A01", a, b)
  expect tracker.stories().is_empty()
  tracker.wait_until(9)
  tracker.leave("5A01", b)
  expect tracker.stories() == ["1A01/5A01 entered, A 0-5 reported, B 5-9 reported, left"]
  tracker.finish()
  expect tracker.stories().is_empty()
}

test "two trains may share a label" {
  var tracker = tracker_of("AB C")
  tracker.enter("0Z00", a)
  tracker.enter("0Z00", c)
  tracker.wait_until(5)
  tracker.step("0Z00", a, b)
  tracker.leave("0Z00", c)
  tracker.finish()
  expect tracker.stories() == [
    "0Z00 entered, C 0-5 reported, left",
    "0Z00 entered, A 0-5 reported, B 5-5 inferred, unfinished",
  ]
}

test "of two trains with one label in one section, a message is about the later" {
  var tracker = tracker_of("AB")
  tracker.enter("0Z00", a)
  tracker.wait_until(5)
  tracker.enter("0Z00", a)
  tracker.wait_until(7)
  tracker.leave("0Z00", a)
  tracker.wait_until(16)
  expect tracker.stories()
    == ["0Z00 entered, A 5-7 reported, left", "0Z00 entered, A 0-16 inferred, lost"]
}

test "a train that's first reported in the middle of the map may have been anywhere upstream" {
  var tracker = tracker_of("ABC")
  tracker.wait_until(5)
  tracker.leave("1A01", b)
  expect tracker.take_marks().any(mark => mark.section == b and mark.extent == :upstream)
  expect tracker.stories() == ["1A01 found, B 5-5 inferred, left"]
}

test "a train is lost once its section has been used or empty for max_unseen" {
  var tracker = tracker_of("AB")
  tracker.enter("1A01", a)
  tracker.wait_until(5)
  if each(true, false) { tracker.enter("2B02", a) } else { tracker.vacate(a) }
  tracker.wait_until(15)
  expect tracker.stories().is_empty()
  tracker.wait_until(16)
  expect tracker.stories() == ["1A01 entered, A 0-16 inferred, lost"]
  expect tracker.take_marks().last()?.extent == :downstream(Moment.epoch())
}

test "a standing train is kept for max_stand and then max_unseen after its last report" {
  var tracker = tracker_of("AB")
  tracker.enter("1A01", a)
  tracker.wait_until(50)
  tracker.see("1A01", a)
  tracker.wait_until(160)
  expect tracker.stories().is_empty()
  tracker.wait_until(161)
  expect tracker.stories() == ["1A01 entered, A 0-161 inferred, lost"]
}

test "a follower that's reported just before the leader moves on isn't lost" {
  var tracker = tracker_of("AB")
  tracker.enter("1A01", a)
  tracker.enter("2B02", a)
  tracker.step("1A01", a, b)
  tracker.wait_until(50)
  expect tracker.stories().is_empty()
}

test "missed steps are filled in from the map, with every route that's possible" {
  var tracker = tracker_of("ABCE BDE")
  tracker.enter("1A01", a)
  tracker.wait_until(2)
  tracker.see("1A01", a)
  tracker.wait_until(9)
  if each(true, false) { tracker.step("1A01", a, e) }
  tracker.leave("1A01", e)
  expect tracker.stories() == [
    "1A01 entered, A 0-9 inferred, B 2-9 inferred, C 2-9 possible, D 2-9 possible, "
      + "E 2-9 inferred, left",
  ]
}

test "a relabeling is followed after a missed step" {
  var tracker = tracker_of("AB")
  tracker.enter("1A01", a)
  tracker.wait_until(4)
  tracker.relabel("1A01", b, "5A01")
  tracker.leave("5A01", b)
  expect tracker.stories() == ["1A01/5A01 entered, A 0-4 inferred, B 0-4 inferred, left"]
}

test "a train that another has displaced is picked up further on" {
  var tracker = tracker_of("ABC")
  tracker.enter("1A01", a)
  tracker.wait_until(4)
  tracker.enter("2B02", a)
  tracker.wait_until(14)
  tracker.step("1A01", b, c)
  tracker.wait_until(50)
  tracker.leave("1A01", c)
  expect tracker.stories()
    == ["1A01 entered, A 0-14 inferred, B 0-14 inferred, C 14-50 reported, left"]
}

test "a label where its train can't have got to is another train" {
  var tracker = tracker_of("ABC")
  tracker.enter("1A01", c)
  tracker.leave("1A01", b)
  tracker.leave("1A01", c)
  expect tracker.stories()
    == ["1A01 found, B 0-0 inferred, left", "1A01 entered, C 0-0 reported, left"]
}

test "a label that could be either of two trains moves neither" {
  var tracker = tracker_of("AC BC")
  tracker.enter("0Z00", a)
  tracker.enter("0Z00", b)
  tracker.leave("0Z00", c)
  expect tracker.stories() == ["0Z00 found, C 0-0 inferred, left"]
  expect tracker.trains.size == 2
}

test "a step that the map has no route for loses one train and finds another" {
  var tracker = tracker_of("AB CD")
  tracker.enter("1A01", a)
  tracker.wait_until(5)
  tracker.step("1A01", a, d)
  tracker.leave("1A01", d)
  expect tracker.stories()
    == ["1A01 entered, A 0-5 inferred, lost", "1A01 found, D 5-5 inferred, left"]
}

test "a step that goes nowhere leaves the train where it is" {
  var tracker = tracker_of("AB")
  tracker.enter("1A01", a)
  tracker.step("1A01", a, a)
  tracker.leave("1A01", a)
  expect tracker.stories() == ["1A01 entered, A 0-0 reported, left"]
}

test "a train that's reported where it was known to have left has been away and come back" {
  var tracker = tracker_of("ABCBA CD")
  tracker.enter("1A01", b)
  tracker.wait_until(4)
  if each(true, false) { tracker.vacate(b) } else { tracker.enter("2B02", b) }
  tracker.wait_until(9)
  tracker.leave("1A01", b)
  expect tracker.stories()
    == ["1A01 entered, B 0-9 inferred, C 0-9 possible, A 0-9 possible, B 0-9 inferred, left"]
}

test "a train has gone beyond its routes only if it had nowhere on them to wait" {
  (checked, story) = each(
    ("AB", "A 0-9 inferred, B 0-9 inferred, C 0-9 inferred"),
    ("BCA", "A 0-9 inferred, B 0-9 inferred, C 0-9 inferred"),
    ("ABCA", "A 0-9 inferred, B 0-9 inferred, D 0-9 possible, C 0-9 inferred"),
  )

  var tracker = tracker_of("ABCDC")
  tracker.enter("1A01", a)
  for i, letter in checked.bytes {
    tracker.wait_until(i + 1)
    tracker.vacate(letter - 'A')
  }

  tracker.wait_until(9)
  if each(true, false) { tracker.step("1A01", a, c) }
  tracker.leave("1A01", c)
  expect tracker.stories() == ["1A01 entered, {story}, left"]
}

test "a section that's cleared at the time of its train's step shows no detour" {
  var tracker = tracker_of("ABCBA")
  tracker.enter("1A01", b)
  tracker.wait_until(4)
  tracker.vacate(b)
  tracker.step("1A01", b, a)
  tracker.wait_until(9)
  tracker.leave("1A01", a)
  expect tracker.stories() == ["1A01 entered, B 0-4 reported, A 4-9 reported, left"]
}

test "a step over several sections doesn't displace the train that's now in its first" {
  var tracker = tracker_of("ABC")
  tracker.enter("2B02", a)
  tracker.step("1A01", a, c)
  tracker.wait_until(50)
  expect tracker.stories().is_empty()
}

test "a relabeling to the same label changes nothing" {
  var tracker = tracker_of("AB")
  tracker.enter("1A01", a)
  tracker.relabel("1A01", a, "1A01")
  tracker.leave("1A01", a)
  expect tracker.stories() == ["1A01 entered, A 0-0 reported, left"]
}

test "a report that a train is still in its section clears the news that it had gone" {
  var tracker = tracker_of("ABA")
  tracker.enter("1A01", a)
  tracker.vacate(a)
  tracker.see("1A01", a)
  tracker.wait_until(9)
  tracker.leave("1A01", a)
  expect tracker.stories() == ["1A01 entered, A 0-9 reported, left"]
}

test "a train's way isn't known once another has come at it, even by a step that skips sections" {
  var tracker = tracker_of("ABCBA")
  tracker.enter("1A01", a)
  tracker.wait_until(4)
  tracker.step("2B02", each(b, c), a)
  expect tracker.way_to("1A01", c, Moment.from_seconds(3)) is not none
  expect tracker.way_to("1A01", c, Moment.from_seconds(4)) is none
}

test "a step within one section isn't a meeting" {
  var tracker = tracker_of(each("ABCBA", "AABCBA"))
  tracker.enter("1A01", a)
  tracker.step("2B02", a, a)
  expect tracker.way_to("1A01", c, Moment.epoch()) is not none
}

// Where each train has surely been since the last call, as in "T B 0-5".
fn Tracker.sure_stays(edit self) -> List<Text> {
  @take_marks().filter_map(mark => {
    since = try mark.sure_since
    "{mark.train.label} {@track.names[mark.section]} {since.seconds()}-{@feed.now.seconds()}"
  })
}

test "a step along a link is sure in both sections, and one that skips only in its last" {
  (from, to, stays) = each(
    (a, b, "T A 0-5, T B 5-5"),
    (b, c, "T B 5-5, T C 5-5"),
    (a, c, "T C 5-5"),
    (a, a, "T A 5-5"),
    (a, e, "T E 5-5"),
  )

  var tracker = tracker_of("ABCD E")
  tracker.enter("T", a)
  expect tracker.sure_stays() == ["T A 0-0"]
  tracker.wait_until(5)
  tracker.step("T", from, to)
  expect tracker.sure_stays().join(", ") == stays
}

test "a train is sure between two reports in a section, under the label that it had" {
  var tracker = tracker_of("AB")
  tracker.enter("T", a)
  _ = tracker.take_marks()
  tracker.wait_until(3)
  tracker.relabel("T", a, "U")
  expect tracker.sure_stays() == ["T A 0-3"]
  tracker.wait_until(5)
  tracker.see("U", a)
  expect tracker.sure_stays() == ["U A 3-5"]
  tracker.wait_until(9)
  tracker.leave("U", a)
  expect tracker.sure_stays() == ["U A 5-9"]
}

test "a train that may have turned back is sure only at its report" {
  (vacant_at, stay) = each((3, "T A 5-5"), (5, "T A 0-5"))
  var tracker = tracker_of(each("ABA", "AB"))
  tracker.enter("T", a)
  _ = tracker.take_marks()
  tracker.wait_until(vacant_at)
  tracker.vacate(a)
  tracker.wait_until(5)
  tracker.see("T", a)
  expect tracker.sure_stays() == [stay]
}

test "a train that's lost, found or unfinished is sure only at its reports" {
  var tracker = tracker_of("AB")
  tracker.enter("T", a)
  _ = tracker.take_marks()
  tracker.wait_until(200)
  tracker.see("T", a)
  expect tracker.sure_stays() == ["T A 200-200"]
  tracker.wait_until(205)
  tracker.finish()
  expect tracker.sure_stays().is_empty()
}

test "a train isn't sure to have stood if a report in between may have been its own" {
  var tracker = tracker_of("ABCB D")
  for section in [a, b] { tracker.enter("T", section) }
  tracker.enter("U", d)
  tracker.wait_until(3)
  tracker.see("T", c)
  _ = tracker.take_marks()
  tracker.wait_until(5)
  tracker.see("T", b)
  tracker.see("U", d)
  expect tracker.sure_stays() == ["T B 5-5", "U D 0-5"]
  tracker.wait_until(7)
  tracker.see("T", b)
  expect tracker.sure_stays() == ["T B 5-7"]

  // Those reports in B may have been of the train that was found in C.
  tracker.see("T", c)
  expect tracker.sure_stays() == ["T C 7-7"]
}

test "a train is sure though another with its label enters, or is found where it can't get" {
  var tracker = tracker_of("ABC")
  tracker.enter("T", b)
  tracker.wait_until(3)
  if each(true, false) { tracker.enter("T", c) } else { tracker.see("T", a) }
  _ = tracker.take_marks()
  tracker.wait_until(5)
  tracker.see("T", b)
  expect tracker.sure_stays() == ["T B 0-5"]
}

import ./causes { Cause }

fn at(seconds: Int) -> Moment { Moment.from_seconds(seconds) }

// The night is from second 100 to second 200.
fn diary_of(job: Duration, windows: [(Int, Int)], stays: [(Int, Int)]) -> Diary {
  var diary = Diary(Night { start: at(100), end: at(200) }, job)
  for (from, until) in windows { diary.add_window(window_of(from, until)) }
  for (from, until) in stays {
    diary.add_stay(Stay { run: 1, label: "T", section: 0, from: at(from), until: at(until) })
  }

  diary
}

fn window_of(from: Int, until: Int) -> Window {
  (opened_by, closed_by) = (Cause.start_of_record, Cause.outage)
  Window { site: "B", from: at(from), until: at(until), opened_by, closed_by }
}

test "a job fits only within one window, and within the night" {
  expect diary_of(60s, [(140, 300)], []).outcome() == :fits
  expect diary_of(60s, [(0, 159)], []).outcome() == :unknown
  expect diary_of(60s, [(100, 150), (150, 200)], []).outcome() == :unknown
}

test "the longest stretch is cut to the night, and is the earliest in a tie" {
  expect diary_of(60s, [(0, 130), (140, 170), (171, 900)], []).longest == window_of(100, 130)
  expect diary_of(60s, [(0, 130), (169, 900)], []).longest == window_of(169, 200)
  expect diary_of(60s, [], []).longest is none
}

test "a stay that only touches a slot doesn't spoil it" {
  expect diary_of(60s, [], [(130, 140)]).outcome() == :unknown
  expect diary_of(60s, [], [(160, 170)]).outcome() == :unknown
  expect diary_of(60s, [], [(180, 190), (110, 120)]).outcome() == :unknown
  expect diary_of(60s, [], [(130, 141)]).outcome() == :blocked
  expect diary_of(60s, [], [(159, 159)]).outcome() == :blocked
}

test "a short stay doesn't hide a long one that's around it" {
  expect diary_of(20s, [], [(110, 111), (50, 190)]).outcome() == :blocked
}

test "a train's stays are joined where they meet, unless its label changes" {
  var diary = diary_of(60s, [], [(120, 130), (110, 120), (115, 115), (131, 140)])
  diary.add_stay(Stay { run: 1, label: "U", section: 0, from: at(140), until: at(150) })
  diary.add_stay(Stay { run: 2, label: "U", section: 1, from: at(112), until: at(145) })
  diary.compact()
  expect diary.stays.map(it => "{it.run} {it.label} {it.from.seconds()}-{it.until.seconds()}")
    == ["1 T 110-130", "1 T 131-140", "1 U 140-150", "2 U 112-145"]
}

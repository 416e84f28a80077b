import ./feed { Feed, Limits }

fn at(seconds: Int) -> Moment { Moment.from_seconds(seconds) }

// Section 0 was checked at this time, and the horizon has passed that.
fn checked_at(seconds: Int) -> Checks {
  var clock = Feed(at(0), Limits { max_silence: 1h, max_unseen: 10s, max_stand: 1h })
  var record = Checks(1, at(0))
  record.add(0, at(seconds))
  _ = clock.advance(at(100))
  record.advance(clock)
  record
}

test "a section's strays count from the first, until it's checked after the last" {
  var strays = Strays(at(0))
  for seconds in [10, 30, 20] {
    strays.add(0, Span { from: at(seconds), until: at(seconds) })
  }

  expect strays.take_lost(checked_at(30)).is_empty()
  expect strays.take_lost(checked_at(31)).values() == [Span { from: at(10), until: at(30) }]
  expect strays.told.is_empty()
}

fn at(seconds: Int) -> Moment { Moment.from_seconds(seconds) }
fn span(from: Int, until: Int) -> Span { Span { from: at(from), until: at(until) } }

fn new_feed() -> Feed {
  Feed(at(0), Limits { max_silence: 10s, max_unseen: 15s, max_stand: 1h })
}

test "only a silence that's over the limit is an outage" {
  var feed = new_feed()
  expect feed.advance(at(10)) is none
  expect feed.advance(at(21)) == span(10, 21)
  expect feed.advance(at(21)) is none
}

test "an interruption is an outage, however short" {
  var feed = new_feed()
  _ = feed.advance(at(5))
  feed.interrupt(at(5))
  expect feed.advance(at(6)) == span(5, 6)
  expect feed.advance(at(7)) is none
}

test "an interruption lasts until its own time" {
  end = each(12, 99)
  var feed = new_feed()
  _ = feed.advance(at(5))
  feed.interrupt(at(end))
  for seconds in 6..=end {
    expect feed.advance(at(seconds)) == span(seconds - 1, seconds)
  }

  expect feed.advance(at(end + 1)) is none
}

test "the horizon waits for enough unbroken feed after an outage" {
  var feed = new_feed()
  for (seconds, horizon) in [(10, 0), (20, 5), (100, 5), (110, 5), (115, 5), (116, 101)] {
    _ = feed.advance(at(seconds))
    expect feed.horizon == at(horizon)
  }
}

test "the horizon at an earlier time is known unless it has moved since, after an outage" {
  var feed = new_feed()
  for seconds in [10, 20, 100] { _ = feed.advance(at(seconds)) }
  expect feed.horizon_at(at(20)) == at(5) and feed.horizon_at(at(999)) == at(5)
  for seconds in [110, 120] { _ = feed.advance(at(seconds)) }
  expect feed.horizon_at(at(116)) == at(101)
  expect feed.horizon_at(at(115)) is none
}

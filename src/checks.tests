fn at(seconds: Int) -> Moment { Moment.from_seconds(seconds) }

fn feed_at(seconds: Int) -> Feed {
  var clock = Feed(at(0), Limits { max_silence: 1h, max_unseen: 10s, max_stand: 100s })
  _ = clock.advance(at(seconds))
  clock
}

test "a check counts once the horizon has passed it, and only for its own section" {
  var checks = Checks(2, at(0))
  checks.add(1, at(5))
  checks.advance(feed_at(15))
  expect checks.doubtful_since(1) == at(0)
  checks.advance(feed_at(16))
  expect checks.doubtful_since(0) == at(0) and checks.doubtful_since(1) == at(5)
}

test "an unused section is in doubt only as far back as a train could have stood" {
  var checks = Checks(1, at(0))
  checks.advance(feed_at(150))
  expect checks.doubtful_since(0) == at(40)
}

test "every check counts at the end" {
  var checks = Checks(1, at(0))
  for seconds in [3, 5] { checks.add(0, at(seconds)) }
  expect checks.doubts_at_end() == [at(5)]
}

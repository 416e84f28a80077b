fn at(seconds: Int) -> Moment { Moment.from_seconds(seconds) }
fn heartbeat(seconds: Int) -> Message { Message { at: at(seconds), event: :heartbeat } }

fn refusal(seconds: Int) -> Refused {
  Refused { at: at(seconds), event: :heartbeat, timing: :believable }
}

fn outage(from: Int, until: Int) -> News { :outage(Span { from: at(from), until: at(until) }) }

fn new_inbox(max_delay: Duration) -> Inbox {
  Inbox(at(0), Limits { max_silence: 10s, max_unseen: 15s, max_stand: 1h, max_delay })
}

fn Inbox.all_due(edit self) -> List<News> {
  var all = List<News>()
  while @take_due() is some(news) { all.push(news) }
  all
}

test "messages come due in time order, with ties in the order that they came" {
  var inbox = new_inbox(5s)
  messages = [(7, "A"), (3, "C"), (3, "B"), (8, "D")].map(((seconds, section)) => Message {
    at: at(seconds),
    event: :vacant(section),
  })

  for message in messages { inbox.accept(message) }
  expect inbox.all_due() == [News.accepted(messages[1]), :accepted(messages[2])]
  inbox.close()
  expect inbox.all_due() == [News.accepted(messages[0]), :accepted(messages[3])]
}

test "a refusal's outage lasts until its own time, or max_unseen beyond the next message" {
  (time, max_delay, end) =
    each((4, 0s, 6), (12, 0s, 12), (99, 0s, 21), (36, 30s, 36), (37, 30s, 21))
  var inbox = new_inbox(max_delay)
  inbox.accept(heartbeat(5))
  inbox.refuse(refusal(time))
  inbox.accept(heartbeat(6))
  inbox.close()
  expect inbox.all_due()[1..] == [
    outage(min(time, 5), 5),
    :refused(Box.of(refusal(time))),
    outage(5, end),
    :accepted(heartbeat(6)),
  ]
}

test "a waiting refusal is taken once, when the record has reached its time" {
  var inbox = new_inbox(5s)
  inbox.accept(heartbeat(20))
  for seconds in [12, 8] { inbox.refuse(refusal(seconds)) }
  expect inbox.take_overtaken(at(11)) == [refusal(8)]
  inbox.refuse(refusal(9))
  expect inbox.take_overtaken(at(12)) == [refusal(12), refusal(9)]
  expect inbox.take_overtaken(at(13)).is_empty() and inbox.earliest_outage() == at(8)
}

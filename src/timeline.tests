fn at(seconds: Int) -> Moment { Moment.from_seconds(seconds) }
fn span(from: Int, until: Int) -> Span { Span { from: at(from), until: at(until) } }

fn train(run: Int) -> Cause {
  :train(causes.Train { run, label: "1A01", evidence: :reported })
}

fn gap(from: Int, until: Int, opened_by: Cause, closed_by: Cause) -> Gap {
  Gap { from: at(from), until: at(until), opened_by, closed_by }
}

test "a gap names what opened and closed it, and is released once it has ended" {
  var timeline = Timeline(at(0))
  timeline.block(span(10, 20), train(1))
  timeline.block(span(50, 60), train(2))
  expect timeline.release(at(49)) == [gap(0, 10, :start_of_record, train(1))]
  expect timeline.release(at(50)) == [gap(20, 50, train(1), train(2))]
  expect timeline.release(at(99)).is_empty()
}

test "late news cuts one gap short and removes those after it" {
  var timeline = Timeline(at(0))
  timeline.block(span(0, 10), train(1))
  timeline.block(span(30, 40), train(2))
  timeline.block(span(50, 60), train(3))
  timeline.block(span(25, 70), :outage)
  expect timeline.release(at(70)) == [gap(10, 25, train(1), :outage)]
}

test "a train that passes within one tick still splits a gap" {
  var timeline = Timeline(at(0))
  timeline.block(span(10, 10), train(1))
  timeline.block(span(20, 20), train(2))
  expect timeline.release(at(20))
    == [gap(0, 10, :start_of_record, train(1)), gap(10, 20, train(1), train(2))]
}

test "in a tie, the first to close a gap is named, and the last to open one" {
  var timeline = Timeline(at(0))
  timeline.block(span(10, 20), train(1))
  timeline.block(span(10, 20), train(2))
  timeline.block(span(30, 30), train(3))
  expect timeline.release(at(30))
    == [gap(0, 10, :start_of_record, train(1)), gap(20, 30, train(2), train(3))]
}

// Compares an untidy feed with the same one in order, which needs no `max_delay`.

import random { Rng }
import ./railway { Call, Faults, Railway }
import ./replays { replay }

fn with_max_delay(world: Railway, ticks: Int) -> Railway {
  var twin = copy world
  twin.setup.limits.max_delay = ticks * 1s
  twin
}

fn tick_of(call: Call) -> Int {
  :push(tick, _) = call else panic("it's an accepted message")
  tick
}

// Holds each message up by at most this many ticks.
fn shuffled(messages: [Call], ticks: Int, edit rng: Rng) -> List<Call> {
  arrivals = messages.map(call => (tick_of(call) + rng.below(ticks + 1), rng.below(1000), call))
  arrivals.sorted_by(it => (it.0, it.1)).map(it => it.2)
}

// Sends some messages again, each at any later point where it's still within this many ticks.
fn with_repeats(messages: [Call], ticks: Int, edit rng: Rng) -> List<Call> {
  var calls = List<Call>(), latest = 0
  for i, message in messages {
    calls.push(message)
    latest = max(latest, tick_of(message))
    earlier = messages[i - rng.below(min(i + 1, 3 * ticks + 3))]
    if tick_of(earlier) >= latest - ticks { calls.push(earlier) }
  }

  calls
}

test "disorder within max_delay and repeats give the reports of the tidy feed" (seed: u64) {
  var tidy = Railway.run(seed, Faults { loss_percent: each(0, 15) }), rng = random.new(seed)
  max_delay = each(0, 1, 20)
  messages = shuffled(tidy.calls.filter(call => call is :push(_, _)), max_delay, edit rng)
  var untidy = with_max_delay(tidy, max_delay)
  untidy.calls =
    with_repeats(messages, max_delay, edit rng).flat_map(message => [message, :collect])
  tidy.calls = messages.sorted_by(tick_of)
  expected = replay(tidy, 1)
  for collect_every in [1, 7, 1_000_000] { expect replay(untidy, collect_every) == expected }
}

test "a refusal or an interruption costs the same with max_delay as without it" (seed: u64) {
  var patient = Railway.run(seed, Faults {
    loss_percent: 15,
    refusal_percent: 20,
    longest_delay: 12,
    max_delay: 3,
  })

  // Those that came late but were accepted are left out.
  var latest = 0
  patient.calls.retain(call => {
    :push(tick, _) = call else return true
    latest = max(latest, tick)
    tick == latest
  })

  patient.calls.retain(call => call != :collect)
  expect replay(patient, 1) == replay(with_max_delay(patient, 0), 1)
}

// A message that's refused for another reason already does no more harm than an outage.
test "a time over a day ahead costs what any refused message does, wherever it comes" (seed: u64) {
  var garbled = Railway.run(seed, Faults { loss_percent: 15, max_delay: each(0, 3) })
  var rng = random.new(seed), unknown = copy garbled
  spread = each(1, 1_000_000_000)
  for position in reverse 0..garbled.calls.size {
    :push(tick, event) = garbled.calls[position] else continue
    if rng.below(50) > 0 or event.label() is not none { continue }
    ahead = tick + 24 * 60 * 60 + 1 + rng.below(spread)
    garbled.calls.insert(position + 1, :refused(ahead, event))
    unknown.calls.insert(position + 1, :refused(ahead, :vacant("?")))
  }

  expect replay(garbled, 1) == replay(unknown, 1)
}

// Compares the two windows event for event. The eager one solves a symbol at a time, as parity
// comes.
import codec
import random

import ../tests/links { Roughness, rough_link, steady_pace }
import ../tests/plain { Settings }
import ./sender { Sender }

fn describe(event: Event) -> Text {
  match event {
    :intact(sequence, payload) => "intact {sequence} {codec.hex(payload)}"
    :repaired(sequence, payload) => "repaired {sequence} {codec.hex(payload)}"
    :missing(gap) => "missing {gap.count} from {gap.first}"
  }
}

fn random_stream(edit rng: random.Rng, code: Code, count: Int) -> List<List<u8>> {
  var sender = Sender.new(code, 1)
  packets = List.filled_by(count, _ => copy sender.send(rng.bytes(rng.below(code.max_payload + 1))))
  packets + sender.finish()
}

// The numbers of the packets that arrive, in order. The windows could differ in the order of their
// repairs, so there's less loss with a longer delay, to leave plenty that can be repaired. Whatever
// the delay, an outage or a late packet may outlast the 128 numbers that a History remembers.
fn random_arrivals(edit rng: random.Rng, code: Code, count: Size) -> List<Int> {
  settings = Settings { burst: code.burst, delay: code.delay, max_payload: code.max_payload }
  loss = 2.0 * rng.float() / F64(code.delay + 2)
  disorder = if rng.chance(0.5) { 0.2 * rng.float() } else { 0.0 }
  roughness = Roughness { loss, outages: 0.03, disorder, longest: 200 }
  rough_link(edit rng, settings, steady_pace(count), roughness).join([])
}

fn expect_same_events(edit rng: random.Rng, code: Code) {
  packets = random_stream(edit rng, code, rng.below(400))
  var lazy = Receiver.new(code, 1), eager = Receiver.new(code, 1)
  eager.window = :eager(EagerWindow.new(code))
  expect lazy.window is :lazy(_)
  for n in random_arrivals(edit rng, code, packets.size) {
    var events = List<Text>(), expected = List<Text>()
    lazy.receive(packets[n], event => events.push(describe(event)))
    eager.receive(packets[n], event => expected.push(describe(event)))
    if rng.chance(0.02) {
      now = n + rng.below(code.delay + 5)
      lazy.expire(now, event => events.push(describe(event)))
      eager.expire(now, event => expected.push(describe(event)))
    }

    expect events == expected and lazy.is_done() == eager.is_done()
  }
}

test "the lazy window gives the eager one's events, in the same order" (seed: u32) {
  set_time_limit(120s)
  var rng = random.new(seed)
  for longest in [8, 24, solver.max_delay] {
    delay = 1 + rng.below(longest)
    expect_same_events(edit rng, Code.new(1 + rng.below(delay), delay, rng.below(2 * longest)))
  }
}

test "the windows agree on the load's codes, and on those that fill a word" (seed: u32) {
  set_time_limit(120s)
  var rng = random.new(seed)
  settings = [
    (8, 21, 16),
    (4, 12, 48),
    (20, 50, 64),
    (1, 63, 58),
    (39, 63, 58),
    (62, 63, 58),
    (63, 63, 58),
    (63, 63, 0),
  ]
  (burst, delay, max_payload) = settings[rng.below(settings.size)]
  expect_same_events(edit rng, Code.new(burst, delay, max_payload))
}

test "the windows agree on payloads that are too long for the quick paths" (seed: u32) {
  set_time_limit(120s)
  var rng = random.new(seed)
  for (longest, largest) in [(8, 500), (solver.max_delay, 500), (solver.max_delay, 4000)] {
    delay = 1 + rng.below(longest)
    expect_same_events(edit rng, Code.new(1 + rng.below(delay), delay, 72 + rng.below(largest)))
  }
}

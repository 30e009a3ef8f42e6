// Compares the receiver with an ideal one, on links that are worse than the code promises to
// survive.
import packetrepair { Event }
import random

import ./plain { Ideal, Outcome, Settings }
import ./streams { Link }

type Step = arrive(Int) | arrive_damaged(Int) | timer(Int)

fn record(event: Event, payloads: [List<u8>], edit outcomes: List<(Int, Outcome)>) {
  match event {
    :intact(sequence, payload) | :repaired(sequence, payload) => {
      expect payload == payloads[sequence]
      outcomes.push((sequence, if event is :intact(_, _) { :intact } else { :repaired }))
    }
    :missing(gap) => {
      expect gap.count > 0
      for i in 0..gap.count { outcomes.push((gap.first + i, :missing)) }
    }
  }
}

// Each step has to cause just the events and counts that it would in the ideal receiver.
fn expect_ideal(take link: Link, settings: Settings, steps: [Step]) {
  var ideal = Ideal.new(settings, link.payloads.size)
  for step in steps {
    var outcomes = List<(Int, Outcome)>()
    expected: List<(Int, Outcome)> = match step {
      :arrive(n) => {
        link.receiver.receive(link.packets[n], event => record(event, link.payloads, edit outcomes))
        ideal.receive(n)
      }
      :arrive_damaged(n) => {
        var damaged = copy link.packets[n]
        damaged[n % damaged.size] ^= 0x10
        expect link.receiver.receive(damaged, _ => panic("no event is due")) fails :unrecognized
        []
      }
      :timer(now) => {
        link.receiver.expire(now, event => record(event, link.payloads, edit outcomes))
        ideal.expire(now)
      }
    }

    expect outcomes.sorted_by(outcome => outcome.0) == expected.sorted_by(outcome => outcome.0)
    expect link.receiver.too_old == ideal.too_old
    expect (link.receiver.highest_sequence() else -1) == ideal.highest
  }
}

test "every pattern of loss in a short stream ends as well as it could" {
  set_time_limit(120s)
  (burst, delay) = each((1, 1), (1, 3), (2, 3), (3, 3), (2, 5), (3, 5))
  settings = Settings { burst, delay, max_payload: 2 * delay - min(2 * delay, 5) }
  payload_count = 11 - settings.span()
  packet_count = payload_count + settings.closing_count()
  for lost in 0..1 << packet_count {
    link = Link.new(settings, payload_count)
    var steps = List<Step>()
    for n in 0..packet_count {
      if (lost >> n) & 1 == 0 { steps.push(:arrive(n)) }
    }

    expect_ideal(link, settings, steps)
  }
}

// Some links lose little and some lose most, and some have outages longer than the receiver's
// window.
fn random_steps(edit rng: random.Rng, settings: Settings, packet_count: Int) -> List<Step> {
  loss = 0.3 * rng.float()
  disorder = if rng.chance(0.5) { 0.3 * rng.float() } else { 0.0 }
  var timed = List<(Int, Step)>(), n = 0
  while n < packet_count {
    if rng.chance(loss) {
      longest = if rng.chance(0.05) { 5 * settings.delay } else { settings.burst + 1 }
      n += 1 + rng.below(longest)
      continue
    }

    for _ in 0..(if rng.chance(0.05) { 2 } else { 1 }) {
      longest = if rng.chance(0.2) { 5 * settings.delay } else { settings.delay }
      lateness = if rng.chance(disorder) { rng.below(longest + 2) } else { 0 }
      timed.push((n + lateness, if rng.chance(0.03) { :arrive_damaged(n) } else { :arrive(n) }))
    }

    if rng.chance(0.05) { timed.push((n, :timer(n + rng.below(settings.delay + 2)))) }
    n += 1
  }

  timed.sorted_by(item => item.0).map(item => item.1)
}

test "loss, disorder, duplicates, damage and timers end as well as they could" (seed: u32) {
  set_time_limit(120s)
  var rng = random.new(seed)
  for _ in 0..10 {
    delay = 1 + rng.below(16)
    settings = Settings { burst: 1 + rng.below(delay), delay, max_payload: rng.below(40) }
    link = Link.new(settings, rng.below(120))
    steps = random_steps(edit rng, settings, link.packets.size)
    expect_ideal(link, settings, steps)
  }
}

test "so do they with delays on either side of 64, where the decoder changes" (seed: u32) {
  set_time_limit(120s)
  var rng = random.new(seed)
  settings = Settings {
    burst: 1 + rng.below(12),
    delay: 62 + rng.below(4),
    max_payload: rng.below(12),
  }

  link = Link.new(settings, rng.below(160))
  steps = random_steps(edit rng, settings, link.packets.size)
  expect_ideal(link, settings, steps)
}

// These reach the largest short packets, the slots that aren't rounded to a power of two, and the
// runs that are too long to be cut into pieces.
const payload_limits = [80, 300, 1500, 9000]

test "so do they with long payloads, for either decoder" (seed: u32) {
  set_time_limit(120s)
  var rng = random.new(seed)
  for delay in [1 + rng.below(20), 21 + rng.below(43), 64 + rng.below(20)] {
    limit = payload_limits[rng.below(payload_limits.size)]
    max_payload = limit - rng.below(limit / 2)
    settings = Settings { burst: 1 + rng.below(min(delay, 24)), delay, max_payload }
    link = Link.new(settings, rng.below(3 * delay))
    steps = random_steps(edit rng, settings, link.packets.size)
    expect_ideal(link, settings, steps)
  }
}

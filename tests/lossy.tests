// Compares the receiver with an ideal one, on links that are worse than the code promises to
// survive.
import packetrepair { Event }
import random

import ./links { Roughness, rough_link, steady_pace }
import ./plain { Ideal, Outcome, Settings }
import ./streams { Link }

type Step = arrive(Int) | arrive_damaged(Int) | timer(Int)

fn record(event: Event, payloads: [List<u8>], edit outcomes: List<(Int, Outcome)>) {
  match event {
    :intact(sequence, payload) | :repaired(sequence, payload) => {
      expect payload == payloads[sequence]
      outcomes.push((sequence, if event is :intact(_, _) { :intact } else { :repaired }))
    }
    :missing(gap) => {
      expect gap.count > 0
      for i in 0..gap.count { outcomes.push((gap.first + i, :missing)) }
    }
  }
}

// Each step has to cause just the events and counts that it would in the ideal receiver. Returns
// how many payloads were repaired.
fn expect_ideal(take link: Link, settings: Settings, steps: [Step]) -> ignorable Int {
  var ideal = Ideal.new(settings, link.payloads.size), repairs = 0
  for step in steps {
    var outcomes = List<(Int, Outcome)>()
    expected: List<(Int, Outcome)> = match step {
      :arrive(n) => {
        link.receiver.receive(link.packets[n], event => record(event, link.payloads, edit outcomes))
        ideal.receive(n)
      }
      :arrive_damaged(n) => {
        var damaged = copy link.packets[n]
        damaged[n % damaged.size] ^= 0x10
        expect link.receiver.receive(damaged, _ => panic("no event is due")) fails :unrecognized
        []
      }
      :timer(now) => {
        link.receiver.expire(now, event => record(event, link.payloads, edit outcomes))
        ideal.expire(now)
      }
    }

    expect outcomes.sorted_by(outcome => outcome.0) == expected.sorted_by(outcome => outcome.0)
    expect link.receiver.too_old == ideal.too_old
    expect (link.receiver.highest_sequence() else -1) == ideal.highest
    repairs += outcomes.count(outcome => outcome.1 is :repaired)
  }

  repairs
}

test "every pattern of loss in a short stream ends as well as it could" {
  set_time_limit(120s)
  (burst, delay) = each((1, 1), (1, 3), (2, 3), (3, 3), (2, 5), (3, 5))
  settings = Settings { burst, delay, max_payload: 2 * delay - min(2 * delay, 5) }
  payload_count = 11 - settings.clean_gap()
  packet_count = payload_count + settings.closing_count()
  for lost in 0..1 << packet_count {
    link = Link.new(settings, payload_count)
    var steps = List<Step>()
    for n in 0..packet_count {
      if (lost >> n) & 1 == 0 { steps.push(:arrive(n)) }
    }

    expect_ideal(link, settings, steps)
  }
}

// Some links lose little and some lose most, and some have outages longer than the receiver's
// window. A few packets are damaged, and a timer sometimes runs ahead.
fn random_steps(edit rng: random.Rng, settings: Settings, packet_count: Size) -> List<Step> {
  loss = 0.3 * rng.float()
  disorder = if rng.chance(0.5) { 0.3 * rng.float() } else { 0.0 }
  roughness = Roughness { loss, outages: 0.05, disorder, longest: 5 * settings.delay }
  arrivals = rough_link(edit rng, settings, steady_pace(packet_count), roughness)
  var steps = List<Step>()
  for now, arrived in arrivals {
    for n in arrived {
      steps.push(if rng.chance(0.03) { :arrive_damaged(n) } else { :arrive(n) })
    }

    if rng.chance(0.05) { steps.push(:timer(now + rng.below(settings.delay + 2))) }
  }

  steps
}

test "loss, disorder, duplicates, damage and timers end as well as they could" (seed: u32) {
  set_time_limit(120s)
  var rng = random.new(seed)
  for _ in 0..10 {
    delay = 1 + rng.below(16)
    settings = Settings { burst: 1 + rng.below(delay), delay, max_payload: rng.below(40) }
    link = Link.new(settings, rng.below(120))
    steps = random_steps(edit rng, settings, link.packets.size)
    expect_ideal(link, settings, steps)
  }
}

test "so do they with delays on either side of 64, where the decoder changes" (seed: u32) {
  set_time_limit(120s)
  var rng = random.new(seed)
  settings = Settings {
    burst: 1 + rng.below(12),
    delay: 62 + rng.below(4),
    max_payload: rng.below(12),
  }

  link = Link.new(settings, rng.below(160))
  steps = random_steps(edit rng, settings, link.packets.size)
  expect_ideal(link, settings, steps)
}

// These reach the largest short packets, the slots that aren't rounded to a power of two, and the
// runs that are too long to be cut into pieces.
const payload_limits = [80, 300, 1500, 9000]

test "so do they with long payloads, for either decoder" (seed: u32) {
  set_time_limit(120s)
  var rng = random.new(seed)
  for delay in [1 + rng.below(20), 21 + rng.below(43), 64 + rng.below(20)] {
    limit = payload_limits[rng.below(payload_limits.size)]
    max_payload = limit - rng.below(limit / 2)
    settings = Settings { burst: 1 + rng.below(min(delay, 24)), delay, max_payload }
    link = Link.new(settings, rng.below(3 * delay))
    steps = random_steps(edit rng, settings, link.packets.size)
    expect_ideal(link, settings, steps)
  }
}

// A number from 1 to `most`. Half are drawn evenly, and the rest are as likely to have few bits as
// many.
fn any_size(edit rng: random.Rng, most: Int) -> Int {
  dropped_bits = if rng.chance(0.5) { 0 } else { rng.below(u64(most).bit_width()) }
  1 + rng.below(most >> dropped_bits)
}

// With a long delay, `random_steps` would leave nothing that could be rebuilt. These links are
// clean apart from some runs of packets, which may be of any length and come any amount late.
fn patchy_steps(edit rng: random.Rng, settings: Settings, packet_count: Int) -> List<Step> {
  var is_lost = List.filled(packet_count, false), lateness = List.filled(packet_count, 0)
  for _ in 0..1 + rng.below(6) {
    first = rng.below(packet_count)
    longest = if rng.chance(0.1) { 5 * settings.delay } else { 2 * settings.burst }
    is_lost[first..min(first + any_size(edit rng, longest), packet_count)].fill(true)
  }

  for _ in 0..rng.below(12) {
    first = rng.below(packet_count)
    end = min(first + any_size(edit rng, 2 * settings.clean_gap()), packet_count)
    longest = if rng.chance(0.2) { 5 * settings.delay } else { settings.delay }
    late = any_size(edit rng, longest)
    is_shuffled = rng.chance(0.5)
    for n in first..end {
      lateness[n] = if is_shuffled { rng.below(late + 1) } else { late }
    }
  }

  var timed = List<(Int, Step)>()
  for n in 0..packet_count {
    if not is_lost[n] { timed.push((n + lateness[n], :arrive(n))) }
  }

  for _ in 0..rng.below(12) {
    n = rng.below(packet_count)
    time = n + any_size(edit rng, 5 * settings.delay)
    timed.push(match rng.below(4) {
      0 => (n, :timer(n + any_size(edit rng, settings.delay + 2)))
      1 => (time, :arrive_damaged(n))
      else => (time, :arrive(n))
    })
  }

  timed.sorted_by(item => item.0).map(item => item.1)
}

test "so do they with delays in the hundreds, where a row's number outgrows a byte" (seed: u32) {
  set_time_limit(120s)
  var rng = random.new(seed)
  delay = 84 + rng.below(500)

  // A short burst puts many rows in each column, and a long one makes many columns.
  for burst in [any_size(edit rng, 4), 1 + delay - any_size(edit rng, delay)] {
    // Half of the frames have about as many rows as the delay allows.
    max_payload = if rng.chance(0.5) { delay - 5 - rng.below(20) } else { rng.below(3 * delay) }
    settings = Settings { burst, delay, max_payload }
    link = Link.new(settings, delay + rng.below(2 * delay))
    steps = patchy_steps(edit rng, settings, link.packets.size)
    expect_ideal(link, settings, steps)
  }
}

// A short burst is lost at each of `starts`, and 100 packets after it straggle in. Those are all in
// time for the burst's repair, except that after the last burst some are too late.
fn straggling_steps(
  edit rng: random.Rng,
  settings: Settings,
  count: Int,
  starts: [Int],
) -> List<Step> {
  var times = List<Int?>.filled_by(count, n => n)
  length = min(settings.burst, 20)
  for first in starts {
    last_time = first + (if first == starts.last() { 2 * settings.delay } else { settings.delay })
    for _ in 0..100 {
      n = first + rng.below(settings.clean_gap())
      times[n] = n + rng.below(last_time - n)
    }

    times[first..first + length].fill(none)
  }

  var timed = List<(Int, Step)>()
  for n, time in times {
    if time is some(at) { timed.push((at, :arrive(n))) }
  }

  timed.sorted_by(item => item.0).map(item => item.1)
}

test "so do they with the most rows, columns and delay that a code can have" {
  set_time_limit(300s)

  // The limit on memory allows a frame 4,096 rows at most, and 256 with the longest delay.
  (burst, delay, max_payload) = each(
    (3, 4096, 4091),
    (2531, 4096, 4091),
    (4095, 4096, 4091),
    (1, 65_535, 251),
    (157, 65_535, 251),
    (40_000, 65_535, 3),
    (65_535, 65_535, 0),
  )
  var rng = random.new(1)
  settings = Settings { burst, delay, max_payload }
  starts = [50, delay + 100, 2 * delay + 150]
  link = Link.new(settings, 2 * delay + 200)
  steps = straggling_steps(edit rng, settings, link.packets.size, starts)
  expect expect_ideal(link, settings, steps) >= 2 * min(burst, 20)
}

test "so do they with the longest delays, when tens of thousands are lost or late together" {
  set_time_limit(120s)
  seed = each(0..12)
  var rng = random.new(seed)
  delay = 65_536 - any_size(edit rng, 40_000)
  settings = Settings { burst: 1 + rng.below(delay), delay, max_payload: rng.below(4) }
  link = Link.new(settings, delay + rng.below(2 * delay))
  steps = patchy_steps(edit rng, settings, link.packets.size)
  expect_ideal(link, settings, steps)
}

// Packets that no honest sender would make, but whose checksums are right.
import packetrepair { Event, Player, Receiver, Refusal, Tick }
import random

import ./plain { Settings, checksum, encode }
import ./streams { code_for }

const last_sequence = (1 << 62) - 1

fn forge(settings: Settings, header: u64, body: [u8], parity: [u8]) -> List<u8> {
  bytes = concat([header.be_bytes(), body, parity])
  concat([bytes, checksum(settings, bytes)])
}

// It has random parity, and may be a byte too long. `closing` is the chance that it closes the
// stream.
fn any_packet(edit rng: random.Rng, settings: Settings, sequence: Int, closing: F64) -> List<u8> {
  parity = rng.bytes(code_for(settings).parity_size())
  if rng.chance(closing) {
    position = u16(rng.below(settings.delay + 1))
    forge(settings, u64(sequence) | (u64(1) << 63), position.be_bytes(), parity)
  } else {
    forge(settings, u64(sequence), rng.bytes(rng.below(settings.max_payload + 2)), parity)
  }
}

// Keeps the first and last number of each event.
fn record(event: Event, edit ranges: List<(Int, Int)>) {
  expect event is not :repaired(_, _)  // Random parity mustn't pass for a payload.
  ranges.push(match event {
    :intact(n, _) | :repaired(n, _) => (n, n)
    :missing(gap) => (gap.first, gap.first + gap.count - 1)
  })
}

test "forged packets cause no panic, and each number still has one event" (seed: u32) {
  var rng = random.new(seed)

  // The receiver decodes in another way from a delay of 64 on.
  for delay in [1 + rng.below(9), 58 + rng.below(12), 64 + rng.below(200)] {
    max_payload = rng.below([20, 80, 400][rng.below(3)])
    settings = Settings { burst: 1 + rng.below(delay), delay, max_payload }
    expect_survives_forgeries(edit rng, settings, 120)
  }
}

test "nor do enough of them to fill a long delay, with a frame of many rows" (seed: u32) {
  set_time_limit(120s)
  var rng = random.new(seed)
  delay = 300 + rng.below(300)
  burst = 1 + rng.below(if rng.chance(0.5) { 8 } else { delay })
  settings = Settings { burst, delay, max_payload: delay - 5 - rng.below(20) }
  expect_survives_forgeries(edit rng, settings, 5 * delay)
}

fn expect_survives_forgeries(edit rng: random.Rng, settings: Settings, count: Int) {
  (code, delay) = (code_for(settings), settings.delay)
  var receiver = Receiver.new(code, settings.stream_id), ranges = List<(Int, Int)>()

  // From here, the last 20 steps would run out of numbers.
  latest_start = last_sequence - count + 20
  var start = if rng.chance(0.5) { 0 } else { latest_start }
  rarely = 2.4 / F64(count)
  for step in 0..count {
    // Now and then the numbers jump past the whole window, or a timer runs ahead of them.
    if rng.chance(rarely) { start = min(start + rng.below(5 * delay), latest_start) }
    if rng.chance(rarely) {
      now = min(start + step + rng.below(2 * delay), last_sequence)
      receiver.expire(now, event => record(event, edit ranges))
    }

    sequence = start + max(step - rng.below(3 * delay), 0)
    packet = any_packet(edit rng, settings, sequence, closing: rarely / 2.0)
    receiver.receive(packet, event => record(event, edit ranges)) catch _ {}
  }

  receiver.finish(event => record(event, edit ranges))
  var next = 0
  for (first, last) in ranges.sorted() {
    expect first == next and last >= first
    next = last + 1
  }
}

test "the last sequence number works, and the next is refused" {
  settings = Settings { burst: 1, delay: 2, max_payload: 1 }
  var receiver = Receiver.new(code_for(settings), settings.stream_id), ranges = List<(Int, Int)>()
  beyond = forge(settings, last_sequence + 1, [], [0, 0, 0])
  expect receiver.receive(beyond, event => record(event, edit ranges)) fails :unrecognized

  last = forge(settings, last_sequence, [], [0, 0, 0])
  receiver.receive(last, event => record(event, edit ranges))
  receiver.finish(event => record(event, edit ranges))
  expect ranges.size == 4 and ranges.has((last_sequence, last_sequence))
}

test "a payload that's over the limit isn't handed over by way of a repair" {
  // The frame is rounded up to whole symbols, so it has room for one byte more than is allowed.
  (delay, max_payload) = each((2, 0), (64, 60))
  settings = Settings { burst: 1, delay, max_payload }
  packets = encode(settings, [List.filled(max_payload + 1, u8(1)), [], [], []])
  var receiver = Receiver.new(code_for(settings), settings.stream_id), ranges = List<(Int, Int)>()
  expect receiver.receive(packets[0], event => record(event, edit ranges)) fails :unrecognized
  for packet in packets[1..] {
    receiver.receive(packet, event => record(event, edit ranges))
  }

  receiver.finish(event => record(event, edit ranges))
  expect ranges.sorted() == [(0, 0), (1, 1), (2, 2), (3, 3)]
}

// Expects a tick's numbers to start at `next`, and moves that past them.
fn follow(tick: Tick, edit next: Int, oldest: Int, accepted: Map<Int, List<u8>>) {
  if tick.skipped is some(gap) {
    expect gap.first == next and gap.count > 0
    next += gap.count
  }

  match tick.answer {
    :played(played) => {
      expect played.sequence == next >= oldest and accepted.get(next) == played.payload
      next += 1
    }
    :missing(sequence) => {
      expect sequence == next and not accepted.has(next)
      next += 1
    }
    :waiting | :ended => {}
  }
}

test "a player takes forged packets as a receiver does, and leaves out no number" (seed: u32) {
  var rng = random.new(seed)
  for delay in [1 + rng.below(9), 58 + rng.below(12), 64 + rng.below(200)] {
    settings = Settings { burst: 1 + rng.below(delay), delay, max_payload: rng.below(80) }
    (code, count) = (code_for(settings), 200)
    least = code.clean_gap() + rng.below(3)
    var most = least + rng.below(2 * delay)
    var player = Player.new(code, settings.stream_id, least, most), next = 0
    var receiver = Receiver.new(code, settings.stream_id), accepted = Map<Int, List<u8>>()
    var start = 0
    changes_lags = rng.chance(0.5)
    for step in 0..count {
      // The numbers jump a little, and may then jump to the last that there are.
      if rng.chance(0.02) { start += rng.below(5 * delay) }
      if rng.chance(0.005) { start = last_sequence - step - rng.below(40) }
      sequence = min(start + max(step - rng.below(4), 0), last_sequence)
      packet = any_packet(edit rng, settings, sequence, closing: 0.005)
      var expected: Refusal? = none, found: Refusal? = none
      receiver.receive(packet, _ => {}) catch refusal { expected = refusal }
      player.receive(packet) catch refusal { found = refusal }
      expect found == expected

      // The first payload to be accepted under a number is the one to play.
      if found is none and packet.load_be64(0) == u64(sequence) and not accepted.has(sequence) {
        accepted[sequence] = copy packet[8..packet.size - 4 - code.parity_size()]
      }

      for _ in 0..rng.below(4) {
        if changes_lags and rng.chance(0.1) {
          new_least = code.clean_gap() + rng.below(delay)
          most = new_least + rng.below(delay)
          player.set_lags(new_least, most)
        }

        oldest = (receiver.highest_sequence() else 0) - most
        player.tick(tick => follow(tick, edit next, oldest, accepted))
      }

      expect next <= (receiver.length else (1 << 62))
    }
  }
}

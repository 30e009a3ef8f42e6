// A sender that restarts with the same id, so that a repair can mix two senders' frames.
import codec
import crc
import fnv
import packetrepair { Player, Receiver }
import random
import xxh

import ./plain { Settings }
import ./streams { Cab, Link, any_settings, code_for, random_payloads, send_all, text_payloads }

type Checksum =
  | crc32c
  | crc32c_big_endian
  | crc32
  | crc64
  | crc16
  | adler32
  | sum
  | xor
  | inverse
  | fnv
  | xxh64

const ccitt = crc.Crc.of(0x8408)

fn Checksum.of(self, field: [u8]) -> List<u8> {
  match self {
    :crc32c => copy crc.crc32c(0, field).le_bytes()[..]
    :crc32c_big_endian => copy crc.crc32c(0, field).be_bytes()[..]
    :crc32 => copy crc.crc32(0, field).le_bytes()[..]
    :crc64 => copy crc.crc64(0, field).le_bytes()[..]
    :crc16 => copy ccitt.update_raw(0, field).le_bytes()[..2]
    :adler32 => {
      var low = 1, high = 0
      for byte in field {
        (low, high) = ((low + byte) % 65_521, (high + low + byte) % 65_521)
      }

      copy u32(high * 65_536 + low).be_bytes()[..]
    }
    :sum => [u8.wrap(-field.sum(byte => Int(byte)))]
    :xor => {
      var all = u8(0)
      for byte in field { all ^= byte }
      [all]
    }
    :inverse => field.map(byte => ~byte)
    :fnv => copy fnv.hash_32(field).le_bytes()[..]
    :xxh64 => copy xxh.xxh64(field).le_bytes()[..]
  }
}

// A reading has some zeros, then `copies` of a force and its checksum, and then zeros again.
data Layout { checksum: Checksum, offset: Size = 0, force_size: Size = 4, copies: Size = 1 }

fn Layout.reading(self, force: Int, size: Size) -> List<u8> {
  field = copy u64(force).le_bytes()[..@force_size]
  record = field + @checksum.of(field)
  var bytes = List.filled(@offset, u8(0))
  for _ in 0..@copies { bytes.extend(record) }
  bytes.grow_to(max(size, bytes.size), 0)
  bytes.truncate(size)
  bytes
}

fn Layout.readings(self, settings: Settings, first_force: Int, count: Size) -> List<List<u8>> {
  List.filled_by(count, n => @reading(first_force + n, settings.max_payload))
}

// The old sender stops without closing, and the link loses some of the new one's packets. A payload
// has to be one that was sent under its number, and each number has to be accounted for.
fn expect_only_sent(settings: Settings, before: [List<u8>], after: [List<u8>], lost: [Int]) {
  var packets = copy send_all(settings, before)[..before.size]
  for n, packet in send_all(settings, after) {
    if not lost.has(n) { packets.push(packet) }
  }

  (code, lag) = (code_for(settings), settings.clean_gap())
  var receiver = Receiver.new(code, settings.stream_id), reported = 0
  var player = Player.new(code, settings.stream_id, lag, lag + 2)
  for packet in packets {
    receiver.receive(packet, event => match event {
      :intact(n, payload) | :repaired(n, payload) => {
        expect after[n] == payload or before.get(n) == payload
        reported += 1
      }
      :missing(gap) => reported += gap.count
    })

    player.receive(packet)
    player.tick(tick => {
      if tick.answer is :played(played) {
        n = played.sequence
        expect after[n] == played.payload or before.get(n) == played.payload
      }
    })
  }

  receiver.finish(event => {
    if event is :missing(gap) { reported += gap.count }
  })

  expect reported == after.size
}

test "a frame that's rebuilt from two streams with the same id isn't handed over" {
  settings = Settings { burst: 2, delay: 4, max_payload: 11 }
  var link = Link.new(settings, 12)
  restarted = send_all(settings, random_payloads(settings, 12, seed: 2))
  for n in 0..4 {
    link.receiver.receive(restarted[n], _ => {})
  }

  for n in 5..8 { expect link.deliver(n) == "intact {n}" }
  expect link.deliver(8) == "intact 8, missing 4"
}

test "a reading that holds its own CRC-32C isn't repaired as a mix of two senders'" {
  settings = Settings { burst: 2, delay: 3, max_payload: 16, stream_id: 1 }
  layout = Layout { checksum: :crc32c }
  before = layout.readings(settings, 1000, 100)
  after = layout.readings(settings, 2000, 200)
  expect codec.hex(after[100]) == "3408000047e155350000000000000000"
  expect_only_sent(settings, before, after, lost: [100])
}

test "nor is a burst of them, with that CRC or with zlib's" {
  settings = Settings { burst: 2, delay: 4, max_payload: 27, stream_id: 1 }
  layout = Layout { checksum: each(:crc32c, :crc32) }
  before = layout.readings(settings, 1000, 100)
  after = layout.readings(settings, 2000, 200)
  expect_only_sent(settings, before, after, lost: [100, 101])
}

test "with one sender, such a reading is repaired" {
  settings = Settings { burst: 2, delay: 3, max_payload: 16, stream_id: 1 }
  layout = Layout { checksum: :crc32c }
  payloads = layout.readings(settings, 2000, 200)
  receiver = Receiver.new(code_for(settings), settings.stream_id)
  var link = Link { payloads, packets: send_all(settings, payloads), receiver }
  for n in 0..103 {
    if n != 100 { expect link.deliver(n) == "intact {n}" }
  }

  expect link.deliver(103) == "intact 103, repaired 100"
}

test "a player waits until the new sender's numbers have caught up with the old one's" {
  settings = Settings { burst: 2, delay: 4, max_payload: 11, stream_id: 1 }
  var cab = Cab.of(settings, text_payloads(List.filled_by(100, n => "old {n}")), 5, 7)
  _ = cab.run(0, 100)

  // Packet n now arrives just before tick 100 + n, and the old sender's last are still to be
  // played.
  restarted = text_payloads(List.filled_by(200, n => "new {n}"))
  cab.packets = send_all(settings, restarted)
  expect cab.run(0, 5) == "95, 96, 97, 98, 99"
  for n in 5..105 { expect cab.run(n, n + 1) == "waiting" }
  expect cab.held() == "99, from 100 ticks ago"

  cab.payloads = restarted
  for n in 105..200 { expect cab.run(n, n + 1) == "{n - 5}" }
}

fn any_layout(edit rng: random.Rng, checksum: Checksum) -> Layout {
  Layout {
    checksum,
    offset: if rng.chance(0.5) { 0 } else { rng.below(9) },
    force_size: [2, 4, 4, 8][rng.below(4)],
    copies: if rng.chance(0.7) { 1 } else { 1 + rng.below(12) },
  }
}

// A force holds still, creeps or jumps about.
fn any_forces(edit rng: random.Rng, count: Size) -> List<Int> {
  (first, step) = (rng.below(5000), [1, 2, 1 << 32][rng.below(3)])
  var force = first
  List.filled_by(count, _ => {
    force += rng.below(step)
    force
  })
}

test "whatever checksums the readings hold, a restart brings only bytes that were sent" (
  seed: u32,
) {
  set_time_limit(120s)
  var rng = random.new(seed)
  for checksum in Checksum.all {
    // A reading has room for a force and a CRC-32.
    settings = any_settings(edit rng, least_payload: 8)
    layout = any_layout(edit rng, checksum)
    stop = 1 + rng.below(2 * settings.delay)
    count = stop + 2 * settings.delay
    before = any_forces(edit rng, stop).map(force => layout.reading(force, settings.max_payload))
    after = any_forces(edit rng, count).map(force => layout.reading(force, settings.max_payload))

    // A burst comes soon after the new sender has caught up, and there may be other losses.
    first = stop + (if rng.chance(0.5) { 0 } else { rng.below(settings.clean_gap()) })
    var lost = List.filled_by(1 + rng.below(settings.burst), i => first + i)
    for _ in 0..rng.below(3) { lost.push(rng.below(count)) }
    expect_only_sent(settings, before, after, lost)
  }
}

// A sender that restarts with the same id, so that a repair can mix two senders' frames.
import codec
import crc
import packetrepair { Player, Receiver }

import ./plain { Settings }
import ./streams { Link, code_for, send_all }

// Each is a force and a checksum of it, and then zeros.
fn readings(
  settings: Settings,
  first_force: Int,
  count: Size,
  sum: fn([u8]) -> u32,
) -> List<List<u8>> {
  List.filled_by(count, n => {
    force = u32(first_force + n).le_bytes()
    var bytes = concat([force, sum(force).le_bytes()])
    bytes.grow_to(settings.max_payload, 0)
    bytes
  })
}

// The old sender stops without closing, and the link loses some of the new one's packets. A payload
// has to be one that was sent under its number, and each number has to be accounted for.
fn expect_only_sent(settings: Settings, before: [List<u8>], after: [List<u8>], lost: [Int]) {
  var packets = copy send_all(settings, before)[..before.size]
  for n, packet in send_all(settings, after) {
    if not lost.has(n) { packets.push(packet) }
  }

  (code, lag) = (code_for(settings), settings.span())
  var receiver = Receiver.new(code, settings.stream_id), reported = 0
  var player = Player.new(code, settings.stream_id, lag, lag + 2)
  for packet in packets {
    receiver.receive(packet, event => match event {
      :intact(n, payload) | :repaired(n, payload) => {
        expect after[n] == payload or before.get(n) == payload
        reported += 1
      }
      :missing(gap) => reported += gap.count
    })

    player.receive(packet)
    player.tick(tick => {
      if tick.answer is :played(played) {
        n = played.sequence
        expect after[n] == played.payload or before.get(n) == played.payload
      }
    })
  }

  receiver.finish(event => {
    if event is :missing(gap) { reported += gap.count }
  })

  expect reported == after.size
}

test "a reading that holds its own CRC-32C isn't repaired as a mix of two senders'" {
  settings = Settings { burst: 2, delay: 3, max_payload: 16, stream_id: 1 }
  before = readings(settings, 1000, 100, force => crc.crc32c(0, force))
  after = readings(settings, 2000, 200, force => crc.crc32c(0, force))
  expect codec.hex(after[100]) == "3408000047e155350000000000000000"
  expect_only_sent(settings, before, after, lost: [100])
}

test "nor is a burst of them, with that CRC or with zlib's" {
  settings = Settings { burst: 2, delay: 4, max_payload: 27, stream_id: 1 }
  is_zlib = each(false, true)
  before = readings(settings, 1000, 100, force => crc_of(force, is_zlib))
  after = readings(settings, 2000, 200, force => crc_of(force, is_zlib))
  expect_only_sent(settings, before, after, lost: [100, 101])
}

fn crc_of(bytes: [u8], is_zlib: Bool) -> u32 {
  if is_zlib { crc.crc32(0, bytes) } else { crc.crc32c(0, bytes) }
}

test "with one sender, such a reading is repaired" {
  settings = Settings { burst: 2, delay: 3, max_payload: 16, stream_id: 1 }
  payloads = readings(settings, 2000, 200, force => crc.crc32c(0, force))
  receiver = Receiver.new(code_for(settings), settings.stream_id)
  var link = Link { payloads, packets: send_all(settings, payloads), receiver }
  for n in 0..103 {
    if n != 100 { expect link.deliver(n) == "intact {n}" }
  }

  expect link.deliver(103) == "intact 103, repaired 100"
}

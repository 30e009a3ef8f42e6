// Packets of a stream that has another id or other settings.
import packetrepair { Receiver, Sender }

import ./plain { Settings }
import ./streams { code_for }

fn expect_refused(ours: Settings, theirs: Settings) {
  var receiver = Receiver.new(code_for(ours), ours.stream_id)
  var stranger = Sender.new(code_for(theirs), theirs.stream_id)
  packet = stranger.send([])

  // Its size would suit our stream, so only the checksum can give it away.
  expect 0 <= packet.size - 12 - code_for(ours).parity_size() <= ours.max_payload
  expect receiver.receive(packet, _ => panic("no event is due")) fails :unrecognized
}

test "an id or a delay that differs only in its top byte is another stream's" {
  ours = Settings { burst: 2, delay: 4, max_payload: 11, stream_id: 7 }
  expect_refused(ours, Settings { ..ours, stream_id: 16_777_223 })
  expect_refused(Settings { ..ours, delay: 20 }, Settings { ..ours, delay: 276 })
}

test "every bit of the id matters" (stream_id: u32) {
  theirs = Settings { burst: 2, delay: 4, max_payload: 11, stream_id }
  for bit in 0..32 {
    expect_refused(Settings { ..theirs, stream_id: stream_id ^ (u32(1) << bit) }, theirs)
  }
}

test "so does every bit of each setting" {
  other = 65_535 ^ (1 << each(0..16))
  long = Settings { burst: 65_535, delay: 65_535, max_payload: 0 }
  expect_refused(Settings { ..long, burst: other }, long)

  patient = Settings { ..long, burst: 1 }
  expect_refused(Settings { ..patient, delay: other }, patient)

  wide = Settings { burst: 1, delay: 4, max_payload: 65_535 }
  expect_refused(Settings { ..wide, max_payload: other }, wide)
}

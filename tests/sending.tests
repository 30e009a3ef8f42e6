import codec
import packetrepair { Code, Sender, TooLarge }
import random

import ./plain { Settings }
import ./streams { random_payloads, send_all, text_payloads }

test "a stream's packets have these very bytes" {
  settings = Settings { burst: 2, delay: 4, max_payload: 11, stream_id: 1 }
  packets = send_all(settings, text_payloads(List.filled_by(5, n => "force {10 * n}")))
  expect packets.size == 9
  expect codec.hex(packets[4]) == "0000000000000004666f7263652034308b5f1040e66f7263bd168e79"
  expect codec.hex(packets[6]) == "800000000000000600011f415f32e66f7263bf5cc8b3"
}

test "so does a packet whose parity is all of a long frame" {
  settings = Settings { burst: 1, delay: 1, max_payload: 200, stream_id: 1 }
  packet = send_all(settings, [List.filled_by(200, byte => u8(byte)), []])[1]
  expect packet.size == 217
  expect codec.hex(packet.first_items(16)) == "0000000000000001266d331500010203"
  expect codec.hex(packet.last_items(4)) == "7c99c005"
}

test "the sender agrees with the plain version" {
  delay = each(1..=13)
  for burst in 1..=delay {
    for max_payload in [0, 8, 47, 66, 71, 72, 300] {
      settings = Settings { burst, delay, max_payload }
      payloads = random_payloads(settings, 3 * delay)
      expect send_all(settings, payloads) == plain.encode(settings, payloads)
    }
  }
}

test "it does with long delays and long payloads too" (seed: u32) {
  set_time_limit(120s)
  var rng = random.new(seed)
  delay = 1 + rng.below(70)
  max_payload = rng.below([72, 300, 3000][rng.below(3)])
  settings = Settings { burst: 1 + rng.below(delay), delay, max_payload }
  payloads = random_payloads(settings, 3 * delay, seed)
  expect send_all(settings, payloads) == plain.encode(settings, payloads)
}

test "a payload that's too large is refused, and uses up no number" {
  var sender = Sender.new(Code.new(1, 2, 3), 7)
  expect sender.send("four") fails TooLarge { size: 4, max_payload: 3 }
  expect sender.next_sequence == 0
  expect sender.send("two") succeeds
  expect sender.next_sequence == 1
}

expect "{TooLarge { size: 4, max_payload: 3 }}" == "the payload has 4 bytes, and max_payload is 3"

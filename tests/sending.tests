import packetrepair { Code, Sender, TooLarge }
import random

import ./plain { Settings }
import ./streams { random_payloads, send_all }

test "the sender agrees with the plain version" {
  delay = each(1..=13)
  for burst in 1..=delay {
    for max_payload in [0, 8, 47, 66, 71, 72, 300] {
      settings = Settings { burst, delay, max_payload }
      payloads = random_payloads(settings, 3 * delay)
      expect send_all(settings, payloads) == plain.encode(settings, payloads)
    }
  }
}

test "it does with long delays and long payloads too" (seed: u32) {
  set_time_limit(120s)
  var rng = random.new(seed)
  delay = 1 + rng.below(70)
  max_payload = rng.below([72, 300, 3000][rng.below(3)])
  settings = Settings { burst: 1 + rng.below(delay), delay, max_payload }
  payloads = random_payloads(settings, 3 * delay, seed)
  expect send_all(settings, payloads) == plain.encode(settings, payloads)
}

test "a payload that's too large is refused, and uses up no number" {
  var sender = Sender.new(Code.new(1, 2, 3), 7)
  expect sender.send("four") fails TooLarge { size: 4, max_payload: 3 }
  expect sender.next_sequence == 0
  expect sender.send("two") succeeds
  expect sender.next_sequence == 1
}

expect "{TooLarge { size: 4, max_payload: 3 }}" == "the payload has 4 bytes, and max_payload is 3"

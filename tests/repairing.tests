import packetrepair { Receiver }

import ./links { Bursts }
import ./plain { Settings }
import ./streams { Link, code_for, random_payloads, send_all }

const settings = Settings { burst: 2, delay: 4, max_payload: 11 }

test "a burst is rebuilt as parity arrives" {
  var link = Link.new(settings, 12)
  for n in [0, 1, 2, 5, 6] { expect link.deliver(n) == "intact {n}" }
  expect link.deliver(7) == "intact 7, repaired 3"
  expect link.deliver(8) == "intact 8, repaired 4"
  for n in [3, 4] { expect link.deliver(n) == "" }
}

// Loses `length` packets out of every `length + clean_gap`, and expects each to be handed over in
// time. The gap is the shortest that's promised, and the first burst has nothing before it.
fn expect_bursts_repaired(code_settings: Settings, length: Int, rounds: Int) {
  code = code_for(code_settings)
  bursts = Bursts { length, gap: code.clean_gap() }
  payloads = random_payloads(code_settings, rounds * bursts.round())
  var receiver = Receiver.new(code, code_settings.stream_id), handed_over = Set<Int>()
  for now, packet in send_all(code_settings, payloads) {
    if bursts.loses(now) { continue }
    receiver.receive(packet, event => {
      :intact(sequence, payload) | :repaired(sequence, payload) = event else panic("it's missing")
      expect payload == payloads[sequence] and not handed_over.has(sequence)
      expect now <= sequence + code_settings.delay
      handed_over.add(sequence)
    })
  }

  expect handed_over.size == payloads.size
}

test "every burst within the limit is repaired in time, for every delay up to 20" {
  set_time_limit(120s)
  delay = each(1..=20)
  for burst in 1..=delay {
    // These frames have fewer symbols than the delay, just as many, and symbols of 3 bytes.
    for max_payload in [2, max(delay - 5, 0), 3 * delay + 4] {
      for length in 1..=burst {
        expect_bursts_repaired(Settings { burst, delay, max_payload }, length, 3)
      }
    }
  }
}

test "long bursts are repaired in time" {
  // Neighboring Fibonacci numbers give the matrix the most sizes of square.
  (burst, delay) = each((1, 300), (144, 233), (89, 233), (255, 256), (256, 256), (100, 301))
  expect_bursts_repaired(Settings { burst, delay, max_payload: delay - 5 }, burst, 2)
}

test "a burst that's too long is repaired as far as it can be, and so is the next" {
  var link = Link.new(settings, 20)
  for n in [0, 4] { expect link.deliver(n) == "intact {n}" }

  // Packet 5's parity mixes 1 with 3, but 4 and 6 each give half of 2.
  expect link.deliver(5) == "intact 5, missing 1"
  expect link.deliver(6) == "intact 6, repaired 2"
  expect link.deliver(7) == "intact 7, missing 3"

  for n in [8, 11, 12] { expect link.deliver(n) == "intact {n}" }
  expect link.deliver(13) == "intact 13, repaired 9"
  expect link.deliver(14) == "intact 14, repaired 10"
}

test "the parity of a packet that's overtaken is still put to use" {
  var link = Link.new(Settings { burst: 2, delay: 8, max_payload: 0 }, 12)
  for n in [0, 1, 2, 4, 5, 7, 8] { expect link.deliver(n) == "intact {n}" }
  expect link.deliver(6) == "intact 6, repaired 3"
}

test "a packet that's overtaken frees the parity that it shared with a lost one, far into a frame" {
  var link = Link.new(Settings { burst: 4, delay: 300, max_payload: 295 }, 700)
  for n in 0..=309 {
    if n != 10 and n != 290 { expect link.deliver(n) == "intact {n}" }
  }

  expect link.deliver(290) == "intact 290"
  expect link.deliver(310) == "intact 310, repaired 10"
  for n in 311..700 { expect link.deliver(n) == "intact {n}" }
  for n in 700..link.packets.size { expect link.deliver(n) == "" }
  expect link.receiver.is_done()
}

test "a swap in the clean gap costs a repair if there's no delay to spare" {
  var link = Link.new(settings, 12)
  for n in [0, 1, 2, 5, 6] { expect link.deliver(n) == "intact {n}" }
  expect link.deliver(8) == "missing 3, intact 8, repaired 4"
  expect link.deliver(7) == "intact 7"
}

test "the same swap costs nothing with two packets to spare" {
  roomy = Settings { burst: 2, delay: 6, max_payload: 3 }
  expect code_for(roomy).clean_gap() == 4

  var link = Link.new(roomy, 12)
  for n in [0, 1, 2, 5, 6] { expect link.deliver(n) == "intact {n}" }
  expect link.deliver(8) == "intact 8, repaired 4"
  expect link.deliver(7) == "intact 7, repaired 3"
}

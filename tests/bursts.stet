// Tries the main promise on every burst and delay that the lazy decoder serves, and on the first
// few that the eager one does. That takes millions of packets, so test/bursts.sh builds this.
import packetrepair { Code, Receiver, Sender }

import ../bench/noise { Noise }

const longest_delay = 66

// Every third payload may be shorter. The rest are full, so that every symbol of a frame matters.
fn payload_for(noise: Noise, code: Code, sequence: Int) -> [u8] {
  size = if sequence % 3 == 0 { 7 * sequence % (code.max_payload + 1) } else { code.max_payload }
  noise.payload(sequence)[..size]
}

// Whether each packet is lost. There's a burst of each length, with the least gap that's promised
// after it. The longest opens the stream, and another takes its last payloads.
fn losses_for(code: Code) -> List<Bool> {
  var is_lost = List<Bool>()
  for length in reverse 1..code.burst + 1 {
    is_lost.grow_by(length, true)
    is_lost.grow_by(code.clean_gap(), false)
  }

  is_lost.grow_by(code.burst, true)
  is_lost
}

fn check_bursts(noise: Noise, code: Code) {
  settings = "burst {code.burst}, delay {code.delay}, max_payload {code.max_payload}"
  is_lost = losses_for(code)
  var sender = Sender.new(code, 1), receiver = Receiver.new(code, 1)
  var packets = List.filled_by(is_lost.size, n => copy sender.send(payload_for(noise, code, n)))
  packets.append(sender.finish())

  var events = List.filled(is_lost.size, 0)
  for now, packet in packets {
    if is_lost.get(now) == true { continue }
    receiver.receive(packet, event => {
      :intact(n, payload) | :repaired(n, payload) = event else panic("{settings}: one is missing")
      if payload != payload_for(noise, code, n) { panic("{settings}: packet {n} is wrong") }
      if now > n + (if is_lost[n] { code.delay } else { 0 }) { panic("{settings}: {n} is late") }
      events[n] += 1
    })
  }

  if events.any(count => count != 1) { panic("{settings}: a packet had no event, or several") }
}

fn main() {
  noise = Noise.new(5 * longest_delay)
  for delay in 1..=longest_delay {
    for burst in 1..=delay {
      // The fewest symbols, a symbol of 1 or of 5 bytes for each packet of the delay, and a frame
      // that's about the largest for the short packets' paths.
      for max_payload in [0, max(delay - 5, 0), 5 * delay - 5, 64] {
        check_bursts(noise, Code.new(burst, delay, max_payload))
      }
    }
  }
}

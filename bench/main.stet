// Times both ends on a few million packets, and checks every payload that's handed over.
import packetrepair { Code, Event, Receiver, Sender }

import ./noise { Noise }

// The ends take turns by batches, so that each can be timed without keeping the whole stream.
const batch_size = 1000

data Usage {}

Usage is Shown {
  fn text(self) -> Text { "usage: bench [PACKETS [BURST DELAY PAYLOAD_SIZE]]" }
}

// The link loses `lost` packets, and then keeps `kept`, over and over.
data Pattern { name: Str, lost: Int, kept: Int }

type Tally { intact: Int = 0, repaired: Int = 0, missing: Int = 0 }

fn Tally.add(edit self, event: Event, noise: Noise) {
  if event is :intact(sequence, payload) | :repaired(sequence, payload) {
    if payload != noise.payload(sequence) { panic("wrong data was handed over") }
  }

  match event {
    :intact(_, _) => @intact += 1
    :repaired(_, _) => @repaired += 1
    :missing(gap) => @missing += gap.count
  }
}

fn run(code: Code, count: Int, pattern: Pattern) {
  noise = Noise.new(code.max_payload)
  var sender = Sender.new(code, 1), receiver = Receiver.new(code, 1)
  var batch = List<u8>(), tally = Tally {}, sending = 0s, receiving = 0s
  for first in 0..count by batch_size {
    end = min(first + batch_size, count)
    batch.clear()
    started = Clock.monotonic()
    for n in first..end { batch.extend(sender.send(noise.payload(n))) }

    sent = Clock.monotonic()
    packet_size = batch.size / (end - first)
    for n in first..end {
      if n % (pattern.lost + pattern.kept) < pattern.lost { continue }
      receiver.receive(batch.chunk(n - first, packet_size), event => tally.add(event, noise))
    }

    sending += sent - started
    receiving += Clock.monotonic() - sent
  }

  for packet in sender.finish() { receiver.receive(packet, event => tally.add(event, noise)) }

  receiver.finish(event => tally.add(event, noise))
  if tally.intact + tally.repaired + tally.missing != count { panic("a packet had no event") }

  times = "send {time_each(sending, count)}, receive {time_each(receiving, count)}"
  Console.print("{pattern.name}: {times}, {tally.repaired} repaired, {tally.missing} missing")
}

fn time_each(total: Duration, count: Int) -> Text {
  "{(total.float_seconds() * 1e9 / F64(count)).to_fixed(0)} ns"
}

fn main() {
  var numbers: List<Int> = [5_000_000, 4, 12, 31]
  args = Env.args()
  if args.size is not 0 | 1 | 4 { fail Usage {} }
  for i, arg in args { numbers[i] = arg.to_int() else fail Usage {} }
  count = numbers[0]
  if count < 1 { fail Usage {} }
  code = Code.new(numbers[1], numbers[2], numbers[3])

  Console.print(
    "{count} packets of {code.max_payload} bytes, burst {code.burst}, delay {code.delay}"
  )
  run(code, count, Pattern { name: "no loss", lost: 0, kept: 1 })
  run(code, count, Pattern { name: "worst promised", lost: code.burst, kept: code.clean_gap() })
  run(code, count, Pattern { name: "overloaded", lost: code.burst + 1, kept: code.burst })
}

// Sends three streams of force readings over a lossy link, one packet at a time, as a caller would.
// The report has a digest of every event in order, so two builds can be compared by what they
// print.
import packetrepair { Code, Event, Receiver, Sender }
import random

data Usage {}

Usage is Shown {
  fn text(self) -> Text { "usage: load [PACKETS [BURST DELAY SMALLEST LARGEST]]" }
}

data Stream { burst: Int, delay: Int, smallest: Int, largest: Int }

// Each reading is a piece of a recording, so that making one takes little of the time.
const recording_size = 4096

type Fate = carried | lost | repeated | delayed | damaged

// Loses about 5% of the packets in bursts, and mishandles one in a thousand in some other way.
type Link {
  burst: Int,
  rng: random.Rng,
  burst_start: Int = 0,
  burst_end: Int = 0,
  next_mishap: Int = 0,
}

fn Link.fate(edit self, now: Int) -> Fate {
  if now == @burst_end { @plan_burst() }
  if now >= @burst_start { return :lost }
  if now < @next_mishap { return :carried }
  @next_mishap = now + 1 + @rng.below(2000)
  match @rng.below(3) {
    0 => :repeated
    1 => :delayed
    else => :damaged
  }
}

// One burst in 20 is longer than the code is made for, and one in 20 comes too soon.
fn Link.plan_burst(edit self) {
  mean_gap = 11 * (@burst + 1)
  kind = @rng.below(20)
  gap = if kind == 0 {
    1 + @rng.below(2 * @burst)
  } else {
    mean_gap / 3 + @rng.below(mean_gap * 4 / 3)
  }

  @burst_start = @burst_end + gap
  @burst_end = @burst_start + 1 + @rng.below(@burst) + (if kind == 1 { @burst } else { 0 })
}

type Tally { intact: Int = 0, repaired: Int = 0, missing: Int = 0, digest: u64 = 0 }

fn Tally.add(edit self, event: Event) {
  match event {
    :intact(sequence, payload) => {
      @intact += 1
      @mix(u64(sequence) +% sum_of(payload))
    }
    :repaired(sequence, payload) => {
      @repaired += 1
      @mix(u64(sequence) -% sum_of(payload))
    }
    :missing(gap) => {
      @missing += gap.count
      @mix(u64(gap.first))
    }
  }
}

fn Tally.mix(edit self, word: u64) { @digest = @digest.rotate_left(7) +% word }

// Reads every byte, 8 at a time.
fn sum_of(payload: [u8]) -> u64 {
  if payload.size < 8 { return payload.load_le64_padded() }
  var sum = payload.load_le64(payload.size - 8), at: Size = 0
  while at + 8 < payload.size {
    sum +%= payload.load_le64(at)
    at += 8
  }

  sum
}

fn run(stream: Stream, count: Int) {
  code = Code.new(stream.burst, stream.delay, stream.largest)
  var sender = Sender.new(code, 1), receiver = Receiver.new(code, 1)
  var rng = random.new(1), link = Link { burst: stream.burst, rng: random.new(2) }
  recording = rng.bytes(recording_size + stream.largest)
  size_count = stream.largest - stream.smallest + 1
  var tally = Tally {}, refused = 0, lost = 0, held = List<u8>(), held_until = -1
  started = Clock.monotonic()
  for now in 0..count {
    start = (now * 16) & (recording_size - 1)
    size = stream.smallest + (if size_count > 1 { rng.below(size_count) } else { 0 })
    packet = sender.send(recording[start..start + size])
    fate = link.fate(now)
    if fate is :carried | :repeated {
      receiver.receive(packet, event => tally.add(event)) catch _ { refused += 1 }
    }

    if fate is :lost {
      lost += 1
    } else if fate is not :carried {
      held.clear()
      held.extend(packet)
      held_until = now + (if fate is :delayed { 1 + link.rng.below(4) } else { 0 })
      if fate is :damaged { held[link.rng.below(held.size)] ^= 0x10 }
    }

    if now == held_until {
      receiver.receive(held, event => tally.add(event)) catch _ { refused += 1 }
    }

    receiver.expire(now, event => tally.add(event))
  }

  for packet in sender.finish() { receiver.receive(packet, event => tally.add(event)) }

  receiver.finish(event => tally.add(event))
  elapsed = Clock.monotonic() - started
  if tally.intact + tally.repaired + tally.missing != count { panic("a packet had no event") }

  Console.print(
    "burst {stream.burst}, delay {stream.delay}: {lost} lost, {refused} refused, "
      + "{tally.repaired} repaired, {tally.missing} missing, digest {tally.digest.hex(16)}"
  )
  Log.line("  {(elapsed.float_seconds() * 1e9 / F64(count)).to_fixed(1)} ns a packet")
}

fn main() {
  numbers = Env.args().map(arg => arg.to_int() else fail Usage {})
  if numbers.size is not 0 | 1 | 5 { fail Usage {} }
  count = numbers.first() else 10_000_000
  if count < 1 { fail Usage {} }
  if numbers is [_, burst, delay, smallest, largest] {
    if not (0 <= smallest <= largest) { fail Usage {} }
    run(Stream { burst, delay, smallest, largest }, count)
    return
  }

  run(Stream { burst: 8, delay: 21, smallest: 16, largest: 16 }, count)
  run(Stream { burst: 4, delay: 12, smallest: 48, largest: 48 }, count)
  run(Stream { burst: 20, delay: 50, smallest: 8, largest: 64 }, count)
}

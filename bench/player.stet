// Times a sender and a player together, on the worst link that's promised. It panics unless every
// tick from the least lag on plays the next payload, byte for byte.
import packetrepair { Code, Player, Sender, Tick }

import ./noise { Noise }

data Usage {}

Usage is Shown {
  fn text(self) -> Text {
    "usage: player [PACKETS [BURST DELAY PAYLOAD_SIZE LEAST_LAG MOST_LAG]]"
  }
}

type Cab { noise: Noise, played: Int = 0, repaired: Int = 0 }

fn Cab.check(edit self, tick: Tick, due: Int) {
  if tick.skipped is not none { panic("a payload was skipped") }
  if due < 0 and tick.answer is :waiting { return }
  :played(played) = tick.answer else panic("a tick played nothing")
  if played.sequence != due or played.payload != @noise.payload(due) {
    panic("wrong data was played")
  }

  @played += 1
  if played.was_repaired { @repaired += 1 }
}

fn main() {
  var numbers: List<Int> = [10_000_000, 8, 21, 16, 21, 31]
  args = Env.args()
  if args.size is not 0 | 1 | 6 { fail Usage {} }
  for i, arg in args { numbers[i] = arg.to_int() else fail Usage {} }
  (count, least_lag) = (numbers[0], numbers[4])
  if count < 1 { fail Usage {} }
  code = Code.new(numbers[1], numbers[2], numbers[3])
  round = code.burst + code.clean_gap()

  var sender = Sender.new(code, 1), player = Player.new(code, 1, least_lag, numbers[5])
  var cab = Cab { noise: Noise.new(code.max_payload) }
  started = Clock.monotonic()
  for now in 0..count {
    packet = sender.send(cab.noise.payload(now))
    if now % round >= code.burst { player.receive(packet) }
    player.tick(tick => cab.check(tick, now - least_lag))
  }

  closing = sender.finish()
  for now in count..count + least_lag {
    if now - count < closing.size and now % round >= code.burst {
      player.receive(closing[now - count])
    }

    player.tick(tick => cab.check(tick, now - least_lag))
  }

  elapsed = Clock.monotonic() - started
  Console.print("{cab.played} played, {cab.repaired} repaired")
  Log.line("  {(elapsed.float_seconds() * 1e9 / F64(count)).to_fixed(1)} ns a packet")
}

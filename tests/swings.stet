// Swings a player between the shortest and the longest lags of the largest codes, on the worst link
// that's promised. That takes millions of packets, so test/swings.sh builds this.
import packetrepair { Code, Player, Sender }

import ../bench/noise { Noise }

type Rig { code: Code, sender: Sender, player: Player, noise: Noise, sent: Int = 0 }

fn Rig.new(code: Code, most_lag: Int) -> Rig {
  Rig {
    code,
    sender: Sender.new(code, 1),
    player: Player.new(code, 1, code.clean_gap(), most_lag),
    noise: Noise.new(code.max_payload),
  }
}

fn Rig.send(edit self) {
  packet = @sender.send(@noise.payload(@sent))
  if @sent % (@code.burst + @code.clean_gap()) >= @code.burst { @player.receive(packet) }
  @sent += 1
}

// Sends a packet, and takes a tick that has to wait.
fn Rig.wait(edit self) {
  @send()
  @player.tick(tick => {
    if tick.answer is not :waiting or tick.skipped is not none { panic("a tick didn't wait") }
  })
}

// Sends a packet, and takes a tick that has to play the one that was sent `lag` packets before it.
fn Rig.play(edit self, lag: Int, skipped: Int = 0) {
  due = @sent - lag
  @send()
  @player.tick(tick => {
    if (tick.skipped?.count else 0) != skipped { panic("the wrong count was skipped") }
    :played(played) = tick.answer else panic("a tick played nothing")
    if played.sequence != due or played.payload != @noise.payload(due) {
      panic("wrong data was played")
    }
  })
}

fn swing(code: Code, first_most_lag: Int) {
  (shortest, longest) = (code.clean_gap(), min(65_535, 16_777_216 / (code.max_payload + 5)))
  var rig = Rig.new(code, first_most_lag)
  for _ in 0..shortest { rig.wait() }

  // The lags go all the way up, and are set again on every tick.
  rig.player.set_lags(longest, longest)
  for _ in shortest..longest { rig.wait() }
  for _ in 0..3 * longest {
    rig.player.set_lags(shortest, shortest)
    rig.player.set_lags(longest, longest)
    rig.play(longest)
  }

  rig.player.set_lags(shortest, shortest)
  rig.play(shortest, skipped: longest - shortest)

  // The largest bunch that any lags could play arrives, and only then is the most lag raised. A
  // lost packet wouldn't set the clock, so the bunch ends with one that arrives.
  round = code.burst + shortest
  while (rig.sent + longest - shortest) % round < code.burst { rig.play(shortest) }
  for _ in shortest..longest { rig.send() }
  rig.player.set_lags(shortest, longest)
  for _ in 0..3 * longest { rig.play(longest) }
}

fn main() {
  codes = [(2, 4, 11), (8, 21, 0), (4, 12, 251), (4, 12, 4091), (4, 12, 65_535), (1, 65_535, 251)]
  for (burst, delay, max_payload) in codes {
    code = Code.new(burst, delay, max_payload)
    longest = min(65_535, 16_777_216 / (max_payload + 5))
    for most_lag in [code.clean_gap(), (code.clean_gap() + longest) / 2, longest - 1, longest] {
      swing(code, most_lag)
    }
  }
}

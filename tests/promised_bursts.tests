// A player on a steady link, whose every loss is a burst that the code promises to repair.
import random

import ./links { Bursts, worst_promised }
import ./plain { Settings }
import ./streams { Cab, any_lags, any_settings }

fn expect_steady(settings: Settings, count: Size, least: Int, most: Int, pattern: Bursts) {
  for bursts in pattern.at_each_phase() {
    var cab = Cab.new(settings, count, least, most)
    for now in 0..=least + count {
      if now < cab.packets.size and not bursts.loses(now) { cab.deliver([now]) }
      n = now - least
      expect cab.tick()
        == if n < 0 { "waiting" } else if n == count { "ended" } else { bursts.answer(n) }
    }
  }
}

test "if every loss is a promised burst, every tick plays the next payload" (seed: u32) {
  set_time_limit(120s)
  var rng = random.new(seed)
  for delay in [1 + rng.below(8), 9 + rng.below(55), 64 + rng.below(20)] {
    burst = 1 + rng.below(delay)
    settings = Settings { burst, delay, max_payload: rng.below(2 * delay) }
    (count, gap) = (1 + rng.below(2 * delay), settings.clean_gap())
    expect_steady(settings, count, gap, gap, worst_promised(settings))

    least = gap + rng.below(delay)
    most = least + rng.below(delay)
    milder = Bursts { length: 1 + rng.below(burst), gap: gap + rng.below(3) }
    expect_steady(settings, count, least, most, milder)
  }
}

test "if every loss is a promised burst, a change costs only its waits or one skip" (seed: u32) {
  set_time_limit(120s)
  var rng = random.new(seed)
  for restlessness in [0.02, 0.1, 0.9] {
    settings = any_settings(edit rng)
    (count, worst) = (1 + rng.below(200), worst_promised(settings))
    bursts = Bursts { ..worst, phase: rng.below(worst.round()) }
    (least, most) = any_lags(edit rng, settings)
    var cab = Cab.new(settings, count, least, most)

    // Each payload is played `lag` ticks after it's sent, once `waits` ticks have passed.
    var lag = least, waits = least, next = 0, now = 0
    while next < count {
      if now < cab.packets.size and not bursts.loses(now) { cab.deliver([now]) }
      var expected = ""
      if rng.chance(restlessness) {
        (new_least, new_most) = any_lags(edit rng, settings)
        cab.player.set_lags(new_least, new_most)
        lag -= waits
        waits = max(new_least - lag, 0)
        if lag > new_most {
          skipped = min(lag - new_least, count - next)
          expected = "skipped {skipped} from {next} and "
          next += skipped
        }

        if waits > 0 or lag > new_most { lag = new_least }
      }

      if next == count {
        expected += "ended"
      } else if waits > 0 {
        expected += "waiting"
        waits -= 1
      } else {
        expected += bursts.answer(next)
        next += 1
      }

      expect cab.tick() == expected
      now += 1
    }
  }
}

// Compares a player with an ideal one, on links that are worse than the code promises to survive.
import random

import ./links { arrive_at }
import ./plain { IdealPlayer, Settings }
import ./streams { Cab, any_lags, any_settings }

// For each tick, the packets that arrive before it. The link loses, delays and repeats packets, and
// the sender pauses and hurries.
fn rough_arrivals(edit rng: random.Rng, settings: Settings, count: Int) -> List<List<Int>> {
  (loss, disorder) = (0.2 * rng.float(), 0.3 * rng.float())
  longest = 4 * settings.delay
  var arrivals = List<List<Int>>(), now = rng.below(3), hurried = 0, lost = 0
  for n in 0..count {
    if rng.chance(0.02) { now += rng.below(longest) }
    if rng.chance(0.03) { hurried = rng.below(longest) }
    if hurried > 0 { hurried -= 1 } else { now += 1 }
    if lost == 0 and rng.chance(loss) {
      lost = 1 + rng.below(if rng.chance(0.1) { longest } else { settings.burst })
    }

    if lost > 0 {
      lost -= 1
      continue
    }

    for _ in 0..(if rng.chance(0.05) { 2 } else { 1 }) {
      latest = if rng.chance(0.2) { longest } else { settings.delay + 3 }
      time = now + (if rng.chance(disorder) { rng.below(latest) } else { 0 })
      arrive_at(edit arrivals, time, n)
    }
  }

  arrivals
}

// There may be several changes in a row, and some are refused.
fn change_lags(edit rng: random.Rng, edit cab: Cab, edit ideal: IdealPlayer, settings: Settings) {
  for _ in 0..=rng.below(3) {
    (least, most) = any_lags(edit rng, settings)
    if rng.chance(0.2) {
      expect cab.player.set_lags(least, least - 1) fails :most_lag_out_of_range
    } else {
      cab.player.set_lags(least, most)
      ideal.set_lags(least, most)
    }

    expect cab.held() == ideal.held()
  }
}

// `restlessness` is the chance that the lags change before each packet, and before each tick.
fn expect_ideal(edit rng: random.Rng, restlessness: F64) {
  settings = any_settings(edit rng)
  (least, most) = any_lags(edit rng, settings)
  count = rng.below(150)
  var cab = Cab.new(settings, count, least, most)
  var ideal = IdealPlayer.new(settings, count, least, most)
  arrivals = rough_arrivals(edit rng, settings, cab.packets.size)
  for now in 0..arrivals.size + 5 * settings.delay + 2 {
    for n in arrivals.get(now) else [] {
      if rng.chance(restlessness) { change_lags(edit rng, edit cab, edit ideal, settings) }
      if rng.chance(0.02) {
        var damaged = copy cab.packets[n]
        damaged[rng.below(damaged.size)] ^= 0x10
        expect cab.player.receive(damaged) fails :unrecognized
      } else {
        cab.deliver([n])
        ideal.receive(n)
      }

      expect cab.held() == ideal.held()
    }

    if rng.chance(restlessness) { change_lags(edit rng, edit cab, edit ideal, settings) }
    expect cab.tick() == ideal.tick() and cab.held() == ideal.held()
  }
}

test "on a rough link, each tick's answer is the ideal player's" (seed: u32) {
  set_time_limit(120s)
  var rng = random.new(seed)
  for _ in 0..5 { expect_ideal(edit rng, restlessness: 0.0) }
}

test "however often the lags change, each tick's answer is the ideal player's" (seed: u32) {
  set_time_limit(120s)
  var rng = random.new(seed)
  for restlessness in [0.01, 0.05, 0.2, 0.9] { expect_ideal(edit rng, restlessness) }
}

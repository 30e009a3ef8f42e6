// Compares a player with an ideal one, on links that are worse than the code promises to survive.
import random

import ./links { Arrivals, Roughness, rough_link, uneven_pace }
import ./plain { IdealPlayer, Settings }
import ./streams { Cab, any_lags, any_settings }

// A player's answers depend on when packets come, and not just on their order, so here the sender
// pauses and hurries.
fn rough_arrivals(edit rng: random.Rng, settings: Settings, count: Size) -> Arrivals {
  (loss, disorder) = (0.2 * rng.float(), 0.3 * rng.float())
  roughness = Roughness { loss, outages: 0.1, disorder, longest: 4 * settings.delay }
  sent_at = uneven_pace(edit rng, count, roughness.longest)
  rough_link(edit rng, settings, sent_at, roughness)
}

// There may be several changes in a row, and some are refused.
fn change_lags(edit rng: random.Rng, edit cab: Cab, edit ideal: IdealPlayer, settings: Settings) {
  for _ in 0..=rng.below(3) {
    (least, most) = any_lags(edit rng, settings)
    if rng.chance(0.2) {
      expect cab.player.set_lags(least, least - 1) fails :most_lag_out_of_range
    } else {
      cab.player.set_lags(least, most)
      ideal.set_lags(least, most)
    }

    expect cab.held() == ideal.held()
  }
}

// `restlessness` is the chance that the lags change before each packet, and before each tick.
fn expect_ideal(edit rng: random.Rng, restlessness: F64) {
  settings = any_settings(edit rng)
  (least, most) = any_lags(edit rng, settings)
  count = rng.below(150)
  var cab = Cab.new(settings, count, least, most)
  var ideal = IdealPlayer.new(settings, count, least, most)
  arrivals = rough_arrivals(edit rng, settings, cab.packets.size)
  for now in 0..arrivals.size + 5 * settings.delay + 2 {
    for n in arrivals.get(now) else [] {
      if rng.chance(restlessness) { change_lags(edit rng, edit cab, edit ideal, settings) }
      if rng.chance(0.02) {
        var damaged = copy cab.packets[n]
        damaged[rng.below(damaged.size)] ^= 0x10
        expect cab.player.receive(damaged) fails :unrecognized
      } else {
        cab.deliver([n])
        ideal.receive(n)
      }

      expect cab.held() == ideal.held()
    }

    if rng.chance(restlessness) { change_lags(edit rng, edit cab, edit ideal, settings) }
    expect cab.tick() == ideal.tick() and cab.held() == ideal.held()
  }
}

test "on a rough link, each tick's answer is the ideal player's" (seed: u32) {
  set_time_limit(120s)
  var rng = random.new(seed)
  for _ in 0..5 { expect_ideal(edit rng, restlessness: 0.0) }
}

test "however often the lags change, each tick's answer is the ideal player's" (seed: u32) {
  set_time_limit(120s)
  var rng = random.new(seed)
  for restlessness in [0.01, 0.05, 0.2, 0.9] { expect_ideal(edit rng, restlessness) }
}

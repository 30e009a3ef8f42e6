// README.md's advice on choosing the lags, on links that jitter and in cabs whose clocks drift.
import random

import ./links {
  Arrivals, Bursts, Drift, arrive_at, in_order_link, no_drift, no_loss, worst_promised,
}
import ./plain { Settings }
import ./streams { Cab, any_settings }

// Gives the answers up to the end, apart from waiting.
fn play_out(take cab: Cab, arrivals: Arrivals) -> List<Text> {
  var answers = List<Text>(), now = 0
  while answers.last() != "ended" {
    cab.deliver(arrivals.get(now) else [])
    answer = cab.tick()
    if answer != "waiting" { answers.push(answer) }
    now += 1
    expect now < arrivals.size + 1000
  }

  answers
}

// Plays a stream of `count` payloads, from a link that keeps its packets in order.
fn play_in_order(
  settings: Settings,
  count: Size,
  lags: (Int, Int),
  bursts: Bursts,
  drift: Drift,
  delay_of: fn(Int) -> Int,
) -> List<Text> {
  cab = Cab.new(settings, count, lags.0, lags.1)
  arrivals = in_order_link(cab.packets.size, bursts, drift, delay_of)
  play_out(cab, arrivals)
}

fn all_played(count: Size, bursts: Bursts) -> List<Text> {
  List.filled_by(count, n => bursts.answer(n)) + ["ended"]
}

fn count_missing(answers: [Text]) -> Int { answers.count(answer => answer.contains("missing")) }

// README.md's advice, for a cab that takes up to `extra` more ticks in `jitter + 1` packets.
fn advised_lags(settings: Settings, jitter: Int, extra: Int) -> (Int, Int) {
  least = settings.clean_gap() + jitter + extra
  (least, least + jitter)
}

fn occasional_delay(edit rng: random.Rng, jitter: Int) -> Int {
  if rng.chance(0.1) { rng.below(jitter + 1) } else { 0 }
}

test "if the lags differ by the jitter, nothing is skipped" (seed: u32) {
  var rng = random.new(seed)
  settings = any_settings(edit rng)
  (jitter, least) = (rng.below(30), settings.clean_gap() + rng.below(3))
  answers = play_in_order(settings, 200, (least, least + jitter), no_loss, no_drift, _ => {
    occasional_delay(edit rng, jitter)
  })

  expect answers == all_played(200, no_loss)
}

// The link loses nothing, but delays each packet by up to `jitter` ticks, and so reorders them.
fn expect_all_played(edit rng: random.Rng, settings: Settings, jitter: Int, count: Size) {
  (least, most) = advised_lags(settings, jitter, 0)
  cab = Cab.new(settings, count, least, most)
  var arrivals = Arrivals()
  for n in 0..cab.packets.size { arrive_at(edit arrivals, n + rng.below(jitter + 1), n) }

  // A packet that's overtaken may be rebuilt before it comes.
  answers = play_out(cab, arrivals).map(answer => copy answer.trim_suffix(" repaired"))
  expect answers == all_played(count, no_loss)
}

test "lags of 12 and 20 play all of 10,000 readings that are delayed by up to 8 ticks" {
  var rng = random.new(1)
  expect_all_played(edit rng, Settings { burst: 2, delay: 4, max_payload: 11 }, 8, 10_000)
}

test "the advised lags play every payload of a link that only reorders them" (seed: u32) {
  var rng = random.new(seed)
  settings = any_settings(edit rng)
  jitter = rng.below(4 * settings.delay)
  expect_all_played(edit rng, settings, jitter, 200)
}

test "if the least lag has the jitter to spare too, promised bursts are still repaired" (
  seed: u32,
) {
  var rng = random.new(seed)
  settings = any_settings(edit rng)
  (jitter, bursts) = (rng.below(30), worst_promised(settings))
  lags = advised_lags(settings, jitter, 0)
  answers =
    play_in_order(settings, 200, lags, bursts, no_drift, _ => occasional_delay(edit rng, jitter))
  expect answers == all_played(200, bursts)
}

test "the advised lags lose no repair if the cab has an extra tick for every 50 packets" {
  settings = Settings { burst: 2, delay: 4, max_payload: 11 }
  (least, _) = advised_lags(settings, 0, 1)
  (bursts, drift) = (worst_promised(settings), Drift { extra: 1, period: 50 })
  answers = play_in_order(settings, 1000, (least, least + 2), bursts, drift, _ => 0)
  expect count_missing(answers) == 0 and answers.size == 1001
}

test "the advised lags repair every promised burst, with any drift that they cover" (seed: u32) {
  var rng = random.new(seed)
  settings = any_settings(edit rng)
  (jitter, extra) = (if rng.chance(0.5) { 0 } else { rng.below(12) }, 1 + rng.below(3))
  (lags, bursts) = (advised_lags(settings, jitter, extra), worst_promised(settings))

  // Half of the cabs are as fast as the advice allows.
  period = jitter + 1 + (if rng.chance(0.5) { 0 } else { rng.below(60) })
  drift = Drift { extra, period, phase: rng.below(period) }
  answers = play_in_order(settings, 200, lags, bursts, drift, _ => {
    if rng.chance(0.2) { rng.below(2) * jitter } else { 0 }
  })

  expect answers == all_played(200, bursts)
}

test "a little more drift than they cover can cost a repair" {
  settings = Settings { burst: 4, delay: 4, max_payload: 11 }
  jitter = each(0, 3)
  (lags, bursts) = (advised_lags(settings, jitter, 1), worst_promised(settings))
  drift = Drift { extra: 23, period: 21 * (jitter + 1) }
  answers = play_in_order(settings, 1000, lags, bursts, drift, n => {
    if n % 5 == 0 { jitter } else { 0 }
  })

  expect count_missing(answers) > 0
}

test "a cab that's slow has skips, but nothing missing" (seed: u32) {
  var rng = random.new(seed)
  settings = any_settings(edit rng)
  (jitter, period) = (rng.below(4), 2 + rng.below(10))
  (lags, bursts) = (advised_lags(settings, jitter, 0), worst_promised(settings))
  drift = Drift { extra: -1, period, phase: rng.below(period) }
  answers = play_in_order(settings, 300, lags, bursts, drift, _ => rng.below(jitter + 1))
  expect count_missing(answers) == 0 and answers.any(answer => answer.starts_with("skipped"))
}

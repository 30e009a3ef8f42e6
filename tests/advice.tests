// README.md's advice on choosing the lags, on links that jitter and in cabs whose clocks drift.
import random

import ./links { arrive_at }
import ./plain { Settings }
import ./streams { Cab, any_settings }

// Gives the answers up to the end, apart from waiting.
fn play_out(take cab: Cab, arrivals: [List<Int>]) -> List<Text> {
  var answers = List<Text>(), now = 0
  while answers.last() != "ended" {
    cab.deliver(arrivals.get(now) else [])
    answer = cab.tick()
    if answer != "waiting" { answers.push(answer) }
    now += 1
    expect now < arrivals.size + 1000
  }

  answers
}

// README.md's advice on the lags. The link keeps its packets in order, but delays each by up to
// `jitter` ticks.
test "if the lags differ by the jitter, nothing is skipped" (seed: u32) {
  var rng = random.new(seed)
  settings = any_settings(edit rng)
  (jitter, count, least) = (rng.below(30), 200, settings.span() + rng.below(3))
  cab = Cab.new(settings, count, least, least + jitter)
  var arrivals = List<List<Int>>(), time = 0
  for n in 0..cab.packets.size {
    time = max(time, n + (if rng.chance(0.1) { rng.below(jitter + 1) } else { 0 }))
    arrive_at(edit arrivals, time, n)
  }

  expect play_out(cab, arrivals) == List.filled_by(count, n => "{n}") + ["ended"]
}

// The link loses nothing, but delays each packet by up to `jitter` ticks, and so reorders them.
fn expect_all_played(edit rng: random.Rng, settings: Settings, jitter: Int, count: Size) {
  least = settings.span() + jitter
  cab = Cab.new(settings, count, least, least + jitter)
  var arrivals = List<List<Int>>()
  for n in 0..cab.packets.size { arrive_at(edit arrivals, n + rng.below(jitter + 1), n) }

  // A packet that's overtaken may be rebuilt before it comes.
  answers = play_out(cab, arrivals).map(answer => copy answer.trim_suffix(" repaired"))
  expect answers == List.filled_by(count, n => "{n}") + ["ended"]
}

test "lags of 12 and 20 play all of 10,000 readings that are delayed by up to 8 ticks" {
  var rng = random.new(1)
  expect_all_played(edit rng, Settings { burst: 2, delay: 4, max_payload: 11 }, 8, 10_000)
}

test "the advised lags play every payload of a link that only reorders them" (seed: u32) {
  var rng = random.new(seed)
  settings = any_settings(edit rng)
  jitter = rng.below(4 * settings.delay)
  expect_all_played(edit rng, settings, jitter, 200)
}

test "if the least lag has the jitter to spare too, promised bursts are still repaired" (
  seed: u32,
) {
  var rng = random.new(seed)
  settings = any_settings(edit rng)
  (jitter, count, round) = (rng.below(30), 200, settings.burst + settings.span())
  least = settings.span() + jitter
  cab = Cab.new(settings, count, least, least + jitter)
  var arrivals = List<List<Int>>(), time = 0
  for n in 0..cab.packets.size {
    time = max(time, n + (if rng.chance(0.1) { rng.below(jitter + 1) } else { 0 }))
    if n % round >= settings.burst { arrive_at(edit arrivals, time, n) }
  }

  expected =
    List.filled_by(count, n => if n % round < settings.burst { "{n} repaired" } else { "{n}" })
  expect play_out(cab, arrivals) == expected + ["ended"]
}

// The cab takes `extra` more ticks than there are packets in each `period`, or fewer if that's
// negative. The phase says when they come.
data Drift { extra: Int, period: Int, phase: Int = 0 }

// The tick that follows a time on the sender's clock.
fn Drift.tick_at(self, time: Int) -> Int { (time * (@period + @extra) + @phase) / @period }

// Plays a stream that has the worst promised loss. `delay_of` gives each packet's delay.
fn play_drifting(
  settings: Settings,
  count: Size,
  lags: (Int, Int),
  drift: Drift,
  delay_of: fn(Int) -> Int,
) -> List<Text> {
  cab = Cab.new(settings, count, lags.0, lags.1)
  var arrivals = List<List<Int>>(), time = 0
  for n in 0..cab.packets.size {
    time = max(time, n + delay_of(n))
    if n % (settings.burst + settings.span()) >= settings.burst {
      arrive_at(edit arrivals, drift.tick_at(time), n)
    }
  }

  play_out(cab, arrivals)
}

fn count_missing(answers: [Text]) -> Int { answers.count(answer => answer.contains("missing")) }

// README.md's advice, for a cab that takes up to `extra` more ticks in `jitter + 1` packets.
fn advised_least_lag(settings: Settings, jitter: Int, extra: Int) -> Int {
  settings.span() + jitter + extra
}

test "the advised lags lose no repair if the cab has an extra tick for every 50 packets" {
  settings = Settings { burst: 2, delay: 4, max_payload: 11 }
  least = advised_least_lag(settings, 0, 1)
  answers =
    play_drifting(settings, 1000, (least, least + 2), Drift { extra: 1, period: 50 }, _ => 0)
  expect count_missing(answers) == 0 and answers.size == 1001
}

test "the advised lags repair every promised burst, with any drift that they cover" (seed: u32) {
  var rng = random.new(seed)
  settings = any_settings(edit rng)
  (jitter, extra) = (if rng.chance(0.5) { 0 } else { rng.below(12) }, 1 + rng.below(3))
  least = advised_least_lag(settings, jitter, extra)

  // Half of the cabs are as fast as the advice allows.
  period = jitter + 1 + (if rng.chance(0.5) { 0 } else { rng.below(60) })
  drift = Drift { extra, period, phase: rng.below(period) }
  answers = play_drifting(settings, 200, (least, least + jitter), drift, _ => {
    if rng.chance(0.2) { rng.below(2) * jitter } else { 0 }
  })

  round = settings.burst + settings.span()
  expected =
    List.filled_by(200, n => if n % round < settings.burst { "{n} repaired" } else { "{n}" })
  expect answers == expected + ["ended"]
}

test "a little more drift than they cover can cost a repair" {
  settings = Settings { burst: 4, delay: 4, max_payload: 11 }
  jitter = each(0, 3)
  least = advised_least_lag(settings, jitter, 1)
  drift = Drift { extra: 23, period: 21 * (jitter + 1) }
  answers = play_drifting(settings, 1000, (least, least + jitter), drift, n => {
    if n % 5 == 0 { jitter } else { 0 }
  })

  expect count_missing(answers) > 0
}

test "a cab that's slow has skips, but nothing missing" (seed: u32) {
  var rng = random.new(seed)
  settings = any_settings(edit rng)
  (jitter, period) = (rng.below(4), 2 + rng.below(10))
  least = advised_least_lag(settings, jitter, 0)
  drift = Drift { extra: -1, period, phase: rng.below(period) }
  answers = play_drifting(settings, 300, (least, least + jitter), drift, _ => rng.below(jitter + 1))
  expect count_missing(answers) == 0 and answers.any(answer => answer.starts_with("skipped"))
}

// A player on drawn links, against an ideal one and against what it promises.
import random

import ./plain { IdealPlayer, Settings }
import ./streams { Cab }

// The receiver decodes in another way from a delay of 64 on.
fn any_settings(edit rng: random.Rng) -> Settings {
  delay = if rng.chance(0.85) { 1 + rng.below(16) } else { 60 + rng.below(10) }
  max_payload = rng.below(if rng.chance(0.8) { 20 } else { 120 })
  Settings { burst: 1 + rng.below(min(delay, 12)), delay, max_payload }
}

// For each tick, the packets that arrive before it. The link loses, delays and repeats packets, and
// the sender pauses and hurries.
fn rough_arrivals(edit rng: random.Rng, settings: Settings, count: Int) -> List<List<Int>> {
  (loss, disorder) = (0.2 * rng.float(), 0.3 * rng.float())
  longest = 4 * settings.delay
  var arrivals = List<List<Int>>(), now = rng.below(3), hurried = 0, lost = 0
  for n in 0..count {
    if rng.chance(0.02) { now += rng.below(longest) }
    if rng.chance(0.03) { hurried = rng.below(longest) }
    if hurried > 0 { hurried -= 1 } else { now += 1 }
    if lost == 0 and rng.chance(loss) {
      lost = 1 + rng.below(if rng.chance(0.1) { longest } else { settings.burst })
    }

    if lost > 0 {
      lost -= 1
      continue
    }

    for _ in 0..(if rng.chance(0.05) { 2 } else { 1 }) {
      latest = if rng.chance(0.2) { longest } else { settings.delay + 3 }
      time = now + (if rng.chance(disorder) { rng.below(latest) } else { 0 })
      arrive_at(edit arrivals, time, n)
    }
  }

  arrivals
}

fn arrive_at(edit arrivals: List<List<Int>>, time: Int, sequence: Int) {
  if time >= arrivals.size { arrivals.grow_to(time + 1, []) }
  arrivals[time].push(sequence)
}

// Either lag may be shorter or longer than the delay.
fn any_lags(edit rng: random.Rng, settings: Settings) -> (Int, Int) {
  least = settings.span() + (if rng.chance(0.5) { 0 } else { rng.below(2 * settings.delay) })
  (least, least + (if rng.chance(0.3) { 0 } else { rng.below(2 * settings.delay) }))
}

// There may be several changes in a row, and some are refused.
fn change_lags(edit rng: random.Rng, edit cab: Cab, edit ideal: IdealPlayer, settings: Settings) {
  for _ in 0..=rng.below(3) {
    (least, most) = any_lags(edit rng, settings)
    if rng.chance(0.2) {
      expect cab.player.set_lags(least, least - 1) fails :most_lag_out_of_range
    } else {
      cab.player.set_lags(least, most)
      ideal.set_lags(least, most)
    }

    expect cab.held() == ideal.held()
  }
}

// `restlessness` is the chance that the lags change before each packet, and before each tick.
fn expect_ideal(edit rng: random.Rng, restlessness: F64) {
  settings = any_settings(edit rng)
  (least, most) = any_lags(edit rng, settings)
  count = rng.below(150)
  var cab = Cab.new(settings, count, least, most)
  var ideal = IdealPlayer.new(settings, count, least, most)
  arrivals = rough_arrivals(edit rng, settings, cab.packets.size)
  for now in 0..arrivals.size + 5 * settings.delay + 2 {
    for n in arrivals.get(now) else [] {
      if rng.chance(restlessness) { change_lags(edit rng, edit cab, edit ideal, settings) }
      if rng.chance(0.02) {
        var damaged = copy cab.packets[n]
        damaged[rng.below(damaged.size)] ^= 0x10
        expect cab.player.receive(damaged) fails :unrecognized
      } else {
        cab.deliver([n])
        ideal.receive(n)
      }

      expect cab.held() == ideal.held()
    }

    if rng.chance(restlessness) { change_lags(edit rng, edit cab, edit ideal, settings) }
    expect cab.tick() == ideal.tick() and cab.held() == ideal.held()
  }
}

test "on a rough link, each tick's answer is the ideal player's" (seed: u32) {
  set_time_limit(120s)
  var rng = random.new(seed)
  for _ in 0..5 { expect_ideal(edit rng, restlessness: 0.0) }
}

test "however often the lags change, each tick's answer is the ideal player's" (seed: u32) {
  set_time_limit(120s)
  var rng = random.new(seed)
  for restlessness in [0.01, 0.05, 0.2, 0.9] { expect_ideal(edit rng, restlessness) }
}

// The link loses `length` packets and then carries `gap`, over and over. That's tried from each
// place in the round, so a burst meets the stream's start and its end in every way that it can.
fn expect_steady(settings: Settings, count: Size, least: Int, most: Int, length: Int, gap: Int) {
  for phase in 0..length + gap {
    var cab = Cab.new(settings, count, least, most)
    for now in 0..=least + count {
      if now < cab.packets.size and (now + phase) % (length + gap) >= length { cab.deliver([now]) }
      n = now - least
      expect cab.tick()
        == if n < 0 {
          "waiting"
        } else if n == count {
          "ended"
        } else if (n + phase) % (length + gap) < length {
          "{n} repaired"
        } else {
          "{n}"
        }
    }
  }
}

test "if every loss is a promised burst, every tick plays the next payload" (seed: u32) {
  set_time_limit(120s)
  var rng = random.new(seed)
  for delay in [1 + rng.below(8), 9 + rng.below(55), 64 + rng.below(20)] {
    burst = 1 + rng.below(delay)
    settings = Settings { burst, delay, max_payload: rng.below(2 * delay) }
    (count, gap) = (1 + rng.below(2 * delay), settings.span())
    expect_steady(settings, count, gap, gap, burst, gap)

    least = gap + rng.below(delay)
    most = least + rng.below(delay)
    expect_steady(settings, count, least, most, 1 + rng.below(burst), gap + rng.below(3))
  }
}

test "if every loss is a promised burst, a change costs only its waits or one skip" (seed: u32) {
  set_time_limit(120s)
  var rng = random.new(seed)
  for restlessness in [0.02, 0.1, 0.9] {
    settings = any_settings(edit rng)
    (count, round) = (1 + rng.below(200), settings.burst + settings.span())
    phase = rng.below(round)
    (least, most) = any_lags(edit rng, settings)
    var cab = Cab.new(settings, count, least, most)

    // Each payload is played `lag` ticks after it's sent, once `waits` ticks have passed.
    var lag = least, waits = least, next = 0, now = 0
    while next < count {
      if now < cab.packets.size and (now + phase) % round >= settings.burst { cab.deliver([now]) }
      var expected = ""
      if rng.chance(restlessness) {
        (new_least, new_most) = any_lags(edit rng, settings)
        cab.player.set_lags(new_least, new_most)
        lag -= waits
        waits = max(new_least - lag, 0)
        if lag > new_most {
          skipped = min(lag - new_least, count - next)
          expected = "skipped {skipped} from {next} and "
          next += skipped
        }

        if waits > 0 or lag > new_most { lag = new_least }
      }

      if next == count {
        expected += "ended"
      } else if waits > 0 {
        expected += "waiting"
        waits -= 1
      } else {
        expected += if (next + phase) % round < settings.burst {
          "{next} repaired"
        } else {
          "{next}"
        }

        next += 1
      }

      expect cab.tick() == expected
      now += 1
    }
  }
}

// Gives the answers up to the end, apart from waiting.
fn play_out(take cab: Cab, arrivals: [List<Int>]) -> List<Text> {
  var answers = List<Text>(), now = 0
  while answers.last() != "ended" {
    cab.deliver(arrivals.get(now) else [])
    answer = cab.tick()
    if answer != "waiting" { answers.push(answer) }
    now += 1
    expect now < arrivals.size + 1000
  }

  answers
}

// README.md's advice on the lags. The link keeps its packets in order, but delays each by up to
// `jitter` ticks.
test "if the lags differ by the jitter, nothing is skipped" (seed: u32) {
  var rng = random.new(seed)
  settings = any_settings(edit rng)
  (jitter, count, least) = (rng.below(30), 200, settings.span() + rng.below(3))
  cab = Cab.new(settings, count, least, least + jitter)
  var arrivals = List<List<Int>>(), time = 0
  for n in 0..cab.packets.size {
    time = max(time, n + (if rng.chance(0.1) { rng.below(jitter + 1) } else { 0 }))
    arrive_at(edit arrivals, time, n)
  }

  expect play_out(cab, arrivals) == List.filled_by(count, n => "{n}") + ["ended"]
}

// The link loses nothing, but delays each packet by up to `jitter` ticks, and so reorders them.
fn expect_all_played(edit rng: random.Rng, settings: Settings, jitter: Int, count: Size) {
  least = settings.span() + jitter
  cab = Cab.new(settings, count, least, least + jitter)
  var arrivals = List<List<Int>>()
  for n in 0..cab.packets.size { arrive_at(edit arrivals, n + rng.below(jitter + 1), n) }

  // A packet that's overtaken may be rebuilt before it comes.
  answers = play_out(cab, arrivals).map(answer => copy answer.trim_suffix(" repaired"))
  expect answers == List.filled_by(count, n => "{n}") + ["ended"]
}

test "lags of 12 and 20 play all of 10,000 readings that are delayed by up to 8 ticks" {
  var rng = random.new(1)
  expect_all_played(edit rng, Settings { burst: 2, delay: 4, max_payload: 11 }, 8, 10_000)
}

test "the advised lags play every payload of a link that only reorders them" (seed: u32) {
  var rng = random.new(seed)
  settings = any_settings(edit rng)
  jitter = rng.below(4 * settings.delay)
  expect_all_played(edit rng, settings, jitter, 200)
}

test "if the least lag has the jitter to spare too, promised bursts are still repaired" (
  seed: u32,
) {
  var rng = random.new(seed)
  settings = any_settings(edit rng)
  (jitter, count, round) = (rng.below(30), 200, settings.burst + settings.span())
  least = settings.span() + jitter
  cab = Cab.new(settings, count, least, least + jitter)
  var arrivals = List<List<Int>>(), time = 0
  for n in 0..cab.packets.size {
    time = max(time, n + (if rng.chance(0.1) { rng.below(jitter + 1) } else { 0 }))
    if n % round >= settings.burst { arrive_at(edit arrivals, time, n) }
  }

  expected =
    List.filled_by(count, n => if n % round < settings.burst { "{n} repaired" } else { "{n}" })
  expect play_out(cab, arrivals) == expected + ["ended"]
}

// The cab takes `extra` more ticks than there are packets in each `period`, or fewer if that's
// negative. The phase says when they come.
data Drift { extra: Int, period: Int, phase: Int = 0 }

// The tick that follows a time on the sender's clock.
fn Drift.tick_at(self, time: Int) -> Int { (time * (@period + @extra) + @phase) / @period }

// Plays a stream that has the worst promised loss. `delay_of` gives each packet's delay.
fn play_drifting(
  settings: Settings,
  count: Size,
  lags: (Int, Int),
  drift: Drift,
  delay_of: fn(Int) -> Int,
) -> List<Text> {
  cab = Cab.new(settings, count, lags.0, lags.1)
  var arrivals = List<List<Int>>(), time = 0
  for n in 0..cab.packets.size {
    time = max(time, n + delay_of(n))
    if n % (settings.burst + settings.span()) >= settings.burst {
      arrive_at(edit arrivals, drift.tick_at(time), n)
    }
  }

  play_out(cab, arrivals)
}

fn count_missing(answers: [Text]) -> Int { answers.count(answer => answer.contains("missing")) }

// README.md's advice, for a cab that takes up to `extra` more ticks in `jitter + 1` packets.
fn advised_least_lag(settings: Settings, jitter: Int, extra: Int) -> Int {
  settings.span() + jitter + extra
}

test "the advised lags lose no repair if the cab has an extra tick for every 50 packets" {
  settings = Settings { burst: 2, delay: 4, max_payload: 11 }
  least = advised_least_lag(settings, 0, 1)
  answers =
    play_drifting(settings, 1000, (least, least + 2), Drift { extra: 1, period: 50 }, _ => 0)
  expect count_missing(answers) == 0 and answers.size == 1001
}

test "the advised lags repair every promised burst, with any drift that they cover" (seed: u32) {
  var rng = random.new(seed)
  settings = any_settings(edit rng)
  (jitter, extra) = (if rng.chance(0.5) { 0 } else { rng.below(12) }, 1 + rng.below(3))
  least = advised_least_lag(settings, jitter, extra)

  // Half of the cabs are as fast as the advice allows.
  period = jitter + 1 + (if rng.chance(0.5) { 0 } else { rng.below(60) })
  drift = Drift { extra, period, phase: rng.below(period) }
  answers = play_drifting(settings, 200, (least, least + jitter), drift, _ => {
    if rng.chance(0.2) { rng.below(2) * jitter } else { 0 }
  })

  round = settings.burst + settings.span()
  expected =
    List.filled_by(200, n => if n % round < settings.burst { "{n} repaired" } else { "{n}" })
  expect answers == expected + ["ended"]
}

test "a little more drift than they cover can cost a repair" {
  settings = Settings { burst: 4, delay: 4, max_payload: 11 }
  jitter = each(0, 3)
  least = advised_least_lag(settings, jitter, 1)
  drift = Drift { extra: 23, period: 21 * (jitter + 1) }
  answers = play_drifting(settings, 1000, (least, least + jitter), drift, n => {
    if n % 5 == 0 { jitter } else { 0 }
  })

  expect count_missing(answers) > 0
}

test "a cab that's slow has skips, but nothing missing" (seed: u32) {
  var rng = random.new(seed)
  settings = any_settings(edit rng)
  (jitter, period) = (rng.below(4), 2 + rng.below(10))
  least = advised_least_lag(settings, jitter, 0)
  drift = Drift { extra: -1, period, phase: rng.below(period) }
  answers = play_drifting(settings, 300, (least, least + jitter), drift, _ => rng.below(jitter + 1))
  expect count_missing(answers) == 0 and answers.any(answer => answer.starts_with("skipped"))
}

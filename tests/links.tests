// The links that the tests put between a sender and a receiver or a player.
import random

import ./plain { Settings }

// For each tick, the numbers of the packets that arrive just before it.
pub type Arrivals = List<List<Int>>

pub fn arrive_at(edit arrivals: Arrivals, time: Int, sequence: Int) {
  if time >= arrivals.size { arrivals.grow_to(time + 1, []) }
  arrivals[time].push(sequence)
}

// A link loses `length` packets and then carries `gap`, over and over. Packet 0 is `phase` packets
// into a round.
pub data Bursts { length: Int, gap: Int, phase: Int = 0 }

pub const no_loss = Bursts { length: 0, gap: 1 }

pub fn worst_promised(settings: Settings) -> Bursts {
  Bursts { length: settings.burst, gap: settings.clean_gap() }
}

pub fn Bursts.round(self) -> Int { @length + @gap }

pub fn Bursts.loses(self, sequence: Int) -> Bool { (sequence + @phase) % @round() < @length }

// The same bursts from each place in the round, so that one meets a stream's start and its end in
// every way that it can.
pub fn Bursts.at_each_phase(self) -> List<Bursts> {
  List.filled_by(@round(), phase => Bursts { ..self, phase })
}

// What `Cab.tick` should answer when it's a payload's turn, if the bursts are promised ones.
pub fn Bursts.answer(self, sequence: Int) -> Text {
  if @loses(sequence) { "{sequence} repaired" } else { "{sequence}" }
}

// The cab takes `extra` more ticks than there are packets in each `period`, or fewer if that's
// negative. The phase says when they come.
pub data Drift { extra: Int, period: Int, phase: Int = 0 }

pub const no_drift = Drift { extra: 0, period: 1 }

// The tick that follows a time on the sender's clock.
fn Drift.tick_at(self, time: Int) -> Int { (time * (@period + @extra) + @phase) / @period }

// Packet n is sent at time n, and takes `delay_of(n)` longer than the quickest. It overtakes none,
// so one that's slow holds up those behind it.
pub fn in_order_link(
  count: Size,
  bursts: Bursts,
  drift: Drift,
  delay_of: fn(Int) -> Int,
) -> Arrivals {
  var arrivals = Arrivals(), time = 0
  for n in 0..count {
    time = max(time, n + delay_of(n))
    if not bursts.loses(n) { arrive_at(edit arrivals, drift.tick_at(time), n) }
  }

  arrivals
}

// How much worse a link is than a code promises to survive. Each test chooses that to suit what it
// looks for.
pub data Roughness {
  // The chance that a burst starts at a packet, and the share of bursts that are outages.
  loss: F64,
  outages: F64,

  // The chance that a packet is late.
  disorder: F64,

  // The longest outage, which is also about the latest that a packet comes.
  longest: Int,
}

// Packet n is sent at `sent_at[n]`, and may be lost, late or repeated. Most bursts and lateness are
// around what the code can bear, so that they fall on both sides of its limits.
pub fn rough_link(
  edit rng: random.Rng,
  settings: Settings,
  sent_at: [Int],
  roughness: Roughness,
) -> Arrivals {
  var arrivals = Arrivals(), n = 0
  while n < sent_at.size {
    if rng.chance(roughness.loss) {
      longest = if rng.chance(roughness.outages) { roughness.longest } else { settings.burst + 1 }
      n += 1 + rng.below(longest)
      continue
    }

    for _ in 0..(if rng.chance(0.05) { 2 } else { 1 }) {
      latest = if rng.chance(0.2) { roughness.longest + 1 } else { settings.delay + 2 }
      lateness = if rng.chance(roughness.disorder) { rng.below(latest + 1) } else { 0 }
      arrive_at(edit arrivals, sent_at[n] + lateness, n)
    }

    n += 1
  }

  arrivals
}

// When each packet is sent, by a sender that keeps time.
pub fn steady_pace(count: Size) -> List<Int> { List.filled_by(count, n => n) }

// The same for one that starts late, and that pauses and hurries for less than `longest` at a time.
pub fn uneven_pace(edit rng: random.Rng, count: Size, longest: Int) -> List<Int> {
  var now = rng.below(3), hurried = 0
  List.filled_by(count, _ => {
    if rng.chance(0.02) { now += rng.below(longest) }
    if rng.chance(0.03) { hurried = rng.below(longest) }
    if hurried > 0 { hurried -= 1 } else { now += 1 }
    now
  })
}

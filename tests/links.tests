// The links that the tests put between a sender and a receiver or a player.
import ./plain { Settings }

// For each tick, the numbers of the packets that arrive just before it.
pub type Arrivals = List<List<Int>>

pub fn arrive_at(edit arrivals: Arrivals, time: Int, sequence: Int) {
  if time >= arrivals.size { arrivals.grow_to(time + 1, []) }
  arrivals[time].push(sequence)
}

// A link loses `length` packets and then carries `gap`, over and over. Packet 0 is `phase` packets
// into a round.
pub data Bursts { length: Int, gap: Int, phase: Int = 0 }

pub const no_loss = Bursts { length: 0, gap: 1 }

pub fn worst_promised(settings: Settings) -> Bursts {
  Bursts { length: settings.burst, gap: settings.span() }
}

pub fn Bursts.round(self) -> Int { @length + @gap }

pub fn Bursts.loses(self, sequence: Int) -> Bool { (sequence + @phase) % @round() < @length }

// The same bursts from each place in the round, so that one meets a stream's start and its end in
// every way that it can.
pub fn Bursts.at_each_phase(self) -> List<Bursts> {
  List.filled_by(@round(), phase => Bursts { ..self, phase })
}

// What `Cab.tick` should answer when it's a payload's turn, if the bursts are promised ones.
pub fn Bursts.answer(self, sequence: Int) -> Text {
  if @loses(sequence) { "{sequence} repaired" } else { "{sequence}" }
}

// The cab takes `extra` more ticks than there are packets in each `period`, or fewer if that's
// negative. The phase says when they come.
pub data Drift { extra: Int, period: Int, phase: Int = 0 }

pub const no_drift = Drift { extra: 0, period: 1 }

// The tick that follows a time on the sender's clock.
fn Drift.tick_at(self, time: Int) -> Int { (time * (@period + @extra) + @phase) / @period }

// Packet n is sent at time n, and takes `delay_of(n)` longer than the quickest. It overtakes none,
// so one that's slow holds up those behind it.
pub fn in_order_link(
  count: Size,
  bursts: Bursts,
  drift: Drift,
  delay_of: fn(Int) -> Int,
) -> Arrivals {
  var arrivals = Arrivals(), time = 0
  for n in 0..count {
    time = max(time, n + delay_of(n))
    if not bursts.loses(n) { arrive_at(edit arrivals, drift.tick_at(time), n) }
  }

  arrivals
}

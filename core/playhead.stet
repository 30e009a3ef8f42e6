// Decides whose turn it is on each of a player's ticks. It knows numbers, and nothing of payloads.
import ./code { Count }
import ./ledger { Boundary, Gap }
import ./wire { Newest, Sequence }

pub type Turn = waiting | due(Sequence) | ended

// The numbers that a tick passes over, and what it then comes to.
pub data Move { skipped: Gap? = none, turn: Turn }

pub type Playhead {
  pub readonly least_lag: Count,
  pub readonly most_lag: Count,

  // The number whose turn it is.
  pub readonly next: Boundary = 0,

  // The highest number that had been accepted at the last tick, and the clock that it sets.
  pub readonly highest: Newest = -1,
  pub readonly clock: Int = -1,
  pub readonly has_ended: Bool = false,
} where least_lag <= most_lag

pub fn Playhead.new(least_lag: Count, most_lag: Count) -> Playhead {
  require least_lag <= most_lag

  Playhead { least_lag, most_lag }
}

// Takes one tick, given the highest number that has been accepted, and the stream's length if it
// has closed.
pub fn Playhead.advance(edit self, highest: Sequence, length: Sequence?) -> Move {
  // It would take centuries to fill the clock, but no number of ticks may crash a player.
  @clock = if highest != @highest { highest } else { @clock.saturating_add(1) }
  @highest = highest
  if @reaches_end(length) { return Move { turn: :ended } }
  if @next > highest or @clock - @next < @least_lag { return Move { turn: :waiting } }

  var skipped: Gap? = none
  if @clock - @next > @most_lag {
    skipped = Gap { first: @next, count: @clock - @least_lag - @next }
    @next = @clock - @least_lag
    if @reaches_end(length) { return Move { skipped, turn: :ended } }
  }

  @next += 1
  Move { skipped, turn: :due(@next - 1) }
}

inline fn Playhead.reaches_end(edit self, length: Sequence?) -> Bool {
  if length is some(end) and @next >= end { @has_ended = true }
  @has_ended
}

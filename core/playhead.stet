// Decides whose turn it is on each of a player's ticks. It knows numbers, and nothing of payloads.
import ./code { Count }
import ./ledger { Boundary, Gap }
import ./wire { Newest, Sequence }

part proofs/playhead

pub type Turn = waiting | due(Sequence) | ended

// The numbers that a tick passes over, and what it then comes to.
pub data Move { skipped: Gap? = none, turn: Turn }

pub type Playhead {
  pub readonly least_lag: Count,
  pub readonly most_lag: Count,

  // The number whose turn it is.
  pub readonly next: Boundary = 0,

  // The highest number that had been accepted at the last tick, and the clock that it sets.
  pub readonly highest: Newest = -1,
  pub readonly clock: Int = -1,
  pub readonly has_ended: Bool = false,
} where least_lag <= most_lag
  claim @next <= @highest + 1 and @highest <= @clock

// Whether only a new highest number can put the lag over the most, so that no jump can pass that
// number. It's so after every tick, and until the most lag is lowered.
pub spec fn Playhead.is_settled(self) -> Bool {
  @has_ended or @next > @highest or @clock - @next < @most_lag
}

pub fn Playhead.new(least_lag: Count, most_lag: Count) -> Playhead {
  require least_lag <= most_lag

  claim result.least_lag == least_lag and result.most_lag == most_lag
  claim result.next == 0 and result.highest == -1 and not result.has_ended and result.is_settled()
  claim every now: Sequence { result.keeps_time(now) }

  Playhead { least_lag, most_lag }
}

pub fn Playhead.set_lags(edit self, least_lag: Count, most_lag: Count) {
  require least_lag <= most_lag

  claim @least_lag == least_lag and @most_lag == most_lag
  claim @next == old @next and @has_ended == old @has_ended
  claim @highest == old @highest and @clock == old @clock

  self = Playhead { ..self, least_lag, most_lag }
}

spec fn is_past_end(next: Int, length: Sequence?) -> Bool { length is some(end) and next >= end }

// Whether a tick has followed the rules that README.md gives, with a clock that has no limit.
pub spec fn Playhead.has_moved(self, before: Playhead, length: Sequence?, move: Move) -> Bool {
  clock = if @highest == before.highest { before.clock + 1 } else { @highest }
  lag = clock - before.next
  due = if lag > @most_lag { min(clock - @least_lag, length else @highest) } else { before.next }
  @clock == min(clock, Int.max_value())
    and if before.has_ended or is_past_end(before.next, length) {
      move.turn is :ended and move.skipped is none
    } else if before.next > @highest or lag < @least_lag {
      move.turn is :waiting and move.skipped is none
    } else {
      (move.skipped is not none) == (due > before.next)
        and if is_past_end(due, length) {
          move.turn is :ended and @next == due
        } else {
          move.turn is :due(sequence) and sequence == due
        }
    }
}

// Whether it's for just the numbers in `first..end`, in order and once each.
pub spec fn Move.covers(self, first: Int, end: Int) -> Bool {
  after_skip = first + (@skipped?.count else 0)
  (if @skipped is some(gap) { gap.first == first and gap.count > 0 } else { true })
    and if @turn is :due(sequence) {
      sequence == after_skip and end == after_skip + 1
    } else {
      end == after_skip
    }
}

// Whether the clock has kept time up to tick `now`, if packet t is sent for tick t.
spec fn Playhead.keeps_time(self, now: Int) -> Bool {
  not @has_ended and @next <= now and @highest < now and (@highest < 0 or @clock == now - 1)
}

// Takes one tick, given the highest number that has been accepted, and the stream's length if it
// has closed.
pub fn Playhead.advance(edit self, highest: Sequence, length: Sequence?) -> Move {
  proved require highest >= @highest
  proved require if length is some(end) { end <= highest }

  claim never panics
  claim @least_lag == old @least_lag and @most_lag == old @most_lag and @highest == highest
  claim @has_moved(old self, length, result) and @has_ended == (result.turn is :ended)
  claim @is_settled()

  // No number is left out or comes twice, and none is due when it's too old.
  claim result.covers(old @next, @next)
  claim if result.turn is :due(sequence) { highest - @most_lag <= sequence <= highest }

  // Until the stream has closed, the newest payload is never skipped, and no skip ends in a wait.
  claim if length is none and result.skipped is some(gap) {
    gap.first + gap.count <= highest and result.turn is :due(_)
  }

  // Say that each packet comes just before its tick, or is lost in a run of up to the least lag.
  // Whatever the lags were, it waits until the lag reaches the least, or skips to the least from
  // over the most. From then on the lag stays as it is, so every tick takes a turn.
  claim every now: Sequence {
    lag = now - old @next
    new_lag = if lag > @most_lag { @least_lag } else { lag }
    if (old self).keeps_time(now)
        and (highest == now or now - @least_lag <= highest == old @highest)
        and not is_past_end(now - new_lag, length) {
      @keeps_time(now + 1)
        and (result.skipped is not none) == (lag > @most_lag)
        and if lag < @least_lag {
          result.turn is :waiting and @next == old @next
        } else {
          result.turn is :due(sequence) and sequence == now - new_lag and @next == sequence + 1
        }
    }
  }

  // It would take centuries to fill the clock, but no number of ticks may crash a player.
  @clock = if highest != @highest { highest } else { @clock.saturating_add(1) }
  @highest = highest
  @has_ended = @has_ended or reaches_end(@next, length)
  if @has_ended { return Move { turn: :ended } }
  if @next > highest or @clock - @next < @least_lag { return Move { turn: :waiting } }

  // If the lags are lowered while the link is silent, the clock can be far past what was sent.
  target = min(@clock - @least_lag, length else highest)
  var skipped: Gap? = none
  if @clock - @next > @most_lag and target > @next {
    skipped = Gap { first: @next, count: target - @next }
    @next = target
    @has_ended = reaches_end(@next, length)
    if @has_ended { return Move { skipped, turn: :ended } }
  }

  @next += 1
  Move { skipped, turn: :due(@next - 1) }
}

fn reaches_end(next: Boundary, length: Sequence?) -> Bool { length is some(end) and next >= end }

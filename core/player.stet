// A receiver that keeps what it hands over, and plays it in order, one payload on each tick.
import ./backlog { Backlog }
import ./code { Code, PayloadSize, frame_overhead, max_setting }
import ./ledger { Gap }
import ./playhead { Move, Playhead, Turn }
import ./receiver { Receiver, Refusal }
import ./wire { Sequence }

// The limit on `most_lag * (max_payload + frame_overhead)`, which the backlog's memory follows.
const max_backlog = 16_777_216

pub type BadLags = least_lag_out_of_range | most_lag_out_of_range | backlog_too_large

BadLags is Shown {
  fn text(self) -> Text {
    match self {
      :least_lag_out_of_range => "the least lag must be at least the code's clean gap"
      :most_lag_out_of_range => "the most lag must be from the least lag to {max_setting} packets"
      :backlog_too_large =>
        "most_lag * (max_payload + {frame_overhead}) must be at most {max_backlog} bytes"
    }
  }
}

// Its bytes are only lent.
pub data Played { sequence: Sequence, payload: [u8], was_repaired: Bool }

pub type Answer = waiting | played(Played) | missing(Sequence) | ended

// Any numbers that were skipped come just before the answer's.
pub data Tick { skipped: Gap?, answer: Answer }

// The last payload that was played, whose bytes are lent. Its age is how many ticks have come since
// the one that played it.
pub data Held { sequence: Sequence, payload: [u8], age: Int }

// That payload has a copy of its own, since later packets can take its slot in the backlog.
type Hold { sequence: Sequence? = none, bytes: List<u8>, size: PayloadSize = 0, age: Int = 0 }

fn Hold.replace(edit self, sequence: Sequence, payload: [u8]) {
  @bytes[..payload.size].copy_from(payload)
  (@sequence, @size, @age) = (sequence, payload.size, 0)
}

// It's unique because a copy would play the same payloads again.
pub unique type Player { receiver: Receiver, backlog: Backlog, playhead: Playhead, hold: Hold }

// The code and the id have to be the ones that the sender was given. The lags count packets.
pub fn Player.new(code: Code, stream_id: u32, least_lag: Int, most_lag: Int) -> Player
    fails BadLags {
  if least_lag < code.clean_gap() { fail :least_lag_out_of_range }
  if not (least_lag <= most_lag <= max_setting) { fail :most_lag_out_of_range }
  if most_lag * (code.max_payload + frame_overhead) > max_backlog { fail :backlog_too_large }

  Player {
    receiver: Receiver.new(code, stream_id),
    backlog: Backlog.new(most_lag, code.max_payload),
    playhead: Playhead.new(least_lag, most_lag),
    hold: Hold { bytes: List.filled(code.max_payload, u8(0)) },
  }
}

// Takes a packet off the link. Packets may come in any order, or more than once.
pub fn Player.receive(edit self, bytes: [u8]) fails Refusal {
  edit backlog = @backlog
  @receiver.receive(bytes, event => match event {
    :intact(sequence, payload) => backlog.put(sequence, payload, was_repaired: false)
    :repaired(sequence, payload) => backlog.put(sequence, payload, was_repaired: true)
    :missing(_) => {}  // Its turn will find nothing in the backlog.
  })
}

// Call this once for each reading that you need. It calls the listener once, with the answer.
pub fn Player.tick(edit self, listener: fn(Tick)) {
  move = @advance()
  listener(Tick { skipped: move.skipped, answer: @answer(move.turn) })
}

// The payload to hold through a gap, or none before the first has been played.
pub fn Player.last_played(self) -> Held? {
  Held { sequence: try @hold.sequence, payload: @hold.bytes[..@hold.size], age: @hold.age }
}

fn Player.advance(edit self) -> Move {
  highest = @receiver.highest_sequence() else return Move { turn: :waiting }
  move = @playhead.advance(highest, @receiver.length)
  if move.turn is :due(sequence) and @backlog.get(sequence) is some(kept) {
    @hold.replace(sequence, kept.payload)
  } else {
    // As with the clock, it would take centuries to fill this.
    @hold.age = @hold.age.saturating_add(1)
  }

  move
}

fn Player.answer(self, turn: Turn) -> Answer {
  match turn {
    :waiting => :waiting
    :due(sequence) => {
      kept = @backlog.get(sequence) else return :missing(sequence)
      :played(Played { sequence, payload: kept.payload, was_repaired: kept.was_repaired })
    }
    :ended => :ended
  }
}

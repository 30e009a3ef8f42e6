// A receiver that keeps what arrives or is repaired, and plays it in order, a payload on each tick.
import ./backlog { Backlog }
import ./code { Code, Count, PayloadSize, frame_overhead, max_setting }
import ./ledger { Gap }
import ./playhead { Move, Playhead, Turn }
import ./receiver { Receiver, Refusal }
import ./ring { Ring }
import ./wire { Sequence }

part proofs/player

// The limit on `most_lag * (max_payload + frame_overhead)`, which the backlog's memory follows.
const max_backlog = 16_777_216

pub type BadLags = least_lag_out_of_range | most_lag_out_of_range | backlog_too_large

BadLags is Shown {
  fn text(self) -> Text {
    match self {
      :least_lag_out_of_range => "the least lag must be at least the code's clean gap"
      :most_lag_out_of_range => "the most lag must be from the least lag to {max_setting} packets"
      :backlog_too_large =>
        "most_lag * (max_payload + {frame_overhead}) must be at most {max_backlog} bytes"
    }
  }
}

// Its bytes are only lent.
pub data Played { sequence: Sequence, payload: [u8], was_repaired: Bool }

pub type Answer = waiting | played(Played) | missing(Sequence) | ended

// Any numbers that were skipped come just before the answer's.
pub data Tick { skipped: Gap?, answer: Answer }

// The last payload that was played, whose bytes are lent. Its age is how many ticks have come since
// the one that played it.
pub data Held { sequence: Sequence, payload: [u8], age: Int }

// That payload has a copy of its own, since later packets can take its slot in the backlog.
type Hold { sequence: Sequence? = none, bytes: List<u8>, size: PayloadSize = 0, age: Int = 0 }
  claim @size <= @bytes.size and @age >= 0

fn Hold.replace(edit self, sequence: Sequence, payload: [u8]) {
  @bytes[..payload.size].copy_from(payload)
  (@sequence, @size, @age) = (sequence, payload.size, 0)
}

// As with the clock, it would take centuries to fill the age.
fn Hold.grow_older(edit self) { @age = @age.saturating_add(1) }

// It's unique because a copy would play the same payloads again.
pub unique type Player {
  receiver: Receiver,
  backlog: Backlog,
  playhead: Playhead,
  hold: Hold,

  // The number of every packet that it has accepted.
  accepted: ProofOnly<SpecSet<Int>> = proof_only(SpecSet<Int>()),
}
  claim @backlog.max_payload() == @hold.bytes.size == @receiver.code.max_payload
  claim @backlog.reach() >= longest_lag(@receiver.code)
  claim @playhead.least_lag >= @receiver.code.clean_gap()
  claim @playhead.most_lag <= longest_lag(@receiver.code)
  claim @highest() >= 0 or @hold.sequence is none
  claim @playhead.highest <= @highest() and @backlog.ends_by(@highest())

  // No number beyond the stream's end is ever played, missing or skipped.
  claim if @receiver.length is some(length) {
    @playhead.next <= length <= @highest() < length + @receiver.code.closing_count()
  }

  // It has the payload of each packet that it has accepted, for as long as that could be played.
  claim every n: Sequence {
    if @accepted.has(n) and @may_be_due(n) { @backlog.get(n) is not none }
  }

spec fn Player.highest(self) -> Int { @receiver.highest_sequence() else -1 }

// Whether a number's turn could still come, with any lags.
spec fn Player.may_be_due(self, n: Int) -> Bool {
  max(@playhead.next, @highest() - longest_lag(@receiver.code)) <= n < (@receiver.length else n + 1)
}

// The largest most lag that's allowed with a code.
fn longest_lag(code: Code) -> Count {
  min(max_setting, max_backlog / (code.max_payload + frame_overhead))
}

// Why some lags are refused, or none if they're allowed. This is README.md's rule, kept apart from
// `check_lags` so that one slip can't change both.
spec fn refusal_of(code: Code, least_lag: Int, most_lag: Int) -> BadLags? {
  if least_lag < code.clean_gap() {
    :least_lag_out_of_range
  } else if most_lag < least_lag or most_lag > 65_535 {
    :most_lag_out_of_range
  } else if most_lag * (code.max_payload + 5) > 16_777_216 {
    :backlog_too_large
  } else {
    none
  }
}

fn check_lags(code: Code, least_lag: Int, most_lag: Int) fails BadLags {
  if least_lag < code.clean_gap() { fail :least_lag_out_of_range }
  if not (least_lag <= most_lag <= max_setting) { fail :most_lag_out_of_range }
  if most_lag > longest_lag(code) { fail :backlog_too_large }
}

// The code and the id have to be the ones that the sender was given. The lags count packets.
pub fn Player.new(code: Code, stream_id: u32, least_lag: Int, most_lag: Int) -> Player
    fails BadLags {
  claim if refusal_of(code, least_lag, most_lag) is some(reason) {
    fails reason
  } else {
    succeeds and result.playhead == Playhead.new(least_lag, most_lag)
  }

  claim if succeeds {
    result.receiver.code == code
      and result.receiver.identity == wire.identity(code, stream_id)
      and result.highest() == -1
      and result.last_played() is none
  }

  // This is all the memory that it adds to a receiver's.
  claim if succeeds { result.backlog.memory() + result.hold.bytes.size <= 17 << 20 }

  check_lags(code, least_lag, most_lag)
  Player {
    receiver: Receiver.new(code, stream_id),
    backlog: Backlog.new(most_lag, longest_lag(code), code.max_payload),
    playhead: Playhead.new(least_lag, most_lag),
    hold: Hold { bytes: List.filled(code.max_payload, u8(0)) },
  }
}

// The player goes by these lags from its next tick. They're refused just as a new player's are.
pub fn Player.set_lags(edit self, least_lag: Int, most_lag: Int) fails BadLags {
  claim never panics
  claim never allocates
  claim if refusal_of((old @receiver).code, least_lag, most_lag) is some(reason) {
    fails reason
  } else {
    succeeds and @playhead.least_lag == least_lag and @playhead.most_lag == most_lag
  }

  // Nothing changes but the lags.
  claim if fails { identical(self, old self) }
  claim identical(self, Player { ..old self, playhead: @playhead })
  claim @playhead.next == old @playhead.next and @playhead.has_ended == old @playhead.has_ended
  claim @playhead.highest == old @playhead.highest and @playhead.clock == old @playhead.clock

  check_lags(@receiver.code, least_lag, most_lag)
  @playhead.set_lags(least_lag, most_lag)
}

// Whether the backlog still has its payloads from `oldest` on, and has gained no intact one but
// this packet's.
spec fn keeps_up(now: Backlog, before: Backlog, oldest: Int, number: Int, body: [u8]) -> Bool {
  every n: Sequence {
    now.get(n) == before.get(n) or match now.get(n) {
      some(kept) => (before.get(n) is none or n < oldest)
        and (kept.was_repaired or (n == number and kept.payload == body))
      none => n < oldest
    }
  }
}

// Takes a packet off the link. Packets may come in any order, or more than once.
pub inline fn Player.receive(edit self, bytes: [u8]) fails Refusal {
  spec number = wire.number_of(bytes)
  spec body = wire.body_of(bytes, old @receiver.code)
  spec highest = max((old self).highest(), number)
  spec oldest = max(old @playhead.next, highest - longest_lag(old @receiver.code))

  claim never allocates
  claim succeeds == (old @receiver).should_accept(bytes)
  claim if fails { identical(self, old self) } else { @highest() == highest }
  claim identical(@playhead, old @playhead) and identical(@hold, old @hold)
  claim keeps_up(@backlog, old @backlog, oldest, number, body)
  claim if succeeds { @accepted == (old @accepted).with_key(number) }

  spec (before, is_accepted) = (@backlog, @receiver.should_accept(bytes))
  next = @playhead.next
  edit backlog = @backlog
  @receiver.receive(bytes, event => {
    invariant backlog.ends_by(highest) and (is_accepted or identical(backlog, before))
    invariant keeps_up(backlog, before, oldest, number, body)

    if event is :repaired(sequence, payload) {
      backlog.put(sequence, payload, was_repaired: true, next)
    }
  })

  // This doesn't go by the receiver's events, since a packet that's too old for it may still be in
  // time for its turn. If the backlog has the payload already, it keeps that one.
  parts = wire.split(bytes, @receiver.code.parity_size())
  prove parts.number() == number and parts.body == body
  prove parts.is_closing() or parts.body.size <= backlog.max_payload()
  prove if parts.is_closing() { @receiver.length is some(length) and length <= number }
  if not parts.is_closing() {
    backlog.put(Sequence(parts.number()), parts.body, was_repaired: false, next)
  }

  @accepted = proof_only(@accepted.with_key(number))
}

// A claim can't name the listener, so every answer goes through here.
inline fn show(tick: Tick, listener: fn(Tick)) { listener(tick) }

// The numbers in a tick's answer.
spec fn Tick.move(self) -> Move {
  turn: Turn = match @answer {
    :waiting => :waiting
    :played(played) => :due(played.sequence)
    :missing(sequence) => :due(sequence)
    :ended => :ended
  }

  Move { skipped: @skipped, turn }
}

spec fn Player.has_moved(self, before: Player, move: Move) -> Bool {
  if @highest() < 0 {
    move.turn is :waiting and move.skipped is none and @playhead == before.playhead
  } else {
    @playhead.highest == @highest()
      and @playhead.has_moved(before.playhead, @receiver.length, move)
      and @playhead.has_ended == (move.turn is :ended)
  }
}

spec fn Player.holds(self, sequence: Sequence, payload: [u8], age: Int) -> Bool {
  @last_played() is some(held)
    and held.sequence == sequence
    and held.payload == payload
    and held.age == min(age, Int.max_value())
}

// Whether the last payload is the same, and a tick older.
spec fn Player.has_aged(self, before: Player) -> Bool {
  held = before.last_played() else return @last_played() is none
  @holds(held.sequence, held.payload, held.age + 1)
}

// Call this once for each reading that you need. It calls the listener once, with the answer.
pub fn Player.tick(edit self, listener: fn(Tick)) {
  claim identical(self, Player { ..old self, playhead: @playhead, hold: @hold })
  claim show.calls.size == 1 except [listener]
  claim every show(tick, _) returned _ { @has_moved(old self, tick.move()) } except [listener]

  // No number is left out or comes twice, and nothing is played when it's too old.
  claim every show(tick, _) returned _ {
    tick.move().covers(old @playhead.next, @playhead.next)
      and if tick.answer is :played(played) {
        played.sequence >= @highest() - @playhead.most_lag
      } else {
        true
      }
  } except [listener]

  // A number whose packet has been accepted is never missing.
  claim every show(tick, _) returned _ {
    if tick.answer is :missing(sequence) { not @accepted.has(sequence) }
  } except [listener]

  // Until the stream has closed, no skip throws away the newest payload.
  claim every show(tick, _) returned _ {
    if @receiver.length is none and tick.skipped is some(gap) {
      gap.first + gap.count <= @highest()
    }
  } except [listener]

  // Unless the most lag has just been lowered, a jump goes all the way to the least lag.
  claim @playhead.is_settled()
  claim every show(tick, _) returned _ {
    if (old @playhead).is_settled() and tick.skipped is some(gap) {
      gap.first + gap.count == @playhead.clock - @playhead.least_lag <= @highest()
    }
  } except [listener]

  // A number is played just if the backlog has it, and it's then held until another is.
  claim every show(tick, _) returned _ {
    match tick.answer {
      :played(played) => @backlog.get(played.sequence) is some(kept)
        and played.payload == kept.payload
        and played.was_repaired == kept.was_repaired
        and @holds(played.sequence, played.payload, 0)
      :missing(sequence) => @backlog.get(sequence) is none and @has_aged(old self)
      :waiting | :ended => @has_aged(old self)
    }
  } except [listener]

  move = @advance()
  answer: Answer = if move.turn is :due(sequence) and @backlog.get(sequence) is some(kept) {
    @hold.replace(sequence, kept.payload)
    :played(Played { sequence, payload: kept.payload, was_repaired: kept.was_repaired })
  } else {
    @hold.grow_older()
    empty_answer(move.turn)
  }

  show(Tick { skipped: move.skipped, answer }, listener)
}

// The payload to hold through a gap, or none before the first has been played.
pub fn Player.last_played(self) -> Held? {
  Held { sequence: try @hold.sequence, payload: @hold.bytes[..@hold.size], age: @hold.age }
}

inline fn Player.advance(edit self) -> Move {
  highest = @receiver.highest_sequence() else return Move { turn: :waiting }
  @playhead.advance(highest, @receiver.length)
}

// The answer of a tick that has no payload to play.
fn empty_answer(turn: Turn) -> Answer {
  match turn {
    :waiting => :waiting
    :due(sequence) => :missing(sequence)
    :ended => :ended
  }
}

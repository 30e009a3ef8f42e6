// Keeps track of which packets have had their event, so that each has exactly one.
import ./runs { ring_size }
import ./wire { Sequence }

// The packets from `first` on, of which there are `count`. An outage of any length takes one event.
pub data Gap { first: Sequence, count: Int }

// A place between two packets, which may be after the last that there could be.
type Boundary = Int where 0 <= it <= 1 << 62

pub type Ledger {
  // The oldest packet that's still awaited. Every one before it has had its event.
  pub readonly first_open: Boundary = 0,

  // A ring of the numbers that have been handed over, from `first_open` on.
  handed_over: List<Int>,
  ring_mask: u16,
} where handed_over.size == Int(ring_mask) + 1
  claim @handed_over.size.is_power_of_two()
  claim @handed_over[@first_open & @ring_mask] != @first_open
  claim every sequence in @handed_over {
    sequence < 1 << 62 and sequence - @first_open <= @ring_mask
  }

// Makes a ledger for packets that are at most `delay` ahead of the first that's still open.
pub fn Ledger.new(delay: Int) -> Ledger {
  slots = ring_size(delay + 1)
  Ledger { handed_over: List.filled(slots, -1), ring_mask: u16(slots - 1) }
}

pub fn Ledger.is_awaited(self, sequence: Sequence) -> Bool {
  sequence >= @first_open and @handed_over[sequence & @ring_mask] != sequence
}

pub inline fn Ledger.hand_over(edit self, sequence: Sequence) {
  require @first_open <= sequence

  // Reusing a place in the ring never makes an earlier packet awaited again.
  claim every n: Sequence {
    @is_awaited(n) == ((old self).is_awaited(n) and n != sequence)
  }

  if sequence == @first_open {
    @open_from(sequence + 1)
  } else {
    if sequence - @first_open > @ring_mask { panic("older packets are closed first") }
    @handed_over[sequence & @ring_mask] = sequence
  }
}

// Gives up on every packet before `limit` that's still awaited. However long an outage is,
// this goes around the ring at most once.
pub fn Ledger.close_before(edit self, limit: Int, missing: fn(Gap)) {
  claim every n: Sequence { @is_awaited(n) == ((old self).is_awaited(n) and n >= limit) }

  if limit <= @first_open { return }
  var first: Boundary = @first_open
  for sequence in @first_open..min(limit, @first_open + @handed_over.size) {
    if @is_awaited(sequence) { continue }
    if first < sequence { missing(Gap { first, count: sequence - first }) }
    first = sequence + 1
  }

  if first < limit { missing(Gap { first, count: limit - first }) }
  @open_from(limit)
}

// Moves `first_open` on to `limit`, and then past any packets that have been handed over.
inline fn Ledger.open_from(edit self, limit: Boundary) {
  proved require limit >= @first_open

  claim every n: Sequence { @is_awaited(n) == ((old self).is_awaited(n) and n >= limit) }

  var first: Boundary = limit
  while @handed_over[first & @ring_mask] == first { first += 1 }
  @first_open = first
}

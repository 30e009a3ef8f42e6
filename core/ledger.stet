// Keeps track of which packets have had their event, so that each has exactly one.
import ./code { Count }
import ./ring { ring_size }
import ./wire { Sequence }

// The packets from `first` on, of which there are `count`. An outage of any length takes one event.
pub data Gap { first: Sequence, count: Int }

// A place between two packets, which may be after the last that there could be.
pub type Boundary = Int where 0 <= it <= 1 << 62

pub type Ledger {
  // The oldest packet that's still awaited. Every one before it has had its event.
  pub readonly first_open: Boundary = 0,

  // A ring of the numbers that have been handed over, from `first_open` on.
  handed_over: List<Int>,
  ring_mask: u16,
} where handed_over.size == Int(ring_mask) + 1
  claim @handed_over.size.is_power_of_two()
  claim @handed_over[@first_open & @ring_mask] != @first_open
  claim every sequence in @handed_over {
    sequence < 1 << 62 and sequence - @first_open <= @ring_mask
  }

// How far ahead of the oldest awaited packet another can be handed over.
pub spec fn Ledger.reach(self) -> Int { @ring_mask }

// Makes a ledger for packets that are at most `delay` ahead of the first that's still open.
pub fn Ledger.new(delay: Count) -> Ledger {
  claim result.reach() >= delay and result.first_open == 0
  claim every n: Sequence { result.is_awaited(n) }

  slots = ring_size(delay + 1)
  Ledger { handed_over: List.filled(slots, -1), ring_mask: u16(slots - 1) }
}

pub fn Ledger.is_awaited(self, sequence: Sequence) -> Bool {
  sequence >= @first_open and @handed_over[sequence & @ring_mask] != sequence
}

pub inline fn Ledger.hand_over(edit self, sequence: Sequence) {
  require @first_open <= sequence
  proved require sequence - @first_open <= @reach()

  claim never panics
  claim @first_open >= old @first_open and @reach() == (old self).reach()

  // Reusing a place in the ring never makes an earlier packet awaited again.
  claim every n: Sequence {
    @is_awaited(n) == ((old self).is_awaited(n) and n != sequence)
  }

  if sequence == @first_open {
    @open_from(sequence + 1)
  } else {
    @handed_over[sequence & @ring_mask] = sequence
  }
}

// Gives up on the oldest awaited packet, and on those that follow it with no break, as far as
// `limit`. However long an outage is, this goes around the ring at most once.
pub fn Ledger.close_gap(edit self, limit: Boundary) -> Gap {
  require @first_open < limit

  spec end = result.first + result.count

  claim never panics
  claim result.first == old @first_open and result.count > 0 and end <= limit
  claim @first_open >= end and @reach() == (old self).reach()
  claim every n: Sequence {
    @is_awaited(n) == ((old self).is_awaited(n) and n >= end)
      and if result.first <= n < end { (old self).is_awaited(n) }
  }

  first = @first_open
  last = @first_closed_before(limit)
  @open_from(last)
  Gap { first, count: last - first }
}

// The first packet from `first_open` on that has had its event, or else `limit`.
inline fn Ledger.first_closed_before(self, limit: Boundary) -> Boundary {
  proved require @first_open < limit

  claim @first_open < result <= limit
  claim every n in @first_open..result { @is_awaited(n) }

  for sequence in @first_open..min(limit, @first_open + @handed_over.size) {
    if not @is_awaited(sequence) { return sequence }
  }

  limit
}

// Moves `first_open` on to `limit`, and then past any packets that have been handed over.
inline fn Ledger.open_from(edit self, limit: Boundary) {
  proved require limit >= @first_open

  claim @first_open >= limit and @reach() == (old self).reach()
  claim every n: Sequence { @is_awaited(n) == ((old self).is_awaited(n) and n >= limit) }

  var first: Boundary = limit
  while @handed_over[first & @ring_mask] == first { first += 1 }
  @first_open = first
}

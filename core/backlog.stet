// The payloads that a player has been handed, kept until their turns come.
//
// A player's most lag can be raised at any time, even after a bunch of packets has passed the old
// one, and its memory mustn't grow. So a backlog has room for the longest lag from the start. One
// ring of that size would keep leaving the processor's cache, so payloads go on a small shelf, and
// only move to the large one if they lose their slots before their turns.
import ./code { Count, PayloadSize }
import ./ledger { Boundary }
import ./shelf { Kept, Shelf }
import ./wire { Sequence }

pub type Backlog { recent: Shelf, overflow: Shelf }
  claim @recent.max_payload == @overflow.max_payload

  // A payload is only in the overflow if a later one has its slot among the recent.
  claim every n: Sequence {
    if @overflow.get(n) is not none { @recent.occupant(n) > n }
  }

pub spec fn Backlog.max_payload(self) -> Int { @recent.max_payload }

pub spec fn Backlog.reach(self) -> Int { @recent.reach() + 1 + @overflow.reach() }

pub spec fn Backlog.memory(self) -> Int { @recent.memory() + @overflow.memory() }

// Whether it has no payload with a higher number than this.
pub spec fn Backlog.ends_by(self, highest: Int) -> Bool { @recent.ends_by(highest) }

// Makes a backlog that loses a payload before its turn only to one that's more than `reach` numbers
// later. It's quickest while none is more than `usual_reach` ahead of the turn.
pub fn Backlog.new(usual_reach: Count, reach: Count, max_payload: PayloadSize) -> Backlog {
  claim never panics
  claim result.reach() >= reach and result.max_payload() == max_payload and result.ends_by(-1)
  claim every n: Sequence { result.get(n) is none }

  Backlog {
    recent: Shelf.new(usual_reach, max_payload),
    overflow: Shelf.new(max(reach - usual_reach - 1, 1), max_payload),
  }
}

// `next` is the number whose turn it is. Payloads before it may be dropped.
pub inline fn Backlog.put(
  edit self,
  sequence: Sequence,
  payload: [u8],
  was_repaired: Bool,
  next: Boundary,
) {
  require payload.size <= @recent.max_payload

  claim never panics
  claim @reach() == (old self).reach() and @max_payload() == (old self).max_payload()
  claim every highest: Int {
    if (old self).ends_by(highest) and sequence <= highest { @ends_by(highest) }
  }

  // A new payload is kept, unless one that's out of its reach has come before it.
  claim if (old self).get(sequence) is none and (old self).ends_by(sequence + @reach()) {
    @get(sequence) is some(kept) and kept.payload == payload and kept.was_repaired == was_repaired
  }

  // No payload is changed, or kept under another number. Only those that are out of reach, or whose
  // turns have passed, are lost.
  claim every n: Sequence {
    @get(n) == (old self).get(n) or match @get(n) {
      some(kept) => n == sequence
        and (old self).get(n) is none
        and kept.payload == payload
        and kept.was_repaired == was_repaired
      none => n < next or not @ends_by(n + @reach())
    }
  }

  // Whatever could keep it out of the overflow was itself displaced, by one that's out of reach.
  spec rival = @overflow.occupant(sequence)
  prove if @ends_by(sequence + @reach()) { rival <= sequence }

  if @recent.occupant(sequence) >= min(next, sequence) {
    @share_slot(sequence, payload, was_repaired)
  } else {
    @recent.put(sequence, payload, was_repaired)
  }
}

// When two payloads need one slot, the earlier goes to the overflow.
fn Backlog.share_slot(edit self, sequence: Sequence, payload: [u8], was_repaired: Bool) {
  proved require payload.size <= @recent.max_payload

  claim every n: Sequence {
    if (old self).get(n) is not none and @get(n) is none { not @ends_by(n + @reach()) }
  }

  spec before = self
  occupant = @recent.occupant(sequence)
  if occupant > sequence {
    @overflow.put(sequence, payload, was_repaired)
  } else if occupant < sequence and @recent.get(occupant) is some(kept) {
    // As in `put`, whatever could keep it out of the overflow means that it's out of reach.
    spec rival = @overflow.occupant(occupant)
    prove if rival > occupant { @recent.occupant(rival) > occupant + @reach() }
    @overflow.put(occupant, kept.payload, kept.was_repaired)
    @recent.put(sequence, payload, was_repaired)
    prove @recent.occupant(sequence) == sequence and not @ends_by(sequence - 1)
    prove every n: Sequence {
      if n != occupant and before.recent.get(n) is not none { @recent.get(n) is not none }
    }
  }
}

pub inline fn Backlog.get(self, sequence: Sequence) -> Kept? {
  claim never panics
  claim if result is some(kept) { kept.payload.size <= @max_payload() }

  @recent.get(sequence) else @overflow.get(sequence)
}

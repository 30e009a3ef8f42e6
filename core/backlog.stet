// The payloads that a player has been handed, kept until their turns come.
//
// A player's most lag can be raised at any time, even after a bunch of packets has passed the old
// one, and its memory mustn't grow. So a backlog has room for the longest lag from the start. One
// ring of that size would keep leaving the processor's cache, so payloads go on a small shelf, and
// only move to the large one if they lose their slots before their turns.
import hint

import ./code { Count, PayloadSize }
import ./ledger { Boundary }
import ./shelf { Kept, Shelf }
import ./wire { Sequence }

pub type Backlog { recent: Shelf, overflow: Shelf }
  claim @recent.max_payload == @overflow.max_payload

  // A payload is only in the overflow if a later one has its slot among the recent.
  claim every n: Sequence {
    if @overflow.get(n) is not none { @recent.occupant(n) > n }
  }

pub spec fn Backlog.max_payload(self) -> Int { @recent.max_payload }

pub spec fn Backlog.reach(self) -> Int { @recent.reach() + 1 + @overflow.reach() }

pub spec fn Backlog.memory(self) -> Int { @recent.memory() + @overflow.memory() }

// Whether it has no payload with a higher number than this.
pub spec fn Backlog.ends_by(self, highest: Int) -> Bool { @recent.ends_by(highest) }

// Makes a backlog that loses a payload before its turn only to one that's more than `reach` numbers
// later. It's quickest while none is more than `usual_reach` ahead of the turn.
pub fn Backlog.new(usual_reach: Count, reach: Count, max_payload: PayloadSize) -> Backlog {
  claim never panics
  claim result.reach() >= reach and result.max_payload() == max_payload and result.ends_by(-1)
  claim every n: Sequence { result.get(n) is none }

  Backlog {
    recent: Shelf.new(usual_reach, max_payload),
    overflow: Shelf.new(max(reach - usual_reach - 1, 1), max_payload),
  }
}

// `next` is the number whose turn it is. Payloads before it may be dropped.
pub fn Backlog.put(
  edit self,
  sequence: Sequence,
  payload: [u8],
  was_repaired: Bool,
  next: Boundary,
) {
  if @recent.occupant(sequence) >= min(next, sequence) {
    @share_slot(sequence, payload, was_repaired)
  } else {
    @recent.put(sequence, payload, was_repaired)
  }
}

// When two payloads need one slot, the earlier goes to the overflow.
fn Backlog.share_slot(edit self, sequence: Sequence, payload: [u8], was_repaired: Bool) {
  hint.no_inline()
  occupant = @recent.occupant(sequence)
  if occupant > sequence {
    @overflow.put(sequence, payload, was_repaired)
  } else if occupant < sequence and @recent.get(occupant) is some(kept) {
    @overflow.put(occupant, kept.payload, kept.was_repaired)
    @recent.put(sequence, payload, was_repaired)
  }
}

pub fn Backlog.get(self, sequence: Sequence) -> Kept? {
  claim never panics
  claim if result is some(kept) { kept.payload.size <= @max_payload() }

  @recent.get(sequence) else @overflow.get(sequence)
}

// Keeps the latest payloads under their numbers, in a fixed amount of memory.
import ./code { Count, PayloadSize }
import ./wire { Newest, Sequence }

pub data Kept { payload: [u8], was_repaired: Bool }

data Slot { sequence: Newest = -1, size: u16 = 0, was_repaired: Bool = false }

// A ring with a slot for each number. It isn't rounded up to a power of two, since that could
// double a player's memory.
pub type Shelf { pub readonly max_payload: PayloadSize, slots: List<Slot>, bytes: List<u8> }
  claim 2 <= @slots.size <= 65_536 and @bytes.size == @slots.size * @max_payload
  claim every index, slot in @slots {
    slot.size <= @max_payload and (slot.sequence < 0 or slot.sequence % @slots.size == index)
  }

pub spec fn Shelf.reach(self) -> Int { @slots.size - 1 }

// The bytes in its lists. A slot takes 16.
pub spec fn Shelf.memory(self) -> Int { @bytes.size + 16 * @slots.size }

// Whether it has no payload with a higher number than this.
pub spec fn Shelf.ends_by(self, highest: Int) -> Bool {
  every slot in @slots { slot.sequence <= highest }
}

// The number of the payload that has this one's slot, or -1 if it's empty.
pub fn Shelf.occupant(self, sequence: Sequence) -> Newest {
  claim result < 0 or result == sequence or (result - sequence).abs() > @reach()
  claim not @ends_by(result - 1) and (result < 0 or @get(result) is not none)

  @slots[sequence % @slots.size].sequence
}

// Makes a shelf that loses a payload only to one that's more than `reach` numbers later.
pub fn Shelf.new(reach: Count, max_payload: PayloadSize) -> Shelf {
  claim never panics
  claim result.reach() == reach and result.max_payload == max_payload and result.ends_by(-1)
  claim every n: Sequence { result.get(n) is none }

  Shelf {
    max_payload,
    slots: List.filled(reach + 1, Slot {}),
    bytes: List.filled((reach + 1) * max_payload, u8(0)),
  }
}

pub inline fn Shelf.put(edit self, sequence: Sequence, payload: [u8], was_repaired: Bool) {
  require payload.size <= @max_payload

  claim never panics
  claim @reach() == (old self).reach() and @max_payload == old @max_payload
  claim every highest: Int {
    if (old self).ends_by(highest) and sequence <= highest { @ends_by(highest) }
  }

  claim every n: Sequence {
    @occupant(n)
      == if n % @slots.size == sequence % @slots.size {
        max((old self).occupant(n), sequence)
      } else {
        (old self).occupant(n)
      }
  }

  // A new payload is kept, unless one that's out of its reach has come before it.
  claim if (old self).get(sequence) is none and (old self).ends_by(sequence + @reach()) {
    @get(sequence) is some(kept) and kept.payload == payload and kept.was_repaired == was_repaired
  }

  // No payload is changed, or kept under another number. Only those that are out of reach are lost.
  claim every n: Sequence {
    @get(n) == (old self).get(n) or match @get(n) {
      some(kept) => n == sequence
        and (old self).get(n) is none
        and kept.payload == payload
        and kept.was_repaired == was_repaired
      none => n < sequence - @reach()
    }
  }

  // A slot never goes back to an earlier number, so a packet or a repair is dropped if it comes
  // after a later payload has taken its slot. So is a second payload for the same number, such as a
  // repeat, or a late packet that has already been repaired.
  index = sequence % @slots.size
  if @slots[index].sequence >= sequence { return }

  start = index * @max_payload
  @bytes[start..start + payload.size].copy_from(payload)
  @slots[index] = Slot { sequence, size: u16(payload.size), was_repaired }
}

pub fn Shelf.get(self, sequence: Sequence) -> Kept? {
  claim never panics
  claim if result is some(kept) { kept.payload.size <= @max_payload }

  index = sequence % @slots.size
  slot = @slots[index]
  if slot.sequence != sequence { return none }

  start = index * @max_payload
  Kept { payload: @bytes[start..start + slot.size], was_repaired: slot.was_repaired }
}

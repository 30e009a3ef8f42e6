// The payloads that a player has been handed, kept until their turns come.
import ./code { Count, PayloadSize }
import ./wire { Newest, Sequence }

pub data Kept { payload: [u8], was_repaired: Bool }

data Slot { sequence: Newest = -1, size: u16 = 0, was_repaired: Bool = false }

// A ring with a slot for each number. It isn't rounded up to a power of two, since that could
// double a player's memory.
pub type Backlog { max_payload: PayloadSize, slots: List<Slot>, bytes: List<u8> }

// Makes a backlog that loses a payload only to one that's more than `reach` numbers later.
pub fn Backlog.new(reach: Count, max_payload: PayloadSize) -> Backlog {
  Backlog {
    max_payload,
    slots: List.filled(reach + 1, Slot {}),
    bytes: List.filled((reach + 1) * max_payload, u8(0)),
  }
}

pub fn Backlog.put(edit self, sequence: Sequence, payload: [u8], was_repaired: Bool) {
  require payload.size <= @max_payload

  // If the delay is longer than the reach, a repair can come after a later payload took its slot.
  index = sequence % @slots.size
  if @slots[index].sequence >= sequence { return }

  start = index * @max_payload
  @bytes[start..start + payload.size].copy_from(payload)
  @slots[index] = Slot { sequence, size: u16(payload.size), was_repaired }
}

pub fn Backlog.get(self, sequence: Sequence) -> Kept? {
  index = sequence % @slots.size
  slot = @slots[index]
  if slot.sequence != sequence { return none }

  start = index * @max_payload
  Kept { payload: @bytes[start..start + slot.size], was_repaired: slot.was_repaired }
}

// Helpers for the short runs of bytes that both ends keep in rings.

// The size of a ring that holds at least `count` items. It's a power of two, so that a mask finds a
// sequence number's place, with no division.
pub fn ring_size(count: Int) -> Size {
  require 1 <= count <= 1 << 32

  claim count <= result < 2 * count and result.is_power_of_two()

  1 << u64(count - 1).bit_width()
}

// Runs are usually too short for a vector loop to pay, so this goes a word at a time.
pub inline fn xor_into(edit target: [u8], source: [u8]) {
  require source.size == target.size

  var at: Size = 0
  while at + 8 <= target.size {
    target.store_le64(at, target.load_le64(at) ^ source.load_le64(at))
    at += 8
  }

  if at + 4 <= target.size {
    target.store_le32(at, target.load_le32(at) ^ source.load_le32(at))
    at += 4
  }

  while at < target.size {
    target[at] ^= source[at]
    at += 1
  }
}

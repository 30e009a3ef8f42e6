// Helpers for the short runs of bytes that both ends keep in rings.

// The size of a ring that holds at least `count` items. It's a power of two, so that a mask finds a
// sequence number's place, with no division.
pub fn ring_size(count: Int) -> Size {
  require 1 <= count <= 1 << 40

  claim count <= result < 2 * count and result.is_power_of_two()

  1 << u64(count - 1).bit_width()
}

// Runs are usually too short for a vector loop to pay, so this goes a word at a time.
pub inline fn xor_into(edit target: [u8], source: [u8]) {
  require source.size == target.size

  var at: Size = 0
  while at + 8 <= target.size {
    target.store_le64(at, target.load_le64(at) ^ source.load_le64(at))
    at += 8
  }

  if at + 4 <= target.size {
    target.store_le32(at, target.load_le32(at) ^ source.load_le32(at))
    at += 4
  }

  while at < target.size {
    target[at] ^= source[at]
    at += 1
  }
}

// As many bytes as one vector holds.
pub const block_size = 32
pub type Block = [u8; block_size]

pub inline fn load_block(bytes: [u8], at: Size) -> Block {
  require at + block_size <= bytes.size

  var block = [u8(0); block_size]
  for k in 0..block_size { block[k] = bytes[at + k] }
  block
}

pub inline fn store_block(edit bytes: [u8], at: Size, block: Block) {
  require at + block_size <= bytes.size

  for k in 0..block_size { bytes[at + k] = block[k] }
}

// Does what `copy_from` does, but with no call for a run of the usual sizes.
pub inline fn copy_into(edit target: [u8], source: [u8]) {
  require source.size == target.size

  size = source.size
  if not (8 <= size <= 256) {
    target.copy_from(source)
    return
  }

  var at: Size = 0
  while at + 8 < size {
    target.store_le64(at, source.load_le64(at))
    at += 8
  }

  target.store_le64(size - 8, source.load_le64(size - 8))
}

// CRC-32C, for data so short that a call to std's would cost more than the sum does.
import crc
import hint

import cpu/simd
import ./runs { each_word, load_tail, max_short }

// From this size on, std's folding beats a word at a time.
const long_size = 256

// A checksum that's under way. Its register is the inverse of the checksum so far.
pub type Checksum { register: u64 }

// Goes on from the checksum of the earlier bytes.
pub inline fn Checksum.after(earlier: u32) -> Checksum { Checksum { register: ~earlier } }

pub inline fn Checksum.value(self) -> u32 { ~u32.wrap(@register) }

// Adds 8 bytes, of which the first is the word's lowest.
pub inline fn Checksum.plus_word(self, word: u64) -> Checksum {
  Checksum { register: simd.crc32c(@register, word) }
}

// Adds the first `count` words of the bytes.
pub inline fn Checksum.plus_words(self, bytes: [u8], count: Size) -> Checksum {
  require 8 * count <= bytes.size

  var register = @register
  for k in 0..count { register = simd.crc32c(register, bytes.load_le64(8 * k)) }
  Checksum { register }
}

// Adds the bytes after the last whole word, which `load` reads.
pub inline fn Checksum.plus_tail(self, bytes: [u8], load: fn([u8]) -> u64) -> Checksum {
  if bytes.size & 7 == 0 { return self }
  bits = 8 * (bytes.size & 7)

  // Zeros leave an empty register as it is, so they can pad the front of a word.
  padded = (load(bytes) ^ @register) <<% (64 - bits)
  Checksum { register: simd.crc32c(0, padded) ^ (@register >> bits) }
}

pub inline fn Checksum.plus_short(self, bytes: [u8], load: fn([u8]) -> u64) -> Checksum {
  require bytes.size <= max_short

  var sum = self
  each_word(bytes.size, at => { sum = sum.plus_word(bytes.load_le64(at)) })
  sum.plus_tail(bytes, load)
}

pub fn Checksum.plus(self, bytes: [u8]) -> Checksum {
  hint.no_inline()
  if bytes.size >= long_size { return Checksum.after(crc.crc32c(@value(), bytes)) }
  @plus_words(bytes, bytes.size >> 3).plus_tail(bytes, load_tail)
}

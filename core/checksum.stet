// CRC-32C, for data so short that a call to std's would cost more than the sum does.
import crc
import hint
import cpu/simd

// From this size on, std's folding beats a word at a time.
const long_size = 256

// A checksum that's under way. Its register is the inverse of the checksum so far.
pub type Checksum { register: u64 }

// Goes on from the checksum of the earlier bytes.
pub inline fn Checksum.after(earlier: u32) -> Checksum { Checksum { register: ~earlier } }

pub inline fn Checksum.value(self) -> u32 { ~u32.wrap(@register) }

// Adds 8 bytes, of which the first is the word's lowest.
pub inline fn Checksum.plus_word(self, word: u64) -> Checksum {
  Checksum { register: simd.crc32c(@register, word) }
}

pub inline fn Checksum.plus(self, bytes: [u8]) -> Checksum {
  if bytes.size >= long_size {
    hint.cold_path()
    return Checksum.after(crc.crc32c(@value(), bytes))
  }

  var register = @register, at: Size = 0
  while at + 8 <= bytes.size {
    register = simd.crc32c(register, bytes.load_le64(at))
    at += 8
  }

  bits = 8 * (bytes.size & 7)
  if bits == 0 { return Checksum { register } }
  tail = if bytes.size >= 8 {
    bytes.load_le64(bytes.size - 8) >> (64 - bits)
  } else {
    bytes.load_le64_padded()
  }

  // Zeros leave an empty register as it is, so they can pad the front of the last word.
  Checksum { register: simd.crc32c(0, (tail ^ register) <<% (64 - bits)) ^ (register >> bits) }
}

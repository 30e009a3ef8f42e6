// Helpers for a word that's used as a set of bits.

// A bit's place in a word, from the lowest.
pub type Bit = Int where 0 <= it <= 63

pub fn low_bits(count: Bit) -> u64 {
  claim every k in 0..64 { has_bit(result, k) == (k < count) }

  (u64(1) << count) - 1
}

// A word whose top `count` bits are set, as far as it has them.
pub inline fn high_bits(count: Int) -> u64 {
  claim every k in 0..64 { has_bit(result, k) == (k >= 64 - count) }

  if count <= 0 { 0 } else if count >= 64 { ~u64(0) } else { ~low_bits(64 - count) }
}

pub inline fn with_bit(bits: u64, place: Bit) -> u64 {
  claim every k in 0..64 { has_bit(result, k) == (k == place or has_bit(bits, k)) }

  bits | (u64(1) << place)
}

pub inline fn without_bit(bits: u64, place: Bit) -> u64 {
  claim every k in 0..64 { has_bit(result, k) == (k != place and has_bit(bits, k)) }

  bits & ~(u64(1) << place)
}

// Clears the lowest bit that's set, and returns its place.
pub inline fn pop_bit(edit bits: u64) -> Bit {
  proved require bits != 0

  claim has_bit(old bits, result) and bits < old bits
  claim every k in 0..64 { has_bit(bits, k) == (k > result and has_bit(old bits, k)) }
  claim every k in 0..result { not has_bit(old bits, k) }

  place = bits.trailing_zeros()
  bits &= bits - 1
  place
}

pub spec fn is_subset(some_bits: u64, all_bits: u64) -> Bool {
  every k in 0..64 { not has_bit(some_bits, k) or has_bit(all_bits, k) }
}

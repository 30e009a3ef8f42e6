// A set of recent packets' numbers, which costs nothing to keep while none is added.
import ./ledger { Boundary }
import ./masks { high_bits }

// The bits are for the 128 numbers before `end`, from the lowest of `older` to the highest of
// `newer`. Earlier numbers are forgotten.
pub type History { older: u64 = 0, newer: u64 = 0, pub readonly end: Boundary = 0 }

// A number that may be a little before the stream's first, or after its last.
pub type Near = Int where -1024 <= it <= (1 << 62) + 1024

pub spec fn History.holds(self, sequence: Int) -> Bool {
  has_bit(@older, sequence - @end + 128) or has_bit(@newer, sequence - @end + 64)
}

pub fn History.new() -> History {
  claim result.end == 0 and every n: Int { not result.holds(n) }

  History {}
}

// Bit k says whether `first + k` is in the set.
pub inline fn History.bits_from(self, first: Near) -> u64 {
  claim never panics
  claim every k in 0..64 { has_bit(result, k) == @holds(first + k) }

  age = @end - first
  if age <= 0 { return 0 }
  if age <= 64 { return @newer >> (64 - age) }
  if age < 128 { return (@older >> (128 - age)) | (@newer <<% (age - 64)) }
  if age < 192 { @older <<% (age - 128) } else { 0 }
}

pub fn History.has(self, sequence: Near) -> Bool {
  claim result == @holds(sequence)

  @bits_from(sequence) & 1 != 0
}

// Adds the numbers in `first..end`, which have to follow any that were added before.
pub fn History.add(edit self, first: Int, end: Boundary) {
  require @end <= first < end

  claim never panics
  claim @end == end
  claim every n: Int {
    @holds(n) == (n >= end - 128 and (first <= n < end or (old self).holds(n)))
  }

  count = end - first
  (@older, @newer) =
    (@bits_from(end - 128) | high_bits(count - 64), @bits_from(end - 64) | high_bits(count))
  @end = end
}

pub inline fn History.remove(edit self, sequence: Near) {
  claim never panics
  claim @end == old @end
  claim every n: Int { @holds(n) == (n != sequence and (old self).holds(n)) }

  age = @end - sequence
  if 0 < age <= 64 {
    @newer &= ~(u64(1) << (64 - age))
  } else if 64 < age <= 128 {
    @older &= ~(u64(1) << (128 - age))
  }
}

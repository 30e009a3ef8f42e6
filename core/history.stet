// A set of recent packets' numbers, which costs nothing to keep while none is added.
import ./solver { low_bits }

// The bits are for the 128 numbers before `end`, from the lowest of `older` to the highest of
// `newer`. Earlier numbers are forgotten.
pub type History { older: u64 = 0, newer: u64 = 0, end: Int = 0 }

pub fn History.new() -> History { History {} }

// Bit k says whether `first + k` is in the set.
pub inline fn History.bits_from(self, first: Int) -> u64 {
  age = @end - first
  if age <= 0 { return 0 }
  if age <= 64 { return @newer >> (64 - age) }
  if age < 128 { return (@older >> (128 - age)) | (@newer <<% (age - 64)) }
  if age < 192 { @older <<% (age - 128) } else { 0 }
}

pub fn History.has(self, sequence: Int) -> Bool { @bits_from(sequence) & 1 != 0 }

// Adds the numbers in `first..end`, which have to follow any that were added before.
pub fn History.add(edit self, first: Int, end: Int) {
  require @end <= first < end

  count = end - first
  (@older, @newer) =
    (@bits_from(end - 128) | high_bits(count - 64), @bits_from(end - 64) | high_bits(count))
  @end = end
}

pub inline fn History.remove(edit self, sequence: Int) {
  age = @end - sequence
  if 0 < age <= 64 {
    @newer &= ~(u64(1) << (64 - age))
  } else if 64 < age <= 128 {
    @older &= ~(u64(1) << (128 - age))
  }
}

// A word whose top `count` bits are set, as far as it has them.
inline fn high_bits(count: Int) -> u64 {
  if count <= 0 { 0 } else if count >= 64 { ~u64(0) } else { ~low_bits(64 - count) }
}

// The runs of bytes that both ends keep in rings, and quick ways to XOR and copy short ones.

// `size` bytes from `source` on, in the slot that's `lag` packets back, go into an XOR from
// `target` on.
pub data Run { lag: Int, source: Size, target: Size, size: Size }

pub fn Run.fits(self, slot_size: Int, mix_size: Int) -> Bool {
  -65_535 <= @lag <= 65_535 and @source + @size <= slot_size and @target + @size <= mix_size
}

pub spec fn Run.covers(self, at: Int) -> Bool { @target <= at < @target + @size }

// Runs are usually too short for a vector loop to pay, so this goes a word at a time.
pub inline fn xor_into(edit target: [u8], source: [u8]) {
  require source.size == target.size

  claim every i in 0..target.size { target[i] == (old target)[i] ^ source[i] }

  var at: Size = 0
  while at + 8 <= target.size {
    invariant at <= target.size and is_xored_up_to(target, old target, source, at)

    target.store_le64(at, target.load_le64(at) ^ source.load_le64(at))
    at += 8
  }

  if at + 4 <= target.size {
    target.store_le32(at, target.load_le32(at) ^ source.load_le32(at))
    at += 4
  }

  while at < target.size {
    target[at] ^= source[at]
    at += 1
  }
}

spec fn is_xored_up_to(target: [u8], before: [u8], source: [u8], end: Int) -> Bool {
  target.size == before.size == source.size and every i in 0..target.size {
    target[i] == if i < end { before[i] ^ source[i] } else { before[i] }
  }
}

pub const max_unrolled = 8

// Calls `work` with `count`. Each count gets its own copy of the work, in which it's a constant, so
// a loop or a copy of that length becomes a few instructions in a row.
pub inline fn unrolled<T>(count: Size, work: fn(Size) -> T) -> T {
  require count <= max_unrolled

  match count {
    0 => work(0)
    1 => work(1)
    2 => work(2)
    3 => work(3)
    4 => work(4)
    5 => work(5)
    6 => work(6)
    7 => work(7)
    else => work(8)
  }
}

// A short run has at most 8 whole words, and then a tail of up to 7 bytes.
pub const max_short = 71
pub type ShortSize = Int where 0 <= it <= max_short

// The bytes after the last whole word, with the first of them lowest.
pub inline fn load_tail(bytes: [u8]) -> u64 {
  claim every k in 0..8 {
    byte_of(result, k) == (bytes.get((bytes.size & ~7) + k) else 0)
  }

  bits = 8 * (bytes.size & 7)
  if bits == 0 { return 0 }
  if bytes.size < 8 { return bytes.load_le64_padded() }
  bytes.load_le64(bytes.size - 8) >> (64 - bits)
}

// Copies a short run. It stores whole words, so it may write zeros in the 7 bytes after the run.
pub inline fn copy_short(edit target: [u8], source: [u8]) {
  require source.size <= max_short and source.size + 8 <= target.size

  claim target[..source.size] == source
  claim every i in source.size + 7..target.size { target[i] == (old target)[i] }

  unrolled(source.size >> 3, words => target[..8 * words].copy_from(source[..8 * words]))
  if source.size & 7 != 0 { target.store_le64(source.size & ~7, load_tail(source)) }
}

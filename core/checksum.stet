// CRC-32C, for bytes that may be so few that a call to std's would cost more than the sum does.
import crc

// Up to this size, looking each byte up is quicker.
const max_looked_up = 23

// What a byte does to an empty register, for each of its places in a word.
const sums = make_sums()

fn make_sums() -> [[u32; 256]; 8] {
  var made = [[u32(0); 256]; 8]
  for place in 0..8 {
    for byte in 0..256 {
      made[place][byte] = ~crc.crc32c(~u32(0), (u64(byte) << (8 * place)).le_bytes())
    }
  }

  made
}

// Returns what `crc.crc32c` does.
pub inline fn extend(earlier: u32, bytes: [u8]) -> u32 {
  size = bytes.size
  if size > max_looked_up { return crc.crc32c(earlier, bytes) }

  var register = ~earlier
  if size >= 8 { register = step<8>(register, bytes[..8]) }
  if size >= 16 { register = step<8>(register, bytes[8..16]) }
  if size & 7 == 0 { return ~register }
  if size & 4 != 0 {
    register = step<4>(register, bytes[size & ~7..(size & ~7) + 4])
  }

  if size & 3 == 0 { return ~register }
  for byte in bytes[size & ~3..] {
    register = sums[7][u8.wrap(register) ^ byte] ^ (register >> 8)
  }

  ~register
}

// Takes in n bytes at once, where n is 4 or 8.
inline fn step<n>(register: u32, bytes: [u8]) -> u32 {
  require bytes.size == n

  first = bytes.load_le32(0) ^ register
  var sum = u32(0)
  for k in 4..n { sum ^= sums[8 - n + k][bytes[k]] }
  for k in 0..4 { sum ^= sums[8 - n + k][u8.wrap(first >> (8 * k))] }
  sum
}

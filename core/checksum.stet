// A packet's checksum, which is a CRC-32C. Its bytes may be so few that a call to std's would cost
// more than the work does.
import crc { Crc, crc32c_of }

part proofs/checksum

// Up to this size, looking each byte up is quicker.
const max_looked_up = 23

// What a byte does to an empty register, for each of its places in a word.
type Sums { at: [[u32; 256]; 8] }
  claim every place in 0..8 { has_sums(@at[place], place, 256) }

const sums = make_sums()

fn make_sums() -> Sums {
  var made = [[u32(0); 256]; 8]
  for place in 0..8 {
    for byte in 0..256 {
      invariant has_sums(made[place], place, byte)

      proof lone_byte(u8(byte), place, (u64(byte) << (8 * place)).le_bytes())
      made[place][byte] = ~crc.crc32c(~u32(0), (u64(byte) << (8 * place)).le_bytes())
    }
  }

  Sums { at: made }
}

pub inline fn extend(earlier: u32, bytes: [u8]) -> u32 {
  claim result == crc32c_of(earlier, bytes)

  size = bytes.size
  if size > max_looked_up { return crc.crc32c(earlier, bytes) }

  var register = ~earlier
  if size >= 8 { register = step<8>(register, bytes[..8]) }
  if size >= 16 { register = step<8>(register, bytes[8..16]) }
  proof feeds_on(~earlier, bytes, 0, min(size, 8))
  proof if size >= 16 { feeds_on(~earlier, bytes, 8, 16) }
  prove register == fed(~earlier, bytes, size & ~7)
  if size & 7 == 0 { return ~register }
  if size & 4 != 0 {
    register = step<4>(register, bytes[size & ~7..(size & ~7) + 4])
    proof feeds_on(~earlier, bytes, size & ~7, (size & ~7) + 4)
  }

  if size & 3 == 0 { return ~register }
  for at, byte in bytes[size & ~3..] {
    invariant register == fed(~earlier, bytes, (size & ~3) + at)

    proof looks_up_byte(register, byte)
    register = sums.at[7][u8.wrap(register) ^ byte] ^ (register >> 8)
  }

  ~register
}

// Takes in n bytes at once, where n is 4 or 8.
inline fn step<n>(register: u32, bytes: [u8]) -> u32 {
  require bytes.size == n

  claim result == fed(register, bytes, n)

  proof looks_up_word(register, bytes)
  first = bytes.load_le32(0) ^ register
  var sum = u32(0)
  for k in 4..n {
    invariant sum == sums_between(register, bytes, 4, k)

    proof unfold sum_for(register, bytes, k)
    sum ^= sums.at[8 - n + k][bytes[k]]
  }

  for k in 0..4 {
    invariant sum == sums_between(register, bytes, 4, n) ^ sums_between(register, bytes, 0, k)

    prove u8.wrap(first >> (8 * k)) == u8.wrap(register >> (8 * k)) ^ bytes[k] by { cases k }
    prove sums.at[8 - n + k][u8.wrap(first >> (8 * k))] == sum_for(register, bytes, k)

    proof xor_regroups(
      sums_between(register, bytes, 4, n),
      sums_between(register, bytes, 0, k),
      sum_for(register, bytes, k),
    )
    sum ^= sums.at[8 - n + k][u8.wrap(first >> (8 * k))]
  }

  sum
}

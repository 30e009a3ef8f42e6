// Why looking bytes up gives their CRC. A CRC is linear, so each byte's effect can be found alone.
part of checksum

const polynomial: u32 = 0x82f6_3b78

// The register after the first `count` bytes, by std's definition, which goes a bit at a time.
spec fn fed(register: u32, bytes: [u8], count: Int) -> u32 {
  require count <= bytes.size

  Crc.register_after(register, polynomial, bytes, count)
}

// The register after `count` bytes of zeros.
spec fn aged(register: u32, count: Int) -> u32 { Crc.shift_bits(register, polynomial, 8 * count) }

spec fn has_sums(row: [u32; 256], place: Int, count: Int) -> Bool {
  every byte in 0..min(count, 256) { row[byte] == aged(u32(byte), 8 - place) }
}

proof fn feeds_on(register: u32, bytes: [u8], first: Int, end: Int) {
  require 0 <= first <= end <= bytes.size

  claim fed(fed(register, bytes, first), bytes[first..end], end - first)
    == fed(register, bytes, end)

  crc.register_after_split(register, polynomial, bytes, first, end - first)
  crc.register_after_prefix(
    fed(register, bytes, first),
    polynomial,
    bytes[first..],
    end - first,
    end - first,
  )
}

proof fn lone_byte(byte: u8, place: Int, bytes: [u8]) {
  require 0 <= place < bytes.size
  require every k in 0..bytes.size {
    bytes[k] == if k == place { byte } else { 0 }
  }

  claim fed(0, bytes, bytes.size) == aged(u32(byte), bytes.size - place)

  crc.shift_bits_zero(polynomial, 8)
  prove every k in 0..place + 1 { fed(0, bytes, k) == 0 }
  prove every k in place + 1..bytes.size + 1 { fed(0, bytes, k) == aged(u32(byte), k - place) } by {
    crc.shift_bits_add(u32(byte), polynomial, 8 * (k - 1 - place), 8)
  }
}

proof fn xor_regroups(a: u32, b: u32, c: u32) { claim (a ^ b) ^ c == a ^ (b ^ c) }

proof fn feeding_is_linear(a: u32, b: u32, bytes: [u8], count: Int) {
  require 0 <= count <= bytes.size
  decreases count

  claim fed(a ^ b, bytes, count) == aged(a, count) ^ fed(b, bytes, count)

  if count > 0 {
    feeding_is_linear(a, b, bytes, count - 1)
    prove fed(a ^ b, bytes, count) == aged(fed(a ^ b, bytes, count - 1) ^ u32(bytes[count - 1]), 1)
    prove fed(b, bytes, count) == aged(fed(b, bytes, count - 1) ^ u32(bytes[count - 1]), 1)
    crc.shift_bits_add(a, polynomial, 8 * (count - 1), 8)
  }
}

proof fn sums_are_right(place: Int, byte: u8) {
  require 0 <= place < 8

  claim sums.at[place][byte] == aged(u32(byte), 8 - place)
}

proof fn looks_up_byte(register: u32, byte: u8) {
  claim aged(register ^ u32(byte), 1) == sums.at[7][u8.wrap(register) ^ byte] ^ (register >> 8)
}

// The XOR of a sum for each byte from `at` on, which each take in a byte of the register.
spec fn looked_up(register: u32, bytes: [u8], at: Int) -> u32 {
  require 0 <= at <= bytes.size <= 8
  decreases bytes.size - at

  if at == bytes.size { return register }
  sums.at[8 - bytes.size + at][u8.wrap(register) ^ bytes[at]]
    ^ looked_up(register >> 8, bytes, at + 1)
}

proof fn looks_up_rest(register: u32, bytes: [u8], at: Int) {
  require 0 <= at <= bytes.size <= 8
  decreases bytes.size - at

  claim looked_up(register, bytes, at) == fed(register, bytes[at..], bytes.size - at)

  if at < bytes.size {
    spec low = u8.wrap(register) ^ bytes[at]
    spec left = bytes.size - at - 1
    looks_up_rest(register >> 8, bytes, at + 1)
    looks_up_byte(register, bytes[at])
    sums_are_right(7 - left, low)
    feeds_on(register, bytes[at..], 1, left + 1)
    feeding_is_linear(aged(u32(low), 1), register >> 8, bytes[at + 1..], left)
    crc.shift_bits_add(u32(low), polynomial, 8, 8 * left)
  }
}

// What `step` looks up for byte k.
spec fn sum_for(register: u32, bytes: [u8], k: Int) -> u32 {
  opaque

  require 0 <= k < bytes.size <= 8

  sums.at[8 - bytes.size + k][(if k < 4 { u8.wrap(register >> (8 * k)) } else { 0 }) ^ bytes[k]]
}

spec fn sums_between(register: u32, bytes: [u8], first: Int, end: Int) -> u32 {
  require 0 <= first <= end <= bytes.size <= 8
  decreases end - first

  if first == end {
    0
  } else {
    sums_between(register, bytes, first, end - 1) ^ sum_for(register, bytes, end - 1)
  }
}

proof fn looks_up_from(register: u32, bytes: [u8], at: Int) {
  require 0 <= at <= bytes.size <= 8
  decreases at

  spec rest = if at < 4 { register >> (8 * at) } else { u32(0) }

  claim looked_up(register, bytes, 0)
    == sums_between(register, bytes, 0, at) ^ looked_up(rest, bytes, at)

  if at > 0 {
    spec before = if at <= 4 { register >> (8 * (at - 1)) } else { u32(0) }
    looks_up_from(register, bytes, at - 1)
    prove before >> 8 == rest

    xor_regroups(
      sums_between(register, bytes, 0, at - 1),
      sum_for(register, bytes, at - 1),
      looked_up(rest, bytes, at),
    )
  }
}

proof fn sums_split(register: u32, bytes: [u8], middle: Int, end: Int) {
  require 0 <= middle <= end <= bytes.size <= 8
  decreases end

  claim sums_between(register, bytes, 0, end)
    == sums_between(register, bytes, 0, middle) ^ sums_between(register, bytes, middle, end)

  if middle < end {
    sums_split(register, bytes, middle, end - 1)
    xor_regroups(
      sums_between(register, bytes, 0, middle),
      sums_between(register, bytes, middle, end - 1),
      sum_for(register, bytes, end - 1),
    )
  }
}

proof fn looks_up_word(register: u32, bytes: [u8]) {
  require 4 <= bytes.size <= 8

  claim fed(register, bytes, bytes.size)
    == sums_between(register, bytes, 4, bytes.size) ^ sums_between(register, bytes, 0, 4)

  looks_up_rest(register, bytes, 0)
  looks_up_from(register, bytes, bytes.size)
  sums_split(register, bytes, 4, bytes.size)
}

// Why a CRC tells streams apart. Shifting the register loses nothing, so a difference stays.

proof fn shifting_keeps_apart(a: u32, b: u32, bits: Int) {
  require a != b and 0 <= bits
  decreases bits

  claim Crc.shift_bits(a, polynomial, bits) != Crc.shift_bits(b, polynomial, bits)

  if bits > 0 {
    shifting_keeps_apart(a, b, bits - 1)
    shift_keeps_apart(
      Crc.shift_bits(a, polynomial, bits - 1),
      Crc.shift_bits(b, polynomial, bits - 1),
    )
  }
}

proof fn shift_keeps_apart(a: u32, b: u32) {
  require a != b

  claim Crc.shift_one_bit(a, polynomial) != Crc.shift_one_bit(b, polynomial)
}

pub proof fn crc32c_keeps_apart(a: u32, b: u32, bytes: [u8]) {
  require a != b

  claim crc32c_of(a, bytes) != crc32c_of(b, bytes)

  feeding_is_linear(~a, 0, bytes, bytes.size)
  feeding_is_linear(~b, 0, bytes, bytes.size)
  shifting_keeps_apart(~a, ~b, 8 * bytes.size)
}

// Up to four bytes could all be put in the register before it's shifted.
spec fn word_of(bytes: [u8]) -> u32 {
  u32(bytes.get(0) else 0)
    | (u32(bytes.get(1) else 0) << 8)
    | (u32(bytes.get(2) else 0) << 16)
    | (u32(bytes.get(3) else 0) << 24)
}

proof fn feeds_word(register: u32, bytes: [u8], count: Int) {
  require 0 <= count <= bytes.size <= 4
  decreases count

  claim aged(register ^ word_of(bytes), count)
    == fed(register, bytes, count) ^ word_of(bytes[count..])

  if count > 0 {
    spec (before, byte) = (fed(register, bytes, count - 1), bytes[count - 1])
    spec rest = word_of(bytes[count..])
    feeds_word(register, bytes, count - 1)
    crc.shift_bits_add(register ^ word_of(bytes), polynomial, 8 * (count - 1), 8)
    prove word_of(bytes[count - 1..]) == u32(byte) ^ (rest <<% 8) and rest < 1 << 24
    takes_low_byte(before, byte, rest)
  }
}

proof fn takes_low_byte(register: u32, byte: u8, rest: u32) {
  require rest < 1 << 24

  claim aged(register ^ (u32(byte) ^ (rest <<% 8)), 1) == aged(register ^ u32(byte), 1) ^ rest
}

// Any change within four bytes in a row changes the CRC.
pub proof fn crc32c_shows_word(before: [u8], a: [u8], b: [u8], after: [u8]) {
  require a.size == b.size <= 4 and a != b

  claim crc32c_of(0, before + a + after) != crc32c_of(0, before + b + after)

  spec start = crc32c_of(0, before)
  feeds_word(~start, a, a.size)
  feeds_word(~start, b, b.size)
  prove word_of(a) != word_of(b)
  shifting_keeps_apart(~start ^ word_of(a), ~start ^ word_of(b), 8 * a.size)
  crc32c_keeps_apart(crc32c_of(0, before + a), crc32c_of(0, before + b), after)
}

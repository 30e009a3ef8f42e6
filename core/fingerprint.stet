// A frame's fingerprint, which tells a rebuilt payload from a mix of several.
//
// A repair XORs pieces of frames together, so this mustn't be a CRC or any other linear sum. To a
// CRC, all fields that are followed by their own CRCs look alike, and so it would miss one being
// XORed into another frame. This multiplies words together instead, in the manner of wyhash. It's
// about twice as fast as the xxh package, which matters since both ends hash every payload.
//
// It's for accidents, and is no defense against an attacker.
import splitmix

// These are arbitrary.
const salts: [u64; 4] = [
  0x2413_95b4_c76a_6239,
  0xbfe0_b949_0abb_b539,
  0x6452_f8c5_0df7_e041,
  0x6978_0afe_da01_1c89,
]

// If this were inline, proofs that name it would have to assume that it returns.
pub fn of(identity: u32, sequence: u64, payload: [u8]) -> u32 {
  claim never panics
  claim terminates

  // Each packet has its own key, so no payload is weak under every number.
  key = splitmix.mix(sequence +% (u64(identity) << 32) +% splitmix.increment)
  size = payload.size
  var state = key ^ salts[0], at: Size = 0
  if size > 64 {
    at = (size - 1) & ~63
    state = absorb_stripes(key, payload[..at])
  }

  for pair in 0..3 {
    if at + 16 * pair + 16 >= size { break }
    state = absorb(state, key, payload, at + 16 * pair)
  }

  // The last two words may overlap each other, or those before them.
  state = if size >= 8 {
    fold(payload.load_le64(max(size - 16, 0)) ^ key, payload.load_le64(size - 8) ^ state)
  } else {
    fold(payload.load_le64_padded() ^ key, state)
  }

  u32.wrap(fold(state ^ u64(size), salts[1]))
}

// A stripe has 16 bytes for each of four states, so that no product waits for the last.
fn absorb_stripes(key: u64, stripes: [u8]) -> u64 {
  claim never panics
  claim terminates

  var states = [key ^ salts[0], key ^ salts[1], key ^ salts[2], key ^ salts[3]], at: Size = 0
  while at + 64 <= stripes.size {
    for lane in 0..4 {
      states[lane] = absorb(states[lane], key, stripes, at + 16 * lane)
    }

    at += 64
  }

  states[0] ^ states[1] ^ states[2] ^ states[3]
}

// Takes in 16 bytes.
inline fn absorb(state: u64, key: u64, bytes: [u8], at: Size) -> u64 {
  require at + 16 <= bytes.size

  fold(bytes.load_le64(at) ^ key, bytes.load_le64(at + 8) ^ state)
}

// The two halves of a product, XORed together.
inline fn fold(a: u64, b: u64) -> u64 { (a *% b) ^ a.mul_high(b) }

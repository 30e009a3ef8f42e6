// Payloads for the programs that send millions. Each is a piece of one run of random bytes, so that
// making and checking it takes little of the time, and none has to be kept.
import random

// It's prime, so that the payloads don't repeat in step with a ring or with a pattern of losses.
const payload_variants = 1021

pub type Noise { bytes: List<u8>, size: Size }

// Each payload has `size` bytes.
pub fn Noise.new(size: Size) -> Noise {
  var rng = random.new(1)
  Noise { bytes: rng.bytes(size + payload_variants), size }
}

pub fn Noise.payload(self, sequence: Int) -> [u8] {
  start = sequence % payload_variants
  @bytes[start..start + @size]
}

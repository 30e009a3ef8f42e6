import random

test "it agrees with std at every size" (earlier: u32, seed: u32) {
  var rng = random.new(seed)
  for size in 0..max_looked_up + 10 {
    bytes = rng.bytes(size)
    expect extend(earlier, bytes) == crc.crc32c(earlier, bytes)
  }
}

test "every bit of a payload matters, and so do its size, its number and its stream" {
  size = each(0..=150)
  for fill in [u8(0), 0xff] {
    var payload = List.filled(size, fill)
    fingerprint = of(1, 5, payload)
    expect of(2, 5, payload) != fingerprint and of(1, 6, payload) != fingerprint
    expect of(1, 5, payload + [fill]) != fingerprint
    for bit in 0..8 * size {
      payload[bit / 8] ^= u8(1) << (bit % 8)
      expect of(1, 5, payload) != fingerprint
      payload[bit / 8] = fill
    }
  }
}

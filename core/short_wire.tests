test "a short packet and its frame are the same as any other" {
  size = each(0..=max_short)
  payload = List.filled_by(size, i => u8.wrap(i * 37 + 1))
  var packet = List.filled(100, u8(0xff)), frame = [u8(0xff); frame_room]
  var expected = copy packet, expected_frame = copy frame
  checksum_so_far = wire.write_start(edit expected, 9, 258, payload)
  fingerprint = wire.frame_fingerprint(9, 258, payload)
  wire.write_frame(edit expected_frame, fingerprint, payload)

  expect write_start_and_frame(edit packet, edit frame, 9, 258, payload) == checksum_so_far
  expect packet[..header_size + size] == expected[..header_size + size] and frame == expected_frame

  frame.fill(0xff)
  write_frame(edit frame, fingerprint, payload)
  expect frame == expected_frame
}

test "a short packet with any bit flipped is refused" {
  (size, parity_size) = each((0, 1), (3, 7), (16, 8), (29, 20), (max_short, max_short))
  parity_at = header_size + size
  var bytes = List.filled_by(parity_at + parity_size + checksum_size, i => u8.wrap(i * 37 + 1))
  checksum_so_far = wire.write_start(edit bytes, 9, 258, List.filled(size, u8(5)))
  _ = wire.write_end(edit bytes, checksum_so_far, parity_at, parity_size)
  expect matches_checksum(bytes, size, parity_size, 9)
  for bit in 0..bytes.size * 8 {
    var damaged = copy bytes
    damaged[bit / 8] ^= u8(1) << (bit % 8)
    expect not matches_checksum(damaged, size, parity_size, 9)
  }
}

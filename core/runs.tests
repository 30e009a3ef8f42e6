test "xor_into agrees with a byte at a time, at every small size" {
  size = each(0..70)
  source = List.filled_by(size, i => u8.wrap(i * 37 + 1))
  var target = List.filled_by(size, i => u8.wrap(i * 101 + 7))
  expected = List.filled_by(size, i => target[i] ^ source[i])
  xor_into(edit target, source)
  expect target == expected
}

test "copy_short copies a run of any short size" {
  size = each(0..=max_short)
  source = List.filled_by(size, i => u8.wrap(i * 37 + 1))
  var target = List.filled(size + 8, u8(0xff))
  copy_short(edit target, source)
  expect target[..size] == source
}

test "load_tail gives the bytes after the last whole word" {
  size = each(0..24)
  bytes = List.filled_by(size, i => u8.wrap(i * 37 + 200))
  expected = bytes[size & ~7..].load_le64_padded()
  expect load_tail(bytes) == expected
}

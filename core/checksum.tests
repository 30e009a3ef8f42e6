test "it agrees with std at every size" {
  for size in 0..long_size + 20 {
    bytes = List.filled_by(size, i => u8.wrap(i * 37 + size))
    expect Checksum.after(99).plus(bytes).value() == crc.crc32c(99, bytes)
    if size <= max_short {
      expect Checksum.after(99).plus_short(bytes, load_tail).value() == crc.crc32c(99, bytes)
    }
  }
}

test "it agrees with std on any bytes" (earlier: u32, word: u64, bytes: List<u8>) {
  expected = crc.crc32c(earlier, concat([word.le_bytes(), bytes]))
  expect Checksum.after(earlier).plus_word(word).plus(bytes).value() == expected
}

// The bytes in the lists that have a part for each packet.
fn EagerWindow.ring_bytes(self) -> Int {
  @frames.size
    + @is_known.size
    + @residues.size
    + 4 * (@slots.size + @equations.size)
    + 8 * @rebuilt.items.size
}

// The code with the longest burst and the largest payload that's accepted for a delay.
fn largest_code(delay: Int) -> Code {
  for max_payload in reverse 0..1 << 16 {
    return Code.new(delay, delay, max_payload) catch _ { continue }
  }

  panic("an empty payload suits any delay")
}

test "no settings that are accepted take more memory than README.md says" {
  // A ring has the most room to spare if the delay is just over a power of two. Of the 450 MiB,
  // one is left for the rest of the receiver.
  for delay in List.filled_by(10, k => (64 << k) + 1) + [65_535] {
    expect EagerWindow.new(largest_code(delay)).ring_bytes() <= 449 << 20
  }
}

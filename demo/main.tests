import system { FakeLog, FakeStdout }

test "a reading survives its bytes" (reading: Reading) {
  expect Reading.from_bytes(reading.bytes()) == reading
}

test "the demo repairs most of what's lost, and nothing is wrong" {
  set_time_limit(120s)
  var stdout = FakeStdout.new()
  code = with Console = edit stdout, Log = FakeLog.new() { main() }
  expect code == 0
  expect stdout.out.contains("""
    The radio lost 1225.
      repaired  951, at most 21 ms late
      missing   274
      wrong     0
    """)
}

import system { FakeLog, FakeStdout }

test "a reading survives its bytes" (reading: Reading) {
  expect Reading.from_bytes(reading.bytes()) == reading
}

test "the demo repairs most of what's lost, and nothing is wrong" {
  set_time_limit(120s)
  var stdout = FakeStdout.new()
  code = with Console = edit stdout, Log = FakeLog.new() { main() }
  expect code == 0
  expect stdout.out.contains("""
    The radio lost 1225.
      repaired  951, at most 21 ms late
      missing   274
      wrong     0
    """)
  expect stdout.out.contains("""
    A player rides out 4 ms of jitter and a pause of 25 ms.
      played    60,000, all in order and as they were sent
      missing   0
      skipped   0
    """)
}

test "the cab holds the last force through a pause, until it's too old" {
  readings = digging.dig(100)
  trouble = Trouble { jitter_ms: 0, pause_before: 50, pause_ms: 25 }
  frames = cab.ride(Code.new(8, 21, reading_size), readings, trouble).frames
  expect frames[70].played == readings[49] and frames[96].played == readings[50]
  expect frames[71..96].all(frame => frame.played is none)
  expect frames[71..81].all(frame => frame.felt == readings[49])
  expect frames[81..96].all(frame => frame.felt is none)
}

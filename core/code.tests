test "settings outside their ranges are refused" {
  expect Code.new(0, 4, 10) fails :burst_out_of_range
  expect Code.new(65_536, 65_536, 10) fails :burst_out_of_range
  expect Code.new(5, 4, 10) fails :delay_out_of_range
  expect Code.new(5, 65_536, 10) fails :delay_out_of_range
  expect Code.new(4, 4, -1) fails :payload_out_of_range
  expect Code.new(4, 4, 65_536) fails :payload_out_of_range
  expect Code.new(1, 1, 0) succeeds
  expect Code.new(65_535, 65_535, 0) succeeds
  expect Code.new(1, 1, 65_535) succeeds
}

test "settings that would take too much memory are refused" {
  expect Code.new(65_535, 65_535, 65_530) fails :window_too_large
  expect Code.new(65_535, 65_535, 65_535) fails :window_too_large
  expect Code.new(4096, 4096, 4092) fails :window_too_large
  expect Code.new(1, 65_535, 252) fails :window_too_large
  expect Code.new(256, 256, 65_535) fails :window_too_large
}

test "a setting's own range comes before the limit on memory" {
  expect Code.new(0, 65_535, 65_535) fails :burst_out_of_range
  expect Code.new(65_535, 65_534, 65_535) fails :delay_out_of_range
  expect Code.new(1, 65_535, 65_536) fails :payload_out_of_range
}

test "a refusal says what's allowed" {
  expect "{BadSettings.burst_out_of_range}" == "the burst must be from 1 to 65535 packets"
  expect "{BadSettings.delay_out_of_range}".contains("from the burst's length to 65535")
  expect "{BadSettings.payload_out_of_range}" == "max_payload must be from 0 to 65535 bytes"
  expect "{BadSettings.window_too_large}"
    == "delay * (max_payload + 5) must be at most 16777216 bytes"
}

test "the taps of the matrix that's drawn in code.stet" {
  expect Code.new(3, 5, 5).taps() == [
    Tap { lag: 5, row: 0, column: 0, size: 3 },
    Tap { lag: 2, row: 3, column: 0, size: 2 },
    Tap { lag: 4, row: 3, column: 2, size: 1 },
    Tap { lag: 3, row: 4, column: 2, size: 1 },
  ]
}

test "parity is burst / delay of a frame that divides evenly" {
  code = Code.new(4, 12, 31)
  expect code.frame_size() == 36 and code.parity_size() == 12 and code.clean_gap() == 12
}

test "a small payload needs a shorter gap than a long delay allows" {
  expect Code.new(4, 1000, 5).clean_gap() == 10
}

test "a burst with more packets than the frame has bytes costs one copy of the frame" {
  code = Code.new(500, 1000, 5)
  expect code.taps() == [Tap { lag: 500, row: 0, column: 0, size: 10 }]
  expect code.parity_size() == 10 and code.clean_gap() == 500
}

// Takes a tick for each of the highest numbers, and gives the turns as in "wait 0 1 (2+3) 5 end".
fn Playhead.run(edit self, highest_numbers: [Sequence], length: Sequence? = none) -> Text {
  var words = List<Text>()
  for highest in highest_numbers {
    move = @advance(highest, length)
    if move.skipped is some(gap) { words.push("({gap.first}+{gap.count})") }
    words.push(match move.turn {
      :waiting => "wait"
      :due(sequence) => "{sequence}"
      :ended => "end"
    })
  }

  words.join(" ")
}

test "turns start at the least lag, and go on through silence as far as the highest number" {
  var playhead = Playhead.new(2, 4)
  expect playhead.run([0, 1, 2, 3, 3, 3, 3, 3]) == "wait wait 0 1 2 3 wait wait"
}

test "a new highest number sets the clock, even back" {
  var playhead = Playhead.new(2, 4)
  expect playhead.run([2, 2, 2, 3, 4, 5]) == "0 1 2 wait wait 3"
}

test "the most lag is allowed, and one more jumps to the least" {
  var playhead = Playhead.new(2, 4)
  expect playhead.run([4, 5, 7, 8]) == "0 1 (2+3) 5 6"
}

test "the end is reached by a turn or by a jump, and then nothing is skipped" {
  var steady = Playhead.new(2, 2), late = Playhead.new(2, 2)
  expect steady.run([2, 3, 3, 3, 3], length: 2) == "0 1 end end end"
  expect late.run([5, 5, 5], length: 3) == "(0+3) end end end"
}

test "neither the last number nor a full clock overflows" {
  last = (1 << 62) - 1
  var playhead = Playhead.new(1, 1)
  expect playhead.run([last, last, last]) == "(0+{last - 1}) {last - 1} {last} wait"
  playhead.clock = Int.max_value()
  expect playhead.run([last, last]) == "wait wait"
}

test "new lags bring waits, one skip or nothing" {
  var playhead = Playhead.new(2, 4)
  expect playhead.run([0, 1, 2, 3]) == "wait wait 0 1"
  playhead.set_lags(5, 6)
  expect playhead.run([4, 5, 6, 7, 8]) == "wait wait wait 2 3"
  playhead.set_lags(2, 5)
  expect playhead.run([9, 10]) == "4 5"
  playhead.set_lags(2, 4)
  expect playhead.run([11, 12]) == "(6+3) 9 10"
}

test "in a silence, lower lags skip no further than the highest number" (silence: u8) {
  var playhead = Playhead.new(300, 300)
  expect playhead.run([300]) == "0"
  _ = playhead.run(List.filled(silence, 300))
  playhead.set_lags(2, 2)
  expect playhead.run([300]) == match silence {
    0 => "(1+298) 299"
    else => "({Int(silence) + 1}+{299 - Int(silence)}) 300"
  }
}

test "after the closing packets, lower lags skip no further than the stream's end" {
  var playhead = Playhead.new(8, 8)
  expect playhead.run([8, 8, 8, 8], length: 7) == "0 1 2 3"
  playhead.set_lags(2, 2)
  expect playhead.run([8, 8], length: 7) == "(4+3) end end"
}

test "lowering the lags at the last number overflows nothing" {
  last = (1 << 62) - 1
  var playhead = Playhead.new(4, 4)
  expect playhead.run([last, last]) == "(0+{last - 4}) {last - 4} {last - 3}"
  playhead.set_lags(1, 1)
  expect playhead.run([last, last]) == "({last - 2}+2) {last} wait"
}

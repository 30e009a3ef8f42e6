// A claim about several ticks. Nothing calls the function that has it.
part of playhead

// On a steady link, a new playhead waits until tick `least_lag`, and then gives each number in
// turn. `highest[t]` is the highest number that has come by tick t, and the first comes at tick
// `first`. This takes the ticks from there to the last, and claims that one's move.
pub fn starts_on_time(least_lag: Count, most_lag: Count, highest: [Sequence], first: Size) -> Move {
  spec due = highest.size - 1 - least_lag

  proved require first <= least_lag <= most_lag and first < highest.size and highest[first] == first
  proved require every t in first + 1..highest.size {
    highest[t] == t or t - least_lag <= highest[t] == highest[t - 1]
  }

  claim result.skipped is none
  claim if due < 0 {
    result.turn is :waiting
  } else {
    result.turn is :due(sequence) and sequence == due
  }

  var playhead = Playhead.new(least_lag, most_lag)
  last = highest.size - 1
  for now in first..last {
    invariant playhead.keeps_time(now) and playhead.next == max(now - least_lag, 0)
    invariant playhead.highest == if now == first { -1 } else { highest[now - 1] }

    _ = playhead.advance(highest[now], none)
  }

  playhead.advance(highest[last], none)
}

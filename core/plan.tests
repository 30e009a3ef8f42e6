fn plan_for(code: Code) -> Plan {
  Plan.new(code, Solver.new(code), Ring.new(2 * code.delay, code.parity_size() + code.frame_size()))
}

test "a plan suits any burst within the limit, but not a longer one" {
  code = each(Code.new(8, 21, 16), Code.new(4, 12, 48), Code.new(20, 50, 64), Code.new(9, 9, 0))
  plan = plan_for(code)
  for length in 1..=code.burst + 1 {
    lost_after = low_bits(length)
    arrived = (low_bits(code.clean_gap()) << 1) & ~lost_after
    expect plan.suits(Losses { lost_before: 0, lost_after, arrived }) == (length <= code.burst)
  }
}

// The check only depends on the burst and the number of rows, so it can't fail for any code.
test "every plan passes its check" {
  set_time_limit(120s)
  delay = each(1..=max_delay)
  for burst in 1..=delay {
    expect plan_for(Code.new(burst, delay, 5 * delay - 5)).code.rows == delay
  }

  // These have fewer rows than the burst has packets.
  for max_payload in 0..=delay { _ = plan_for(Code.new(delay, delay, max_payload)) }
}

test "the check refuses runs that leave one out, or read the wrong packet" {
  code = Code.new(3, 5, 5)
  runs = runs_for_longest_burst(code, Solver.new(code))
  expect check_runs(runs, code)
  for at, run in runs {
    var changed = copy runs
    changed[at] = Run { ..run, lag: run.lag + 1 }
    expect not check_runs(changed, code)
    _ = changed.remove(at)
    expect not check_runs(changed, code)
  }
}

fn plan_for(code: Code) -> Plan {
  Plan.new(code, Solver.new(code), Ring.new(2 * code.delay, code.parity_size() + code.frame_size()))
}

test "a plan suits any burst within the limit, but not a longer one" {
  code = each(Code.new(8, 21, 16), Code.new(4, 12, 48), Code.new(20, 50, 64), Code.new(9, 9, 0))
  plan = plan_for(code)
  for length in 1..=code.burst + 1 {
    lost_after = low_bits(length)
    arrived = (low_bits(code.span()) << 1) & ~lost_after
    expect plan.suits(Losses { lost_before: 0, lost_after, arrived }) == (length <= code.burst)
  }
}

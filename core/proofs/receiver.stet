// Claims about several calls, or that would forbid too much if they covered a user's listener.
// Nothing calls these functions.
part of receiver

// With a delay under 64, no bytes and no timer can crash a receiver. `xor_run` is let off because
// it's called through a closure, but `Solver.give` proves that the runs which it gets are in range.
pub fn never_crashes(take receiver: Receiver, bytes: [u8], now: Sequence) {
  proved require receiver.code.delay <= 63

  claim never panics except [Ring.xor_run, "deep recursion"]

  receiver.receive(bytes, _ => {}) catch _ {}
  receiver.expire(now, _ => {})
  receiver.finish(_ => {})
}

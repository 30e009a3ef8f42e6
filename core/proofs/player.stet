// Claims about several calls, or that would forbid too much if they covered a user's listener.
// Nothing calls the functions that have them.
part of player

// With a delay under 64, no bytes can crash a player. This lets off what a receiver's claim does.
pub fn packets_never_crash(edit player: Player, bytes: [u8]) {
  proved require player.receiver.code.delay <= 63

  claim never panics except [Ring.xor_run, "deep recursion"]

  player.receive(bytes) catch _ {}
}

// No tick can, whatever the delay.
pub fn ticks_never_crash(edit player: Player) -> Bool {
  claim never panics
  claim never allocates

  player.tick(_ => {})
  player.last_played() is not none
}

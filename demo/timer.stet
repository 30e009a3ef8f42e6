// The cab's own clock, which keeps a receiver's deadlines while the radio is silent.
import packetrepair { Event, Receiver, Sequence }

// `highest` is the receiver's highest number as of the last tick.
pub type Timer { highest: Sequence? = none, now: Sequence = 0 }

pub fn Timer.new() -> Timer { Timer {} }

// Call this once for each packet's time, after giving the receiver what has arrived.
pub fn Timer.tick(edit self, edit receiver: Receiver, listener: fn(Event)) {
  highest = receiver.highest_sequence() else return

  // A timer that only counted ticks would stay ahead after a pause, and every packet be too old.
  @now = if @highest == highest { @now + 1 } else { highest }
  @highest = highest
  receiver.expire(@now, listener)
}

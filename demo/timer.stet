// The cab's own clock, which keeps a receiver's deadlines while the radio is silent.
import packetrepair { Event, Receiver }

pub type Timer { now: Int = -1 }

pub fn Timer.new() -> Timer { Timer {} }

// Call this once for each packet's time, after giving the receiver what has arrived.
pub fn Timer.tick(edit self, edit receiver: Receiver, listener: fn(Event)) {
  @now += 1
  receiver.expire(@now, listener)
}

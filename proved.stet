// This file is only here for its proofs, and the package's users can't import it.
import ./packetrepair { Receiver, Sequence }

// A claim about allocation covers the listener too, so on `receive` itself it would forbid users'
// listeners to allocate. This one only counts.
pub fn count_events(edit receiver: Receiver, bytes: [u8], now: Sequence) -> Int {
  claim never allocates

  var events = 0
  receiver.receive(bytes, _ => { events += 1 })
  receiver.expire(now, _ => { events += 1 })
  events
}

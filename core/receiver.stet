// The end of a stream that hands over payloads, and reports those that miss their deadlines.
import ./code { Code }
import ./runs { ring_size }
import ./wire { Sequence }

// Each payload of a stream is in exactly one event. Its bytes are only lent to the listener.
pub type Event = intact(Sequence, [u8]) | repaired(Sequence, [u8]) | missing(Gap)

// The packets from `first` on, of which there are `count`. An outage of any length takes one event.
pub data Gap { first: Sequence, count: Int }

pub type Refusal = unrecognized

Refusal is Shown {
  fn text(self) -> Text {
    match self {
      :unrecognized => "the packet is damaged, or was sent with another stream id or other settings"
    }
  }
}

// It's unique because a copy would hand over the same payloads again.
pub unique type Receiver {
  code: Code,
  identity: u32,

  // Every packet before this one is past its deadline, and has had its event.
  first_open: Sequence,

  // The highest number that has arrived, or -1.
  newest: Int,

  // A ring of the numbers that have been handed over, from `first_open` on.
  handed_over: List<Int>,
  ring_mask: Size,
}

// The code and the id have to be the ones that the sender was given.
pub fn Receiver.new(code: Code, stream_id: u32) -> Receiver {
  slots = ring_size(code.delay + 1)
  Receiver {
    code,
    identity: wire.identity(code, stream_id),
    first_open: 0,
    newest: -1,
    handed_over: List.filled(slots, -1),
    ring_mask: slots - 1,
  }
}

// Takes a packet off the link, and tells the listener all that follows from it. Packets may come in
// any order, or more than once. The listener can't fail, since that would lose the later events.
pub fn Receiver.receive(edit self, bytes: [u8], listener: fn(Event)) fails Refusal {
  packet = wire.read_packet(bytes, @code, @identity) else fail :unrecognized
  sequence = packet.sequence
  @report_missing_before(sequence - @code.delay, listener)
  if @is_awaited(sequence) {
    @handed_over[sequence & @ring_mask] = sequence
    listener(:intact(sequence, packet.payload))
  }

  @newest = max(@newest, sequence)
  @expire(sequence, listener)
}

// Says that the time for packet `now` to arrive has passed, which is the deadline of the packet
// that was sent `delay` before it. Call this from a timer to hear of losses while the link is
// silent.
pub fn Receiver.expire(edit self, now: Sequence, listener: fn(Event)) {
  @report_missing_before(now - @code.delay + 1, listener)
}

fn Receiver.is_awaited(self, sequence: Sequence) -> Bool {
  sequence >= @first_open and @handed_over[sequence & @ring_mask] != sequence
}

// Gives up on every packet before `limit` that hasn't been handed over. Nothing after `newest` has
// been, so the work doesn't grow with the length of an outage.
fn Receiver.report_missing_before(edit self, limit: Int, listener: fn(Event)) {
  if limit <= @first_open { return }
  var first: Sequence = @first_open
  for sequence in @first_open..min(limit, @newest + 1) {
    if @is_awaited(sequence) { continue }
    if first < sequence { listener(:missing(Gap { first, count: sequence - first })) }
    first = sequence + 1
  }

  if first < limit { listener(:missing(Gap { first, count: limit - first })) }
  @first_open = limit
}

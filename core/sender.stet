// The end of a stream that adds parity.
import ./code { Code, Tap }
import ./runs { ring_size, xor_into }
import ./wire { Sequence }

pub data TooLarge { size: Size, max_payload: Size }

TooLarge is Shown {
  fn text(self) -> Text {
    "the payload has {@size} bytes, and max_payload is {@max_payload}"
  }
}

// It's unique because a copy would send other payloads under the same numbers.
pub unique type Sender {
  code: Code,
  identity: u32,
  taps: List<Tap>,

  // The number that the next packet will have.
  pub readonly next_sequence: Sequence,

  // A ring of the latest frames. Those from before the stream began count as zeros.
  frames: List<u8>,
  ring_mask: Size,
  parity: List<u8>,
  packet: List<u8>,
}

// The id tells this stream from others that might reach the same receiver. Use a new one each time
// that a sender starts.
pub fn Sender.new(code: Code, stream_id: u32) -> Sender {
  slots = ring_size(code.span())
  Sender {
    code,
    identity: wire.identity(code, stream_id),
    taps: code.taps(),
    next_sequence: 0,
    frames: List.filled(slots * code.frame_size(), u8(0)),
    ring_mask: slots - 1,
    parity: List.filled(code.parity_size(), u8(0)),
    packet: List.filled(code.max_payload + wire.overhead(code), u8(0)),
  }
}

// Returns the packet to put on the link. It's borrowed from the sender, until the next call.
pub fn Sender.send(edit self, payload: [u8]) -> edit [u8] fails TooLarge {
  size = @encode(payload)
  @packet[..size]
}

// Writes the next packet, and returns its size.
fn Sender.encode(edit self, payload: [u8]) -> Size fails TooLarge {
  claim never allocates
  claim fails == (payload.size > @code.max_payload)
  claim if fails { identical(self, old self) } else { @next_sequence == old @next_sequence + 1 }

  if payload.size > @code.max_payload {
    fail TooLarge { size: payload.size, max_payload: @code.max_payload }
  }

  @compute_parity()
  size = payload.size + wire.overhead(@code)
  check = wire.write_packet(edit @packet[..size], @identity, @next_sequence, payload, @parity)
  slot = @slot_of(@next_sequence)
  wire.write_frame(edit @frames.chunk(slot, @code.frame_size()), check, payload)
  @next_sequence += 1
  size
}

// Ends the stream, and returns the `clean_gap` closing packets that protect its last payloads. Send
// them at the usual pace, or one burst could take them all.
pub fn Sender.finish(take self) -> List<List<u8>> {
  claim result.size == (old self).code.clean_gap()

  var packets = List<List<u8>>()
  for position in 0..@code.span() {
    @compute_parity()
    packets.push(wire.closing_packet(@identity, @next_sequence, u16(position), @parity))
    @frames.chunk(@slot_of(@next_sequence), @code.frame_size()).fill(0)
    @next_sequence += 1
  }

  packets
}

fn Sender.slot_of(self, sequence: Int) -> Size { sequence & @ring_mask }

fn Sender.compute_parity(edit self) {
  symbol_size = @code.symbol_size
  @parity.fill(0)
  for tap in @taps {
    source = (@slot_of(@next_sequence - tap.lag) * @code.rows + tap.row) * symbol_size
    target = tap.column * symbol_size
    size = tap.size * symbol_size
    xor_into(edit @parity[target..target + size], @frames[source..source + size])
  }
}

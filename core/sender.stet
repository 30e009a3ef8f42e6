// The end of a stream that adds parity.
import ./code { Code }
import ./ring { Mix, Ring, Run, block_size }
import ./runs { max_short }
import ./short_wire { Short }
import ./wire { Sequence, checksum_size, header_size }

pub data TooLarge { size: Size, max_payload: Size }

TooLarge is Shown {
  fn text(self) -> Text {
    "the payload has {@size} bytes, and max_payload is {@max_payload}"
  }
}

// Room for any short packet, with a whole block for its parity.
const short_room = header_size + max_short + block_size + checksum_size

// It's unique because a copy would send other payloads under the same numbers.
pub unique type Sender {
  code: Code,
  identity: u32,
  parity: Mix,
  short: Short,

  // The number that the next packet will have.
  pub readonly next_sequence: Sequence,

  // The latest frames. Those from before the stream began count as zeros.
  frames: Ring,
  packet: List<u8>,
} where packet.size >= short_room and short.limit <= code.max_payload + 1

// The id tells this stream from others that might reach the same receiver. Use a new one each time
// that a sender starts.
pub fn Sender.new(code: Code, stream_id: u32) -> Sender {
  // A short packet's frame is written before its parity is worked out, so it needs its own slot.
  frames = Ring.new(code.span() + 1, code.frame_size())
  var parity = Mix.new(code.parity_size())
  symbol_size = code.symbol_size
  for tap in code.taps() {
    source = tap.row * symbol_size
    target = tap.column * symbol_size
    parity.add(frames, Run { lag: tap.lag, source, target, size: tap.size * symbol_size })
  }

  // The parity is written in whole blocks.
  room = max(code.max_payload + wire.overhead(code) + block_size, short_room)
  Sender {
    code,
    identity: wire.identity(code, stream_id),
    parity,
    short: Short.new(code),
    next_sequence: 0,
    frames,
    packet: List.filled(room, u8(0)),
  }
}

// Returns the packet to put on the link. It's borrowed from the sender, until the next call.
pub fn Sender.send(edit self, payload: [u8]) -> edit [u8] fails TooLarge {
  size = @encode(payload)
  @packet[..size]
}

// Writes the next packet, and returns its size.
fn Sender.encode(edit self, payload: [u8]) -> Size fails TooLarge {
  claim never allocates
  claim fails == (payload.size > @code.max_payload)
  claim if fails { identical(self, old self) } else { @next_sequence == old @next_sequence + 1 }

  if payload.size < @short.limit { return @encode_short(payload) }
  if payload.size > @code.max_payload {
    fail TooLarge { size: payload.size, max_payload: @code.max_payload }
  }

  @encode_any(payload)
}

// Does what `encode_any` does, for a code whose packets are short.
fn Sender.encode_short(edit self, payload: [u8]) -> Size {
  require payload.size <= max_short

  place = @frames.place(@next_sequence)
  edit frame = @frames.slot(place)
  check = short_wire.write_start(edit @packet, edit frame, @identity, @next_sequence, payload)
  parity_at = header_size + payload.size
  @frames.mix_block_into(edit @packet[parity_at..], @parity, place)
  @next_sequence += 1
  wire.write_end(edit @packet, check, parity_at, @short.parity_size)
}

fn Sender.encode_any(edit self, payload: [u8]) -> Size {
  (size, check) = @write_packet(u64(@next_sequence), payload)
  @frames.edit_slot(@next_sequence, frame => wire.write_frame(edit frame, check, payload))
  @next_sequence += 1
  size
}

// Ends the stream, and returns the `clean_gap` closing packets that protect its last payloads. Send
// them at the usual pace, or one burst could take them all.
pub fn Sender.finish(take self) -> List<List<u8>> {
  claim result.size == (old self).code.clean_gap()

  var packets = List<List<u8>>()
  for position in 0..@code.span() {
    (size, _) = @write_packet(wire.closing_header(@next_sequence), u16(position).be_bytes())
    packets.push(copy @packet[..size])
    @frames.edit_slot(@next_sequence, frame => frame.fill(0))
    @next_sequence += 1
  }

  packets
}

// Returns the packet's size, and the checksum for its frame.
fn Sender.write_packet(edit self, header: u64, body: [u8]) -> (Size, u32) {
  parity_at = header_size + body.size
  check = wire.write_start(edit @packet, @identity, header, body)
  @frames.mix_into(edit @packet[parity_at..], @parity, @frames.place(@next_sequence))
  (wire.write_end(edit @packet, check, parity_at, @code.parity_size()), check)
}

// The end of a stream that adds parity.
import ./code { Code, Tap }
import ./ring { Mix, Ring, block_size }
import ./runs { Run, max_short }
import ./short_wire { Short }
import ./slots { holds_frame, holds_payload, holds_zeros }
import ./stream { Stream, byte_symbol, in_symbols, symbol_byte, tap_sum, taps_make_column }
import ./wire { Sequence, checksum_size, header_size }

part proofs/sender

pub data TooLarge { size: Size, max_payload: Size }

TooLarge is Shown {
  fn text(self) -> Text {
    "the payload has {@size} bytes, and max_payload is {@max_payload}"
  }
}

// Room for any short packet, with a whole block for its parity.
const short_room = header_size + max_short + block_size + checksum_size

// It's unique because a copy would send other payloads under the same numbers.
pub unique type Sender {
  code: Code,
  identity: u32,
  parity: Mix,
  short: Short,

  // The number that the next packet will have.
  pub readonly next_sequence: Sequence,

  // The latest frames. Those from before the stream began count as zeros.
  frames: Ring,
  packet: List<u8>,

  // All the payloads so far.
  sent: ProofOnly<List<List<u8>>> = proof_only([]),
} where packet.size >= short_room and short.limit <= code.max_payload + 1
  claim @sent.size == @next_sequence
  claim every payload in @sent { payload.size <= @code.max_payload }
  claim is_parity_mix(@parity, @code, @frames) and holds_frames(@frames, @stream(), @next_sequence)
  claim @packet.size >= @code.max_payload + wire.overhead(@code) + block_size
  claim @short == Short.new(@code)
  claim @code.frame_size() > short_wire.frame_room or @frames.slot_size <= ring.max_rounded

spec fn Sender.stream(self) -> Stream {
  Stream { code: @code, identity: @identity, payloads: @sent }
}

// The id tells this stream from others that might reach the same receiver. Use a new one each time
// that a sender starts.
pub fn Sender.new(code: Code, stream_id: u32) -> Sender {
  claim never panics
  claim result.stream() == Stream { code, identity: wire.identity(code, stream_id), payloads: [] }

  // A short packet's frame is written before its parity is worked out, so it needs its own slot.
  frames = Ring.new(code.clean_gap() + 1, code.frame_size())
  parity = parity_mix(code, frames)
  proof starts_empty(frames, Stream {
    code,
    identity: wire.identity(code, stream_id),
    payloads: [],
  })

  // The parity is written in whole blocks.
  room = max(code.max_payload + wire.overhead(code) + block_size, short_room)
  Sender {
    code,
    identity: wire.identity(code, stream_id),
    parity,
    short: Short.new(code),
    next_sequence: 0,
    frames,
    packet: List.filled(room, u8(0)),
  }
}

fn parity_mix(code: Code, frames: Ring) -> Mix {
  proved require frames.fits(code.clean_gap() + 1) and frames.slot_size >= code.frame_size()

  claim is_parity_mix(result, code, frames)

  var mix = Mix.new(code.parity_size(), frames)
  symbol_size = code.symbol_size
  taps = code.taps()
  for done, tap in taps {
    // Each tap becomes one run, in bytes.
    invariant are_runs_of(mix.runs, taps[..done], symbol_size)

    source = tap.row * symbol_size
    target = tap.column * symbol_size
    mix.add(Run { lag: tap.lag, source, target, size: tap.size * symbol_size })
  }

  mix
}

// Returns the packet to put on the link. It's borrowed from the sender, until the next call.
pub fn Sender.send(edit self, payload: [u8]) -> edit [u8] fails TooLarge {
  size = @encode(payload)
  @packet[..size]
}

// Whether the payload has joined the stream, and its packet is the first `size` bytes of `packet`.
spec fn Sender.has_sent(self, before: Stream, payload: [u8], size: Int) -> Bool {
  @stream() == before.followed_by(payload)
    and 0 <= size <= @packet.size
    and @packet[..size] == @stream().packet(before.payloads.size)
}

// Writes the next packet, and returns its size.
fn Sender.encode(edit self, payload: [u8]) -> Size fails TooLarge {
  claim never allocates
  claim never panics except [sequence_after]
  claim fails == (payload.size > @code.max_payload)
  claim if fails { identical(self, old self) } else { @next_sequence == old @next_sequence + 1 }
  claim if succeeds { @has_sent((old self).stream(), payload, result) }

  if payload.size < @short.limit { return @encode_short(payload) }
  if payload.size > @code.max_payload {
    fail TooLarge { size: payload.size, max_payload: @code.max_payload }
  }

  @encode_any(payload)
}

// Does what `encode_any` does, for a code whose packets are short.
fn Sender.encode_short(edit self, payload: [u8]) -> Size {
  require payload.size <= max_short
  proved require payload.size < @short.limit

  claim @has_sent((old self).stream(), payload, result)

  spec stream = @stream().followed_by(payload)
  proof still_holds(@frames, @stream(), payload)
  place = @frames.place(@next_sequence)
  edit frame = @frames.slot(place)
  checksum_so_far =
    short_wire.write_start_and_frame(edit @packet, edit frame, @identity, @next_sequence, payload)
  proof {
    ring.rounded_slot_is_whole(@frames, @next_sequence)
    holds_payload(@frames, stream, @next_sequence)
    takes_frame(old @frames, @frames, stream, @next_sequence, ring.spill)
  }

  parity_at = header_size + payload.size
  @frames.mix_block_into(edit @packet[parity_at..], @parity, place)
  proof mixes_parity(@frames, @parity, stream, @next_sequence, @packet[parity_at..])
  prove @packet[..parity_at + @parity.size]
    == big_endian_bytes(@next_sequence, 8) + payload + stream.parity(@next_sequence)
  @next_sequence = sequence_after(@next_sequence, 1)
  @sent = proof_only(@sent + [payload])
  wire.write_end(edit @packet, checksum_so_far, parity_at, @short.parity_size)
}

fn Sender.encode_any(edit self, payload: [u8]) -> Size {
  proved require payload.size <= @code.max_payload

  claim @has_sent((old self).stream(), payload, result)

  spec stream = @stream().followed_by(payload)
  proof still_holds(@frames, @stream(), payload)
  size = write_packet(
    edit @packet,
    @frames,
    @parity,
    @identity,
    @next_sequence,
    u64(@next_sequence),
    payload,
    proof_only(stream),
  )
  fingerprint = wire.frame_fingerprint(@identity, @next_sequence, payload)
  @frames.edit_slot(@next_sequence, frame => wire.write_frame(edit frame, fingerprint, payload))
  proof {
    // The slot now has this payload's frame, and the others are as they were.
    holds_payload(@frames, stream, @next_sequence)
    takes_frame(old @frames, @frames, stream, @next_sequence, 0)
  }

  @next_sequence = sequence_after(@next_sequence, 1)
  @sent = proof_only(@sent + [payload])
  size
}

// This panics if the numbers run out, which would take over a century.
inline fn sequence_after(sequence: Sequence, count: Int) -> Sequence { sequence + count }

// Ends the stream, and returns the closing packets that protect its last payloads and give its
// length. Send them at the usual pace, or one fade could take them all.
pub fn Sender.finish(take self) -> List<List<u8>> {
  spec stream = (old self).stream()
  spec gap = stream.code.clean_gap()

  claim never panics except [sequence_after]
  claim result.size == if gap == stream.code.burst { gap + 1 } else { gap }
  claim every i, packet in result { packet == stream.packet(stream.payloads.size + i) }

  // No promised burst can take them all.
  claim result.size > stream.code.burst

  var packets = List<List<u8>>()
  for position in 0..@code.closing_count() {
    invariant packets.size == position and @packet.size == (old @packet).size
    invariant every i, packet in packets { packet == stream.packet(@next_sequence + i) }
    invariant is_parity_mix(@parity, @code, @frames)
      and holds_frames(@frames, stream, @next_sequence + position)

    sequence = sequence_after(@next_sequence, position)
    (header, body) = (wire.closing_header(sequence), u16(position).be_bytes())
    prove header == (1 << 63) + sequence and body == big_endian_bytes(position, 2)
    size = write_packet(
      edit @packet,
      @frames,
      @parity,
      @identity,
      sequence,
      header,
      body,
      proof_only(stream),
    )
    packets.push(copy @packet[..size])
    spec before = @frames
    @frames.edit_slot(sequence, frame => frame.fill(0))
    proof {
      holds_zeros(@frames, stream, sequence)
      takes_frame(before, @frames, stream, sequence, 0)
    }
  }

  packets
}

// Returns the packet's size.
fn write_packet(
  edit packet: [u8],
  frames: Ring,
  parity: Mix,
  identity: u32,
  sequence: Sequence,
  header: u64,
  body: [u8],
  stream: ProofOnly<Stream>,
) -> Size {
  proved require is_parity_mix(parity, stream.code, frames)
    and holds_frames(frames, stream, sequence)
  proved require header_size + body.size + parity.size + block_size <= packet.size

  claim result <= packet.size
    and packet[..result] == wire.packet_of(identity, header, body, stream.parity(sequence))

  parity_at = header_size + body.size
  checksum_so_far = wire.write_start(edit packet, identity, header, body)
  frames.mix_into(edit packet[parity_at..], parity, frames.place(sequence))
  proof mixes_parity(frames, parity, stream, sequence, packet[parity_at..])
  wire.write_end(edit packet, checksum_so_far, parity_at, parity.size)
}

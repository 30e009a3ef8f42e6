// What a stream's packets are, said plainly and a byte at a time, for claims to use. None of this
// is compiled, and it knows nothing of taps, rings or short packets.
import ./code { Code, Tap }
import ./ring { xor_regroups }
import ./wire { fingerprint_of, frame_byte, packet_of }

part proofs/stream

// One parity symbol of a codeword. The matrix is an identity matrix above, or to the left of, a
// smaller one of the same kind. Each byte of a symbol is coded on its own, so here it's one byte.
pub spec fn column_sum(symbols: [u8], columns: Int, column: Int) -> u8 {
  decreases symbols.size + max(columns, 0)

  rows = symbols.size
  if rows == 0 or not (0 <= column < columns) { return 0 }
  if rows >= columns {
    return symbols[column] ^ column_sum(symbols[columns..], columns, column)
  }

  if column < rows { symbols[column] } else { column_sum(symbols, columns - rows, column - rows) }
}

pub spec data Stream { code: Code, identity: u32, payloads: List<List<u8>> }

// A byte of packet n's frame. The frames before the first payload and after the last are zeros.
pub spec fn Stream.byte(self, n: Int, at: Int) -> u8 {
  opaque

  if not (0 <= n < @payloads.size) { return 0 }
  frame_byte(fingerprint_of(@identity, n, @payloads[n]), @payloads[n], at)
}

// Byte i of each symbol in the codeword that starts in packet `first`.
pub spec fn Stream.diagonal(self, first: Int, i: Int) -> [u8] {
  opaque

  claim result.size == @code.rows
  claim every row in 0..@code.rows {
    result[row] == @byte(first + row, row * @code.symbol_size + i)
  }

  range_list(0, @code.rows).map(row => @byte(first + row, row * @code.symbol_size + i))
}

// Byte i of one of packet n's parity symbols.
pub spec fn Stream.parity_byte(self, n: Int, column: Int, i: Int) -> u8 {
  column_sum(@diagonal(n - @code.clean_gap() - column, i), @code.columns(), column)
}

pub spec fn Stream.parity(self, n: Int) -> [u8] {
  opaque

  spec size = @code.symbol_size

  claim result.size == @code.parity_size()
  claim every at in 0..result.size { result[at] == @parity_byte(n, at / size, at % size) }

  range_list(0, @code.parity_size())
    .map(at => @parity_byte(n, at / @code.symbol_size, at % @code.symbol_size))
}

// Packet n, which after the last payload is a closing one.
pub spec fn Stream.packet(self, n: Int) -> [u8] {
  if n < 0 { return [] }
  if n < @payloads.size { return packet_of(@identity, n, @payloads[n], @parity(n)) }
  packet_of(@identity, (1 << 63) + n, big_endian_bytes(n - @payloads.size, 2), @parity(n))
}

pub spec fn Stream.followed_by(self, payload: [u8]) -> Stream {
  Stream { ..self, payloads: @payloads + [payload] }
}

// Whether a sender could have sent it.
pub spec fn Stream.is_valid(self) -> Bool {
  @payloads.size + @code.closing_count() <= 1 << 62
    and every payload in @payloads { payload.size <= @code.max_payload }
}

// The code keeps its promise. If a burst is no longer than was chosen, then the clean gap before
// it, and what arrives after it by a lost packet's deadline, leave just one thing that it can have
// been.
pub proof fn burst_is_recoverable(sent: Stream, other: Stream, first: Int, end: Int, lost: Int) {
  spec gap = sent.code.clean_gap()

  require sent.is_valid() and other.is_valid()
  require other.code == sent.code and other.identity == sent.identity
  require first <= lost < end <= first + sent.code.burst
  require 0 <= lost < min(sent.payloads.size, other.payloads.size)
  require every n in first - gap..first { other.packet(n) == sent.packet(n) }
  require every n in end..lost + gap + 1 { other.packet(n) == sent.packet(n) }

  claim other.payloads[lost] == sent.payloads[lost]

  // The gap before the burst gives its frames.
  prove every n in first - gap..first { same_frame(sent, other, n) } by {
    // A packet's bytes settle its frame.
    same_packet(sent, other, n)
  }

  // The gap after it gives its frames and the parity.
  prove every n in end..lost + gap + 1 {
    same_frame(sent, other, n) and sent.parity(n) == other.parity(n)
  } by {
    // They settle its parity too.
    same_packet(sent, other, n)
  }

  burst_has_same_frames(sent, other, first, end, lost + 1, lost + gap)
  same_payload(sent, other, lost)
}

// A packet doesn't depend on later payloads, so what was sent is the same in the finished stream.
pub proof fn packet_stays(stream: Stream, payload: [u8], n: Int) {
  require n < stream.payloads.size

  claim stream.followed_by(payload).packet(n) == stream.packet(n)

  spec (longer, size) = (stream.followed_by(payload), stream.code.symbol_size)
  prove every at in 0..stream.code.parity_size() {
    longer.parity(n)[at] == stream.parity(n)[at]
  } by {
    diagonal_stays(stream, payload, n - stream.code.clean_gap() - at / size, at % size)
  }
}

// The bytes of a packet, and of the frame that parity is computed over. Numbers are big-endian.
//
// A packet:
//
//   8 bytes   its sequence number, which starts at 0
//   any size  its payload, up to max_payload bytes
//   fixed     its parity, which is code.parity_size() bytes
//   4 bytes   its checksum, which is the CRC-32C of the stream's identity and all the bytes above
//
// The identity is the stream's id in 4 bytes, and then burst, delay and max_payload in 2 each. It
// isn't sent, but a receiver with a different one finds the checksum wrong.
//
// A stream ends with code.clean_gap() closing packets, which carry the last payloads' parity, and
// with one more if a promised burst could take all of those. They set the sequence number's top
// bit, and in place of a payload have 2 bytes that count the closing packets before them. Their
// frames are all zeros.
//
// A frame isn't sent, since each end makes it from the packet:
//
//   4 bytes   its fingerprint, which is a hash of the identity, the number and the payload
//   any size  the payload
//   1 byte    0x80, and then zeros to fill the frame
//
// So a rebuilt frame gives its payload's size, and can be checked before it's handed over. The
// checksum is only ever a packet's, and catches damage. The fingerprint is only ever a frame's, and
// catches a wrong repair.
import crc { crc32c_of }

import ./checksum { crc32c_keeps_apart, crc32c_shows_word }
import ./code { Code, frame_overhead }
import ./fingerprint

part proofs/wire

pub const header_size = 8
const position_size = 2
pub const checksum_size = 4
pub const fingerprint_size = 4
const closing_flag = u64(1) << 63
pub const end_marker: u8 = 0x80

// At a billion packets a second, these would last for 146 years.
pub type Sequence = Int where 0 <= it < 1 << 62

// The highest number that has arrived, which is -1 until one has.
pub type Newest = Int where -1 <= it < 1 << 62

// The checksum of a stream's identity, from which each of its packets' checksums goes on.
pub fn identity(code: Code, stream_id: u32) -> u32 {
  claim result == crc32c_of(0, identity_bytes(code, stream_id))

  var bytes = [u8(0); 10]
  bytes.store_be32(0, stream_id)
  bytes.store_be16(4, u16(code.burst))
  bytes.store_be16(6, u16(code.delay))
  bytes.store_be16(8, u16(code.max_payload))
  crc.crc32c(0, bytes)
}

spec fn identity_bytes(code: Code, stream_id: u32) -> [u8] {
  big_endian_bytes(Int(stream_id), 4)
    + big_endian_bytes(code.burst, 2)
    + big_endian_bytes(code.delay, 2)
    + big_endian_bytes(code.max_payload, 2)
}

// The fingerprint in a packet's frame. The proofs only need both ends to work out the same one.
pub spec fn fingerprint_of(identity: u32, sequence: Int, payload: [u8]) -> u32 {
  opaque

  if not (0 <= sequence < 1 << 62 and payload.size <= 1 << 48) { return 0 }
  fingerprint.of(identity, u64(sequence), payload)
}

pub inline fn frame_fingerprint(identity: u32, sequence: Sequence, payload: [u8]) -> u32 {
  claim never panics
  claim result == fingerprint_of(identity, sequence, payload)

  fingerprint.of(identity, u64(sequence), payload)
}

// A packet's checksum as it stands at the end of its body.
pub spec fn checksum_after_body(identity: u32, header: Int, body: [u8]) -> u32 {
  require 0 <= header

  crc32c_of(identity, big_endian_bytes(header, 8) + body)
}

// The two layouts that are drawn above.
pub spec fn packet_of(identity: u32, header: Int, body: [u8], parity: [u8]) -> [u8] {
  require 0 <= header

  checksum = crc32c_of(checksum_after_body(identity, header, body), parity)
  big_endian_bytes(header, 8) + body + parity + big_endian_bytes(Int(checksum), 4)
}

// A frame's byte at any place, however many zeros follow the marker.
pub spec fn frame_byte(fingerprint: u32, payload: [u8], at: Int) -> u8 {
  if 0 <= at < 4 { return big_endian_bytes(Int(fingerprint), 4)[at] }
  if at == 4 + payload.size { 0x80 } else { payload.get(at - 4) else 0 }
}

pub spec fn is_frame(frame: [u8], fingerprint: u32, payload: [u8]) -> Bool {
  payload.size + 5 <= frame.size
    and every at in 0..frame.size { frame[at] == frame_byte(fingerprint, payload, at) }
}

// How many bytes longer a packet is than its payload.
pub fn overhead(code: Code) -> Size { header_size + code.parity_size() + checksum_size }

pub data Packet { sequence: Sequence, body: Body, parity: [u8] }

// What the windows rely on in a packet, all of which `read_packet` makes sure of.
pub spec fn Packet.fits(self, code: Code) -> Bool {
  @parity.size == code.parity_size() and match @body {
    :payload(payload, _) => payload.size <= code.max_payload
    :closing(length) => @sequence - code.closing_count() < length <= @sequence
  }
}

// A payload comes with its frame's fingerprint, and a closing packet with the number of
// payloads in the stream.
pub type Body = payload([u8], u32) | closing(Sequence)

// A packet is written in three steps, so that its parity can be worked out in its place. This is
// the first, and returns the packet's checksum so far.
pub inline fn write_start(edit packet: [u8], identity: u32, header: u64, body: [u8]) -> u32 {
  claim packet[..8 + body.size] == big_endian_bytes(header, 8) + body
  claim result == checksum_after_body(identity, header, body)

  packet.store_be64(0, header)
  packet[header_size..header_size + body.size].copy_from(body)
  crc.crc32c(identity, packet[..header_size + body.size])
}

pub fn closing_header(sequence: Sequence) -> u64 { closing_flag | u64(sequence) }

// Ends a packet whose parity has been written, and returns its size.
pub inline fn write_end(
  edit packet: [u8],
  checksum_so_far: u32,
  parity_at: Size,
  parity_size: Size,
) -> Size {
  spec end = parity_at + parity_size
  spec final_checksum = crc32c_of(checksum_so_far, (old packet)[parity_at..end])

  claim result == end + 4
    and packet[..result] == (old packet)[..end] + big_endian_bytes(Int(final_checksum), 4)

  checksum_at = parity_at + parity_size
  packet.store_be32(checksum_at, checksum.extend(checksum_so_far, packet[parity_at..checksum_at]))
  checksum_at + checksum_size
}

// The parts of some bytes, if they're taken as a packet.
pub spec fn header_of(bytes: [u8]) -> u64 {
  if bytes.size < 8 { 0 } else { bytes.load_be64(0) }
}

pub spec fn number_of(bytes: [u8]) -> Int { Int(header_of(bytes)) % (1 << 63) }

pub spec fn body_of(bytes: [u8], code: Code) -> [u8] {
  if bytes.size < 12 + code.parity_size() {
    []
  } else {
    bytes[8..bytes.size - 4 - code.parity_size()]
  }
}

pub spec fn parity_of(bytes: [u8], code: Code) -> [u8] {
  end = bytes.size - 4
  if bytes.size < 12 + code.parity_size() { [] } else { bytes[end - code.parity_size()..end] }
}

pub spec fn is_undamaged(bytes: [u8], code: Code, identity: u32) -> Bool {
  parity_at = bytes.size - 4 - code.parity_size()
  parity_at >= 8
    and number_of(bytes) < 1 << 62
    and bytes.load_be32(bytes.size - 4)
      == crc32c_of(crc32c_of(identity, bytes[..parity_at]), parity_of(bytes, code))
}

// Whether the bytes are one of the stream's packets that have a payload.
pub spec fn has_payload(bytes: [u8], code: Code, identity: u32) -> Bool {
  is_undamaged(bytes, code, identity)
    and header_of(bytes) < 1 << 63
    and body_of(bytes, code).size <= code.max_payload
}

// The stream's length, if the bytes are one of its closing packets.
pub spec fn length_in(bytes: [u8], code: Code, identity: u32) -> Int? {
  body = body_of(bytes, code)
  if not is_undamaged(bytes, code, identity) or header_of(bytes) < 1 << 63 or body.size != 2 {
    return none
  }

  position = Int(body.load_be16(0))
  if position < code.closing_count() and position <= number_of(bytes) {
    number_of(bytes) - position
  } else {
    none
  }
}

// A packet's bytes, cut up as they're drawn above. Nothing in them has been checked.
pub data Parts { header: u64, body: [u8], parity: [u8] }

pub inline fn split(bytes: [u8], parity_size: Size) -> Parts {
  require bytes.size >= header_size + parity_size + checksum_size

  claim result.header == header_of(bytes)
  claim result.body == bytes[8..bytes.size - 4 - parity_size]
  claim result.parity == bytes[bytes.size - 4 - parity_size..bytes.size - 4]

  body_size = bytes.size - (header_size + parity_size + checksum_size)
  parity_at = header_size + body_size
  Parts {
    header: bytes.load_be64(0),
    body: bytes[header_size..parity_at],
    parity: bytes[parity_at..parity_at + parity_size],
  }
}

pub inline fn Parts.is_closing(self) -> Bool {
  claim result == (@header >= 1 << 63)

  @header & closing_flag != 0
}

// The packet's number, which may be too large for a Sequence unless the packet has been accepted.
pub inline fn Parts.number(self) -> u64 {
  claim result == Int(@header) % (1 << 63)

  @header & ~closing_flag
}

// Returns none unless the bytes are an undamaged packet of the stream that has this identity.
pub fn read_packet(bytes: [u8], code: Code, identity: u32) -> Packet? {
  from bytes

  claim never panics
  claim if result is some(packet) { packet.fits(code) }
  claim match result {
    none => not has_payload(bytes, code, identity) and length_in(bytes, code, identity) is none
    some(packet) => packet.sequence == number_of(bytes)
      and packet.parity == parity_of(bytes, code)
      and match packet.body {
        :payload(payload, fingerprint) => has_payload(bytes, code, identity)
          and payload == body_of(bytes, code)
          and fingerprint == fingerprint_of(identity, packet.sequence, payload)
        :closing(length) => length_in(bytes, code, identity) is some(stated) and length == stated
      }
  }

  if bytes.size < overhead(code) { return none }
  parts = split(bytes, code.parity_size())
  (body, parity) = (parts.body, parts.parity)
  checksum_so_far = crc.crc32c(identity, bytes[..header_size + body.size])
  if checksum.extend(checksum_so_far, parity) != bytes.load_be32(bytes.size - checksum_size) {
    return none
  }

  sequence = try Sequence.of(parts.number())
  if not parts.is_closing() {
    if body.size > code.max_payload { return none }
    fingerprint = frame_fingerprint(identity, sequence, body)
    return Packet { sequence, body: :payload(body, fingerprint), parity }
  }

  if body.size != position_size or body.load_be16(0) >= code.closing_count() { return none }
  Packet { sequence, body: :closing(try Sequence.of(sequence - body.load_be16(0))), parity }
}

pub fn write_frame(edit frame: [u8], fingerprint: u32, payload: [u8]) {
  require payload.size + frame_overhead <= frame.size

  claim is_frame(frame, fingerprint, payload)

  marker_at = fingerprint_size + payload.size
  frame.store_be32(0, fingerprint)
  frame[fingerprint_size..marker_at].copy_from(payload)
  frame[marker_at] = end_marker
  frame[marker_at + 1..].fill(0)
}

// The payload of a frame that `read_frame` has accepted.
pub fn payload_in(frame: [u8], size: Size) -> [u8] {
  frame[fingerprint_size..fingerprint_size + size]
}

// Returns the payload in a rebuilt frame, or none if the frame isn't this packet's.
pub fn read_frame(frame: [u8], identity: u32, sequence: Sequence) -> [u8]? {
  claim never panics
  claim if result is some(payload) {
    is_frame(frame, fingerprint_of(identity, sequence, payload), payload)
      and payload == frame[4..4 + payload.size]
  }

  // A frame that was rebuilt rightly is never turned down, and keeps its payload's size.
  claim every size in 0..frame.size - 4 {
    if is_frame(frame, fingerprint_of(identity, sequence, frame[4..4 + size]), frame[4..4 + size]) {
      result is some(payload) and payload.size == size
    }
  }

  prove every size in 0..frame.size - 4 {
    if is_frame(frame, fingerprint_of(identity, sequence, frame[4..4 + size]), frame[4..4 + size]) {
      find_marker(frame) is some(at) and at == 4 + size and frame[at] == end_marker
    }
  } by {
    marker_is_last(
      frame,
      fingerprint_of(identity, sequence, frame[4..4 + size]),
      frame[4..4 + size],
    )
  }

  marker_at = try find_marker(frame)
  if marker_at < fingerprint_size or frame[marker_at] != end_marker { return none }
  payload = frame[fingerprint_size..marker_at]
  fingerprint = frame_fingerprint(identity, sequence, payload)
  if fingerprint == frame.load_be32(0) { payload } else { none }
}

// Where the last byte that isn't zero is.
inline fn find_marker(frame: [u8]) -> Size? {
  claim never panics
  claim terminates
  claim if result is some(at) { at < frame.size and frame[at] != 0 }
  claim every i in 0..frame.size { frame[i] == 0 or (result is some(at) and i <= at) }

  var end: Size = frame.size
  while end >= 8 and frame.load_le64(end - 8) == 0 { end -= 8 }

  if end < 8 { return frame[..end].find_last_where(byte => byte != 0) }
  proof last_byte_of_word(frame, end - 8)
  end - 1 - frame.load_le64(end - 8).leading_zeros() / 8
}

part of wire

// What's written as a packet is recognized as one, and has the same parts.
pub proof fn payload_reads_back(
  code: Code,
  identity: u32,
  sequence: Sequence,
  payload: [u8],
  parity: [u8],
) {
  require payload.size <= code.max_payload and parity.size == code.parity_size()

  spec bytes = packet_of(identity, sequence, payload, parity)

  claim has_payload(bytes, code, identity) and number_of(bytes) == sequence
  claim body_of(bytes, code) == payload and parity_of(bytes, code) == parity

  parts_read_back(code, identity, u64(sequence), payload, parity)
}

pub proof fn closing_reads_back(
  code: Code,
  identity: u32,
  length: Sequence,
  position: Int,
  parity: [u8],
) {
  require 0 <= position < code.closing_count() and length + position < 1 << 62
  require parity.size == code.parity_size()

  spec header = (1 << 63) + length + position
  spec bytes = packet_of(identity, header, big_endian_bytes(position, 2), parity)

  claim length_in(bytes, code, identity) is some(stated) and stated == length
  claim number_of(bytes) == length + position and parity_of(bytes, code) == parity

  parts_read_back(code, identity, u64(header), big_endian_bytes(position, 2), parity)
}

proof fn parts_read_back(code: Code, identity: u32, header: u64, body: [u8], parity: [u8]) {
  require parity.size == code.parity_size()
    and Int(header) % (1 << 63) < 1 << 62
    and body.size <= 65_535

  spec bytes = packet_of(identity, header, body, parity)

  claim is_undamaged(bytes, code, identity) and header_of(bytes) == header
  claim body_of(bytes, code) == body and parity_of(bytes, code) == parity

  spec checksum = crc32c_of(checksum_after_body(identity, header, body), parity)
  prove bytes[0..8] == big_endian_bytes(header, 8)
  prove bytes[..8 + body.size] == big_endian_bytes(header, 8) + body
  prove bytes[bytes.size - 4..bytes.size] == big_endian_bytes(Int(checksum), 4)
  loads_64(bytes, 0)
  loads_32(bytes, bytes.size - 4)
}

proof fn last_byte_of_word(frame: [u8], start: Int) {
  require 0 <= start and start + 8 <= frame.size and frame.load_le64(start) != 0

  spec word = frame.load_le64(start)
  spec last = 7 - word.leading_zeros() / 8

  claim 0 <= last < 8 and frame[start + last] != 0
  claim every i in start + last + 1..start + 8 { frame[i] == 0 }
}

proof fn marker_is_last(frame: [u8], fingerprint: u32, payload: [u8]) {
  require is_frame(frame, fingerprint, payload)

  claim frame[4 + payload.size] == end_marker
  claim every i in 5 + payload.size..frame.size { frame[i] == 0 }
}

// If two streams differ in just the id or just one setting, neither takes the other's packets,
// whichever bits differ. Those that differ in more may share an identity, which has only 32 bits.
pub proof fn strangers_are_refused(
  ours: Code,
  our_id: u32,
  theirs: Code,
  their_id: u32,
  bytes: [u8],
) {
  require Int(our_id != their_id)
      + Int(ours.burst != theirs.burst)
      + Int(ours.delay != theirs.delay)
      + Int(ours.max_payload != theirs.max_payload)
    == 1
  require is_undamaged(bytes, theirs, identity(theirs, their_id))

  claim not is_undamaged(bytes, ours, identity(ours, our_id))

  spec id = big_endian_bytes(Int(our_id), 4)
  spec burst = big_endian_bytes(ours.burst, 2)
  spec delay = big_endian_bytes(ours.delay, 2)
  spec size = big_endian_bytes(ours.max_payload, 2)
  prove identity(ours, our_id) != identity(theirs, their_id) by {
    if our_id != their_id {
      spec other = big_endian_bytes(Int(their_id), 4)
      crc32c_shows_word([], id, other, burst + delay + size)
    } else if ours.burst != theirs.burst {
      spec other = big_endian_bytes(theirs.burst, 2)
      crc32c_shows_word(id, burst, other, delay + size)
    } else if ours.delay != theirs.delay {
      crc32c_shows_word(id + burst, delay, big_endian_bytes(theirs.delay, 2), size)
    } else {
      crc32c_shows_word(id + burst + delay, size, big_endian_bytes(theirs.max_payload, 2), [])
    }
  }

  // Both checksums cover the same bytes, wherever each takes the parity to start.
  crc32c_keeps_apart(identity(ours, our_id), identity(theirs, their_id), bytes[..bytes.size - 4])
}

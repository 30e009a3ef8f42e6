// What wire.stet does, for the packets of a code whose payloads and parity are short runs. Each
// size gets its own straight line of copies.
import crc { crc32c_of }

import ./checksum
import ./code { Code, frame_overhead }
import ./ring { block_size }
import ./runs { ShortSize, load_tail, max_short, unrolled }
import ./wire {
  Sequence, checksum_after_body, checksum_size, end_marker, fingerprint_of, fingerprint_size,
  frame_byte, header_size,
}

// A short frame is padded to this size, whatever the code's own is.
pub const frame_room = max_short + frame_overhead

// A payload that's smaller than `limit` makes a short packet. It's 0 for a code that has none.
pub data Short { limit: Limit, parity_size: ParitySize }
type ParitySize = Int where 0 <= it <= block_size
type Limit = Int where 0 <= it <= max_short + 1

pub fn has_short_packets(code: Code) -> Bool {
  code.frame_size() <= frame_room and code.parity_size() <= block_size
}

pub fn Short.new(code: Code) -> Short {
  if has_short_packets(code) {
    Short { limit: code.max_payload + 1, parity_size: code.parity_size() }
  } else {
    Short { limit: 0, parity_size: 0 }
  }
}

// Whether the bytes from `first` on are a short frame's, and those outside it are as they were.
pub spec fn has_frame_from(
  frame: [u8],
  before: [u8],
  fingerprint: u32,
  payload: [u8],
  first: Int,
) -> Bool {
  frame.size == before.size and every at in 0..frame.size {
    frame[at]
      == if first <= at < frame_room { frame_byte(fingerprint, payload, at) } else { before[at] }
  }
}

// Writes a packet as far as the end of its payload, and its frame. Returns its checksum so far.
pub inline fn write_start_and_frame(
  edit packet: [u8],
  edit frame: [u8],
  identity: u32,
  sequence: Sequence,
  payload: [u8],
) -> u32 {
  require payload.size <= max_short
  require packet.size >= header_size + max_short + 1 and frame.size >= frame_room

  claim packet[..8 + payload.size] == big_endian_bytes(sequence, 8) + payload
  claim result == checksum_after_body(identity, sequence, payload)
  claim has_frame_from(frame, old frame, fingerprint_of(identity, sequence, payload), payload, 0)

  packet.store_be64(0, u64(sequence))
  unrolled(payload.size >> 3, words => {
    packet[header_size..header_size + 8 * words].copy_from(payload[..8 * words])
    write_words(edit frame, payload, words)
  })

  if payload.size & 7 != 0 {
    packet.store_le64(header_size + (payload.size & ~7), load_tail(payload))
    write_tail(edit frame, payload)
  }

  frame.store_be32(0, wire.frame_fingerprint(identity, sequence, payload))
  crc.crc32c(identity, packet[..header_size + payload.size])
}

pub inline fn matches_checksum(
  bytes: [u8],
  size: ShortSize,
  parity_size: ShortSize,
  identity: u32,
) -> Bool {
  require bytes.size == header_size + size + parity_size + checksum_size
  proved require bytes.size == header_size + size + parity_size + checksum_size

  claim never panics
  claim result
    == (bytes.load_be32(bytes.size - 4)
      == crc32c_of(crc32c_of(identity, bytes[..8 + size]), bytes[8 + size..bytes.size - 4]))

  parity_at = header_size + size
  checksum_at = parity_at + parity_size
  checksum_so_far = crc.crc32c(identity, bytes[..parity_at])
  checksum.extend(checksum_so_far, bytes[parity_at..checksum_at]) == bytes.load_be32(checksum_at)
}

pub inline fn write_frame(edit frame: [u8], fingerprint: u32, payload: [u8]) {
  require payload.size <= max_short and frame.size >= frame_room

  claim has_frame_from(frame, old frame, fingerprint, payload, 0)

  frame.store_be32(0, fingerprint)
  unrolled(payload.size >> 3, words => write_words(edit frame, payload, words))
  if payload.size & 7 != 0 { write_tail(edit frame, payload) }
}

// Writes the payload's whole words in a frame, and ends it as if there were no more.
inline fn write_words(edit frame: [u8], payload: [u8], words: Size) {
  proved require words == payload.size >> 3 and payload.size <= max_short

  claim has_frame_from(frame, old frame, 0, payload[..8 * words], 4)

  end = fingerprint_size + 8 * words
  frame[fingerprint_size..end].copy_from(payload[..8 * words])
  frame.store_le64(end, end_marker)
  frame[end + 8..frame_room].fill(0)
}

inline fn write_tail(edit frame: [u8], payload: [u8]) {
  spec start = 4 + (payload.size & ~7)

  claim every at in 0..frame.size {
    frame[at] == if start <= at < start + 8 { frame_byte(0, payload, at) } else { (old frame)[at] }
  }

  marker = u64(end_marker) << (8 * (payload.size & 7))
  word = load_tail(payload) | marker
  prove every k in 0..8 { byte_of(word, k) == frame_byte(0, payload, start + k) } by {
    prove byte_of(marker, k) == if k == payload.size & 7 { 0x80 } else { 0 }
    prove byte_of(word, k) == byte_of(load_tail(payload), k) | byte_of(marker, k)
  }

  frame.store_le64(fingerprint_size + (payload.size & ~7), word)
}

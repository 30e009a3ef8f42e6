type Payload = List<u8> where it.size <= 7

// Its frames have 12 bytes, and its parity has 4.
fn small_code() -> Code { Code.new(2, 6, 7) }

fn packet_of(stream: u32, header: u64, body: [u8], parity: [u8]) -> List<u8> {
  var bytes = List.filled(body.size + parity.size + 12, u8(0))
  checksum_so_far = write_start(edit bytes, stream, header, body)
  parity_at = header_size + body.size
  bytes[parity_at..parity_at + parity.size].copy_from(parity)
  expect write_end(edit bytes, checksum_so_far, parity_at, parity.size) == bytes.size
  bytes
}

fn written(stream: u32, sequence: Sequence, payload: [u8]) -> List<u8> {
  packet_of(stream, u64(sequence), payload, [1, 2, 3, 4])
}

fn closing_packet(stream: u32, sequence: Sequence, position: u16, parity: [u8]) -> List<u8> {
  packet_of(stream, closing_header(sequence), position.be_bytes(), parity)
}

fn framed(stream: u32, sequence: Sequence, payload: [u8]) -> [u8; 12] {
  var frame = [u8(0xff); 12]
  write_frame(edit frame, frame_fingerprint(stream, sequence, payload), payload)
  frame
}

test "a packet's layout, worked by hand" {
  unsent: List<u8> = [0, 0, 0, 9, 0, 2, 0, 6, 0, 7]
  sent: List<u8> = [0, 0, 0, 0, 0, 0, 1, 2, 'h', 'i', 1, 2, 3, 4]
  checksum = crc.crc32c(0, unsent + sent)
  expect written(identity(small_code(), 9), 258, "hi") == concat([sent, checksum.be_bytes()])
}

test "a packet and its frame read back" (stream: u32, sequence: Sequence, payload: Payload) {
  bytes = written(stream, sequence, payload)
  packet = try read_packet(bytes, small_code(), stream)
  frame = framed(stream, sequence, payload)
  expect packet.sequence == sequence and packet.parity == [1, 2, 3, 4]
  expect packet.body == :payload(payload, frame.load_be32(0))
  expect try read_frame(frame, stream, sequence) == payload
  expect read_frame(frame, stream, sequence ^ 1) is none
}

test "a payload that ends like the padding keeps its size" {
  payload: List<u8> = each([], [0], [0x80], [0x80, 0], [0, 0, 0, 0, 0, 0, 0x80])
  frame = framed(1, 5, payload)
  expect try read_frame(frame, 1, 5) == payload
}

test "a packet with any bit flipped, or cut short anywhere, is refused" {
  bytes = written(1, 5, "force")
  for bit in 0..bytes.size * 8 {
    var damaged = copy bytes
    damaged[bit / 8] ^= u8(1) << (bit % 8)
    expect read_packet(damaged, small_code(), 1) is none
  }

  for size in 0..bytes.size { expect read_packet(bytes[..size], small_code(), 1) is none }
}

test "a frame with any bit flipped, or with no marker, is refused" {
  expect read_frame([u8(0); 12], 1, 5) is none
  frame = framed(1, 5, "force")
  for bit in 0..frame.size * 8 {
    var damaged = copy frame
    damaged[bit / 8] ^= u8(1) << (bit % 8)
    expect read_frame(damaged, 1, 5) is none
  }
}

test "a payload over the limit is refused, even with the right checksum" {
  expect read_packet(written(1, 5, "8 bytes!"), small_code(), 1) is none
}

test "a closing packet gives the stream's length, unless its position is impossible" {
  last = closing_packet(1, 20, 5, [1, 2, 3, 4])
  expect (try read_packet(last, small_code(), 1)).body == :closing(15)
  expect read_packet(closing_packet(1, 20, 6, [1, 2, 3, 4]), small_code(), 1) is none
  expect read_packet(closing_packet(1, 4, 5, [1, 2, 3, 4]), small_code(), 1) is none
  expect read_packet(closing_packet(1, 20, 0, [0, 1, 2, 3, 4]), small_code(), 1) is none
}

test "there's one more position where the clean gap equals the burst" {
  code = Code.new(5, 5, 0)
  last = closing_packet(1, 20, 5, [0, 0, 0, 0, 0])
  expect (try read_packet(last, code, 1)).body == :closing(15)
  expect read_packet(closing_packet(1, 20, 6, [0, 0, 0, 0, 0]), code, 1) is none
}

test "the stream's id and each setting change its identity" {
  others = [Code.new(3, 6, 7), Code.new(2, 7, 7), Code.new(2, 6, 6)]
  expect others.all(other => identity(other, 9) != identity(small_code(), 9))
  expect identity(small_code(), 8) != identity(small_code(), 9)
}

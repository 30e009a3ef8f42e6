// The end of a stream that hands over payloads, and reports those that miss their deadlines.
import ./code { Code, Count }
import ./eager_window { EagerWindow }
import ./lazy_window { LazyWindow }
import ./ledger { Gap, Ledger }
import ./runs { ShortSize }
import ./short_wire { Short }
import ./solver
import ./wire { Packet, Sequence, checksum_size, header_size }

// Each payload of a stream is in exactly one event. Its bytes are only lent to the listener.
pub type Event = intact(Sequence, [u8]) | repaired(Sequence, [u8]) | missing(Gap)

pub type Refusal = unrecognized | conflicting

Refusal is Shown {
  fn text(self) -> Text {
    match self {
      :unrecognized => "the packet is damaged, or was sent with another stream id or other settings"
      :conflicting => "the packet disagrees with an earlier one about where the stream ends"
    }
  }
}

// Both give the same events. The lazy one is far quicker, but only suits a short delay.
type Window = lazy(LazyWindow) | eager(EagerWindow)

fn Window.newest(self) -> Int {
  match self {
    :lazy(window) => window.newest
    :eager(window) => window.newest
  }
}

fn Window.add(edit self, packet: Packet, first_open: Int) {
  match edit self {
    :lazy(window) => window.add(packet, first_open)
    :eager(window) => window.add(packet)
  }
}

fn Window.next_rebuilt(edit self) -> Sequence? {
  match edit self {
    :lazy(window) => window.next_rebuilt()
    :eager(window) => window.next_rebuilt()
  }
}

// The frame whose number `next_rebuilt` has just returned.
fn Window.frame(self, sequence: Sequence) -> [u8] {
  match self {
    :lazy(window) => window.rebuilt_frame()
    :eager(window) => window.frame(sequence)
  }
}

// It's unique because a copy would hand over the same payloads again.
pub unique type Receiver {
  code: Code,
  span: Count,

  // Which packets may take the quick path. None may once the stream has closed.
  short: Short,
  identity: u32,
  ledger: Ledger,
  window: Window,

  // How many payloads the stream has, once a closing packet has said so.
  pub readonly length: Sequence? = none,
}

// The code and the id have to be the ones that the sender was given.
pub fn Receiver.new(code: Code, stream_id: u32) -> Receiver {
  identity = wire.identity(code, stream_id)
  window: Window = if code.delay <= solver.max_delay {
    :lazy(LazyWindow.new(code))
  } else {
    :eager(EagerWindow.new(code))
  }

  Receiver {
    code,
    span: code.span(),
    short: Short.new(code),
    identity,
    ledger: Ledger.new(code.delay),
    window,
  }
}

// Takes a packet off the link, and tells the listener all that follows from it. Packets may come in
// any order, or more than once. The listener can't fail, since that would lose the later events.
pub inline fn Receiver.receive(edit self, bytes: [u8], listener: fn(Event)) fails Refusal {
  claim if fails { identical(self, old self) }

  // Each listener gets its own copy of this function, so the rare work is left to others.
  size = bytes.size - (header_size + @short.parity_size + checksum_size)
  now = if 0 <= size < @short.limit
      and @accept_next(bytes, size, @short.parity_size) is some(sequence) {
    listener(:intact(sequence, bytes[header_size..header_size + size]))
    if sequence == @ledger.first_open { return @ledger.hand_over(sequence) }
    @hand_over_and_keep(sequence, bytes[header_size + size..bytes.size - checksum_size])
    if @ledger.first_open > sequence - @span { return }
    sequence
  } else {
    packet = @admit(bytes)

    // The packet that's due now stays open until this one's parity has been tried.
    @expire_before(packet.sequence - @code.delay, listener)
    if @take_in(packet) and packet.body is :payload(payload, _) {
      listener(:intact(packet.sequence, payload))
    }

    packet.sequence
  }

  while @next_repaired() is some((sequence, payload_size)) {
    listener(:repaired(sequence, wire.payload_in(@window.frame(sequence), payload_size)))
  }

  @expire(now, listener)
}

// Most packets are intact, in time and next in order. If this is one, its frame is stored, and
// its number is returned. Otherwise nothing changes.
inline fn Receiver.accept_next(
  edit self,
  bytes: [u8],
  size: ShortSize,
  parity_size: ShortSize,
) -> Sequence? {
  proved require bytes.size == header_size + size + parity_size + checksum_size

  :lazy(window) = edit @window else return none
  header = bytes.load_be64(0)
  if header >= 1 << 62 { return none }
  sequence = Int(header)
  if sequence - 1 != window.newest or sequence < @ledger.first_open { return none }
  check = try short_wire.check_packet(bytes, size, parity_size, @identity)
  window.add_next(sequence, bytes[header_size..header_size + size], check)
  sequence
}

// An earlier packet is awaited, so this one's parity may be needed.
fn Receiver.hand_over_and_keep(edit self, sequence: Sequence, parity: [u8]) {
  @ledger.hand_over(sequence)
  if edit @window is :lazy(window) { window.add_parity(parity, @ledger.first_open) }
}

// Reads any packet, and notes what it says about the stream's end.
fn Receiver.admit(edit self, bytes: [u8]) -> Packet fails Refusal {
  from bytes

  claim if fails { identical(self, old self) }

  packet = wire.read_packet(bytes, @code, @identity) else fail :unrecognized
  if not @agrees_on_length(packet) { fail :conflicting }
  if packet.body is :closing(length) { (@length, @short.limit) = (length, 0) }
  packet
}

// Adds a packet to the window. Returns true if it has a payload that's now to be handed over.
fn Receiver.take_in(edit self, packet: Packet) -> Bool {
  is_news = packet.body is :payload(_, _) and @ledger.is_awaited(packet.sequence)
  if is_news { @ledger.hand_over(packet.sequence) }
  @window.add(packet, @ledger.first_open)
  is_news
}

// The number and size of the next rebuilt payload, which is now to be handed over. A frame that
// fails its check is still awaited, so it's reported missing when it's due.
fn Receiver.next_repaired(edit self) -> (Sequence, Size)? {
  while @window.next_rebuilt() is some(sequence) {
    if not @ledger.is_awaited(sequence) { continue }
    payload = wire.read_frame(@window.frame(sequence), @identity, sequence) else continue

    // A frame is rounded up to whole symbols, so a forged one can hold too much.
    if payload.size > @code.max_payload { continue }
    @ledger.hand_over(sequence)
    return (sequence, payload.size)
  }

  none
}

// Says that the time for packet `now` to arrive has passed, which is the deadline of the packet
// that was sent `delay` before it. Call this from a timer to hear of losses while the link is
// silent.
pub inline fn Receiver.expire(edit self, now: Sequence, listener: fn(Event)) {
  @expire_before(now - @code.delay + 1, listener)
}

// Whether the stream has closed, and every payload in it has had its event.
pub fn Receiver.is_done(self) -> Bool { @length is some(length) and length <= @ledger.first_open }

// Stops listening, and reports what's still awaited as missing. If no closing packet has arrived,
// that only goes as far as the newest packet that did.
pub fn Receiver.finish(take self, listener: fn(Event)) {
  @expire_before(@window.newest() + 1, listener)
}

// Only two senders with the same id could disagree.
fn Receiver.agrees_on_length(self, packet: Packet) -> Bool {
  match packet.body {
    :payload(_, _) => if @length is some(length) { packet.sequence < length } else { true }
    :closing(stated) => if @length is some(length) {
      stated == length
    } else {
      @window.newest() < stated
    }
  }
}

inline fn Receiver.expire_before(edit self, limit: Int, listener: fn(Event)) {
  if limit > @ledger.first_open { @give_up_before(limit, listener) }
}

fn Receiver.give_up_before(edit self, limit: Int, listener: fn(Event)) {
  @ledger.close_before(min(limit, @length else limit), gap => listener(:missing(gap)))
}

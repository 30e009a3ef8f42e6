// The end of a stream that hands over payloads, and reports those that miss their deadlines.
import ./burst { Burst }
import ./code { Code, Count }
import ./eager_window { EagerWindow }
import ./lazy_window { LazyWindow, follows_later_burst, is_frame_of, needs_no_parity }
import ./ledger { Boundary, Gap, Ledger }
import ./ring { Ring }
import ./short_wire { Short }
import ./solver
import ./stream { Stream, packet_reads_back }
import ./wire {
  Newest, Packet, Parts, Sequence, body_of, checksum_size, has_payload, header_size, length_in,
  number_of,
}

part proofs/receiver

// Each payload of a stream is in exactly one event. Its bytes are only lent to the listener.
pub type Event = intact(Sequence, [u8]) | repaired(Sequence, [u8]) | missing(Gap)

pub spec fn Event.covers(self, sequence: Int) -> Bool {
  match self {
    :intact(n, _) | :repaired(n, _) => n == sequence
    :missing(gap) => gap.first <= sequence < gap.first + gap.count
  }
}

// A claim can't name the listener, so every event goes through here.
inline fn tell(event: Event, listener: fn(Event)) { listener(event) }

// Whether this call has given the listener an event for a packet.
spec fn was_told(sequence: Int) -> Bool {
  any tell(event, _) returned _ { event.covers(sequence) }
}

// Whether all of an event's packets were awaited when this call began, and have had no event since.
spec fn is_news(event: Event, before: Ledger) -> Bool {
  every n: Sequence {
    if event.covers(n) { before.is_awaited(n) and not was_told(n) }
  }
}

// Whether the frame that was last read held this payload, with this number's fingerprint.
spec fn matched_fingerprint(identity: u32, sequence: Sequence, payload: [u8]) -> Bool {
  last wire.read_frame(_, identity, sequence) returned some(found) and found == payload
}

// This call's events are for just the packets that it stopped awaiting, and none was reopened.
spec fn events_follow(before: Ledger, now: Ledger) -> Bool {
  every n: Sequence {
    was_told(n) == (before.is_awaited(n) and not now.is_awaited(n))
      and (before.is_awaited(n) or not now.is_awaited(n))
  }
}

pub type Refusal = unrecognized | conflicting

Refusal is Shown {
  fn text(self) -> Text {
    match self {
      :unrecognized => "the packet is damaged, or was sent with another stream id or other settings"
      :conflicting => "the packet disagrees with an earlier one about where the stream ends"
    }
  }
}

// Both give the same events. The lazy one is far quicker, but only suits a short delay.
type Window = lazy(LazyWindow) | eager(EagerWindow)

fn Window.newest(self) -> Newest {
  match self {
    :lazy(window) => window.newest
    :eager(window) => window.newest
  }
}

fn Window.add(edit self, packet: Packet, first_open: Boundary) {
  proved require if self is :lazy(window) { packet.fits(window.code) }

  claim @newest() == max((old self).newest(), packet.sequence)
  claim every burst: Burst {
    if old self is :lazy(window)
        and window.expects(burst, packet.sequence, first_open)
        and burst.has_packet(packet) {
      @has_found(burst)
    }
  }

  match edit self {
    :lazy(window) => window.add(packet, first_open)
    :eager(window) => window.add(packet)
  }
}

fn Window.next_rebuilt(edit self) -> Sequence? {
  match edit self {
    :lazy(window) => window.next_rebuilt()
    :eager(window) => window.next_rebuilt()
  }
}

// The frame whose number `next_rebuilt` has just returned.
fn Window.frame(self, sequence: Sequence) -> [u8] {
  match self {
    :lazy(window) => window.rebuilt_frame()
    :eager(window) => window.frame(sequence)
  }
}

// It's unique because a copy would hand over the same payloads again.
pub unique type Receiver {
  internal readonly code: Code,

  // The code's own, which the quick path would otherwise work out for each packet.
  clean_gap: Count,

  // Which packets may take the quick path. None may once the stream has closed.
  short: Short,
  internal readonly identity: u32,
  ledger: Ledger,
  window: Window,

  // The highest number that `expire` has been given, by the caller or by `receive`.
  timer: Newest = -1,

  // How many payloads the stream has, once a closing packet has said so.
  pub readonly length: Sequence? = none,

  // How many packets with a payload were accepted after their deadlines, including repeats.
  pub readonly too_old: Int = 0,
}
  claim if @window is :lazy(window) { window.code == @code } else { @code.delay > solver.max_delay }
  claim @clean_gap == @code.clean_gap() and @ledger.reach() >= @code.delay
  claim if @short.limit > 0 {
    @length is none
      and @short.limit <= @code.max_payload + 1
      and @short.parity_size == @code.parity_size()
      and short_wire.has_short_packets(@code)
  }

  // The ledger has room for every packet that has arrived, and has handed over none that's newer.
  claim @ledger.first_open >= end_before(@window.newest() - @code.delay, @length)
  claim every n: Sequence {
    if n > @window.newest() and n >= @ledger.first_open { @ledger.is_awaited(n) }
  }

  // Nothing that the timer has passed is still awaited, so the quick path has nothing to count.
  claim @ledger.first_open >= end_before(@timer - @code.delay + 1, @length)

  claim every method { @code == old @code and @identity == old @identity }

// The time that deadlines are measured by. A packet or the timer can move it on, and never back.
fn Receiver.now(self) -> Newest { max(@window.newest(), @timer) }

// Where the payloads before `limit` end.
spec fn end_before(limit: Int, length: Sequence?) -> Int {
  if length is some(end) { min(limit, end) } else { limit }
}

// Whether the bytes are an undamaged packet of this stream, and fit what's known of its end.
internal spec fn Receiver.should_accept(self, bytes: [u8]) -> Bool {
  if length_in(bytes, @code, @identity) is some(stated) {
    if @length is some(length) { length == stated } else { @window.newest() < stated }
  } else {
    has_payload(bytes, @code, @identity)
      and if @length is some(length) { number_of(bytes) < length } else { true }
  }
}

// Whether the arrival of some bytes justifies an event.
spec fn Receiver.may_tell(self, event: Event, bytes: [u8]) -> Bool {
  match event {
    :intact(n, payload) => has_payload(bytes, @code, @identity)
      and n == number_of(bytes)
      and payload == body_of(bytes, @code)
    :repaired(n, payload) =>
      payload.size <= @code.max_payload and matched_fingerprint(@identity, n, payload)
    :missing(gap) => gap.count > 0 and gap.first + gap.count - 1 + @code.delay <= number_of(bytes)
  }
}

// The code and the id have to be the ones that the sender was given.
pub fn Receiver.new(code: Code, stream_id: u32) -> Receiver {
  claim every n: Sequence { result.ledger.is_awaited(n) }
  claim result.code == code
    and result.identity == wire.identity(code, stream_id)
    and result.length is none
  claim result.highest_sequence() is none and result.now() == -1 and result.too_old == 0
  claim result.is_idle()
  claim every burst: Burst {
    if code.delay <= 63 and result.is_for(burst) { result.follows(burst) }
  }

  identity = wire.identity(code, stream_id)
  window: Window = if code.delay <= solver.max_delay {
    :lazy(LazyWindow.new(code))
  } else {
    :eager(EagerWindow.new(code))
  }

  Receiver {
    code,
    clean_gap: code.clean_gap(),
    short: Short.new(code),
    identity,
    ledger: Ledger.new(code.delay),
    window,
  }
}

// Takes a packet off the link, and tells the listener all that follows from it. Packets may come in
// any order, or more than once. The listener can't fail, since that would lose the later events.
pub inline fn Receiver.receive(edit self, bytes: [u8], listener: fn(Event)) fails Refusal {
  spec number = number_of(bytes)
  spec is_payload = has_payload(bytes, old @code, old @identity)

  claim succeeds == (old self).should_accept(bytes)
  claim if fails { identical(self, old self) and tell never called } except [listener]
  claim if succeeds {
    @window.newest() == max((old @window).newest(), number)
      and @length == if is_payload { old @length } else { length_in(bytes, @code, @identity) }
  }

  // A payload that comes after its deadline is counted, and no other packet is.
  spec is_too_old = is_payload and (old self).now() >= number + (old @code).delay

  claim if succeeds {
    @now() == max((old self).now(), number)
      and @too_old == if is_too_old { min(old @too_old + 1, Int.max_value()) } else { old @too_old }
  }

  // Each packet has exactly one event.
  claim events_follow(old @ledger, @ledger) except [listener]
  claim before tell(event, _) { is_news(event, old @ledger) } except [listener]

  // A payload that comes in time is handed over at once, and nothing that's due is still awaited.
  claim if succeeds and is_payload and (old @ledger).is_awaited(number) {
    any tell(event, _) returned _ { event is :intact(n, _) and n == number }
  } except [listener]

  claim if succeeds {
    @ledger.first_open >= end_before(number - @code.delay + 1, @length)
  }

  // No payload is handed over unchecked, and none is given up on before its deadline.
  claim before tell(event, _) { (old self).may_tell(event, bytes) } except [listener]

  // A promised burst's payload is repaired as the packet a clean gap after it arrives. See
  // `repairs_burst`, which puts these calls together.
  claim if (old self).is_idle() { @is_idle() }
  claim every burst: Burst {
    if (old self).is_next(burst, bytes) {
      succeeds and @follows(burst) and was_repaired(burst, number - @clean_gap)
    }
  } except [listener]

  prove every burst: Burst {
    if @is_next(burst, bytes) { @is_honest(burst, bytes) }
  } by {
    honest_packet(self, burst, bytes)
  }

  // Each step has claims of its own, since together they're too long for the prover to follow.
  sequence = match @receive_if_next(bytes, listener) {
    :nothing_due => return
    :more_due(next) => next
    :declined => @receive_any(bytes, listener)
  }

  // The two paths share these calls for speed. Each listener gets its own copy of what's inline
  // here, and one that's called from more places is less likely to be inlined itself.
  @hand_over_repairs(listener)
  @expire(sequence, listener)
}

// The quick path either changes nothing, or hands the packet over. It then says whether an earlier
// one could be due for a repair or at its deadline, and if so gives this one's number. If none is,
// `expire` could only move the timer up to that number, which `Receiver.now` already counts.
type QuickOutcome = declined | nothing_due | more_due(Sequence)

// The quick path, which is only here for speed. Most packets are short, intact, in time and next in
// order, and it declines any other. So it never has one to refuse, or to count as too old.
inline fn Receiver.receive_if_next(edit self, bytes: [u8], listener: fn(Event)) -> QuickOutcome {
  claim if result is :declined {
    identical(self, old self) and tell never called
  } else {
    @has_accepted(old self, bytes)
  } except [listener]

  claim before tell(event, _) {
    is_news(event, old @ledger) and (old self).may_tell(event, bytes)
  } except [listener]

  claim match result {
    :declined => true
    :nothing_due => @has_nothing_due(old self, bytes)
    :more_due(sequence) => sequence == number_of(bytes) and @has_found_due(old self, bytes)
  }

  prove every burst: Burst {
    if @is_next(burst, bytes) { @is_honest(burst, bytes) }
  } by {
    honest_packet(self, burst, bytes)
  }

  size = bytes.size - (header_size + @short.parity_size + checksum_size)
  if not (0 <= size < @short.limit) { return :declined }
  parts = wire.split(bytes, @short.parity_size)
  sequence = @store_if_next(bytes, parts) else return :declined
  tell(:intact(sequence, parts.body), listener)

  // Only an earlier packet that's still awaited can be repaired or given up on, and there's none.
  if sequence == @ledger.first_open {
    @hand_over_oldest(sequence)
    return :nothing_due
  }

  // No repair comes until a clean gap after its loss. Nor does a deadline, since that gap is at
  // most the delay.
  @hand_over_and_keep(sequence, parts.parity)
  if @ledger.first_open > sequence - @clean_gap { :nothing_due } else { :more_due(sequence) }
}

// The general path, which would do for every packet. It returns the packet's number.
inline fn Receiver.receive_any(edit self, bytes: [u8], listener: fn(Event)) -> Sequence
    fails Refusal {
  claim if fails {
    not (old self).should_accept(bytes) and identical(self, old self) and tell never called
  } else {
    result == number_of(bytes)
      and @has_accepted(old self, bytes)
      and @has_found_due(old self, bytes)
  } except [listener]

  claim before tell(event, _) {
    is_news(event, old @ledger) and (old self).may_tell(event, bytes)
  } except [listener]

  prove every burst: Burst {
    if @is_next(burst, bytes) { @is_honest(burst, bytes) }
  } by {
    honest_packet(self, burst, bytes)
  }

  packet = @read_or_refuse(bytes)
  @count_if_too_old(packet)

  // The packet that's due now stays open until this one's parity has been tried.
  @give_up_before(packet.sequence - @code.delay, listener)
  prove every burst: Burst {
    if (old self).is_next(burst, bytes) {
      @expects(burst, packet.sequence) and burst.has_packet(packet)
    }
  }

  if @store_any(packet) and packet.body is :payload(payload, _) {
    tell(:intact(packet.sequence, payload), listener)
  }

  packet.sequence
}

inline fn Receiver.count_if_too_old(edit self, packet: Packet) {
  if packet.body is :payload(_, _) and packet.sequence + @code.delay <= @now() {
    // It would take centuries to fill the count, but no traffic may crash the receiver.
    @too_old = @too_old.saturating_add(1)
  }
}

// Hands over each payload that the last packet has completed.
inline fn Receiver.hand_over_repairs(edit self, listener: fn(Event)) {
  claim @window.newest() == (old @window).newest() and @is_idle()
  claim identical(self, Receiver { ..old self, ledger: @ledger, window: @window })
  claim events_follow(old @ledger, @ledger)
    and @ledger.first_open >= old @ledger.first_open except [listener]
  claim before tell(event, _) {
    is_news(event, old @ledger)
      and event is :repaired(n, payload)
      and payload.size <= (old @code).max_payload
      and matched_fingerprint(old @identity, n, payload)
  } except [listener]

  claim every burst: Burst {
    if (old self).has_found(burst) {
      @follows(burst) and was_repaired(burst, @window.newest() - @clean_gap)
    }
  } except [listener]

  while @next_repaired() is some((sequence, size)) {
    invariant events_follow(old @ledger, @ledger) and @ledger.first_open >= old @ledger.first_open
    invariant every burst: Burst {
      if (old self).has_found(burst) {
        @follows(burst)
          and (@window.is_owed(burst) or was_repaired(burst, @window.newest() - @clean_gap))
      }
    }

    // The proof that no packet crashes a player needs this, to rule out the eager window's guards.
    prove if (old @code).delay <= solver.max_delay { @window is :lazy(_) }
    tell(:repaired(sequence, wire.payload_in(@window.frame(sequence), size)), listener)
  }
}

spec fn handed_over(before: Ledger, now: Ledger, sequence: Sequence) -> Bool {
  now.first_open >= before.first_open and every n: Sequence {
    now.is_awaited(n) == (before.is_awaited(n) and n != sequence)
  }
}

// If a short packet is intact, in time and next in order, this stores its frame and returns its
// number. Otherwise nothing changes.
inline fn Receiver.store_if_next(edit self, bytes: [u8], parts: Parts) -> Sequence? {
  proved require bytes.size == header_size + parts.body.size + @short.parity_size + checksum_size
  proved require parts.body.size < @short.limit and parts == wire.split(bytes, @short.parity_size)

  claim identical(self, Receiver { ..old self, window: @window })
  claim if result is some(sequence) {
    has_payload(bytes, @code, @identity)
      and (old self).should_accept(bytes)
      and sequence == number_of(bytes)
      and body_of(bytes, @code) == parts.body
      and sequence == @window.newest() == (old @window).newest() + 1
      and @ledger.is_awaited(sequence)
      and sequence - @ledger.first_open <= @code.delay
  } else {
    identical(self, old self)
  }

  claim @is_idle() == (old self).is_idle()
  claim every burst: Burst {
    if result is not none and (old self).is_next(burst, bytes) { @only_lacks_parity(burst) }
  }

  prove every burst: Burst {
    if @is_next(burst, bytes) { @is_honest(burst, bytes) }
  } by {
    honest_packet(self, burst, bytes)
  }

  :lazy(window) = edit @window else return none
  sequence = try Sequence.of(window.newest + 1)
  if not (0 <= sequence - @ledger.first_open <= @code.delay) { return none }

  // A closing packet's header isn't just its number, so this also turns those away.
  if parts.header != u64(sequence) { return none }
  if not short_wire.matches_checksum(bytes, parts.body.size, @short.parity_size, @identity) {
    return none
  }

  window.add_next(sequence, parts.body, wire.frame_fingerprint(@identity, sequence, parts.body))
  sequence
}

// No earlier packet is awaited, so this one's parity is of no use.
inline fn Receiver.hand_over_oldest(edit self, sequence: Sequence) {
  proved require sequence == @ledger.first_open and sequence == @window.newest()

  claim identical(self, Receiver { ..old self, ledger: @ledger })
    and handed_over(old @ledger, @ledger, sequence)
  claim every burst: Burst {
    if (old self).only_lacks_parity(burst) { @follows(burst) and sequence < burst.first }
  }

  prove every burst: Burst {
    if @only_lacks_parity(burst) { @has_found(burst) and sequence < burst.first }
  } by {
    is_before_burst(self, burst)
  }

  @ledger.hand_over(sequence)
}

// An earlier packet is awaited, so this one's parity may be needed.
fn Receiver.hand_over_and_keep(edit self, sequence: Sequence, parity: [u8]) {
  proved require sequence <= @window.newest() and sequence - @ledger.first_open <= @code.delay
  proved require @short.limit > 0 and parity.size == @short.parity_size

  claim @window.newest() == (old @window).newest() and @length == old @length
  claim handed_over(old @ledger, @ledger, sequence)
  claim if @ledger.first_open > @window.newest() - @clean_gap { @is_idle() == (old self).is_idle() }
  claim every burst: Burst {
    if (old self).only_lacks_parity(burst)
        and sequence == @window.newest()
        and parity == burst.stream.parity(sequence) {
      @has_found(burst)
    }
  }

  @ledger.hand_over(sequence)
  prove every burst: Burst {
    if (old self).only_lacks_parity(burst) and sequence == @window.newest() {
      awaits_from(@ledger, burst, sequence - @clean_gap)
        and @ledger.is_awaited(max(burst.first, sequence - @clean_gap))
    }
  }

  if edit @window is :lazy(window) { window.add_parity(parity, @ledger.first_open) }
}

// Reads any packet, and notes what it says about the stream's end.
fn Receiver.read_or_refuse(edit self, bytes: [u8]) -> Packet fails Refusal {
  from bytes

  claim succeeds == (old self).should_accept(bytes)
  claim if fails { identical(self, old self) }
  claim identical(@ledger, old @ledger) and identical(@window, old @window)
  claim if succeeds {
    result.sequence == number_of(bytes) and @agrees_on_length(result) and result.fits(@code)
  }

  claim if succeeds {
    if result.body is :payload(payload, _) {
      has_payload(bytes, @code, @identity)
        and payload == body_of(bytes, @code)
        and @length == old @length
    } else {
      not has_payload(bytes, @code, @identity) and @length == length_in(bytes, @code, @identity)
    }
  }

  claim if succeeds {
    result.parity == wire.parity_of(bytes, @code) and match result.body {
      :payload(payload, fingerprint) =>
        fingerprint == wire.fingerprint_of(@identity, result.sequence, payload)
      :closing(length) => @length == length
    }
  }

  packet = wire.read_packet(bytes, @code, @identity) else fail :unrecognized
  if not @agrees_on_length(packet) { fail :conflicting }
  if packet.body is :closing(length) { (@length, @short.limit) = (length, 0) }
  packet
}

// Adds a packet to the window. Returns true if it has a payload that's now to be handed over.
fn Receiver.store_any(edit self, packet: Packet) -> Bool {
  proved require @ledger.first_open >= end_before(packet.sequence - @code.delay, @length)
  proved require @agrees_on_length(packet) and packet.fits(@code)

  claim @window.newest() == max((old @window).newest(), packet.sequence) and @length == old @length
  claim result == (packet.body is :payload(_, _) and (old @ledger).is_awaited(packet.sequence))
  claim if result {
    handed_over(old @ledger, @ledger, packet.sequence)
  } else {
    identical(@ledger, old @ledger)
  }

  claim every burst: Burst {
    if (old self).expects(burst, packet.sequence) and burst.has_packet(packet) { @has_found(burst) }
  }

  is_wanted = packet.body is :payload(_, _) and @ledger.is_awaited(packet.sequence)
  if is_wanted { @ledger.hand_over(packet.sequence) }
  prove every burst: Burst {
    if (old self).expects(burst, packet.sequence) {
      awaits_from(@ledger, burst, packet.sequence - @clean_gap)
        and @ledger.is_awaited(max(burst.first, packet.sequence - @clean_gap))
    }
  }

  @window.add(packet, @ledger.first_open)
  is_wanted
}

// The number and size of the next rebuilt payload, which is now to be handed over. A frame with
// the wrong fingerprint is still awaited, so it's reported missing when it's due.
fn Receiver.next_repaired(edit self) -> (Sequence, Size)? {
  claim @window.newest() == (old @window).newest() and @length == old @length
  claim if result is some((sequence, size)) {
    (old @ledger).is_awaited(sequence)
      and sequence <= @window.newest()
      and handed_over(old @ledger, @ledger, sequence)
      and size <= @code.max_payload
      and size + 4 <= @window.frame(sequence).size
      and matched_fingerprint(@identity, sequence, @window.frame(sequence)[4..4 + size])
  } else {
    identical(@ledger, old @ledger) and @is_idle()
  }

  claim every burst: Burst {
    if (old self).follows(burst) {
      @follows(burst)
        and if (old @window).is_owed(burst) and not @window.is_owed(burst) {
          result is some((sequence, size))
            and sequence == @window.newest() - @clean_gap
            and @window.frame(sequence)[4..4 + size] == burst.stream.payloads[sequence]
        } else {
          true
        }
    }
  }

  while @window.next_rebuilt() is some(sequence) {
    invariant every burst: Burst {
      if (old self).follows(burst) {
        @follows(burst) and @window.is_owed(burst) == (old @window).is_owed(burst)
      }
    }

    invariant identical(@ledger, old @ledger) and @window.newest() == (old @window).newest()

    prove every burst: Burst {
      if (old self).follows(burst)
          and sequence == @window.newest() - @clean_gap
          and burst.takes_payload(sequence) {
        @may_be_lost(sequence) and reads_as_payload(@window.frame(sequence), burst.stream, sequence)
      }
    } by {
      frame_reads_back(@window.frame(sequence), burst.stream, sequence)
    }

    if not @may_be_lost(sequence) { continue }
    payload = wire.read_frame(@window.frame(sequence), @identity, sequence) else continue

    // A frame is rounded up to whole symbols, so a forged one can hold too much.
    if payload.size > @code.max_payload { continue }
    @ledger.hand_over(sequence)
    return (sequence, payload.size)
  }

  none
}

// The ledger takes no window's word for a number, so its rules don't depend on the decoders.
inline fn Receiver.may_be_lost(self, sequence: Sequence) -> Bool {
  @ledger.is_awaited(sequence)
    and sequence <= @window.newest()
    and sequence < (@length else (1 << 62))
}

// Says that the time for packet `now` to arrive has passed, which is the deadline of the packet
// that was sent `delay` before it. Call this from a timer to hear of losses while the link is
// silent.
pub inline fn Receiver.expire(edit self, now: Sequence, listener: fn(Event)) {
  claim identical(self, Receiver { ..old self, ledger: @ledger, timer: max(old @timer, now) })
  claim every burst: Burst {
    if (old self).follows(burst)
        and @is_idle()
        and now < max(burst.first, @window.newest() - @clean_gap + 1) + @code.delay {
      @follows(burst)
    }
  }

  claim gave_up(old @ledger, @ledger, end_before(now - @code.delay + 1, @length)) except [listener]
  claim before tell(event, _) { is_news(event, old @ledger) } except [listener]
  claim before tell(event, _) {
    event is :missing(gap)
      and gap.count > 0
      and gap.first + gap.count - 1 + (old @code).delay <= now
  } except [listener]

  @give_up_before(now - @code.delay + 1, listener)
  @timer = max(@timer, now)
}

// The highest number of any packet that has been accepted, including closing ones. The timer
// doesn't move it, so it can be used to set one.
pub fn Receiver.highest_sequence(self) -> Sequence? {
  claim (result else -1) == @window.newest()

  Sequence.of(@window.newest())
}

// Whether the stream has closed, and every payload in it has had its event.
pub fn Receiver.is_done(self) -> Bool {
  claim result == (@length is some(length) and every n in 0..length { not @ledger.is_awaited(n) })

  @length is some(length) and length <= @ledger.first_open
}

// Stops listening, and reports what's still awaited as missing. If no closing packet has arrived,
// that only goes as far as the newest packet that did.
pub fn Receiver.finish(take self, listener: fn(Event)) {
  spec end = (old @length) else (old @window).newest() + 1

  claim every n: Sequence { was_told(n) == (n < end and (old @ledger).is_awaited(n)) } except [
    listener,
  ]

  claim before tell(event, _) { event is :missing(_) and is_news(event, old @ledger) } except [
    listener,
  ]

  @give_up_before(@length else @window.newest() + 1, listener)
}

// Only two senders with the same id could disagree.
fn Receiver.agrees_on_length(self, packet: Packet) -> Bool {
  match packet.body {
    :payload(_, _) => if @length is some(length) { packet.sequence < length } else { true }
    :closing(stated) => if @length is some(length) {
      stated == length
    } else {
      @window.newest() < stated
    }
  }
}

// Each packet before `end` that was awaited has had one event in this call, and nothing else has.
spec fn gave_up(before: Ledger, now: Ledger, end: Int) -> Bool {
  events_follow(before, now)
    and now.first_open >= max(end, before.first_open)
    and every n: Sequence { now.is_awaited(n) == (before.is_awaited(n) and n >= end) }
}

// Reports what's awaited before `limit` as missing. Usually there's nothing, so only this test is
// inline.
inline fn Receiver.give_up_before(edit self, limit: Int, listener: fn(Event)) {
  if limit > @ledger.first_open { @report_gaps(limit, listener) }
}

// Tells the listener of each run of awaited packets before `limit`, as far as the stream's end.
fn Receiver.report_gaps(edit self, limit: Boundary, listener: fn(Event)) {
  claim identical(self, Receiver { ..old self, ledger: @ledger })
  claim gave_up(old @ledger, @ledger, end_before(limit, @length)) except [listener]
  claim before tell(event, _) { is_news(event, old @ledger) } except [listener]
  claim before tell(event, _) {
    event is :missing(gap) and gap.count > 0 and gap.first + gap.count <= limit
  } except [listener]

  end = min(limit, @length else limit)
  while @ledger.first_open < end {
    invariant events_follow(old @ledger, @ledger)
    invariant @ledger.first_open >= old @ledger.first_open
    invariant @ledger.reach() == (old @ledger).reach()
    invariant every n: Sequence {
      if n >= end { @ledger.is_awaited(n) == (old @ledger).is_awaited(n) }
    }

    decreases max(end - @ledger.first_open, 0)

    tell(:missing(@ledger.close_gap(end)), listener)
  }
}

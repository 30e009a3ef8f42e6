// Claims about several calls, or that would forbid too much if they covered a user's listener.
// Nothing calls the functions that have them. The words that the proof of a burst's repair uses
// come after.
part of receiver

// With a delay under 64, no bytes and no timer can crash a receiver. `xor_run` is let off because
// it's called through a closure, but `Solver.give` proves that the runs which it gets are in range.
pub fn never_crashes(take receiver: Receiver, bytes: [u8], now: Sequence) {
  proved require receiver.code.delay <= 63

  claim never panics except [Ring.xor_run, "deep recursion"]

  receiver.receive(bytes, _ => {}) catch _ {}
  receiver.expire(now, _ => {})
  receiver.finish(_ => {})
}

// The main promise, for a delay under 64. The link carries the clean gap before a burst, and the
// one after it as far as packet `last`, and a timer keeps pace. Each lost payload has then been
// repaired if `last` is a clean gap after it, which is no later than its deadline.
pub fn repairs_burst(
  edit receiver: Receiver,
  packets: [List<u8>],
  first: Size,
  end: Size,
  last: Size,
  stream: ProofOnly<Stream>,
) {
  spec burst = Burst { stream, first, end }
  spec gap = stream.code.clean_gap()

  proved require receiver.follows(burst) and receiver.is_idle()
  proved require receiver.window.newest() < max(first - gap, 0)
  proved require last < packets.size and last < burst.payloads_end() + gap
  proved require every n, packet in packets { packet == stream.packet(n) }

  claim succeeds
  claim every n in first..burst.payloads_end() {
    if n + gap <= last { was_repaired(burst, n) }
  }

  start = max(first - receiver.clean_gap, 0)
  for now in start..last + 1 {
    invariant receiver.follows(burst) and receiver.is_idle()
    invariant if now == start {
      receiver.window.newest() < start
    } else {
      receiver.window.newest() == if first < now <= end { first - 1 } else { now - 1 }
    }

    invariant every n in first..now - gap { was_repaired(burst, n) }

    if not (first <= now < end) {
      proof packet_reads_back(stream, now)
      prove receiver.is_next(burst, packets[now])
      receiver.receive(packets[now], _ => {})
    }

    receiver.expire(now, _ => {})
  }
}

// That can start from a new receiver, as `Receiver.new` claims, or from one that has had any
// traffic at all, so long as that was from before the first clean gap.
pub proof fn follows_whatever_came_before(receiver: Receiver, burst: Burst) {
  require receiver.code.delay <= 63 and receiver.is_for(burst) and receiver.is_idle()
  require receiver.window.newest() < burst.first - receiver.code.clean_gap()
  require receiver.length is none and receiver.ledger.first_open <= burst.first

  claim receiver.follows(burst)

  if receiver.window is :lazy(window) { follows_later_burst(window, burst) }
}

// Whether this call has handed over packet n as repaired and as it was sent, if the burst took it.
spec fn was_repaired(burst: Burst, n: Int) -> Bool {
  not burst.takes_payload(n) or any tell(event, _) returned _ {
    event is :repaired(number, payload) and number == n and burst.stream.payloads.get(n) == payload
  }
}

spec fn Receiver.is_for(self, burst: Burst) -> Bool {
  burst.is_promised() and burst.stream.code == @code and burst.stream.identity == @identity
}

// Whether no rebuilt frame is waiting to be handed over, as between any two calls.
spec fn Receiver.is_idle(self) -> Bool {
  if @window is :lazy(window) { window.is_idle() } else { true }
}

spec fn awaits_from(ledger: Ledger, burst: Burst, first: Int) -> Bool {
  every n: Sequence {
    if n >= first and burst.takes_payload(n) { ledger.is_awaited(n) }
  }
}

// Whether the burst's payloads are awaited from packet `first` on, and the stream's end isn't
// mistaken.
spec fn Receiver.awaits(self, burst: Burst, first: Int) -> Bool {
  size = burst.stream.payloads.size
  @is_for(burst)
    and awaits_from(@ledger, burst, first)
    and if @length is some(length) { length == size } else { @window.newest() < size }
}

// Whether one of the burst's frames is due, and is yet to be rebuilt.
spec fn Window.is_owed(self, burst: Burst) -> Bool {
  self is :lazy(window) and burst.takes_payload(window.due()) and window.is_lost(window.due())
}

spec fn Window.has_found(self, burst: Burst) -> Bool {
  self is :lazy(window) and window.has_found(burst)
}

// Whether the receiver has all that it should of a burst and its clean gaps, so far.
spec fn Receiver.follows(self, burst: Burst) -> Bool {
  @window is :lazy(window)
    and window.follows(burst)
    and @awaits(burst, window.due() + (if @window.is_owed(burst) { 0 } else { 1 }))
}

spec fn Receiver.is_next(self, burst: Burst, bytes: [u8]) -> Bool {
  opaque

  claim if result {
    @follows(burst) and @is_idle() and burst.is_next(@window.newest(), number_of(bytes))
  }

  @follows(burst)
    and @is_idle()
    and burst.is_next(@window.newest(), number_of(bytes))
    and bytes == burst.stream.packet(number_of(bytes))
}

// The stages of a call that takes in such a packet.

spec fn Receiver.expects(self, burst: Burst, n: Int) -> Bool {
  @window is :lazy(window)
    and window.expects(burst, n, 0)
    and @awaits(burst, n - @clean_gap)
    and (n < burst.stream.payloads.size or @length is not none)
}

spec fn Receiver.only_lacks_parity(self, burst: Burst) -> Bool {
  @window is :lazy(window) and window.only_lacks_parity(burst) and @awaits(burst, window.due())
}

spec fn Receiver.has_found(self, burst: Burst) -> Bool {
  @window.has_found(burst) and @awaits(burst, @window.newest() - @clean_gap)
}

// What either path of `receive` has done with a packet, before any repairs.
spec fn Receiver.has_accepted(self, before: Receiver, bytes: [u8]) -> Bool {
  (number, is_payload) = (number_of(bytes), has_payload(bytes, @code, @identity))
  is_too_old = is_payload and before.now() >= number + @code.delay
  before.should_accept(bytes)
    and @window.newest() == max(before.window.newest(), number)
    and @length == (if is_payload { before.length } else { length_in(bytes, @code, @identity) })
    and @timer == before.timer
    and @too_old
      == (if is_too_old { min(before.too_old + 1, Int.max_value()) } else { before.too_old })
    and events_follow(before.ledger, @ledger)
    and if is_payload and before.ledger.is_awaited(number) {
      any tell(event, _) returned _ { event is :intact(n, _) and n == number }
    } else {
      true
    }
}

// Whether the frame that this packet makes due is ready to be rebuilt, if a burst took it.
spec fn Receiver.has_found_due(self, before: Receiver, bytes: [u8]) -> Bool {
  every burst: Burst {
    if before.is_next(burst, bytes) { @has_found(burst) }
  }
}

// Whether this packet leaves no repair to hand over, and no deadline to report.
spec fn Receiver.has_nothing_due(self, before: Receiver, bytes: [u8]) -> Bool {
  due = number_of(bytes) - @clean_gap
  @ledger.first_open > due and @is_idle() == before.is_idle() and every burst: Burst {
    if before.is_next(burst, bytes) { @follows(burst) and not burst.takes_payload(due) }
  }
}

// What the parsers find in one of the stream's own packets.
spec fn Receiver.is_honest(self, burst: Burst, bytes: [u8]) -> Bool {
  (n, payloads) = (number_of(bytes), burst.stream.payloads)
  wire.parity_of(bytes, @code) == burst.stream.parity(n)
    and @should_accept(bytes)
    and has_payload(bytes, @code, @identity) == (n < payloads.size)
    and if n < payloads.size {
      body_of(bytes, @code) == payloads[n]
    } else {
      length_in(bytes, @code, @identity) is some(length) and length == payloads.size
    }
}

proof fn honest_packet(receiver: Receiver, burst: Burst, bytes: [u8]) {
  require receiver.is_next(burst, bytes)

  claim receiver.is_honest(burst, bytes)

  packet_reads_back(burst.stream, number_of(bytes))
}

proof fn is_before_burst(receiver: Receiver, burst: Burst) {
  require receiver.only_lacks_parity(burst)
    and receiver.ledger.first_open == receiver.window.newest()

  claim receiver.has_found(burst) and receiver.window.newest() < burst.first

  prove receiver.ledger.is_awaited(burst.payloads_end() - 1)

  if receiver.window is :lazy(window) { needs_no_parity(window, burst) }
}

// Whether `read_frame` is bound to find payload n in a frame.
spec fn reads_as_payload(frame: [u8], stream: Stream, n: Int) -> Bool {
  payload = stream.payloads.get(n) else return false
  payload.size <= stream.code.max_payload
    and payload.size + 5 <= frame.size
    and frame[4..4 + payload.size] == payload
    and wire.is_frame(
      frame,
      wire.fingerprint_of(stream.identity, n, frame[4..4 + payload.size]),
      frame[4..4 + payload.size],
    )
}

proof fn frame_reads_back(frame: [u8], stream: Stream, n: Int) {
  require stream.is_valid() and 0 <= n < stream.payloads.size
  require frame.size == stream.code.frame_size() and is_frame_of(frame, stream, n)

  claim reads_as_payload(frame, stream, n)
}

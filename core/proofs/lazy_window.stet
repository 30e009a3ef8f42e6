// Why the window rebuilds each frame of a promised burst, as the last packet of its gap arrives.
part of lazy_window

spec fn LazyWindow.slot_count(self) -> Int { @code.delay + @code.rows }

// The newest frame that parity could have completed.
pub spec fn LazyWindow.due(self) -> Int { @newest - @code.clean_gap() }

pub spec fn LazyWindow.is_lost(self, n: Int) -> Bool { @lost.holds(n) }

pub spec fn LazyWindow.is_idle(self) -> Bool { @ready == 0 }

spec fn LazyWindow.is_ready(self, n: Int) -> Bool { has_bit(@ready, n - @first_ready) }

// What the window knows of a burst.

// The oldest packet that the rest of the burst's repair depends on.
spec fn LazyWindow.first_needed(self, burst: Burst) -> Int {
  max(burst.first - @code.clean_gap(), @due() - @code.rows + 1)
}

spec fn LazyWindow.is_right_about(self, burst: Burst, n: Int, parity_end: Int) -> Bool {
  is_known = not @lost.holds(n) and holds_frame(@slots, burst.stream, n)
  if n < burst.first { return is_known }
  if n < burst.payloads_end() {
    return if n < @due() { is_known } else { @lost.holds(n) or (n == @due() and is_known) }
  }

  n < burst.end
    or (is_known
      and not @absent.holds(n)
      and (n >= parity_end or holds_parity(@slots, burst.stream, n)))
}

// The clean gaps are in their slots, as are the burst's frames that were due. The rest are lost.
spec fn LazyWindow.tracks(self, burst: Burst, parity_end: Int) -> Bool {
  burst.is_promised()
    and burst.stream.code == @code
    and not (burst.first <= @newest < burst.end)
    and @newest < burst.payloads_end() + @code.clean_gap()
    and every n in @first_needed(burst)..@newest + 1 { @is_right_about(burst, n, parity_end) }
}

// If one of the burst's frames is due, it's about to be rebuilt, and no other that matters is.
pub spec fn LazyWindow.follows(self, burst: Burst) -> Bool {
  opaque

  claim if result {
    burst.is_promised() and burst.stream.code == @code and not (burst.first <= @newest < burst.end)
  }

  claim if result and @is_idle() { not (burst.takes_payload(@due()) and @is_lost(@due())) }

  @tracks(burst, @newest + 1)
    and @only_readies_lost()
    and if burst.takes_payload(@due()) and @lost.holds(@due()) { @is_ready(@due()) } else { true }
}

spec fn LazyWindow.only_readies_lost(self) -> Bool {
  every k in 0..64 {
    if has_bit(@ready, k) {
      @lost.holds(@first_ready + k) and @newest - @code.delay <= @first_ready + k <= @due()
    }
  }
}

pub spec fn LazyWindow.expects(self, burst: Burst, n: Int, first_open: Int) -> Bool {
  @follows(burst)
    and @is_idle()
    and burst.is_next(@newest, n)
    and first_open <= max(burst.first, n - @code.clean_gap())
}

// The newest packet has just been stored, as far as `parity_end`, and nothing has been rebuilt.
spec fn LazyWindow.has_taken(self, burst: Burst, parity_end: Int) -> Bool {
  @tracks(burst, parity_end)
    and @is_idle()
    and @first_hopeful <= max(@due(), 0)
    and (not burst.takes_payload(@due()) or @lost.holds(@due()))
}

pub spec fn LazyWindow.only_lacks_parity(self, burst: Burst) -> Bool {
  opaque

  claim if result {
    burst.is_promised()
      and burst.stream.code == @code
      and @is_idle()
      and @newest < burst.payloads_end() + @code.clean_gap()
      and not (burst.first <= @newest < burst.end)
  }

  @has_taken(burst, @newest)
}

pub spec fn LazyWindow.has_found(self, burst: Burst) -> Bool {
  @follows(burst) and (not burst.takes_payload(@due()) or @is_lost(@due()))
}

pub spec fn is_payload_of(burst: Burst, n: Int, payload: [u8], fingerprint: u32) -> Bool {
  0 <= n < burst.stream.payloads.size
    and payload == burst.stream.payloads[n]
    and fingerprint == wire.fingerprint_of(burst.stream.identity, n, payload)
}

pub spec fn is_frame_of(bytes: [u8], stream: Stream, n: Int) -> Bool {
  bytes.size >= stream.code.frame_size()
    and every at in 0..stream.code.frame_size() { bytes[at] == stream.byte(n, at) }
}

pub spec fn LazyWindow.has_rebuilt(self, before: LazyWindow, burst: Burst, n: Int) -> Bool {
  @follows(burst)
    and n <= @due()
    and before.is_lost(n)
    and @is_lost(@due()) == (before.is_lost(@due()) and n != @due())
    and (n != @due()
      or not burst.takes_payload(n)
      or is_frame_of(@rebuilt_frame(), burst.stream, n))
}

spec fn LazyWindow.is_ordinary_at(self, lost: Int) -> Bool {
  lost <= @due()
    and (every n in lost - @code.rows + 1..lost { not @lost.holds(n) })
    and every n in lost + @code.burst..lost + @code.clean_gap() + 1 {
      not @lost.holds(n) and not @absent.holds(n)
    }
}

spec fn LazyWindow.can_plan(self, stream: Stream, lost: Int) -> Bool {
  stream.code == @code and @is_ordinary_at(lost) and holds_clean_gaps(@slots, stream, lost)
}

// What each step does, whatever the link.

spec fn LazyWindow.keeps(self, before: LazyWindow, n: Int) -> Bool {
  keeps_slot(@slots, before.slots, n)
    and @lost.holds(n) == before.lost.holds(n)
    and @absent.holds(n) == before.absent.holds(n)
}

spec fn LazyWindow.is_like(self, before: LazyWindow) -> Bool {
  @code == before.code
    and @slots.slot_size == before.slots.slot_size
    and @ready == before.ready
    and @first_ready == before.first_ready
    and @first_hopeful == before.first_hopeful
}

spec fn LazyWindow.has_advanced(self, before: LazyWindow, packet: Packet) -> Bool {
  payloads_end = if packet.body is :closing(end) { end } else { packet.sequence }
  @is_like(before)
    and @newest == packet.sequence
    and (packet.body is :payload(_, _) or every byte in @slots.held(@newest) { byte == 0 })
    and every n in @newest - @slot_count() + 1..@newest + 1 {
      if n <= before.newest {
        @keeps(before, n)
      } else {
        @lost.holds(n) == (n < payloads_end) and @absent.holds(n) == (n < @newest)
      }
    }
}

spec fn LazyWindow.has_stored(self, before: LazyWindow, packet: Packet, first_open: Int) -> Bool {
  (n, size) = (packet.sequence, @code.frame_size())
  identical(self, LazyWindow { ..before, slots: @slots })
    and @slots.only_changed(before.slots, n, 0)
    and @slots.is_whole(n)
    and (first_open >= n or @slots.held(n)[size..size + @code.parity_size()] == packet.parity)
    and every at in 0..size {
      @slots.held(n)[at]
        == if packet.body is :payload(payload, fingerprint) {
          frame_byte(fingerprint, payload, at)
        } else {
          before.slots.held(n)[at]
        }
    }
}

spec fn LazyWindow.has_stored_parity(self, before: LazyWindow, parity: [u8]) -> Bool {
  size = @code.frame_size()
  identical(self, LazyWindow { ..before, slots: @slots })
    and @slots.only_changed(before.slots, @newest, ring.spill)
    and @slots.is_whole(@newest)
    and @slots.held(@newest)[size..size + @code.parity_size()] == parity
    and every at in 0..size { @slots.held(@newest)[at] == before.slots.held(@newest)[at] }
}

spec fn LazyWindow.has_searched(self, before: LazyWindow, sequence: Int, first_open: Int) -> Bool {
  is_wanted =
    sequence == @newest and max(first_open, before.first_hopeful) <= @due() and @lost.holds(@due())
  @code == before.code
    and @newest == before.newest
    and identical(@slots, before.slots)
    and identical(@lost, before.lost)
    and identical(@absent, before.absent)
    and (not before.is_idle() or @only_readies_lost())
    and (not is_wanted or not before.is_ordinary_at(@due()) or @is_ready(@due()))
}

spec fn LazyWindow.has_replaced(self, before: LazyWindow, sequence: Int) -> Bool {
  @is_like(before)
    and @newest == before.newest
    and identical(@absent, before.absent)
    and (every n: Int { @lost.holds(n) == (n != sequence and before.lost.holds(n)) })
    and @slots.is_whole(sequence)
    and (every at in 0..@code.frame_size() { @slots.held(sequence)[at] == @rebuilt[at] })
    and if @newest - @slot_count() < sequence <= @newest {
      every n in @newest - @slot_count() + 1..@newest + 1 {
        n == sequence or keeps_slot(@slots, before.slots, n)
      }
    } else {
      true
    }
}

// Why those steps keep to a burst.

// A window follows any burst whose first gap is yet to begin.
pub proof fn follows_later_burst(window: LazyWindow, burst: Burst) {
  require burst.is_promised() and burst.stream.code == window.code and window.is_idle()
  require window.newest < burst.first - window.code.clean_gap()

  claim window.follows(burst)
}

proof fn starts_following(window: LazyWindow) {
  require window.newest == -1 and window.is_idle() and every n: Int { not window.lost.holds(n) }
  require every n: Int {
    window.slots.is_whole(n) and every byte in window.slots.held(n) { byte == 0 }
  }

  claim every burst: Burst {
    if burst.stream.code == window.code and burst.is_promised() { window.follows(burst) }
  }

  prove every burst: Burst {
    if burst.stream.code == window.code and burst.is_promised() { window.follows(burst) }
  } by {
    prove every n in window.first_needed(burst)..0 { holds_frame(window.slots, burst.stream, n) }
  }
}

// A packet from before the burst needs no parity kept.
pub proof fn needs_no_parity(window: LazyWindow, burst: Burst) {
  require window.only_lacks_parity(burst) and window.newest < burst.end

  claim window.has_found(burst)
}

proof fn moves_on(now: LazyWindow, before: LazyWindow, burst: Burst) {
  require before.expects(burst, now.newest, 0) and now.is_like(before)
  require holds_frame(now.slots, burst.stream, now.newest)
  require every n in now.newest - now.slot_count() + 1..now.newest + 1 {
    if n <= before.newest {
      now.keeps(before, n)
    } else {
      now.lost.holds(n) == (n < min(now.newest, burst.stream.payloads.size))
        and now.absent.holds(n) == (n < now.newest)
    }
  }

  claim now.has_taken(burst, now.newest)

  prove before.tracks(burst, before.newest + 1)
  prove every n in now.first_needed(burst)..now.newest + 1 {
    now.is_right_about(burst, n, now.newest)
  } by {
    if n <= before.newest { kept_slot_holds(now.slots, before.slots, burst.stream, n) }
  }
}

proof fn takes_packet(
  now: LazyWindow,
  advanced: LazyWindow,
  before: LazyWindow,
  burst: Burst,
  packet: Packet,
  first_open: Int,
) {
  spec (n, stream) = (packet.sequence, burst.stream)

  require before.expects(burst, n, first_open) and burst.has_packet(packet)
  require advanced.has_advanced(before, packet) and now.has_stored(advanced, packet, first_open)

  claim now.has_taken(burst, n + 1)

  keeps_others(now.slots, advanced.slots, n, 0, n, now.slot_count())
  if packet.body is :payload(_, _) { holds_payload(now.slots, stream, n) }

  prove holds_frame(now.slots, stream, n)
  moves_on(now, before, burst)
}

proof fn takes_next(now: LazyWindow, before: LazyWindow, burst: Burst) {
  spec (n, stream) = (now.newest, burst.stream)

  require before.expects(burst, n, 0) and n == before.newest + 1 and n < stream.payloads.size
  require identical(now, LazyWindow { ..before, newest: n, slots: now.slots })
  require now.slots.only_changed(before.slots, n, ring.spill) and now.slots.is_whole(n)
  require every at in 0..now.code.frame_size() {
    now.slots.held(n)[at] == frame_byte(
      wire.fingerprint_of(stream.identity, n, stream.payloads[n]),
      stream.payloads[n],
      at,
    )
  }

  claim now.only_lacks_parity(burst)

  keeps_others(now.slots, before.slots, n, ring.spill, n, now.slot_count())
  moves_on(now, before, burst)
}

proof fn takes_parity(now: LazyWindow, before: LazyWindow, burst: Burst) {
  spec (newest, stream) = (now.newest, burst.stream)

  require before.only_lacks_parity(burst) and now.has_stored_parity(before, stream.parity(newest))

  claim now.has_taken(burst, newest + 1)

  prove before.has_taken(burst, newest)
  keeps_others(now.slots, before.slots, newest, ring.spill, newest, now.slot_count())
  prove every n in now.first_needed(burst)..newest + 1 {
    now.is_right_about(burst, n, newest + 1)
  } by {
    prove before.is_right_about(burst, n, newest)
  }
}

// A frame of the burst that's due is the first of what's left, so the plan suits it.
proof fn due_frame_is_ordinary(window: LazyWindow, burst: Burst) {
  spec (lost, code) = (window.due(), window.code)

  require window.tracks(burst, window.newest + 1) and burst.takes_payload(lost)

  claim window.can_plan(burst.stream, lost)

  prove every n in lost - code.rows + 1..lost {
    not window.lost.holds(n) and holds_frame(window.slots, burst.stream, n)
  } by {
    prove window.is_right_about(burst, n, window.newest + 1)
  }
}

proof fn finds_due(now: LazyWindow, before: LazyWindow, burst: Burst, first_open: Int) {
  require before.has_taken(burst, before.newest + 1)
    and now.has_searched(before, before.newest, first_open)
  require first_open <= max(burst.first, before.due())

  claim now.has_found(burst)
}

proof fn joined_gaps(now: Ring, before: Ring, stream: Stream, lost: Sequence) {
  require holds_clean_gaps(before, stream, lost) and now.slot_size == before.slot_size
  require every n: Int { keeps_slot(now, before, n) }

  claim holds_clean_gaps(now, stream, lost)
}

proof fn takes_rebuilt(
  now: LazyWindow,
  chosen: LazyWindow,
  before: LazyWindow,
  burst: Burst,
  rebuilt: Int,
) {
  spec (stream, end) = (burst.stream, now.newest + 1)

  require before.follows(burst) and before.is_ready(rebuilt)
  require identical(chosen, LazyWindow { ..before, ready: chosen.ready })
  require every k in 0..64 {
    has_bit(chosen.ready, k) == (k != rebuilt - before.first_ready and has_bit(before.ready, k))
  }

  require now.has_replaced(chosen, rebuilt)
  require if chosen.can_plan(stream, rebuilt) { is_frame_of(now.rebuilt, stream, rebuilt) }

  claim now.has_rebuilt(before, burst, rebuilt)

  prove before.tracks(burst, end) and before.only_readies_lost()
  prove before.lost.holds(rebuilt) and now.newest - now.code.delay <= rebuilt <= now.due()
  if rebuilt == now.due() and burst.takes_payload(rebuilt) {
    due_frame_is_ordinary(before, burst)
    prove chosen.can_plan(stream, rebuilt)
    prove holds_frame(now.slots, stream, rebuilt) by {
      unfold holds_frame(now.slots, stream, rebuilt)
    }
  }

  prove every n in now.first_needed(burst)..end { now.is_right_about(burst, n, end) } by {
    if n != rebuilt { kept_slot_holds(now.slots, before.slots, stream, n) }
  }

  prove now.only_readies_lost()
}

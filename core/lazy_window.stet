// The receiver's memory of the latest packets, for a code whose delay is short enough for a Solver.
//
// A frame's first symbol is in just one parity symbol, which comes a clean gap later, so nothing
// can be rebuilt before then. Until that time this only keeps what arrives. It then rebuilds the
// frame in one go, or tries again whenever a packet comes that could help.
import ./burst { Burst }
import ./code { Code }
import ./history { History, Near }
import ./ledger { Boundary }
import ./masks { is_subset, low_bits, pop_bit, with_bit, without_bit }
import ./peeler { Codeword, Peeler }
import ./plan { Plan, holds_clean_gaps, is_ordinary, plan_rebuilds }
import ./ring { Ring, block_size }
import ./runs { copy_short, max_short }
import ./short_wire
import ./slots {
  holds_frame, holds_parity, holds_payload, holds_zeros, keeps_others, keeps_slot, kept_slot_holds,
}
import ./solver { Losses, Solver, max_delay }
import ./stream { Stream }
import ./wire { Newest, Packet, Sequence, frame_byte }

part proofs/lazy_window

pub type LazyWindow {
  pub readonly code: Code,
  solver: Solver,
  plan: Plan,
  peeler: Peeler,

  // The highest number that has arrived.
  pub readonly newest: Newest = -1,

  // The packets before it that haven't arrived, and those of them whose frames are still unknown.
  absent: History,
  lost: History,

  // No frame before this one can be rebuilt unless a packet comes late.
  first_hopeful: Boundary = 0,

  // Bit k says that frame `first_ready + k` is yet to be rebuilt, and can be. If there are several,
  // the one with the lowest turn goes first.
  ready: u64 = 0,
  first_ready: Sequence = 0,
  turns: [u16; 64] = [0; 64],

  // Each packet's frame, and then its parity. Those from before the stream began count as zeros.
  slots: Ring,

  // A frame is rebuilt here, since a mix fills whole blocks.
  rebuilt: List<u8>,
}
  claim @solver.code == @code and @peeler.clean_gap == @code.clean_gap()
  claim @slots.can_mix(@rebuilt.size, @plan.mix, 0) and @plan.code == @code
  claim @slots.fits(@code.delay + @code.rows)
    and @slots.slot_size >= @code.frame_size() + @code.parity_size()
  claim @code.parity_size() + @code.frame_size() > ring.max_rounded
    or @slots.slot_size <= ring.max_rounded
  claim @absent.end <= @newest + 1 and @lost.end <= @newest + 1
  claim every k in 0..64 {
    if has_bit(@ready, k) { @first_ready + k <= @newest }
  }

  claim @first_hopeful <= max(@newest - @code.clean_gap() + 1, 0)

pub fn LazyWindow.new(code: Code) -> LazyWindow {
  claim result.code == code and result.newest == -1 and result.is_idle()
  claim every burst: Burst {
    if burst.stream.code == code and burst.is_promised() { result.follows(burst) }
  }

  // A frame is wanted for `delay` packets, and its codewords reach back another `rows`.
  slots = Ring.new(code.delay + code.rows, code.parity_size() + code.frame_size())
  solver = Solver.new(code)
  window = LazyWindow {
    code,
    plan: Plan.new(code, solver, slots),
    solver,
    peeler: Peeler.new(code),
    absent: History.new(),
    lost: History.new(),
    slots,
    rebuilt: List.filled(code.frame_size().round_up(block_size), u8(0)),
  }

  proof starts_following(window)
  window
}

// Takes in a packet, and finds the frames from `first_open` on that it completes.
pub fn LazyWindow.add(edit self, packet: Packet, first_open: Boundary) {
  proved require packet.fits(@code)

  claim never panics except ["deep recursion"]
  claim @newest == max(old @newest, packet.sequence)
  claim every burst: Burst {
    if (old self).expects(burst, packet.sequence, first_open) and burst.has_packet(packet) {
      @has_found(burst)
    }
  }

  sequence = packet.sequence
  was_lost = @lost.has(sequence)
  if sequence > @newest {
    @advance_to(packet)
  } else if @absent.has(sequence) and sequence > @newest - @code.delay - @code.rows {
    @absent.remove(sequence)
    @lost.remove(sequence)
    @first_hopeful = 0
  } else {
    return  // It has come before, or is too old to matter.
  }

  spec advanced = self
  @store(packet, first_open)
  spec stored = self
  @find_ready(sequence, was_lost, first_open)
  prove every burst: Burst {
    if (old self).expects(burst, sequence, first_open) and burst.has_packet(packet) {
      @has_found(burst)
    }
  } by {
    takes_packet(stored, advanced, old self, burst, packet, first_open)
    finds_due(self, stored, burst, first_open)
  }
}

inline fn LazyWindow.store(edit self, packet: Packet, first_open: Boundary) {
  proved require packet.fits(@code)

  claim never panics
  claim @has_stored(old self, packet, first_open)

  (sequence, frame_size) = (packet.sequence, @code.frame_size())
  @slots.edit_slot(sequence, slot => {
    // Parity only helps earlier packets.
    if first_open < sequence {
      slot[frame_size..frame_size + packet.parity.size].copy_from(packet.parity)
    }

    if packet.body is :payload(payload, fingerprint) {
      wire.write_frame(edit slot[..frame_size], fingerprint, payload)
    }
  })
}

// Stores the payload of a short packet that's next in order.
pub inline fn LazyWindow.add_next(edit self, sequence: Sequence, payload: [u8], fingerprint: u32) {
  require payload.size <= max_short
  proved require sequence == @newest + 1 and short_wire.has_short_packets(@code)

  claim never panics
  claim @newest == sequence and @is_idle() == (old self).is_idle()
  claim every burst: Burst {
    if (old self).expects(burst, sequence, 0)
        and is_payload_of(burst, sequence, payload, fingerprint) {
      @only_lacks_parity(burst)
    }
  }

  @newest = sequence
  short_wire.write_frame(edit @slots.slot(@slots.place(sequence)), fingerprint, payload)
  proof ring.rounded_slot_is_whole(@slots, sequence)

  prove every burst: Burst {
    if (old self).expects(burst, sequence, 0)
        and is_payload_of(burst, sequence, payload, fingerprint) {
      @only_lacks_parity(burst)
    }
  } by {
    takes_next(self, old self, burst)
  }
}

// Does the rest of `add` for that packet, which is only needed if an earlier one is awaited.
pub inline fn LazyWindow.add_parity(edit self, parity: [u8], first_open: Boundary) {
  proved require parity.size == @code.parity_size()
    and short_wire.has_short_packets(@code)
    and @newest >= 0

  claim never panics except ["deep recursion"]
  claim @newest == old @newest
  claim if first_open > @due() { @is_idle() == (old self).is_idle() }
  claim every burst: Burst {
    if (old self).only_lacks_parity(burst)
        and parity == burst.stream.parity(@newest)
        and first_open <= max(burst.first, @due()) {
      @has_found(burst)
    }
  }

  copy_short(edit @slots.slot(@slots.place(@newest))[@code.frame_size()..], parity)
  spec stored = self
  proof ring.rounded_slot_is_whole(@slots, @newest)
  @find_due(first_open)
  prove every burst: Burst {
    if (old self).only_lacks_parity(burst)
        and parity == burst.stream.parity(@newest)
        and first_open <= max(burst.first, @due()) {
      @has_found(burst)
    }
  } by {
    takes_parity(stored, old self, burst)
  }
}

// Does what `find_ready` does, for the newest packet when it has skipped none.
inline fn LazyWindow.find_due(edit self, first_open: Boundary) {
  proved require @newest >= 0

  claim never panics except ["deep recursion"]
  claim @has_searched(old self, @newest, first_open)
  claim if first_open > @due() { identical(self, old self) }

  due = @newest - @code.clean_gap()
  if first_open > due { return }

  // Usually just one frame's time has come, and it's from an ordinary burst.
  if first_open == due and @lost.has(due) and @plan.suits(@losses_around(due)) {
    (@first_ready, @ready) = (due, 1)
  } else {
    @find_ready(@newest, was_lost: false, first_open)
  }
}

// Makes a packet the newest, and notes those that it skipped.
fn LazyWindow.advance_to(edit self, packet: Packet) {
  proved require packet.fits(@code) and packet.sequence > @newest

  claim never panics
  claim @has_advanced(old self, packet)

  (first, sequence) = (@newest + 1, packet.sequence)
  payloads_end = if packet.body is :closing(end) { end } else { sequence }
  if first < sequence { @absent.add(first, sequence) }
  if first < payloads_end { @lost.add(first, payloads_end) }
  @newest = sequence

  if packet.body is :closing(end) {
    for closing in max(first, end)..sequence + 1 {
      invariant closing == max(first, end) or every byte in @slots.held(closing - 1) { byte == 0 }

      spec before = @slots
      @slots.edit_slot(closing, slot => slot.fill(0))
      proof keeps_others(@slots, before, closing, 0, sequence, @slot_count())
    }
  }
}

// Bit k says whether packet `first + k` has arrived.
inline fn LazyWindow.arrived_from(self, first: Near) -> u64 {
  claim never panics
  claim every k in 0..64 {
    has_bit(result, k) == (k < max_delay and first + k <= @newest and not @absent.holds(first + k))
  }

  ~@absent.bits_from(first) & low_bits((@newest + 1 - first).clamp(0, max_delay))
}

inline fn LazyWindow.losses_around(self, sequence: Sequence) -> Losses {
  claim if @is_ordinary_at(sequence) { is_ordinary(result, @code) }

  Losses {
    lost_before: @lost.bits_from(sequence - 64),
    lost_after: @lost.bits_from(sequence),
    arrived: @arrived_from(sequence + 1) << 1,
  }
}

// Finds the frames that packet `sequence` has completed. `was_lost` says whether its own frame was
// unknown until it came.
fn LazyWindow.find_ready(edit self, sequence: Sequence, was_lost: Bool, first_open: Boundary) {
  claim never panics except ["deep recursion"]
  claim @has_searched(old self, sequence, first_open)

  // Earlier frames are past their deadlines, or share no codeword with the packet.
  oldest = max(@newest - @code.delay, sequence - @code.clean_gap() - @code.columns() + 1)
  first = max(max(first_open, @first_hopeful), oldest)
  if first + @code.clean_gap() > @newest { return }

  candidates = @lost.bits_from(first) & @arrived_from(first + @code.clean_gap())
  var complete = u64(0), is_hopeless = true, rest = candidates
  while rest != 0 {
    invariant is_subset(rest, candidates) and is_subset(complete, candidates)
    invariant identical(self, LazyWindow { ..old self, first_hopeful: @first_hopeful })
    invariant if has_bit(candidates, @due() - first) and (old self).is_ordinary_at(@due()) {
      has_bit(rest, @due() - first) or has_bit(complete, @due() - first)
    }

    k = pop_bit(edit rest)
    unfound = @unfound_rows(first + k)
    if unfound == 0 { complete = with_bit(complete, k) }

    // Packets that are yet to be sent only share codewords with the frame's lowest rows.
    rows_to_come = first + k + @code.clean_gap() + @code.columns() - 1 - @newest
    is_hopeless = is_hopeless and unfound.bit_width() > max(rows_to_come, 0)
    if is_hopeless { @first_hopeful = first + k + 1 }
  }

  (@first_ready, @ready) = (first, complete)
  if complete.count_ones() > 1 { @turns = @count_turns(sequence, was_lost, first) }
}

// Numbers the symbols that follow from packet `sequence` in the order that they'd be found, and
// gives the number of the last one of each frame from `first` on.
fn LazyWindow.count_turns(self, sequence: Sequence, was_lost: Bool, first: Near) -> [u16; 64] {
  claim never panics except ["deep recursion"]

  var turns = [u16(0); 64]
  for place in 0..u8(@code.clean_gap() + @code.columns()) {
    diagonal: Near = sequence - place
    codeword = Codeword {
      unknown: @lost.bits_from(diagonal) & low_bits(@code.rows),
      arrived: @arrived_from(diagonal + @code.clean_gap()) & low_bits(@code.columns()),
    }

    if codeword.unknown == 0
        or (place < @code.clean_gap() and not (was_lost and place < @code.rows)) {
      continue
    }

    @peeler.add(codeword, place, (row, unknown) => {
      if edit turns.get(diagonal + row - first) is some(turn) {
        turn = (u16(place) << 8) | u16(~unknown)
      }
    })
  }

  turns
}

inline fn LazyWindow.unfound_rows(self, sequence: Sequence) -> u64 {
  claim if @is_ordinary_at(sequence) { result == 0 }

  losses = @losses_around(sequence)
  if @plan.suits(losses) { 0 } else { @solver.unfound_rows(losses) }
}

// Rebuilds the next frame that the last packet completed, and returns its number. This has to be
// called until there are none, before another packet is added.
pub fn LazyWindow.next_rebuilt(edit self) -> Sequence? {
  claim never panics except [Ring.xor_run, "deep recursion"]
  claim @newest == old @newest
  claim if result is some(sequence) {
    every burst: Burst {
      if (old self).follows(burst) { @has_rebuilt(old self, burst, sequence) }
    }
  } else {
    @is_idle() and identical(self, old self)
  }

  if @ready == 0 { return none }
  var rest = @ready
  var next = pop_bit(edit rest)
  while rest != 0 {
    invariant is_subset(rest, @ready) and has_bit(@ready, next)

    k = pop_bit(edit rest)
    if @turns[k] < @turns[next] { next = k }
  }

  @ready = without_bit(@ready, next)
  spec chosen = self
  @rebuild(@first_ready + next)
  prove every burst: Burst {
    if (old self).follows(burst) { @has_rebuilt(old self, burst, @first_ready + next) }
  } by {
    takes_rebuilt(self, chosen, old self, burst, @first_ready + next)
  }

  @first_ready + next
}

// The frame that was last rebuilt.
pub inline fn LazyWindow.rebuilt_frame(self) -> [u8] {
  // The proof that no packet crashes a player needs this, to see that the slice is in range.
  prove @plan.mix.size == @code.frame_size() and @plan.mix.size <= @rebuilt.size
  @rebuilt[..@code.frame_size()]
}

fn LazyWindow.rebuild(edit self, sequence: Sequence) {
  claim never panics except [Ring.xor_run, "deep recursion"]
  claim @has_replaced(old self, sequence)
  claim every burst: Burst {
    if (old self).can_plan(burst.stream, sequence) { is_frame_of(@rebuilt, burst.stream, sequence) }
  }

  (losses, place) = (@losses_around(sequence), @slots.place(sequence))
  if @plan.suits(losses) {
    @slots.join_ends()
    @slots.mix_into(edit @rebuilt, @plan.mix, place)
    prove every burst: Burst {
      if (old self).can_plan(burst.stream, sequence) {
        is_frame_of(@rebuilt, burst.stream, sequence)
      }
    } by {
      joined_gaps(@slots, old @slots, burst.stream, sequence)
      plan_rebuilds(@plan, @slots, burst.stream, sequence, @rebuilt)
    }
  } else {
    @rebuilt.fill(0)
    @solver.runs(losses, run => @slots.xor_run(edit @rebuilt, run, place))
  }

  size = @code.frame_size()
  spec before = @slots
  @slots.edit_slot(sequence, slot => slot[..size].copy_from(@rebuilt[..size]))
  proof if @newest - @slot_count() < sequence <= @newest {
    keeps_others(@slots, before, sequence, 0, @newest, @slot_count())
  }

  @lost.remove(sequence)
}

// The receiver's memory of the latest packets, for a code whose delay is short enough for a Solver.
//
// A frame's first symbol is in just one parity symbol, which comes `span` packets later, so nothing
// can be rebuilt before then. Until that time this only keeps what arrives. It then rebuilds the
// frame in one go, or tries again whenever a packet comes that could help.
import ./code { Code }
import ./history { History, Near }
import ./ledger { Boundary }
import ./peeler { Codeword, Peeler }
import ./plan { Plan }
import ./ring { Ring, block_size }
import ./runs { copy_short, max_short }
import ./short_wire
import ./solver { Losses, Solver, is_subset, low_bits, max_delay, pop_bit, with_bit, without_bit }
import ./wire { Newest, Packet, Sequence }

pub type LazyWindow {
  pub readonly code: Code,
  solver: Solver,
  plan: Plan,
  peeler: Peeler,

  // The highest number that has arrived.
  pub readonly newest: Newest = -1,

  // The packets before it that haven't arrived, and those of them whose frames are still unknown.
  absent: History,
  lost: History,

  // No frame before this one can be rebuilt unless a packet comes late.
  first_hopeful: Boundary = 0,

  // Bit k says that frame `first_ready + k` is yet to be rebuilt, and can be. If there are several,
  // the one with the lowest turn goes first.
  ready: u64 = 0,
  first_ready: Sequence = 0,
  turns: [u16; 64] = [0; 64],

  // Each packet's frame, and then its parity. Those from before the stream began count as zeros.
  slots: Ring,

  // A frame is rebuilt here, since a mix fills whole blocks.
  rebuilt: List<u8>,
}
  claim @solver.code == @code and @peeler.span == @code.span()
  claim @slots.can_mix(@rebuilt.size, @plan.mix, 0) and @plan.code == @code
  claim @slots.fits(@code.delay + @code.rows)
    and @slots.slot_size >= @code.frame_size() + @code.parity_size()
  claim @absent.end <= @newest + 1 and @lost.end <= @newest + 1
  claim every k in 0..64 {
    if has_bit(@ready, k) { @first_ready + k <= @newest }
  }

pub fn LazyWindow.new(code: Code) -> LazyWindow {
  claim result.code == code and result.newest == -1

  // A frame is wanted for `delay` packets, and its codewords reach back another `rows`.
  slots = Ring.new(code.delay + code.rows, code.parity_size() + code.frame_size())
  solver = Solver.new(code)
  LazyWindow {
    code,
    plan: Plan.new(code, solver, slots),
    solver,
    peeler: Peeler.new(code),
    absent: History.new(),
    lost: History.new(),
    slots,
    rebuilt: List.filled(code.frame_size().round_up(block_size), u8(0)),
  }
}

// Takes in a packet, and finds the frames from `first_open` on that it completes.
pub fn LazyWindow.add(edit self, packet: Packet, first_open: Boundary) {
  proved require packet.fits(@code)

  claim never panics except ["deep recursion"]
  claim @newest == max(old @newest, packet.sequence)

  sequence = packet.sequence
  was_lost = @lost.has(sequence)
  if sequence > @newest {
    @advance_to(packet)
  } else if @absent.has(sequence) and sequence > @newest - @code.delay - @code.rows {
    @absent.remove(sequence)
    @lost.remove(sequence)
    @first_hopeful = 0
  } else {
    return  // It has come before, or is too old to matter.
  }

  frame_size = @code.frame_size()
  @slots.edit_slot(sequence, slot => {
    // Parity only helps earlier packets.
    if first_open < sequence {
      slot[frame_size..frame_size + packet.parity.size].copy_from(packet.parity)
    }

    if packet.body is :payload(payload, check) {
      wire.write_frame(edit slot[..frame_size], check, payload)
    }
  })

  @find_ready(sequence, was_lost, first_open)
}

// Stores the payload of a short packet that's next in order.
pub inline fn LazyWindow.add_next(edit self, sequence: Sequence, payload: [u8], check: u32) {
  require payload.size <= max_short
  proved require sequence == @newest + 1

  claim never panics

  @newest = sequence
  short_wire.write_frame(edit @slots.slot(@slots.place(sequence)), check, payload)
}

// Does the rest of `add` for that packet, which is only needed if an earlier one is awaited.
pub inline fn LazyWindow.add_parity(edit self, parity: [u8], first_open: Boundary) {
  proved require parity.size == @code.parity_size() <= block_size and @newest >= 0

  claim never panics except ["deep recursion"]

  copy_short(edit @slots.slot(@slots.place(@newest))[@code.frame_size()..], parity)
  due = @newest - @code.span()
  if first_open > due { return }

  // Usually just one frame's time has come, and it's from an ordinary burst.
  if first_open == due and @plan.suits(@losses_around(due)) {
    (@first_ready, @ready) = (due, 1)
  } else {
    @find_ready(@newest, was_lost: false, first_open)
  }
}

// Makes a packet the newest, and notes those that it skipped.
fn LazyWindow.advance_to(edit self, packet: Packet) {
  proved require packet.fits(@code) and packet.sequence > @newest

  claim never panics

  (first, sequence) = (@newest + 1, packet.sequence)
  payloads_end = if packet.body is :closing(end) { end } else { sequence }
  if first < sequence { @absent.add(first, sequence) }
  if first < payloads_end { @lost.add(first, payloads_end) }
  @newest = sequence

  if packet.body is :closing(end) {
    for closing in max(first, end)..=sequence { @slots.edit_slot(closing, slot => slot.fill(0)) }
  }
}

// Bit k says whether packet `first + k` has arrived.
inline fn LazyWindow.arrived_from(self, first: Near) -> u64 {
  claim never panics
  claim every k in 0..64 {
    has_bit(result, k) == (k < max_delay and first + k <= @newest and not @absent.holds(first + k))
  }

  ~@absent.bits_from(first) & low_bits((@newest + 1 - first).clamp(0, max_delay))
}

inline fn LazyWindow.losses_around(self, sequence: Sequence) -> Losses {
  Losses {
    lost_before: @lost.bits_from(sequence - 64),
    lost_after: @lost.bits_from(sequence),
    arrived: @arrived_from(sequence + 1) << 1,
  }
}

// Finds the frames that packet `sequence` has completed. `was_lost` says whether its own frame was
// unknown until it came.
fn LazyWindow.find_ready(edit self, sequence: Sequence, was_lost: Bool, first_open: Boundary) {
  claim never panics except ["deep recursion"]

  // Earlier frames are past their deadlines, or share no codeword with the packet.
  oldest = max(@newest - @code.delay, sequence - @code.span() - @code.columns() + 1)
  first = max(max(first_open, @first_hopeful), oldest)
  if first + @code.span() > @newest { return }

  candidates = @lost.bits_from(first) & @arrived_from(first + @code.span())
  var complete = u64(0), is_hopeless = true, rest = candidates
  while rest != 0 {
    invariant is_subset(rest, candidates) and is_subset(complete, candidates)

    k = pop_bit(edit rest)
    unfound = @unfound_rows(first + k)
    if unfound == 0 { complete = with_bit(complete, k) }

    // Packets that are yet to be sent only share codewords with the frame's lowest rows.
    rows_to_come = first + k + @code.span() + @code.columns() - 1 - @newest
    is_hopeless = is_hopeless and unfound.bit_width() > max(rows_to_come, 0)
    if is_hopeless { @first_hopeful = first + k + 1 }
  }

  (@first_ready, @ready) = (first, complete)
  if complete.count_ones() > 1 { @turns = @count_turns(sequence, was_lost, first) }
}

// Numbers the symbols that follow from packet `sequence` in the order that they'd be found, and
// gives the number of the last one of each frame from `first` on.
fn LazyWindow.count_turns(self, sequence: Sequence, was_lost: Bool, first: Near) -> [u16; 64] {
  claim never panics except ["deep recursion"]

  var turns = [u16(0); 64]
  for place in 0..u8(@code.span() + @code.columns()) {
    diagonal: Near = sequence - place
    codeword = Codeword {
      unknown: @lost.bits_from(diagonal) & low_bits(@code.rows),
      arrived: @arrived_from(diagonal + @code.span()) & low_bits(@code.columns()),
    }

    if codeword.unknown == 0 or (place < @code.span() and not (was_lost and place < @code.rows)) {
      continue
    }

    @peeler.add(codeword, place, (row, unknown) => {
      if edit turns.get(diagonal + row - first) is some(turn) {
        turn = (u16(place) << 8) | u16(~unknown)
      }
    })
  }

  turns
}

inline fn LazyWindow.unfound_rows(self, sequence: Sequence) -> u64 {
  losses = @losses_around(sequence)
  if @plan.suits(losses) { 0 } else { @solver.unfound_rows(losses) }
}

// Rebuilds the next frame that the last packet completed, and returns its number. This has to be
// called until there are none, before another packet is added.
pub fn LazyWindow.next_rebuilt(edit self) -> Sequence? {
  claim never panics except [Ring.xor_run, "deep recursion"]

  if @ready == 0 { return none }
  var rest = @ready
  var next = pop_bit(edit rest)
  while rest != 0 {
    invariant is_subset(rest, @ready) and has_bit(@ready, next)

    k = pop_bit(edit rest)
    if @turns[k] < @turns[next] { next = k }
  }

  @ready = without_bit(@ready, next)
  @rebuild(@first_ready + next)
  @first_ready + next
}

// The frame that was last rebuilt.
pub inline fn LazyWindow.rebuilt_frame(self) -> [u8] { @rebuilt[..@code.frame_size()] }

fn LazyWindow.rebuild(edit self, sequence: Sequence) {
  claim never panics except [Ring.xor_run, "deep recursion"]

  (losses, place) = (@losses_around(sequence), @slots.place(sequence))
  if @plan.suits(losses) {
    @slots.join_ends()
    @slots.mix_into(edit @rebuilt, @plan.mix, place)
  } else {
    @rebuilt.fill(0)
    @solver.runs(losses, run => @slots.xor_run(edit @rebuilt, run, place))
  }

  size = @code.frame_size()
  @slots.edit_slot(sequence, slot => slot[..size].copy_from(@rebuilt[..size]))
  @lost.remove(sequence)
}

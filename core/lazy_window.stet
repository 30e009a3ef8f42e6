// The receiver's memory of the latest packets, for a code whose delay is short enough for a Solver.
//
// A frame's first symbol is in just one parity symbol, which comes `span` packets later, so nothing
// can be rebuilt before then. Until that time this only keeps what arrives. It then rebuilds the
// frame in one go, or tries again whenever a packet comes that could help.
import hint

import ./code { Code }
import ./history { History }
import ./peeler { Codeword, Peeler }
import ./plan { Plan }
import ./ring { Ring }
import ./runs { block_size, copy_short, max_short, xor_into }
import ./short_wire
import ./solver { Losses, Solver, each_bit, low_bits, max_delay }
import ./wire { Packet, Sequence }

pub type LazyWindow {
  code: Code,
  solver: Solver,
  plan: Plan?,
  peeler: Peeler,

  // The highest number that has arrived.
  pub readonly newest: Int = -1,

  // The packets before it that haven't arrived, and those of them whose frames are still unknown.
  absent: History,
  lost: History,

  // Each packet's frame, and then its parity. Those from before the stream began count as zeros.
  slots: Ring,
  rebuilt: List<u8>,
}

pub fn LazyWindow.new(code: Code) -> LazyWindow {
  // A frame is wanted for `delay` packets, and its codewords reach back another `rows`.
  slots = Ring.new(code.delay + code.rows, code.parity_size() + code.frame_size())
  solver = Solver.new(code)
  LazyWindow {
    code,
    plan: Plan.new(code, solver, slots),
    solver,
    peeler: Peeler.new(code),
    absent: History.new(),
    lost: History.new(),
    slots,
    rebuilt: List.filled(code.frame_size().round_up(block_size), u8(0)),
  }
}

// Takes in a packet, and calls `rebuilt` with each frame from `first_open` on that it completes.
pub fn LazyWindow.add(edit self, packet: Packet, first_open: Int, rebuilt: fn(Sequence, [u8])) {
  sequence = packet.sequence
  if sequence > @newest {
    @advance_to(packet)
    @repair(sequence, was_lost: false, first_open, rebuilt)
  } else if @absent.has(sequence) and sequence > @newest - @code.delay - @code.rows {
    was_lost = @lost.has(sequence)
    @absent.remove(sequence)
    @lost.remove(sequence)
    @store(packet)
    @repair(sequence, was_lost, first_open, rebuilt)
  }
}

// Stores the payload of a short packet that's next in order.
pub inline fn LazyWindow.add_next(edit self, sequence: Sequence, payload: [u8], check: u32) {
  require payload.size <= max_short

  @newest = sequence
  short_wire.write_frame(edit @slots.slot(@slots.place(sequence)), check, payload)
}

// Stores that packet's parity, and leaves it to the caller to `repair`. Neither is needed unless an
// earlier packet is awaited.
pub inline fn LazyWindow.add_parity(edit self, parity: [u8]) {
  copy_short(edit @slots.slot(@slots.place(@newest))[@code.frame_size()..], parity)
}

// Stores a packet that's newer than any other, and notes those that it skipped.
fn LazyWindow.advance_to(edit self, packet: Packet) {
  (first, sequence) = (@newest + 1, packet.sequence)
  payloads_end = if packet.body is :closing(end) { end } else { sequence }
  if first < sequence { @absent.add(first, sequence) }
  if first < payloads_end { @lost.add(first, payloads_end) }
  @newest = sequence

  if packet.body is :closing(end) {
    for closing in max(first, end)..=sequence { @edit_slot(closing, slot => slot.fill(0)) }
  }

  @store(packet)
}

fn LazyWindow.store(edit self, packet: Packet) {
  frame_size = @code.frame_size()
  @edit_slot(packet.sequence, slot => {
    slot[frame_size..frame_size + packet.parity.size].copy_from(packet.parity)
    if packet.body is :payload(payload, check) {
      wire.write_frame(edit slot[..frame_size], check, payload)
    }
  })
}

inline fn LazyWindow.edit_slot(edit self, sequence: Sequence, change: fn(edit [u8])) {
  place = @slots.place(sequence)
  change(edit @slots.slot(place))
  @slots.commit(place)
}

// Bit k says whether packet `first + k` has arrived.
inline fn LazyWindow.arrived_from(self, first: Int) -> u64 {
  ~@absent.bits_from(first) & low_bits((@newest + 1 - first).clamp(0, max_delay))
}

inline fn LazyWindow.losses_around(self, sequence: Sequence) -> Losses {
  Losses {
    lost_before: @lost.bits_from(sequence - 64),
    lost_after: @lost.bits_from(sequence),
    arrived: @arrived_from(sequence + 1) << 1,
  }
}

// Rebuilds the frames that packet `sequence` has completed.
pub inline fn LazyWindow.repair(
  edit self,
  sequence: Sequence,
  was_lost: Bool,
  first_open: Int,
  rebuilt: fn(Sequence, [u8]),
) {
  // Earlier frames are past their deadlines, or share no codeword with the packet.
  first = max(max(first_open, @newest - @code.delay), sequence - @code.span() - @code.columns() + 1)
  if first + @code.span() > @newest { return }

  var ready = u64(0)
  each_bit(@lost.bits_from(first) & @arrived_from(first + @code.span()), k => {
    if @can_rebuild(first + k) { ready |= u64(1) << k }
  })

  if ready == 0 { return }
  turns = if ready.is_power_of_two() { [u16(0); 64] } else { @turns(sequence, was_lost, first) }
  while ready != 0 {
    var next = ready.trailing_zeros()
    each_bit(ready, k => {
      if turns[k] < turns[next] { next = k }
    })

    ready ^= u64(1) << next
    @rebuild(first + next)
    rebuilt(first + next, @rebuilt[..@code.frame_size()])
  }
}

// Counts the symbols that follow from packet `sequence`, and says how far the count had come at the
// last one of each frame from `first` on.
fn LazyWindow.turns(self, sequence: Sequence, was_lost: Bool, first: Int) -> [u16; 64] {
  hint.no_inline()
  var turns = [u16(0); 64], count: u16 = 0
  for diagonal in reverse sequence - @code.span() - @code.columns() + 1..sequence + 1 {
    codeword = Codeword {
      unknown: @lost.bits_from(diagonal) & low_bits(@code.rows),
      arrived: @arrived_from(diagonal + @code.span()) & low_bits(@code.columns()),
    }

    place = sequence - diagonal
    if codeword.unknown == 0 or (place < @code.span() and not (was_lost and place < @code.rows)) {
      continue
    }

    @peeler.add(codeword, place, row => {
      count += 1
      if edit turns.get(diagonal + row - first) is some(turn) { turn = count }
    })
  }

  turns
}

inline fn LazyWindow.can_rebuild(self, sequence: Sequence) -> Bool {
  losses = @losses_around(sequence)
  (@plan is some(plan) and plan.suits(losses)) or @solver.can_rebuild(losses)
}

// Puts a frame that can be rebuilt in `rebuilt`, and in its slot.
fn LazyWindow.rebuild(edit self, sequence: Sequence) {
  hint.no_inline()
  losses = @losses_around(sequence)
  place = @slots.place(sequence)
  if @plan is some(plan) and plan.suits(losses) {
    @slots.join_ends()
    @slots.mix_into(edit @rebuilt, plan.mix, place)
  } else {
    @rebuilt.fill(0)
    @solver.runs(losses, run => {
      source = @slots.slot(@slots.place(sequence - run.lag))[run.source..run.source + run.size]
      xor_into(edit @rebuilt[run.target..run.target + run.size], source)
    })
  }

  @slots.slot(place)[..@code.frame_size()].copy_from(@rebuilt[..@code.frame_size()])
  @slots.commit(place)
  @lost.remove(sequence)
}

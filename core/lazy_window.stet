// The receiver's memory of the latest packets, for a code whose delay is short enough for a Solver.
//
// A frame's first symbol is in just one parity symbol, which comes `span` packets later, so nothing
// can be rebuilt before then. Until that time this only keeps what arrives. It then rebuilds the
// frame in one go, or tries again whenever a packet comes that could help.
import ./code { Code }
import ./history { History }
import ./peeler { Codeword, Peeler }
import ./plan { Plan }
import ./ring { Ring, block_size }
import ./runs { copy_short, max_short }
import ./short_wire
import ./solver { Losses, Solver, each_bit, low_bits, max_delay }
import ./wire { Packet, Sequence }

pub type LazyWindow {
  code: Code,
  solver: Solver,
  plan: Plan,
  peeler: Peeler,

  // The highest number that has arrived.
  pub readonly newest: Int = -1,

  // The packets before it that haven't arrived, and those of them whose frames are still unknown.
  absent: History,
  lost: History,

  // No frame before this one can be rebuilt unless a packet comes late.
  first_hopeful: Int = 0,

  // Each packet's frame, and then its parity. Those from before the stream began count as zeros.
  slots: Ring,

  // A frame is rebuilt here, since a mix fills whole blocks.
  rebuilt: List<u8>,
}

pub fn LazyWindow.new(code: Code) -> LazyWindow {
  // A frame is wanted for `delay` packets, and its codewords reach back another `rows`.
  slots = Ring.new(code.delay + code.rows, code.parity_size() + code.frame_size())
  solver = Solver.new(code)
  LazyWindow {
    code,
    plan: Plan.new(code, solver, slots),
    solver,
    peeler: Peeler.new(code),
    absent: History.new(),
    lost: History.new(),
    slots,
    rebuilt: List.filled(code.frame_size().round_up(block_size), u8(0)),
  }
}

// The frames that can be rebuilt, in the order of their events. Each is counted from `first`.
data Ready { first: Int = 0, offsets: [u8; 64] = [0; 64], count: Size = 0 }

// Takes in a packet, and calls `rebuilt` with each frame from `first_open` on that it completes.
pub inline fn LazyWindow.add(
  edit self,
  packet: Packet,
  first_open: Int,
  rebuilt: fn(Sequence, [u8]),
) {
  was_lost = @lost.has(packet.sequence)
  if @take_in(packet, first_open) { @repair(packet.sequence, was_lost, first_open, rebuilt) }
}

// Returns false for a packet that has come before, or is too old to matter.
fn LazyWindow.take_in(edit self, packet: Packet, first_open: Int) -> Bool {
  sequence = packet.sequence
  if sequence > @newest {
    @advance_to(packet)
  } else if @absent.has(sequence) and sequence > @newest - @code.delay - @code.rows {
    @absent.remove(sequence)
    @lost.remove(sequence)
    @first_hopeful = 0
  } else {
    return false
  }

  frame_size = @code.frame_size()
  @slots.edit_slot(sequence, slot => {
    // Parity only helps earlier packets.
    if first_open < sequence {
      slot[frame_size..frame_size + packet.parity.size].copy_from(packet.parity)
    }

    if packet.body is :payload(payload, check) {
      wire.write_frame(edit slot[..frame_size], check, payload)
    }
  })

  true
}

// Stores the payload of a short packet that's next in order.
pub inline fn LazyWindow.add_next(edit self, sequence: Sequence, payload: [u8], check: u32) {
  require payload.size <= max_short

  @newest = sequence
  short_wire.write_frame(edit @slots.slot(@slots.place(sequence)), check, payload)
}

// Stores that packet's parity, and leaves it to the caller to `repair`. Neither is needed unless an
// earlier packet is awaited.
pub inline fn LazyWindow.add_parity(edit self, parity: [u8]) {
  copy_short(edit @slots.slot(@slots.place(@newest))[@code.frame_size()..], parity)
}

// Makes a packet the newest, and notes those that it skipped.
fn LazyWindow.advance_to(edit self, packet: Packet) {
  (first, sequence) = (@newest + 1, packet.sequence)
  payloads_end = if packet.body is :closing(end) { end } else { sequence }
  if first < sequence { @absent.add(first, sequence) }
  if first < payloads_end { @lost.add(first, payloads_end) }
  @newest = sequence

  if packet.body is :closing(end) {
    for closing in max(first, end)..=sequence { @slots.edit_slot(closing, slot => slot.fill(0)) }
  }
}

// Bit k says whether packet `first + k` has arrived.
inline fn LazyWindow.arrived_from(self, first: Int) -> u64 {
  ~@absent.bits_from(first) & low_bits((@newest + 1 - first).clamp(0, max_delay))
}

inline fn LazyWindow.losses_around(self, sequence: Sequence) -> Losses {
  Losses {
    lost_before: @lost.bits_from(sequence - 64),
    lost_after: @lost.bits_from(sequence),
    arrived: @arrived_from(sequence + 1) << 1,
  }
}

// Rebuilds the frames that packet `sequence` has completed. `was_lost` says whether its own frame
// was unknown until it came.
pub inline fn LazyWindow.repair(
  edit self,
  sequence: Sequence,
  was_lost: Bool,
  first_open: Int,
  rebuilt: fn(Sequence, [u8]),
) {
  ready = @find_ready(sequence, was_lost, first_open) else return
  for offset in ready.offsets[..ready.count] {
    @rebuild(ready.first + offset)
    rebuilt(ready.first + offset, @rebuilt_frame())
  }
}

fn LazyWindow.find_ready(edit self, sequence: Sequence, was_lost: Bool, first_open: Int) -> Ready? {
  // Earlier frames are past their deadlines, or share no codeword with the packet.
  oldest = max(@newest - @code.delay, sequence - @code.span() - @code.columns() + 1)
  first = max(max(first_open, @first_hopeful), oldest)
  if first + @code.span() > @newest { return none }

  var complete = u64(0), is_hopeless = true
  each_bit(@lost.bits_from(first) & @arrived_from(first + @code.span()), k => {
    unfound = @unfound_rows(first + k)
    if unfound == 0 { complete |= u64(1) << k }

    // Packets that are yet to be sent only share codewords with the frame's lowest rows.
    rows_to_come = first + k + @code.span() + @code.columns() - 1 - @newest
    is_hopeless = is_hopeless and unfound.bit_width() > max(rows_to_come, 0)
    if is_hopeless { @first_hopeful = first + k + 1 }
  })

  if complete == 0 { return none }
  var ready = Ready { first }
  if complete.is_power_of_two() {
    (ready.offsets[0], ready.count) = (u8(complete.trailing_zeros()), 1)
    return ready
  }

  turns = @turns(sequence, was_lost, first)
  while complete != 0 {
    var next = complete.trailing_zeros()
    each_bit(complete, k => {
      if turns[k] < turns[next] { next = k }
    })

    complete ^= u64(1) << next
    ready.offsets[ready.count] = u8(next)
    ready.count += 1
  }

  ready
}

// Counts the symbols that follow from packet `sequence`, and says how far the count had come at the
// last one of each frame from `first` on.
fn LazyWindow.turns(self, sequence: Sequence, was_lost: Bool, first: Int) -> [u16; 64] {
  var turns = [u16(0); 64], count: u16 = 0
  for diagonal in reverse sequence - @code.span() - @code.columns() + 1..sequence + 1 {
    codeword = Codeword {
      unknown: @lost.bits_from(diagonal) & low_bits(@code.rows),
      arrived: @arrived_from(diagonal + @code.span()) & low_bits(@code.columns()),
    }

    place = sequence - diagonal
    if codeword.unknown == 0 or (place < @code.span() and not (was_lost and place < @code.rows)) {
      continue
    }

    @peeler.add(codeword, place, row => {
      count += 1
      if edit turns.get(diagonal + row - first) is some(turn) { turn = count }
    })
  }

  turns
}

inline fn LazyWindow.unfound_rows(self, sequence: Sequence) -> u64 {
  losses = @losses_around(sequence)
  if @plan.suits(losses) { 0 } else { @solver.unfound_rows(losses) }
}

// The frame that was last rebuilt.
pub inline fn LazyWindow.rebuilt_frame(self) -> [u8] { @rebuilt[..@code.frame_size()] }

// Rebuilds a lost frame if the plan suits it, and says whether it did.
pub fn LazyWindow.rebuild_by_plan(edit self, sequence: Sequence) -> Bool {
  if not @plan.suits(@losses_around(sequence)) { return false }
  @slots.join_ends()
  @slots.mix_into(edit @rebuilt, @plan.mix, @slots.place(sequence))
  @keep_rebuilt(sequence)
  true
}

// The frame has to be one that can be rebuilt.
fn LazyWindow.rebuild(edit self, sequence: Sequence) {
  if @rebuild_by_plan(sequence) { return }
  @rebuilt.fill(0)
  place = @slots.place(sequence)
  @solver.runs(@losses_around(sequence), run => @slots.xor_run(edit @rebuilt, run, place))
  @keep_rebuilt(sequence)
}

inline fn LazyWindow.keep_rebuilt(edit self, sequence: Sequence) {
  size = @code.frame_size()
  @slots.edit_slot(sequence, slot => slot[..size].copy_from(@rebuilt[..size]))
  @lost.remove(sequence)
}

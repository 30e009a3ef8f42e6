// The receiver's memory of the latest packets, and the decoder that fills in its holes. It
// works for any code, and is used for those whose delay is too long for a LazyWindow.
//
// Each parity symbol is an equation. When it arrives, the symbols that are known are XORed out of
// it, and the others are counted. If just one is left, the equation gives its value, and that
// symbol is XORed out of its other equations in turn. The matrix's rows and columns form a graph
// with no cycles, so this finds every symbol that the equations determine, whatever was lost.
import ./code { Code, Tap }
import ./ring { ring_size }
import ./runs { xor_into }
import ./wire { Newest, Packet, Sequence }

data Slot {
  // How many of the frame's symbols are unknown.
  unknowns: u16 = 0,

  // A packet's parity is only kept if it covered an unknown symbol when it arrived.
  has_equations: Bool = false,
}

// `row_xor` is the XOR of the unknown symbols' rows, so when one is left it's that symbol's row.
data Equation { unknowns: u16 = 0, row_xor: u16 = 0 }

// A stack that never allocates.
type Columns { items: List<u16>, count: Size = 0 }

fn Columns.push(edit self, column: u16) {
  @items[@count] = column
  @count += 1
}

fn Columns.pop(edit self) -> u16? {
  if @count == 0 { return none }
  @count -= 1
  @items[@count]
}

// A queue that never allocates. It starts again from the front each time that it's emptied.
type Queue { items: List<Sequence>, first: Size = 0, end: Size = 0 }

fn Queue.push(edit self, sequence: Sequence) {
  @items[@end] = sequence
  @end += 1
}

fn Queue.pop(edit self) -> Sequence? {
  if @first == @end {
    (@first, @end) = (0, 0)
    return none
  }

  @first += 1
  @items[@first - 1]
}

pub type EagerWindow {
  code: Code,
  taps: List<Tap>,
  columns_of_row: List<List<u16>>,

  // The highest number that has arrived, and the highest that was skipped.
  pub readonly newest: Newest = -1,
  newest_skipped: Int? = none,

  // These are rings, with a part for each packet. They start as the packets from before the stream
  // began, which are known to be zeros.
  ring_mask: Size,
  slots: List<Slot>,
  frames: List<u8>,      // An unknown symbol is zeros.
  is_known: List<Bool>,  // This is only kept up for frames that have unknown symbols.
  equations: List<Equation>,
  residues: List<u8>,  // The XOR of each equation's unknown symbols.

  // The columns whose equations have one unknown, all on the diagonal that's being solved.
  solvable: Columns,

  // The frames that the last packet completed, which are all in the window.
  rebuilt: Queue,
}

pub fn EagerWindow.new(code: Code) -> EagerWindow {
  // Parity is useful for `delay` packets, and reaches back another clean gap.
  slots = ring_size(code.delay + code.clean_gap())
  taps = code.taps()
  var columns_of_row = List.filled(code.rows, List<u16>())
  for tap in taps {
    for i in 0..tap.size { columns_of_row[tap.row + i].push(u16(tap.column + i)) }
  }

  EagerWindow {
    code,
    taps,
    columns_of_row,
    ring_mask: slots - 1,
    slots: List.filled(slots, Slot {}),
    frames: List.filled(slots * code.frame_size(), u8(0)),
    is_known: List.filled(slots * code.rows, false),
    equations: List.filled(slots * code.columns(), Equation {}),
    residues: List.filled(slots * code.parity_size(), u8(0)),
    solvable: Columns { items: List.filled(code.columns(), u16(0)) },
    rebuilt: Queue { items: List.filled(slots, Sequence(0)) },
  }
}

// The next frame that the last packet completed. This has to be called until there are none, before
// another packet is added.
pub fn EagerWindow.next_rebuilt(edit self) -> Sequence? { @rebuilt.pop() }

pub fn EagerWindow.frame(self, sequence: Sequence) -> [u8] {
  @frames.chunk(@slot_of(sequence), @code.frame_size())
}

// Takes in a packet, and rebuilds each other frame that it completes.
pub fn EagerWindow.add(edit self, packet: Packet) {
  claim @newest == max(old @newest, packet.sequence)

  sequence = packet.sequence
  if sequence > @newest { @advance_to(packet) }
  if packet.body is :payload(payload, fingerprint) and sequence >= @oldest() {
    @add_frame(sequence, payload, fingerprint)
  }

  // Parity only helps earlier packets, and those before an old packet are past their deadlines.
  if sequence > @newest - @code.delay and @covers_unknowns(sequence) {
    @add_parity(sequence, packet.parity)
  }
}

fn EagerWindow.oldest(self) -> Int { @newest - @ring_mask }

fn EagerWindow.slot_of(self, sequence: Int) -> Size { sequence & @ring_mask }

// Makes room for a packet, and marks the payloads that it skipped as unknown.
fn EagerWindow.advance_to(edit self, packet: Packet) {
  sequence = packet.sequence
  first = max(@newest + 1, sequence - @ring_mask)
  skipped_until = if packet.body is :closing(end) { end } else { sequence }
  for skipped in first..skipped_until {
    @clear(skipped, unknowns: u16(@code.rows))
    @is_known.chunk(@slot_of(skipped), @code.rows).fill(false)
    @newest_skipped = skipped
  }

  if packet.body is :closing(end) {
    for closing in max(first, end)..=sequence { @clear(closing, unknowns: 0) }
  } else {
    @slots[@slot_of(sequence)] = Slot {}
  }

  @newest = sequence
}

fn EagerWindow.clear(edit self, sequence: Sequence, unknowns: u16) {
  slot = @slot_of(sequence)
  @slots[slot] = Slot { unknowns }
  @frames.chunk(slot, @code.frame_size()).fill(0)
}

fn EagerWindow.add_frame(edit self, sequence: Sequence, payload: [u8], fingerprint: u32) {
  slot = @slot_of(sequence)
  wire.write_frame(edit @frames.chunk(slot, @code.frame_size()), fingerprint, payload)
  if @slots[slot].unknowns == 0 { return }

  // The packet was overtaken, so equations may be waiting for its symbols.
  for row in 0..@code.rows {
    if @is_known[slot * @code.rows + row] { continue }
    @substitute(sequence, row)
    @solve(sequence - row)
  }
}

// On a clean link, the first test is all that the decoder does with a packet's parity.
fn EagerWindow.covers_unknowns(self, sequence: Sequence) -> Bool {
  @newest_skipped is some(skipped)
    and skipped >= sequence - @code.clean_gap()
    and @taps.any(tap => @slots[@slot_of(sequence - tap.lag)].unknowns > 0)
}

fn EagerWindow.add_parity(edit self, sequence: Sequence, parity: [u8]) {
  slot = @slot_of(sequence)
  symbol_size = @code.symbol_size
  first_equation = slot * @code.columns()
  @slots[slot].has_equations = true
  @residues.chunk(slot, parity.size).copy_from(parity)
  @equations.chunk(slot, @code.columns()).fill(Equation {})
  for tap in @taps {
    source_slot = @slot_of(sequence - tap.lag)
    first_symbol = source_slot * @code.rows + tap.row
    source = first_symbol * symbol_size
    target = (first_equation + tap.column) * symbol_size
    size = tap.size * symbol_size
    xor_into(edit @residues[target..target + size], @frames[source..source + size])
    if @slots[source_slot].unknowns == 0 { continue }

    for i in 0..tap.size {
      if @is_known[first_symbol + i] { continue }
      edit equation = @equations[first_equation + tap.column + i]
      equation.unknowns += 1
      equation.row_xor ^= u16(tap.row + i)
    }
  }

  for column in 0..@code.columns() {
    if @equations[first_equation + column].unknowns != 1 { continue }
    @solvable.push(u16(column))
    @solve(sequence - @code.clean_gap() - column)
  }
}

// Solves the equations on the stack, and any others that those leave with one unknown. They all
// belong to the codeword whose first symbol is in packet `diagonal`.
fn EagerWindow.solve(edit self, diagonal: Int) {
  symbol_size = @code.symbol_size
  while @solvable.pop() is some(column) {
    index = @slot_of(diagonal + @code.clean_gap() + column) * @code.columns() + column
    equation = @equations[index]
    sequence = diagonal + equation.row_xor

    // Another equation may have found the symbol first. If its frame has left the window, then all
    // of this codeword's packets are past their deadlines.
    if equation.unknowns == 0 or sequence < @oldest() { continue }

    slot = @slot_of(sequence)
    symbol = slot * @code.rows + equation.row_xor
    xor_into(edit @frames.chunk(symbol, symbol_size), @residues.chunk(index, symbol_size))
    @substitute(sequence, equation.row_xor)
    if @slots[slot].unknowns == 0 { @rebuilt.push(sequence) }
  }
}

// Marks a symbol that's now in its frame as known, and takes it out of the equations that hold it.
fn EagerWindow.substitute(edit self, sequence: Sequence, row: Size) {
  symbol_size = @code.symbol_size
  slot = @slot_of(sequence)
  symbol = slot * @code.rows + row
  @is_known[symbol] = true
  @slots[slot].unknowns -= 1
  for column in @columns_of_row[row] {
    carrier = sequence - row + @code.clean_gap() + column
    if carrier > @newest or not @slots[@slot_of(carrier)].has_equations { continue }

    index = @slot_of(carrier) * @code.columns() + column
    xor_into(edit @residues.chunk(index, symbol_size), @frames.chunk(symbol, symbol_size))
    edit equation = @equations[index]
    equation.unknowns -= 1
    equation.row_xor ^= u16(row)
    if equation.unknowns == 1 { @solvable.push(column) }
  }
}

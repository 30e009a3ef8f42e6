// Works out how a lost frame can be rebuilt, from nothing but which packets have arrived.
//
// A symbol can be found from a parity symbol that covers it, if each other symbol there either
// arrived or can be found from another. The matrix has no cycles, so following that rule finds all
// that can be found, and never comes back to where it was. A tap takes a whole run of symbols from
// one packet, so the search goes a tap at a time, with a bit for each row.
import ./code { Code, Tap }
import ./masks { Bit, is_subset, low_bits, pop_bit, with_bit }
import ./runs { Run }

part proofs/solver

// A word has a bit for each row, each tap, and each packet from a frame to its deadline.
pub const max_delay = 63
pub type Offset = Int where -max_delay <= it <= max_delay

// What's known of the packets around a lost frame. Bit k of each word is for the packet that's k
// after it, except that `lost_before` starts 64 earlier.
pub data Losses { lost_before: u64, lost_after: u64, arrived: u64 }

fn Losses.is_lost(self, offset: Offset) -> Bool {
  word = if offset < 0 { @lost_before } else { @lost_after }
  (word >> (offset & 63)) & 1 != 0
}

fn Losses.has_arrived(self, offset: Int) -> Bool {
  0 <= offset <= max_delay and (@arrived >> offset) & 1 != 0
}

// A tap, in bits. Its columns are its rows, moved down by `shift`.
data Square {
  rows: u64,
  shift: Bit,
  lag: Bit,

  // The other taps that share a row with it, and those that share a column.
  beside: u64,
  stacked: u64,
}

pub type Solver { pub readonly code: Code, squares: List<Square> }
  claim @code.delay <= max_delay and are_squares_of(@squares, @code.taps(), @code)

pub fn Solver.new(code: Code) -> Solver {
  require code.delay <= max_delay

  claim result.code == code

  taps = code.taps()
  squares = List.filled_by(taps.size, index => square_of(code, taps, index))
  Solver { code, squares }
}

fn square_of(code: Code, taps: [Tap], index: Size) -> Square {
  proved require code.delay <= max_delay and code.has_taps(taps) and index < taps.size

  claim never panics
  claim is_square_of(result, taps, index, code)

  tap = taps[index]
  var beside = u64(0), stacked = u64(0)
  for j, other in taps {
    invariant has_neighbors(beside, stacked, taps, index, code)

    if j == index { continue }
    proof later_taps_are_clear(code, taps, min(j, index), max(j, index))
    if other.row < tap.row + tap.size and tap.row < other.row + other.size {
      beside = with_bit(beside, j)
    }

    if other.column < tap.column + tap.size and tap.column < other.column + other.size {
      stacked = with_bit(stacked, j)
    }
  }

  proof spans_bits(tap.row, tap.size)
  Square {
    rows: low_bits(tap.size) << tap.row,
    shift: tap.row - tap.column,
    lag: tap.lag,
    beside,
    stacked,
  }
}

fn Square.columns(self) -> u64 { @rows >> @shift }

// The tap's rows in some of the columns.
fn Square.rows_in(self, columns: u64) -> u64 {
  claim never panics
  claim every k in 0..64 {
    has_bit(result, k) == (has_bit(@rows, k) and has_bit(columns, k - @shift))
  }

  (columns & @columns()) << @shift
}

// Some of the lost frame's rows that can't be found. It's 0 only if all of them can.
pub fn Solver.unfound_rows(self, losses: Losses) -> u64 {
  claim never panics except ["deep recursion"]
  claim terminates

  // The first tap's rows are in no other. Most hopeless frames fail at one end of them, and those
  // two rows are far quicker to search than the rest.
  ends = 1 | (u64(1) << (@code.columns() - 1))
  unfound = ends & ~@found_by(0, losses, 0, ends)
  if unfound != 0 { return unfound }
  rest = low_bits(@code.rows) & ~ends
  rest & ~@found_by_any(low_bits(@squares.size), losses, 0, rest)
}

// Which of the `wanted` rows of the frame at `offset` can be found from any of these taps.
fn Solver.found_by_any(self, taps: u64, losses: Losses, offset: Offset, wanted: u64) -> u64 {
  proved require @has_taps(taps)
  decreases 2 * @steps_by(taps, 64)

  claim never panics except ["deep recursion"]
  claim terminates

  var left = wanted, rest = taps
  while rest != 0 and left != 0 {
    invariant is_subset(rest, taps)

    left &= ~@found_by(pop_bit(edit rest), losses, offset, left)
  }

  wanted & ~left
}

inline fn Solver.found_by(self, tap: Int, losses: Losses, offset: Offset, wanted: u64) -> u64 {
  proved require 0 <= tap < @squares.size
  decreases 2 * @steps_from_row(tap) + 1

  claim never panics except ["deep recursion"]
  claim terminates
  claim is_subset(result, wanted) and is_subset(result, @squares[tap].rows)
  claim result == 0 or 0 <= offset + @squares[tap].lag <= max_delay

  square = @squares[tap]
  carrier = offset + square.lag
  var columns = (wanted & square.rows) >> square.shift, stacked = square.stacked
  if columns == 0 or not losses.has_arrived(carrier) { return 0 }

  while stacked != 0 {
    invariant is_subset(stacked, square.stacked)
    invariant is_subset(columns, (wanted & square.rows) >> square.shift)

    index = pop_bit(edit stacked)
    proof gets_nearer(self, tap, index)
    other = @squares[index]
    needed = other.rows_in(columns)
    if needed != 0 and losses.is_lost(carrier - other.lag) {
      // allow(deep-input): a search crosses each of at most 63 squares no more than twice.
      found = @found_by_any(other.beside, losses, carrier - other.lag, needed)
      columns &= ~((needed & ~found) >> other.shift)
    }
  }

  square.rows_in(columns)
}

// Calls `add` with runs whose XOR is the lost frame, which has to be one that can be rebuilt. They
// come from slots that have a packet's frame and then its parity, and lags count back from the lost
// packet.
pub fn Solver.runs(self, losses: Losses, add: fn(Run)) {
  @runs_by_any(low_bits(@squares.size), losses, 0, low_bits(@code.rows), add)
}

fn Solver.runs_by_any(self, taps: u64, losses: Losses, offset: Offset, wanted: u64, add: fn(Run)) {
  proved require @has_taps(taps) and lands_in_frame(wanted, 0, -offset, @code.rows, @code)
  decreases @steps_by(taps, 64)

  claim terminates

  var left = wanted, rest = taps
  while rest != 0 {
    invariant is_subset(rest, taps) and is_subset(left, wanted)

    tap = pop_bit(edit rest)
    square = @squares[tap]
    found = @found_by(tap, losses, offset, left)
    if found == 0 { continue }
    left &= ~found
    carrier = offset + square.lag
    columns = found >> square.shift
    proof columns_land(self, tap, found, wanted, offset)
    @add_runs(columns, carrier, @code.rows, square.shift - offset, add)

    var stacked = square.stacked
    while stacked != 0 {
      invariant is_subset(stacked, square.stacked)

      index = pop_bit(edit stacked)
      proof {
        gets_nearer(self, tap, index)
        rows_land(self, index, columns, square.shift - offset)
      }

      other = @squares[index]
      (rows, source) = (other.rows_in(columns), carrier - other.lag)
      if rows != 0 and losses.is_lost(source) {
        // allow(deep-input): it goes where the search did.
        @runs_by_any(other.beside, losses, source, rows, add)
      } else {
        @add_runs(rows, source, 0, -source, add)
      }
    }
  }
}

// Adds a run for each stretch of `symbols`. Symbol i is at `start + i` in the slot of the packet at
// `offset`, and goes into row `i + shift` of the lost frame.
fn Solver.add_runs(self, symbols: u64, offset: Offset, start: Size, shift: Int, add: fn(Run)) {
  proved require lands_in_frame(symbols, start, shift, @code.rows + @code.columns(), @code)

  claim terminates

  size = @code.symbol_size
  var firsts = symbols & ~(symbols <<% 1)
  while firsts != 0 {
    invariant is_subset(firsts, symbols)

    first = pop_bit(edit firsts)
    count = (~(symbols >> first)).trailing_zeros()
    proof stretch_fits(symbols, start, shift, first, count, @code)
    (source, target) = ((start + first) * size, (first + shift) * size)
    @give(Run { lag: -offset, source, target, size: count * size }, add)
  }
}

// Every run goes through here, so each is proved to be within a slot and within the lost frame.
inline fn Solver.give(self, run: Run, add: fn(Run)) {
  proved require run.fits(@code.frame_size() + @code.parity_size(), @code.frame_size())

  add(run)
}

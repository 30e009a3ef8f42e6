// Works out how a lost frame can be rebuilt, from nothing but which packets have arrived.
//
// A symbol can be found from a parity symbol that covers it, if each other symbol there either
// arrived or can be found from another. The matrix has no cycles, so following that rule finds all
// that can be found, and never comes back to where it was. A tap takes a whole run of symbols from
// one packet, so the search goes a tap at a time, with a bit for each row.
import ./code { Code }
import ./ring { Run }

// A word has a bit for each row, each tap, and each packet from a frame to its deadline.
pub const max_delay = 63
pub type Offset = Int where -max_delay <= it <= max_delay
type Bit = Int where 0 <= it <= max_delay

// What's known of the packets around a lost frame. Bit k of each word is for the packet that's k
// after it, except that `lost_before` starts 64 earlier.
pub data Losses { lost_before: u64, lost_after: u64, arrived: u64 }

fn Losses.is_lost(self, offset: Offset) -> Bool {
  word = if offset < 0 { @lost_before } else { @lost_after }
  (word >> (offset & 63)) & 1 != 0
}

fn Losses.has_arrived(self, offset: Int) -> Bool {
  0 <= offset <= max_delay and (@arrived >> offset) & 1 != 0
}

// A tap, in bits. Its columns are its rows, moved down by `shift`.
data Square {
  rows: u64,
  shift: Bit,
  lag: Bit,

  // The other taps that share a row with it, and those that share a column.
  beside: u64 = 0,
  stacked: u64 = 0,
}

pub type Solver { code: Code, squares: List<Square> }

pub fn Solver.new(code: Code) -> Solver {
  require code.delay <= max_delay

  var squares = code.taps().map(tap => {
    Square { rows: low_bits(tap.size) << tap.row, shift: tap.row - tap.column, lag: tap.lag }
  })

  for i in 0..squares.size {
    for j in 0..squares.size {
      if i == j { continue }
      (one, other) = (squares[i], squares[j])
      if one.rows & other.rows != 0 { squares[i].beside |= u64(1) << j }
      if one.columns() & other.columns() != 0 { squares[i].stacked |= u64(1) << j }
    }
  }

  Solver { code, squares }
}

fn Square.columns(self) -> u64 { @rows >> @shift }

// The tap's rows in some of the columns.
fn Square.rows_in(self, columns: u64) -> u64 { (columns & @columns()) << @shift }

pub fn low_bits(count: Bit) -> u64 { (u64(1) << count) - 1 }

// Calls `visit` with the place of each bit that's set, from the lowest.
pub inline fn each_bit(bits: u64, visit: fn(Int)) {
  var rest = bits
  while rest != 0 {
    visit(rest.trailing_zeros())
    rest &= rest - 1
  }
}

// Some of the lost frame's rows that can't be found. It's 0 only if all of them can.
pub fn Solver.unfound_rows(self, losses: Losses) -> u64 {
  // The first tap's rows are in no other. Most hopeless frames fail at one end of them, and those
  // two rows are far quicker to search than the rest.
  ends = 1 | (u64(1) << (@code.columns() - 1))
  unfound = ends & ~@found_by(0, losses, 0, ends)
  if unfound != 0 { return unfound }
  rest = low_bits(@code.rows) & ~ends
  rest & ~@found_by_any(low_bits(@squares.size), losses, 0, rest)
}

// Which of the `wanted` rows of the frame at `offset` can be found from any of these taps.
fn Solver.found_by_any(self, taps: u64, losses: Losses, offset: Offset, wanted: u64) -> u64 {
  var left = wanted, rest = taps
  while rest != 0 and left != 0 {
    tap = rest.trailing_zeros()
    rest &= rest - 1
    left &= ~@found_by(tap, losses, offset, left)
  }

  wanted & ~left
}

inline fn Solver.found_by(self, tap: Int, losses: Losses, offset: Offset, wanted: u64) -> u64 {
  square = @squares[tap]
  carrier = offset + square.lag
  var columns = (wanted & square.rows) >> square.shift
  if columns == 0 or not losses.has_arrived(carrier) { return 0 }

  each_bit(square.stacked, index => {
    other = @squares[index]
    needed = other.rows_in(columns)
    if needed != 0 and losses.is_lost(carrier - other.lag) {
      // allow(may-not-terminate): the search never returns to a row, and there are at most 63.
      found = @found_by_any(other.beside, losses, carrier - other.lag, needed)
      columns &= ~((needed & ~found) >> other.shift)
    }
  })

  square.rows_in(columns)
}

// Calls `add` with runs whose XOR is the lost frame, which has to be one that can be rebuilt. They
// come from slots that have a packet's frame and then its parity, and lags count back from the lost
// packet.
pub fn Solver.runs(self, losses: Losses, add: fn(Run)) {
  @runs_by_any(low_bits(@squares.size), losses, 0, low_bits(@code.rows), add)
}

fn Solver.runs_by_any(self, taps: u64, losses: Losses, offset: Offset, wanted: u64, add: fn(Run)) {
  var left = wanted
  each_bit(taps, tap => {
    square = @squares[tap]
    found = @found_by(tap, losses, offset, left)
    if found != 0 {
      left &= ~found
      carrier = offset + square.lag
      columns = found >> square.shift
      @add_runs(columns, carrier, @code.rows, square.shift - offset, add)
      each_bit(square.stacked, index => {
        other = @squares[index]
        (rows, source) = (other.rows_in(columns), carrier - other.lag)
        if rows != 0 and losses.is_lost(source) {
          // allow(may-not-terminate): it goes where the search did.
          @runs_by_any(other.beside, losses, source, rows, add)
        } else {
          @add_runs(rows, source, 0, -source, add)
        }
      })
    }
  })
}

// Adds a run for each stretch of `symbols`. Symbol i is at `start + i` in the slot of the packet at
// `offset`, and goes into row `i + shift` of the lost frame.
fn Solver.add_runs(self, symbols: u64, offset: Int, start: Size, shift: Int, add: fn(Run)) {
  size = @code.symbol_size
  each_bit(symbols & ~(symbols << 1), first => {
    count = (~(symbols >> first)).trailing_zeros()
    add(Run {
      lag: -offset,
      source: (start + first) * size,
      target: (first + shift) * size,
      size: count * size,
    })
  })
}

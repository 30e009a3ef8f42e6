// Says in what order an EagerWindow would find a codeword's symbols, without touching their bytes.
// When one packet completes several frames, that's the order of their events.
import ./code { Code }
import ./solver { each_bit, max_delay }

// A bit for each of a codeword's rows that's unknown, and for each column whose parity has arrived.
pub data Codeword { unknown: u64, arrived: u64 }

// The matrix, read both ways.
pub type Peeler { span: Int, rows_of_column: List<u64>, columns_of_row: List<u64> }

pub fn Peeler.new(code: Code) -> Peeler {
  require code.delay <= max_delay

  var rows_of_column = List.filled(code.columns(), u64(0))
  var columns_of_row = List.filled(code.rows, u64(0))
  for tap in code.taps() {
    for i in 0..tap.size {
      rows_of_column[tap.column + i] |= u64(1) << (tap.row + i)
      columns_of_row[tap.row + i] |= u64(1) << (tap.column + i)
    }
  }

  Peeler { span: code.span(), rows_of_column, columns_of_row }
}

// Calls `found` with each row that follows from the symbol that has just come, which `codeword` has
// already. Its place is its row, or for parity, `span` more than its column.
pub fn Peeler.add(self, codeword: Codeword, place: Int, found: fn(Int)) {
  if place < @span {
    var before = @settled(Codeword { ..codeword, unknown: codeword.unknown | (u64(1) << place) })
    @learn(edit before, place, found)
  } else {
    column = place - @span
    var before = @settled(Codeword { ..codeword, arrived: codeword.arrived & ~(u64(1) << column) })
    @peel(edit before, column, found)
  }
}

fn Peeler.settled(self, take codeword: Codeword) -> Codeword {
  each_bit(codeword.arrived, column => @peel(edit codeword, column, _ => {}))
  codeword
}

fn Peeler.peel(self, edit codeword: Codeword, column: Int, found: fn(Int)) {
  left = @rows_of_column[column] & codeword.unknown
  if not left.is_power_of_two() { return }
  found(left.trailing_zeros())

  // allow(may-not-terminate): each call makes one of at most 63 rows known.
  @learn(edit codeword, left.trailing_zeros(), found)
}

fn Peeler.learn(self, edit codeword: Codeword, row: Int, found: fn(Int)) {
  codeword.unknown &= ~(u64(1) << row)
  var columns = @columns_of_row[row] & codeword.arrived
  while columns != 0 {
    last = columns.bit_width() - 1
    columns ^= u64(1) << last
    @peel(edit codeword, last, found)
  }
}

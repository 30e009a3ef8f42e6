// Says in what order an EagerWindow would find a codeword's symbols, without touching their bytes.
// When one packet completes several frames, that's the order of their events.
import ./code { Code, Count }
import ./masks { Bit, pop_bit }
import ./solver { max_delay }

// A bit for each of a codeword's rows that's unknown, and for each column whose parity has arrived.
pub data Codeword { unknown: u64, arrived: u64 }

// The matrix, read both ways.
pub type Peeler {
  pub readonly clean_gap: Count,
  rows_of_column: [u64; 64],
  columns_of_row: [u64; 64],
}

pub fn Peeler.new(code: Code) -> Peeler {
  require code.delay <= max_delay

  claim result.clean_gap == code.clean_gap()

  var rows_of_column = [u64(0); 64], columns_of_row = [u64(0); 64]
  for tap in code.taps() {
    for i in 0..tap.size {
      rows_of_column[tap.column + i] |= u64(1) << (tap.row + i)
      columns_of_row[tap.row + i] |= u64(1) << (tap.column + i)
    }
  }

  Peeler { clean_gap: code.clean_gap(), rows_of_column, columns_of_row }
}

// Calls `found` with each row that follows from the symbol that has just come, which `codeword` has
// already, and with how many were unknown until then. The symbol's place is its row, or for parity,
// the clean gap more than its column.
pub fn Peeler.add(self, codeword: Codeword, place: Size, found: fn(Bit, u8)) {
  require @clean_gap <= max_delay and place <= @clean_gap + max_delay

  claim terminates

  if place < @clean_gap {
    var before = @settled(Codeword { ..codeword, unknown: codeword.unknown | (u64(1) << place) })
    @learn(edit before, place, found)
  } else {
    column = place - @clean_gap
    var before = @settled(Codeword { ..codeword, arrived: codeword.arrived & ~(u64(1) << column) })
    @peel(edit before, column, found)
  }
}

fn Peeler.settled(self, take codeword: Codeword) -> Codeword {
  var columns = codeword.arrived
  while columns != 0 {
    @peel(edit codeword, pop_bit(edit columns), (_, _) => {})
  }

  codeword
}

fn Peeler.peel(self, edit codeword: Codeword, column: Bit, found: fn(Bit, u8)) {
  decreases 2 * Int(codeword.unknown.count_ones()) + 1

  claim terminates
  claim codeword.unknown.count_ones() <= (old codeword.unknown).count_ones()

  left = @rows_of_column[column] & codeword.unknown
  if not left.is_power_of_two() { return }
  row = left.trailing_zeros()
  found(row, u8(codeword.unknown.count_ones()))
  prove (codeword.unknown & ~(u64(1) << row)).count_ones() < codeword.unknown.count_ones()

  // allow(deep-input): each call makes one of at most 64 rows known.
  @learn(edit codeword, row, found)
}

fn Peeler.learn(self, edit codeword: Codeword, row: Bit, found: fn(Bit, u8)) {
  decreases 2 * (codeword.unknown & ~(u64(1) << row)).count_ones() + 2

  spec left = (old codeword.unknown & ~(u64(1) << row)).count_ones()

  claim terminates
  claim codeword.unknown.count_ones() <= left

  codeword.unknown &= ~(u64(1) << row)
  var columns = @columns_of_row[row] & codeword.arrived
  while columns != 0 {
    last = columns.bit_width() - 1
    columns ^= u64(1) << last
    @peel(edit codeword, last, found)
  }
}

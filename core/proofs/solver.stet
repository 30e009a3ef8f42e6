// Why the search ends, and stays inside the frames.
//
// The matrix is a tree. A tall square hangs its rows from columns, and a wide one hangs its columns
// from rows, with later squares nearer the root. A search never turns back, so it climbs through
// later and later squares, and then descends through earlier and earlier ones.
part of solver

// Of two squares that share a row the earlier is wide, and of two that share a column it's tall.
spec fn has_neighbors(beside: u64, stacked: u64, taps: [Tap], index: Int, code: Code) -> Bool {
  0 <= index < taps.size and every k in 0..64 {
    (not has_bit(beside, k)
        or (k < taps.size and k != index and not code.is_tall(taps[min(k, index)])))
      and (not has_bit(stacked, k)
        or (k < taps.size and k != index and code.is_tall(taps[min(k, index)])))
  }
}

spec fn is_square_of(square: Square, taps: [Tap], index: Int, code: Code) -> Bool {
  has_neighbors(square.beside, square.stacked, taps, index, code)
    and square.lag == taps[index].lag
    and square.shift == taps[index].row - taps[index].column
    and every k in 0..64 {
      has_bit(square.rows, k) == (taps[index].row <= k < taps[index].row + taps[index].size)
    }
}

spec fn are_squares_of(squares: [Square], taps: [Tap], code: Code) -> Bool {
  squares.size == taps.size
    and every index, square in squares { is_square_of(square, taps, index, code) }
}

// At most how many steps are left, once the search crosses a square from a row or from a column.
spec fn Solver.steps_from_row(self, tap: Int) -> Int {
  if @code.taps().get(tap) is some(square) and @code.is_tall(square) {
    2 * @squares.size - 1 - tap
  } else {
    tap
  }
}

spec fn Solver.steps_from_column(self, tap: Int) -> Int {
  2 * @squares.size - 1 - @steps_from_row(tap)
}

spec fn Solver.has_taps(self, taps: u64) -> Bool {
  every k in 0..64 { not has_bit(taps, k) or k < @squares.size }
}

// More steps than are left by any of the taps whose bits are below `end`.
spec fn Solver.steps_by(self, taps: u64, end: Int) -> Int {
  opaque

  decreases end

  claim result >= 0 and every k in 0..end {
    if has_bit(taps, k) { @steps_from_row(k) < result }
  }

  if end <= 0 { return 0 }
  max(
    @steps_by(taps, end - 1),
    if has_bit(taps, end - 1) { @steps_from_row(end - 1) + 1 } else { 0 },
  )
}

proof fn bounds_steps(solver: Solver, taps: u64, end: Int, limit: Int) {
  require limit >= 0 and every k in 0..end {
    if has_bit(taps, k) { solver.steps_from_row(k) < limit }
  }

  decreases end

  claim solver.steps_by(taps, end) <= limit

  if end > 0 { bounds_steps(solver, taps, end - 1, limit) }
}

// Whether each symbol is within a slot of `room` symbols, and goes into a row of the lost frame.
spec fn lands_in_frame(symbols: u64, start: Int, shift: Int, room: Int, code: Code) -> Bool {
  every k in 0..64 {
    if has_bit(symbols, k) {
      k < max_delay and start + k < room and 0 <= k + shift < code.rows
    }
  }
}

proof fn spans_bits(first: Int, count: Int) {
  require 0 <= first and 0 <= count and first + count <= max_delay

  claim low_bits(count) << first < 1 << 63 by bits
  claim every k in 0..64 {
    has_bit(u64(low_bits(count) << first), k) == (first <= k < first + count)
  } by bits
}

proof fn later_taps_are_clear(code: Code, taps: [Tap], early: Int, late: Int) {
  require code.has_taps(taps) and 0 <= early < late < taps.size
  decreases late

  claim taps[late].row >= code.corner(taps, early + 1).0
  claim taps[late].column >= code.corner(taps, early + 1).1

  if early + 1 < late { later_taps_are_clear(code, taps, early, late - 1) }
}

proof fn gets_nearer(solver: Solver, tap: Int, other: Int) {
  require 0 <= tap < solver.squares.size and has_bit(solver.squares[tap].stacked, other)

  claim other < solver.squares.size
  claim solver.has_taps(solver.squares[other].beside)
  claim solver.steps_by(solver.squares[other].beside, 64) < solver.steps_from_row(tap)
  claim solver.squares[tap].lag + solver.squares[tap].shift == solver.code.clean_gap()
  claim solver.squares[other].lag + solver.squares[other].shift == solver.code.clean_gap()

  prove is_square_of(solver.squares[tap], solver.code.taps(), tap, solver.code)
  prove is_square_of(solver.squares[other], solver.code.taps(), other, solver.code)

  bounds_steps(solver, solver.squares[other].beside, 64, solver.steps_from_column(other))
}

proof fn columns_land(solver: Solver, tap: Int, found: u64, wanted: u64, offset: Int) {
  spec (code, square) = (solver.code, solver.squares[tap])

  require 0 <= tap < solver.squares.size
    and is_subset(found, wanted)
    and is_subset(found, square.rows)
  require lands_in_frame(wanted, 0, -offset, code.rows, code)

  claim lands_in_frame(
    found >> square.shift,
    code.rows,
    square.shift - offset,
    code.rows + code.columns(),
    code,
  )
}

proof fn rows_land(solver: Solver, tap: Int, columns: u64, shift: Int) {
  spec (code, square) = (solver.code, solver.squares[tap])

  require 0 <= tap < solver.squares.size
  require lands_in_frame(columns, code.rows, shift, code.rows + code.columns(), code)

  claim lands_in_frame(square.rows_in(columns), 0, shift - square.shift, code.rows, code)
}

proof fn stretch_fits(symbols: u64, start: Size, shift: Int, first: Int, count: Int, code: Code) {
  spec size = code.symbol_size

  require lands_in_frame(symbols, start, shift, code.rows + code.columns(), code)
  require has_bit(symbols, first) and count == (~(symbols >> first)).trailing_zeros()

  claim count >= 1 and 0 <= first + shift and first + shift + count <= code.rows
  claim start + first + count <= code.rows + code.columns()
  claim (start + first) * size + count * size <= code.frame_size() + code.parity_size()
  claim (first + shift) * size + count * size <= code.frame_size()

  prove count >= 1 and has_bit(symbols, first + count - 1) by bits
}

// Why runs that pass `check_runs` rebuild a frame. A mask stands for the XOR of some of a
// codeword's symbols, and XORing masks does the same to what they stand for.
part of plan

spec fn one_bit(place: Int) -> u64 {
  if 0 <= place < 64 { with_bit(0, place) } else { 0 }
}

spec fn tap_bits(taps: [Tap], count: Int, column: Int) -> u64 {
  decreases count

  tap = taps.get(count - 1) else return 0
  bit = if tap.column <= column < tap.column + tap.size {
    one_bit(tap.row + column - tap.column)
  } else {
    0
  }

  tap_bits(taps, count - 1, column) ^ bit
}

// The symbols that a run puts in a row of the lost frame.
spec fn run_bits(run: Run, row: Int, code: Code) -> u64 {
  i = row - run.target / code.symbol_size
  if not (0 <= i < run.size / code.symbol_size) { return 0 }
  symbol = run.source / code.symbol_size + i
  if symbol < code.rows {
    one_bit(symbol)
  } else {
    tap_bits(code.taps(), code.taps().size, symbol - code.rows)
  }
}

spec fn runs_bits(runs: [Run], count: Int, row: Int, code: Code) -> u64 {
  decreases count

  run = runs.get(count - 1) else return 0
  runs_bits(runs, count - 1, row, code) ^ run_bits(run, row, code)
}

spec fn gives_frame(runs: [Run], code: Code) -> Bool {
  (every run in runs { is_in_codewords(run, code) })
    and every row in 0..code.rows { runs_bits(runs, runs.size, row, code) == one_bit(row) }
}

spec fn are_ordinary(reads: Reads, code: Code) -> Bool {
  every k in 0..64 {
    (k > 64 - code.rows or not has_bit(reads.frames_before, k))
      and (code.burst <= k <= code.clean_gap()
        or not (has_bit(reads.frames_after, k) or has_bit(reads.parity, k)))
  }
}

// The XOR of those of the first `count` symbols whose bits are set.
spec fn picked(bits: u64, symbols: [u8], count: Int) -> u8 {
  decreases count

  symbol = symbols.get(count - 1) else return 0
  picked(bits, symbols, count - 1) ^ (if has_bit(bits, count - 1) { symbol } else { 0 })
}

proof fn picks_both(a: u64, b: u64, symbols: [u8], count: Int) {
  decreases count

  claim picked(a ^ b, symbols, count) == picked(a, symbols, count) ^ picked(b, symbols, count)

  if 0 < count <= symbols.size {
    picks_both(a, b, symbols, count - 1)
    prove has_bit(a ^ b, count - 1) == (has_bit(a, count - 1) != has_bit(b, count - 1))
    xors_twice(picked(a, symbols, count - 1), picked(b, symbols, count - 1), symbols[count - 1])
  }
}

proof fn xors_twice(a: u8, b: u8, c: u8) {
  claim (a ^ c) ^ (b ^ c) == a ^ b
    and (a ^ c) ^ b == (a ^ b) ^ c
    and a ^ (b ^ c) == (a ^ b) ^ c by bits
}

proof fn picks_one(place: Int, symbols: [u8], count: Int) {
  require 0 <= count <= symbols.size <= 64
  decreases count

  claim picked(one_bit(place), symbols, count)
    == if 0 <= place < count { symbols[place] } else { 0 }

  if count > 0 { picks_one(place, symbols, count - 1) }
}

proof fn picks_column(taps: [Tap], count: Int, symbols: [u8], column: Int) {
  require 0 <= count <= taps.size and symbols.size <= 64
  decreases count

  claim picked(tap_bits(taps, count, column), symbols, symbols.size)
    == tap_sum(taps, count, symbols, column)

  picks_one(-1, symbols, symbols.size)
  if count > 0 {
    spec tap = taps[count - 1]
    spec row = if tap.column <= column < tap.column + tap.size {
      tap.row + column - tap.column
    } else {
      -1
    }

    picks_column(taps, count - 1, symbols, column)
    picks_both(tap_bits(taps, count - 1, column), one_bit(row), symbols, symbols.size)
  }
}

proof fn run_is_there(slots: Ring, stream: Stream, lost: Int, run: Run) {
  spec code = stream.code

  require holds_clean_gaps(slots, stream, lost) and is_in_codewords(run, code)

  claim slots.is_whole(lost - run.lag) and holds_frame(slots, stream, lost - run.lag)
  claim run.source / code.symbol_size < code.rows or holds_parity(slots, stream, lost - run.lag)

  prove holds_frame(slots, stream, lost - run.lag)
}

proof fn run_gives_byte(slots: Ring, stream: Stream, lost: Int, run: Run, row: Int, i: Int) {
  spec (code, size) = (stream.code, stream.code.symbol_size)
  spec (symbols, at) = (stream.diagonal(lost - row, i), row * size + i)

  require holds_clean_gaps(slots, stream, lost) and is_in_codewords(run, code)
  require code.rows <= 64 and 0 <= row < code.rows and 0 <= i < size

  claim picked(run_bits(run, row, code), symbols, code.rows)
    == if run.covers(at) {
      slots.held(lost - run.lag).get(run.source + at - run.target) else 0
    } else {
      0
    }

  spec (first, count, n) = (run.target / size, run.size / size, lost - run.lag)
  spec symbol = run.source / size + row - first
  symbol_byte(row, i, size, code.rows)
  in_symbols(at, size, first, count)
  run_is_there(slots, stream, lost, run)
  if not run.covers(at) {
    picks_one(-1, symbols, code.rows)
  } else if symbol < code.rows {
    picks_one(symbol, symbols, code.rows)
  } else {
    spec column = symbol - code.rows
    parity_is_held(slots, stream, n, column, i)
    picks_column(code.taps(), code.taps().size, symbols, column)
    taps_make_column(code, code.taps(), symbols, column)
  }
}

proof fn parity_is_held(slots: Ring, stream: Stream, n: Int, column: Int, i: Int) {
  spec (code, size) = (stream.code, stream.code.symbol_size)

  require holds_parity(slots, stream, n) and 0 <= column < code.columns() and 0 <= i < size

  claim slots.held(n).get(code.frame_size() + column * size + i) == stream.parity_byte(n, column, i)

  symbol_byte(column, i, size, code.columns())
}

proof fn runs_pick_symbols(
  slots: Ring,
  stream: Stream,
  lost: Int,
  runs: [Run],
  count: Int,
  row: Int,
  i: Int,
) {
  spec (code, symbols) = (stream.code, stream.diagonal(lost - row, i))

  require holds_clean_gaps(slots, stream, lost) and every run in runs { is_in_codewords(run, code) }
  require code.rows <= 64
    and 0 <= row < code.rows
    and 0 <= i < code.symbol_size
    and 0 <= count <= runs.size
  decreases count

  claim slots.run_sum(runs[..count], lost, row * code.symbol_size + i)
    == picked(runs_bits(runs, count, row, code), symbols, code.rows)

  if count > 0 {
    runs_pick_symbols(slots, stream, lost, runs, count - 1, row, i)
    run_gives_byte(slots, stream, lost, runs[count - 1], row, i)
    picks_both(
      runs_bits(runs, count - 1, row, code),
      run_bits(runs[count - 1], row, code),
      symbols,
      code.rows,
    )
  }
}

proof fn runs_give_byte(slots: Ring, stream: Stream, lost: Int, runs: [Run], at: Int) {
  spec (code, size) = (stream.code, stream.code.symbol_size)

  require holds_clean_gaps(slots, stream, lost) and gives_frame(runs, code)
  require code.rows <= 64 and 0 <= at < code.frame_size()

  claim slots.run_sum(runs, lost, at) == stream.byte(lost, at)

  runs_pick_symbols(slots, stream, lost, runs, runs.size, at / size, at % size)
  picks_one(at / size, stream.diagonal(lost - at / size, at % size), code.rows)
}

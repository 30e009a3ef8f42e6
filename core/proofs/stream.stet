// Why a burst can be recovered, for every size of matrix.
part of stream

// A codeword's places are its rows and then its columns, in a circle. This says whether a place is
// one of the `columns` that begin at `start`.
spec fn is_erased(place: Int, start: Int, rows: Int, columns: Int) -> Bool {
  start <= place < start + columns or place < start - rows
}

spec fn agree_outside(a: [u8], b: [u8], columns: Int, start: Int) -> Bool {
  a.size == b.size
    and (every row in 0..a.size { is_erased(row, start, a.size, columns) or a[row] == b[row] })
    and every column in 0..columns {
      is_erased(a.size + column, start, a.size, columns)
        or column_sum(a, columns, column) == column_sum(b, columns, column)
    }
}

// Hollmann and Tolhuizen's theorem: any `columns` places in a row, even around the end, follow from
// the rest. Each step strips off one identity matrix, and leaves such a burst in the smaller code.
proof fn cyclic_burst(a: [u8], b: [u8], columns: Int, start: Int) {
  require columns >= 0 and 0 <= start <= a.size + columns and agree_outside(a, b, columns, start)
  decreases a.size + columns

  claim a == b

  spec rows = a.size
  if rows == 0 or columns == 0 { return }
  if rows >= columns {
    lower_rows_agree(a, b, columns, start)
    cyclic_burst(a[columns..], b[columns..], columns, lower_start(rows, columns, start))

    prove every row in 0..columns { a[row] == b[row] } by { top_row_agrees(a, b, columns, row) }
  } else {
    right_columns_agree(a, b, columns, start)
    cyclic_burst(a, b, columns - rows, right_start(rows, start))
  }
}

spec fn lower_start(rows: Int, columns: Int, start: Int) -> Int {
  if start < columns { rows - columns + start } else { min(start, rows) - columns }
}

proof fn top_row_agrees(a: [u8], b: [u8], columns: Int, column: Int) {
  require 0 <= column < columns <= a.size == b.size

  spec tops = a[column] == b[column]
  spec sums = column_sum(a, columns, column) == column_sum(b, columns, column)
  spec lowers =
    column_sum(a[columns..], columns, column) == column_sum(b[columns..], columns, column)

  claim if tops { sums == lowers }
  claim if lowers { sums == tops }

  xor_cancels(
    a[column],
    b[column],
    column_sum(a[columns..], columns, column),
    column_sum(b[columns..], columns, column),
  )
}

proof fn xor_cancels(a: u8, b: u8, c: u8, d: u8) {
  claim if a ^ c == b ^ d { (a == b) == (c == d) } by bits
}

proof fn lower_rows_agree(a: [u8], b: [u8], columns: Int, start: Int) {
  require 0 < columns <= a.size
    and 0 <= start <= a.size + columns
    and agree_outside(a, b, columns, start)

  spec lower = lower_start(a.size, columns, start)

  claim agree_outside(a[columns..], b[columns..], columns, lower)

  prove every column in 0..columns {
    is_erased(a.size - columns + column, lower, a.size - columns, columns)
      or column_sum(a[columns..], columns, column) == column_sum(b[columns..], columns, column)
  } by {
    top_row_agrees(a, b, columns, column)
  }
}

spec fn right_start(rows: Int, start: Int) -> Int {
  if start <= rows { start } else { max(start - rows, rows) }
}

proof fn right_columns_agree(a: [u8], b: [u8], columns: Int, start: Int) {
  require 0 < a.size < columns
    and 0 <= start <= a.size + columns
    and agree_outside(a, b, columns, start)

  spec rows = a.size
  spec right = right_start(rows, start)

  claim agree_outside(a, b, columns - rows, right)

  prove every column in 0..columns - rows {
    is_erased(rows + column, right, rows, columns - rows)
      or column_sum(a, columns - rows, column) == column_sum(b, columns - rows, column)
  } by {
    prove column_sum(a, columns, column + rows) == column_sum(a, columns - rows, column)
  }
}

// The first symbol that a burst takes from a codeword needs no parity beyond its own row's number,
// which is what brings it in by its deadline.
proof fn first_symbol_agrees(a: [u8], b: [u8], burst: Int, lost: Int) {
  spec rows = a.size
  spec columns = min(burst, rows)

  require 0 <= lost < rows == b.size and burst >= 1
  require every row in 0..rows { lost <= row < lost + burst or a[row] == b[row] }
  require every column in 0..columns {
    if lost + columns - rows <= column <= lost {
      column_sum(a, columns, column) == column_sum(b, columns, column)
    }
  }

  claim a[lost] == b[lost]

  spec lower = lower_start(rows, columns, lost)
  prove every column in 0..columns {
    is_erased(rows - columns + column, lower, rows - columns, columns)
      or column_sum(a[columns..], columns, column) == column_sum(b[columns..], columns, column)
  } by {
    top_row_agrees(a, b, columns, column)
  }

  cyclic_burst(a[columns..], b[columns..], columns, lower)
  if lost < columns { top_row_agrees(a, b, columns, lost) }
}

spec fn same_frame(a: Stream, b: Stream, n: Int) -> Bool {
  every at in 0..a.code.frame_size() { a.byte(n, at) == b.byte(n, at) }
}

// Byte i of symbol `index` is in its place, among `count` symbols of this size.
pub proof fn symbol_byte(index: Int, i: Int, size: Int, count: Int) {
  require 0 <= index < count and 0 <= i < size

  claim 0 <= index * size + i < count * size
  claim (index * size + i) / size == index and (index * size + i) % size == i
}

pub proof fn byte_symbol(at: Int, size: Int, count: Int) {
  require size >= 1 and 0 <= at < count * size

  claim 0 <= at / size < count and 0 <= at % size < size and at == at / size * size + at % size
}

proof fn first_frame_agrees(a: Stream, b: Stream, lost: Int, at: Int) {
  spec code = a.code

  require b.code == code and 0 <= at < code.frame_size()
  require every n in lost - code.clean_gap()..lost { same_frame(a, b, n) }
  require every n in lost + code.burst..lost + code.clean_gap() + 1 {
    same_frame(a, b, n) and a.parity(n) == b.parity(n)
  }

  claim a.byte(lost, at) == b.byte(lost, at)

  spec size = code.symbol_size
  spec own = at / size
  spec i = at % size
  spec x = a.diagonal(lost - own, i)
  spec y = b.diagonal(lost - own, i)

  prove every column in 0..code.columns() {
    if own + code.columns() - code.rows <= column <= own {
      column_sum(x, code.columns(), column) == column_sum(y, code.columns(), column)
    }
  } by {
    spec carrier = lost - own + code.clean_gap() + column
    symbol_byte(column, i, size, code.columns())
    prove a.parity(carrier) == b.parity(carrier)
    prove a.parity(carrier)[column * size + i] == a.parity_byte(carrier, column, i)
  }

  first_symbol_agrees(x, y, code.burst, own)
}

// Once a burst's first frame is known, the next is the first of what's left.
proof fn burst_has_same_frames(a: Stream, b: Stream, first: Int, end: Int, done: Int, now: Int) {
  spec clean_gap = a.code.clean_gap()

  require b.code == a.code
    and first <= done <= end <= first + a.code.burst
    and done + clean_gap <= now + 1
  require every n in first - clean_gap..first { same_frame(a, b, n) }
  require every n in end..now + 1 { same_frame(a, b, n) and a.parity(n) == b.parity(n) }
  decreases done - first

  claim every n in first - clean_gap..done { same_frame(a, b, n) }

  if first < done {
    burst_has_same_frames(a, b, first, end, done - 1, now)
    prove every at in 0..a.code.frame_size() { a.byte(done - 1, at) == b.byte(done - 1, at) } by {
      first_frame_agrees(a, b, done - 1, at)
    }
  }
}

// A receiver recognizes each of a stream's packets, and finds in it what was put there.
pub proof fn packet_reads_back(stream: Stream, n: Int) {
  spec (code, length) = (stream.code, stream.payloads.size)
  spec bytes = stream.packet(n)

  require stream.is_valid() and 0 <= n < length + code.closing_count()

  claim wire.number_of(bytes) == n and wire.parity_of(bytes, code) == stream.parity(n)
  claim wire.has_payload(bytes, code, stream.identity) == (n < length)
  claim if n < length {
    wire.body_of(bytes, code) == stream.payloads[n]
  } else {
    wire.length_in(bytes, code, stream.identity) is some(stated) and stated == length
  }

  if n < length {
    wire.payload_reads_back(code, stream.identity, n, stream.payloads[n], stream.parity(n))
  } else {
    wire.closing_reads_back(code, stream.identity, length, n - length, stream.parity(n))
  }
}

proof fn same_packet(a: Stream, b: Stream, n: Int) {
  require a.is_valid() and b.is_valid() and b.code == a.code and b.identity == a.identity
  require n < min(a.payloads.size, b.payloads.size) + a.code.clean_gap()
    and a.packet(n) == b.packet(n)

  claim same_frame(a, b, n) and (n < 0 or a.parity(n) == b.parity(n))

  if n >= 0 {
    // Both streams' payloads and parity can be read back from the one packet.
    packet_reads_back(a, n)
    packet_reads_back(b, n)
  }
}

proof fn same_payload(a: Stream, b: Stream, n: Int) {
  require a.is_valid() and b.is_valid() and b.code == a.code and same_frame(a, b, n)
  require 0 <= n < min(a.payloads.size, b.payloads.size)

  claim a.payloads[n] == b.payloads[n]

  spec (x, y) = (a.payloads[n], b.payloads[n])
  prove a.byte(n, 4 + x.size) == 0x80 and b.byte(n, 4 + y.size) == 0x80
}

// What the first `count` taps put in a column.
pub spec fn tap_sum(taps: [Tap], count: Int, symbols: [u8], column: Int) -> u8 {
  decreases count

  tap = taps.get(count - 1) else return 0
  symbol = if tap.column <= column < tap.column + tap.size {
    symbols.get(tap.row + column - tap.column) else 0
  } else {
    0
  }

  tap_sum(taps, count - 1, symbols, column) ^ symbol
}

proof fn taps_cut_matrix(code: Code, taps: [Tap], count: Int, symbols: [u8], column: Int) {
  spec corner = code.corner(taps, count)

  require code.has_taps(taps) and 0 <= count <= taps.size
  require symbols.size == code.rows and 0 <= column < code.columns()
  decreases count

  claim 0 <= corner.0 <= code.rows
  claim column_sum(symbols, code.columns(), column)
    == tap_sum(taps, count, symbols, column)
      ^ column_sum(symbols[corner.0..], code.columns() - corner.1, column - corner.1)

  if count != 0 {
    spec tap = taps[count - 1]
    spec symbol = if tap.column <= column < tap.column + tap.size {
      symbols[tap.row + column - tap.column]
    } else {
      u8(0)
    }

    spec rest = column_sum(symbols[corner.0..], code.columns() - corner.1, column - corner.1)
    taps_cut_matrix(code, taps, count - 1, symbols, column)
    if code.is_tall(tap) { prove symbols[tap.row..][tap.size..] == symbols[corner.0..] }
    prove column_sum(symbols[tap.row..], code.columns() - tap.column, column - tap.column)
      == symbol ^ rest
    xor_regroups(tap_sum(taps, count - 1, symbols, column), symbol, rest)
  }
}

// The taps are the matrix.
pub proof fn taps_make_column(code: Code, taps: [Tap], symbols: [u8], column: Int) {
  require code.has_taps(taps) and symbols.size == code.rows and 0 <= column < code.columns()

  claim tap_sum(taps, taps.size, symbols, column) == column_sum(symbols, code.columns(), column)

  taps_cut_matrix(code, taps, taps.size, symbols, column)
}

// A byte is in a run of symbols just if its symbol is.
pub proof fn in_symbols(at: Int, size: Int, first: Int, count: Int) {
  require at >= 0 and size >= 1

  claim (first * size <= at < first * size + count * size) == (first <= at / size < first + count)
}

proof fn diagonal_stays(stream: Stream, payload: [u8], first: Int, i: Int) {
  spec longer = stream.followed_by(payload)

  require first + stream.code.rows <= stream.payloads.size

  claim longer.diagonal(first, i) == stream.diagonal(first, i)
}

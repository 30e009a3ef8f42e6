// The shape of the code: how a payload is cut into symbols, and which symbols each parity covers.
//
// A payload is padded into a frame, and the frame is cut into `rows` symbols. A codeword runs along
// a diagonal. It takes symbol 0 of packet d, symbol 1 of packet d + 1 and so on, and its parity
// symbol j travels in packet d + clean_gap + j. So a lost packet costs each codeword at most one
// symbol.
//
// Parity symbol j is the XOR of the rows that have a 1 in column j of a binary matrix. That matrix
// is a rectangle that's cut into squares as in Euclid's algorithm, with 1s down each square's
// diagonal. With 5 rows and a burst of 3:
//
//     1 . .     This is Martinian and Sundberg's streaming code, with Hollmann and Tolhuizen's
//     . 1 .     matrix. It has `burst` parity symbols for every `delay` of data, which is the
//     . . 1     least that any code can have, and it needs no arithmetic but XOR.
//     1 . 1
//     . 1 1
//
// A square's diagonal runs the same way as the codewords do, so all of its symbols come from one
// earlier frame, where they lie side by side. Each square is therefore one XOR of a run of bytes,
// which is called a tap.

// The format has 16 bits for each setting.
pub const max_setting = 65_535

// What a frame adds to its payload: a fingerprint, and a byte that marks the payload's end.
pub const frame_overhead = 5

// The limit on `delay * (max_payload + frame_overhead)`, which each end's memory follows. Settings
// may come from a peer, and running out of memory would end the program.
const max_window = 16_777_216

// A number of packets or of symbols.
pub type Count = Int where 1 <= it <= max_setting
pub type PayloadSize = Int where 0 <= it <= max_setting
type SymbolSize = Int where 1 <= it <= max_setting + frame_overhead

pub type BadSettings =
  | burst_out_of_range
  | delay_out_of_range
  | payload_out_of_range
  | window_too_large

BadSettings is Shown {
  fn text(self) -> Text {
    match self {
      :burst_out_of_range => "the burst must be from 1 to {max_setting} packets"
      :delay_out_of_range => "the delay must be from the burst's length to {max_setting} packets"
      :payload_out_of_range => "max_payload must be from 0 to {max_setting} bytes"
      :window_too_large =>
        "delay * (max_payload + {frame_overhead}) must be at most {max_window} bytes"
    }
  }
}

// The settings that both ends of a stream have to share.
pub type Code {
  pub readonly burst: Count,
  pub readonly delay: Count,
  pub readonly max_payload: PayloadSize,
  internal readonly symbol_size: SymbolSize,
  internal readonly rows: Count,
} where burst <= delay and rows <= delay and max_payload + frame_overhead <= rows * symbol_size
  claim @rows * @symbol_size < 1 << 18

  // Each end takes a small multiple of the frames that are sent within one delay.
  claim @delay * (@rows * @symbol_size) <= 17 << 20

// Makes a code that repairs any `burst` losses in a row within `delay` packets, for payloads of up
// to `max_payload` bytes.
pub fn Code.new(burst: Int, delay: Int, max_payload: Int) -> Code fails BadSettings {
  spec are_in_range = 1 <= burst <= delay <= 65_535 and 0 <= max_payload <= 65_535

  claim succeeds == (are_in_range and delay * (max_payload + 5) <= 16_777_216)
  claim if succeeds {
    result.burst == burst and result.delay == delay and result.max_payload == max_payload
  }

  // The parity is burst / delay of the frame, apart from rounding each symbol up to a whole byte.
  claim if succeeds {
    result.parity_size() <= burst * (max_payload + 5).ceil_div(delay)
  }

  if not (1 <= burst <= max_setting) { fail :burst_out_of_range }
  if not (burst <= delay <= max_setting) { fail :delay_out_of_range }
  if not (0 <= max_payload <= max_setting) { fail :payload_out_of_range }
  needed = max_payload + frame_overhead
  if delay * needed > max_window { fail :window_too_large }

  // Symbols are whole bytes, so fewer than `delay` of them may cover the frame. Leaving out the
  // rest costs nothing, and brings repairs sooner.
  symbol_size = needed.ceil_div(delay)
  Code { burst, delay, max_payload, symbol_size, rows: needed.ceil_div(symbol_size) }
}

// How many packets have to arrive between one burst and the next. That's how far back the parity
// reaches, and so also how long after its loss a packet is repaired.
pub fn Code.clean_gap(self) -> Count {
  claim @burst <= result <= @delay

  max(@burst, @rows)
}

// How many packets close a stream. The last payload's parity needs a clean gap of them, and one
// has to be left after any promised burst, to say where the stream ended.
internal fn Code.closing_count(self) -> Size { max(@clean_gap(), @burst + 1) }

// How many parity symbols a packet has.
internal fn Code.columns(self) -> Count { min(@burst, @rows) }

internal fn Code.frame_size(self) -> Size { @rows * @symbol_size }

// How many bytes of parity each packet carries.
pub fn Code.parity_size(self) -> Size { @columns() * @symbol_size }

// One square of the matrix. A packet's parity symbols from `column` on cover the symbols from `row`
// on of the frame that was sent `lag` packets earlier.
pub data Tap { lag: Count, row: u16, column: u16, size: Count }

// Whether a square is cut from the top of what's left of the matrix, and not from its left side.
internal spec fn Code.is_tall(self, tap: Tap) -> Bool { @rows - tap.row >= @columns() - tap.column }

// The row and the column at which what's left begins, once some squares are cut off.
internal spec fn Code.corner(self, taps: [Tap], count: Int) -> (Int, Int) {
  tap = taps.get(count - 1) else return (0, 0)
  if @is_tall(tap) { (tap.row + tap.size, tap.column) } else { (tap.row, tap.column + tap.size) }
}

internal spec fn Code.is_cut_into(self, taps: [Tap]) -> Bool {
  every i, tap in taps {
    tap.row == @corner(taps, i).0
      and tap.column == @corner(taps, i).1
      and tap.column <= tap.row
      and tap.size == min(@rows - tap.row, @columns() - tap.column)
      and tap.lag == @clean_gap() + tap.column - tap.row
  }
}

internal spec fn Code.has_taps(self, taps: [Tap]) -> Bool {
  (row, column) = @corner(taps, taps.size)
  @is_cut_into(taps) and row == @rows and taps.size <= @rows and column < @columns()
}

internal fn Code.taps(self) -> List<Tap> {
  claim never panics
  claim terminates
  claim @has_taps(result)

  // No parity reaches back further than the clean gap, or outside a frame.
  claim every tap in result {
    tap.lag <= @clean_gap() and tap.row + tap.size <= @rows and tap.column + tap.size <= @columns()
  }

  var taps = List<Tap>(), row = 0, column = 0
  while row < @rows and column < @columns() {
    invariant (row == 0 and column == 0) or row >= @columns()
    invariant @is_cut_into(taps) and @corner(taps, taps.size) == (row, column)
    invariant row <= @rows
      and column < @columns()
      and (taps.size == 0 or taps.size + @columns() <= row + column + 1)
    decreases @rows + @columns() - row - column

    height = @rows - row
    width = @columns() - column
    size = min(height, width)
    taps.push(Tap { lag: @clean_gap() + column - row, row: u16(row), column: u16(column), size })
    if height >= width { row += size } else { column += size }
  }

  taps
}

// A slow and obvious version of the code, a symbol at a time. It calls nothing in the package, and
// knows nothing of taps or rings.
import crc

pub data Settings { burst: Int, delay: Int, max_payload: Int, stream_id: u32 = 7 }

pub fn Settings.symbol_size(self) -> Int { (@max_payload + 5).ceil_div(@delay) }
pub fn Settings.rows(self) -> Int { (@max_payload + 5).ceil_div(@symbol_size()) }
pub fn Settings.columns(self) -> Int { min(@burst, @rows()) }
pub fn Settings.span(self) -> Int { max(@burst, @rows()) }

pub fn Settings.closing_count(self) -> Int {
  if @span() == @burst { @span() + 1 } else { @span() }
}

// Hollmann and Tolhuizen's matrix: an identity matrix above, or to the left of, a smaller one of
// the same kind.
pub fn has_one(rows: Int, columns: Int, row: Int, column: Int) -> Bool {
  if row < columns and column < rows { return row == column }
  if rows > columns {
    return has_one(rows - columns, columns, row - columns, column)
  }

  has_one(rows, columns - rows, row, column - rows)
}

pub fn checksum(settings: Settings, bytes: [u8]) -> [u8; 4] {
  var all = copy settings.stream_id.be_bytes()[..]
  for n in [settings.burst, settings.delay, settings.max_payload] { all.put_be16(u16(n)) }
  crc.crc32c(0, all + bytes).be_bytes()
}

fn frame(settings: Settings, sequence: Int, payload: [u8]) -> List<u8> {
  check = checksum(settings, concat([u64(sequence).be_bytes(), payload]))
  var bytes = concat([check, payload, [0x80]])
  bytes.grow_to(settings.rows() * settings.symbol_size(), 0)
  bytes
}

fn parity(settings: Settings, frames: [List<u8>], sequence: Int) -> List<u8> {
  size = settings.symbol_size()
  var bytes = List.filled(settings.columns() * size, u8(0))
  for column in 0..settings.columns() {
    diagonal = sequence - settings.span() - column
    for row in 0..settings.rows() {
      if not has_one(settings.rows(), settings.columns(), row, column) { continue }
      source = frames.get(diagonal + row) else continue
      for i in 0..size { bytes[column * size + i] ^= source[row * size + i] }
    }
  }

  bytes
}

// Every packet of a stream, including those that close it.
pub fn encode(settings: Settings, payloads: [List<u8>]) -> List<List<u8>> {
  frames = List.filled_by(payloads.size, n => frame(settings, n, payloads[n]))
  List.filled_by(payloads.size + settings.closing_count(), n => {
    start = if n < payloads.size {
      concat([u64(n).be_bytes(), payloads[n]])
    } else {
      concat([(u64(n) + (u64(1) << 63)).be_bytes(), u16(n - payloads.size).be_bytes()])
    }

    bytes = start + parity(settings, frames, n)
    concat([bytes, checksum(settings, bytes)])
  })
}

pub type Outcome = intact | repaired | missing

// What an ideal receiver would report. It forgets nothing, and uses Gaussian elimination, so it
// knows every packet that could be rebuilt by any means. A frame may have up to 127 rows.
pub type Ideal {
  settings: Settings,
  length: Int,
  arrived: Set<Int> = Set(),
  reported: Set<Int> = Set(),

  // The highest number that a packet has had, and the highest that a packet or the timer has.
  pub readonly highest: Int = -1,
  now: Int = -1,
  pub readonly too_old: Int = 0,
}

pub fn Ideal.new(settings: Settings, length: Int) -> Ideal { Ideal { settings, length } }

pub fn Ideal.receive(edit self, sequence: Int) -> List<(Int, Outcome)> {
  if sequence < @length and @now >= sequence + @settings.delay { @too_old += 1 }
  @highest = max(@highest, sequence)
  @arrived.add(sequence)
  var outcomes = @expire(sequence - 1)
  for n in 0..@length {
    if @reported.has(n) or not (n == sequence or @can_rebuild(n)) { continue }
    @reported.add(n)
    outcomes.push((n, if n == sequence { :intact } else { :repaired }))
  }

  outcomes + @expire(sequence)
}

pub fn Ideal.expire(edit self, now: Int) -> List<(Int, Outcome)> {
  @now = max(@now, now)
  var outcomes = List<(Int, Outcome)>()
  for n in 0..=now - @settings.delay {
    if @reported.has(n) or (n >= @length and @has_closed()) { continue }
    @reported.add(n)
    outcomes.push((n, :missing))
  }

  outcomes
}

fn Ideal.has_closed(self) -> Bool { @highest >= @length }

fn Ideal.can_rebuild(self, sequence: Int) -> Bool {
  for row in 0..@settings.rows() {
    if not is_sum_of(i128(1) << row, @equations(sequence - row)) { return false }
  }

  true
}

// The parity that has arrived for one diagonal, each with a bit for every lost row that it covers.
fn Ideal.equations(self, diagonal: Int) -> List<i128> {
  var equations = List<i128>()
  for column in 0..@settings.columns() {
    if not @arrived.has(diagonal + @settings.span() + column) { continue }
    var bits = i128(0)
    for row in 0..@settings.rows() {
      is_lost = 0 <= diagonal + row < @length and not @arrived.has(diagonal + row)
      if is_lost and has_one(@settings.rows(), @settings.columns(), row, column) {
        bits |= i128(1) << row
      }
    }

    equations.push(bits)
  }

  equations
}

// Whether some of the equations XOR together to give `wanted`.
fn is_sum_of(wanted: i128, equations: [i128]) -> Bool {
  var basis = List<i128>()
  for equation in equations { basis.push(reduced(equation, basis)) }
  reduced(wanted, basis) == 0
}

// No vector of the basis has an earlier one's top bit, and this clears each of those bits.
fn reduced(bits: i128, basis: [i128]) -> i128 {
  var rest = bits
  for vector in basis { rest = min(rest, rest ^ vector) }
  rest
}

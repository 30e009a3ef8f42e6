// A slow and obvious version of the code, a symbol at a time. It calls nothing in the package, and
// knows nothing of taps or rings.
import crc
import splitmix

pub data Settings { burst: Int, delay: Int, max_payload: Int, stream_id: u32 = 7 }

pub fn Settings.symbol_size(self) -> Int { (@max_payload + 5).ceil_div(@delay) }
pub fn Settings.rows(self) -> Int { (@max_payload + 5).ceil_div(@symbol_size()) }
pub fn Settings.columns(self) -> Int { min(@burst, @rows()) }
pub fn Settings.clean_gap(self) -> Int { max(@burst, @rows()) }

pub fn Settings.closing_count(self) -> Int {
  if @clean_gap() == @burst { @clean_gap() + 1 } else { @clean_gap() }
}

// Hollmann and Tolhuizen's matrix: an identity matrix above, or to the left of, a smaller one of
// the same kind.
pub fn has_one(rows: Int, columns: Int, row: Int, column: Int) -> Bool {
  if row < columns and column < rows { return row == column }
  if rows > columns {
    return has_one(rows - columns, columns, row - columns, column)
  }

  has_one(rows, columns - rows, row, column - rows)
}

pub fn checksum(settings: Settings, bytes: [u8]) -> [u8; 4] {
  var all = copy settings.stream_id.be_bytes()[..]
  for n in [settings.burst, settings.delay, settings.max_payload] { all.put_be16(u16(n)) }
  crc.crc32c(0, all + bytes).be_bytes()
}

const salts: [u64; 4] = [
  0x2413_95b4_c76a_6239,
  0xbfe0_b949_0abb_b539,
  0x6452_f8c5_0df7_e041,
  0x6978_0afe_da01_1c89,
]

fn fold(a: u64, b: u64) -> u64 { (a *% b) ^ a.mul_high(b) }

fn fingerprint(settings: Settings, sequence: Int, payload: [u8]) -> [u8; 4] {
  identity = u64(checksum(settings, []).load_be32(0))
  var seed = u64(sequence) +% (identity << 32)
  key = splitmix.next(edit seed)

  // The payload is read as pairs of words, and the last pair ends where the payload does.
  var pairs = List<(u64, u64)>()
  for at in 0..payload.size - 16 by 16 {
    pairs.push((payload.load_le64(at), payload.load_le64(at + 8)))
  }

  tail = payload.last_items(16)
  last_word = if tail.size < 8 { 0 } else { tail.load_le64(tail.size - 8) }
  pairs.push((tail.first_items(8).load_le64_padded(), last_word))

  // Before the last pair, whole groups of four are dealt out among four states.
  dealt = (pairs.size - 1).round_down(4)
  var states = salts.map(salt => key ^ salt)
  for i, (a, b) in pairs[..dealt] { states[i % 4] = fold(a ^ key, b ^ states[i % 4]) }
  var state = if dealt == 0 { states[0] } else { states[0] ^ states[1] ^ states[2] ^ states[3] }
  for (a, b) in pairs[dealt..] { state = fold(a ^ key, b ^ state) }
  u32.wrap(fold(state ^ u64(payload.size), salts[1])).be_bytes()
}

fn frame(settings: Settings, sequence: Int, payload: [u8]) -> List<u8> {
  var bytes = concat([fingerprint(settings, sequence, payload), payload, [0x80]])
  bytes.grow_to(settings.rows() * settings.symbol_size(), 0)
  bytes
}

fn parity(settings: Settings, frames: [List<u8>], sequence: Int) -> List<u8> {
  size = settings.symbol_size()
  var bytes = List.filled(settings.columns() * size, u8(0))
  for column in 0..settings.columns() {
    diagonal = sequence - settings.clean_gap() - column
    for row in 0..settings.rows() {
      if not has_one(settings.rows(), settings.columns(), row, column) { continue }
      source = frames.get(diagonal + row) else continue
      for i in 0..size { bytes[column * size + i] ^= source[row * size + i] }
    }
  }

  bytes
}

// Every packet of a stream, including those that close it.
pub fn encode(settings: Settings, payloads: [List<u8>]) -> List<List<u8>> {
  frames = List.filled_by(payloads.size, n => frame(settings, n, payloads[n]))
  List.filled_by(payloads.size + settings.closing_count(), n => {
    start = if n < payloads.size {
      concat([u64(n).be_bytes(), payloads[n]])
    } else {
      concat([(u64(n) + (u64(1) << 63)).be_bytes(), u16(n - payloads.size).be_bytes()])
    }

    bytes = start + parity(settings, frames, n)
    concat([bytes, checksum(settings, bytes)])
  })
}

pub type Outcome = intact | repaired | missing

// What an ideal receiver would report. It forgets nothing, and uses Gaussian elimination, so it
// knows every packet that could be rebuilt by any means.
pub type Ideal {
  settings: Settings,
  length: Int,
  rows_of_column: List<List<Int>>,
  reported: Set<Int> = Set(),

  // For each payload so far, the rows whose symbols have neither arrived nor been worked out.
  unknown: List<Set<Int>> = [],

  // For each diagonal, what's known of the XORs of its unknown symbols.
  equations: Map<Int, List<Equation>> = Map(),

  // The highest number that a packet has had, and the highest that a packet or the timer has.
  pub readonly highest: Int = -1,
  now: Int = -1,
  pub readonly too_old: Int = 0,
}

// The pivot is one of its rows, and is in none of the diagonal's other equations.
data Equation { pivot: Int, rows: Set<Int> }

pub fn Ideal.new(settings: Settings, length: Int) -> Ideal {
  (rows, columns) = (settings.rows(), settings.columns())
  rows_of_column = List.filled_by(columns, column => {
    List.filled_by(rows, row => row).filter(row => has_one(rows, columns, row, column))
  })

  Ideal { settings, length, rows_of_column }
}

pub fn Ideal.receive(edit self, sequence: Int) -> List<(Int, Outcome)> {
  if sequence < @length and @now >= sequence + @settings.delay { @too_old += 1 }
  @highest = max(@highest, sequence)
  var outcomes = @expire(sequence - 1)
  if sequence < @length and @reported.add(sequence) { outcomes.push((sequence, :intact)) }
  for n in @take_in(sequence) {
    if @reported.add(n) { outcomes.push((n, :repaired)) }
  }

  outcomes + @expire(sequence)
}

pub fn Ideal.expire(edit self, now: Int) -> List<(Int, Outcome)> {
  var outcomes = List<(Int, Outcome)>()
  for n in max(@now - @settings.delay, 0)..=now - @settings.delay {
    if n >= @length and @has_closed() { continue }
    if @reported.add(n) { outcomes.push((n, :missing)) }
  }

  @now = max(@now, now)
  outcomes
}

fn Ideal.has_closed(self) -> Bool { @highest >= @length }

// Learns a packet's symbols and its parity, and returns the payloads that they complete.
fn Ideal.take_in(edit self, sequence: Int) -> List<Int> {
  while @unknown.size < min(sequence + 1, @length) {
    skipped_rows = if @unknown.size == sequence { 0 } else { @settings.rows() }
    @unknown.push(Set.of(List.filled_by(skipped_rows, row => row)))
  }

  var completed = List<Int>()
  if sequence < @length {
    for row in @unknown[sequence].keys() { @learn(sequence - row, [row], edit completed) }
  }

  first_diagonal = sequence - @settings.clean_gap()
  for column in 0..@rows_of_column.size {
    diagonal = first_diagonal - column
    rows = @rows_of_column[column].filter(row => @is_unknown(diagonal + row, row))
    if not rows.is_empty() { @learn(diagonal, rows, edit completed) }
  }

  completed
}

fn Ideal.is_unknown(self, sequence: Int, row: Int) -> Bool {
  0 <= sequence < @length and @unknown[sequence].has(row)
}

// Takes in the XOR of some unknown symbols of a diagonal. Its equations are kept fully reduced, so
// a symbol follows from them just when one has nothing else in it.
fn Ideal.learn(edit self, diagonal: Int, unknown_rows: [Int], edit completed: List<Int>) {
  edit equations = @equations.get_or_insert(diagonal, [])
  var rows = Set.of(unknown_rows)
  for other in equations {
    if rows.has(other.pivot) { toggle(edit rows, other.rows) }
  }

  if rows.is_empty() { return }
  pivot = rows.key_at(0)
  for edit other in equations {
    if other.rows.has(pivot) { toggle(edit other.rows, rows) }
  }

  equations.push(Equation { pivot, rows })
  for equation in equations {
    if equation.rows.size > 1 { continue }
    sequence = diagonal + equation.pivot
    @unknown[sequence].swap_remove(equation.pivot)
    if @unknown[sequence].is_empty() { completed.push(sequence) }
  }

  equations.retain(equation => equation.rows.size > 1)
}

// XORs one equation into another.
fn toggle(edit rows: Set<Int>, others: Set<Int>) {
  for row in others {
    if not rows.swap_remove(row) { rows.add(row) }
  }
}

// What a player should answer, in the words of `Cab.tick`. It keeps every payload that arrives, and
// all that an ideal receiver repairs.
pub type IdealPlayer {
  receiver: Ideal,
  least_lag: Int,
  most_lag: Int,
  was_repaired: Map<Int, Bool> = Map(),
  next: Int = 0,
  clock: Int = 0,
  has_new_highest: Bool = false,
  has_new_lags: Bool = false,
  ticks: Int = 0,

  // The last number that was played, and the tick that played it.
  last: (Int, Int)? = none,
}

pub fn IdealPlayer.new(settings: Settings, length: Int, least: Int, most: Int) -> IdealPlayer {
  IdealPlayer { receiver: Ideal.new(settings, length), least_lag: least, most_lag: most }
}

pub fn IdealPlayer.receive(edit self, sequence: Int) {
  if sequence > @receiver.highest { @has_new_highest = true }
  if sequence < @receiver.length and not @was_repaired.has(sequence) {
    @was_repaired[sequence] = false
  }

  for (n, outcome) in @receiver.receive(sequence) {
    if outcome is :repaired { @was_repaired[n] = true }
  }
}

pub fn IdealPlayer.set_lags(edit self, least: Int, most: Int) {
  (@least_lag, @most_lag, @has_new_lags) = (least, most, true)
}

pub fn IdealPlayer.tick(edit self) -> Text {
  @ticks += 1
  has_new_lags = replace(edit @has_new_lags, false)
  if @receiver.highest < 0 { return "waiting" }
  @clock = if @has_new_highest { @receiver.highest } else { @clock + 1 }
  @has_new_highest = false
  lag = @clock - @next
  if @has_ended() { return "ended" }
  if @next > @receiver.highest or lag < @least_lag { return "waiting" }
  if lag <= @most_lag { return @take_turn() }

  first = @next
  @next = @clock - @least_lag

  // After new lags, a jump stops at the stream's length, or until it has closed, at the highest.
  last_stop = if @receiver.has_closed() { @receiver.length } else { @receiver.highest }
  if has_new_lags and @next > last_stop { @next = last_stop }
  skipped = if @next == first { "" } else { "skipped {@next - first} from {first} and " }
  skipped + (if @has_ended() { "ended" } else { @take_turn() })
}

fn IdealPlayer.has_ended(self) -> Bool { @receiver.has_closed() and @next >= @receiver.length }

fn IdealPlayer.take_turn(edit self) -> Text {
  n = @next
  @next += 1
  was_repaired = @was_repaired.get(n) else return "missing {n}"
  @last = (n, @ticks)
  if was_repaired { "{n} repaired" } else { "{n}" }
}

pub fn IdealPlayer.held(self) -> Text {
  (n, tick) = @last else return "none"
  "{n}, from {@ticks - tick} ticks ago"
}

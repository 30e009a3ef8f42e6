import random

fn random_losses(edit rng: random.Rng) -> Losses {
  loss = 0.3 * rng.float() * rng.float()
  var losses = Losses { lost_before: 0, lost_after: low_bits(1 + rng.below(4)), arrived: 0 }
  for bit in 0..64 {
    if rng.chance(loss) { losses.lost_before |= u64(1) << bit }
    if rng.chance(loss) { losses.lost_after |= u64(1) << bit }
  }

  Losses { ..losses, arrived: ~losses.lost_after }
}

// The rows that each parity symbol covers.
fn matrix(code: Code) -> List<List<Int>> {
  var columns = List.filled(code.columns(), List<Int>())
  for tap in code.taps() {
    for i in 0..tap.size { columns[tap.column + i].push(tap.row + i) }
  }

  columns
}

// Solves one row's codeword a symbol at a time, until nothing more can be found.
fn can_find(code: Code, losses: Losses, row: Int) -> Bool {
  var known = List.filled_by(code.rows, other => not losses.is_lost(other - row)), is_stuck = false
  columns = matrix(code)
  while not is_stuck {
    is_stuck = true
    for column, rows in columns {
      if not losses.has_arrived(code.clean_gap() + column - row) { continue }
      if rows.filter(other => not known[other]) is [only] {
        known[only] = true
        is_stuck = false
      }
    }
  }

  known[row]
}

// Each bit stands for a row of the codeword, so a right answer leaves only the lost frame's own.
fn expect_runs_rebuild(code: Code, losses: Losses) {
  columns = matrix(code)
  var sums = List.filled(code.rows, u64(0))
  Solver.new(code).runs(losses, run => {
    for i in 0..run.size / code.symbol_size {
      (row, symbol) = (run.target / code.symbol_size + i, run.source / code.symbol_size + i)
      if symbol >= code.rows {
        column = symbol - code.rows
        expect losses.has_arrived(-run.lag) and -run.lag == code.clean_gap() + column - row
        for covered in columns[column] { sums[row] ^= u64(1) << covered }
      } else {
        expect not losses.is_lost(-run.lag) and symbol == row - run.lag
        sums[row] ^= u64(1) << symbol
      }
    }
  })

  expect sums == List.filled_by(code.rows, row => u64(1) << row)
}

test "a frame can be rebuilt just if each of its symbols can, and its runs give it" (seed: u32) {
  var rng = random.new(seed)
  delay = 1 + rng.below(max_delay)
  code = Code.new(1 + rng.below(delay), delay, rng.below(130))
  for _ in 0..10 {
    losses = random_losses(edit rng)
    is_possible = List.filled_by(code.rows, row => row).all(row => can_find(code, losses, row))
    unfound = Solver.new(code).unfound_rows(losses)
    expect (unfound == 0) == is_possible
    for row in 0..64 {
      if (unfound >> row) & 1 != 0 { expect not can_find(code, losses, row) }
    }

    if is_possible { expect_runs_rebuild(code, losses) }
  }
}

// The solver only sees the burst and the number of rows, so these are the runs of every Plan.
test "the first frame of the longest burst can be rebuilt by the end of the clean gap" {
  set_time_limit(120s)
  delay = each(1..=max_delay)
  for burst in 1..=delay {
    expect_first_frame_rebuilt(Code.new(burst, delay, 5 * delay - 5))
  }

  // These have fewer rows than the burst has packets.
  for max_payload in 0..=delay {
    expect_first_frame_rebuilt(Code.new(delay, delay, max_payload))
  }
}

fn expect_first_frame_rebuilt(code: Code) {
  arrived = (low_bits(code.clean_gap()) << 1) & ~low_bits(code.burst)
  losses = Losses { lost_before: 0, lost_after: low_bits(code.burst), arrived }
  expect Solver.new(code).unfound_rows(losses) == 0
  expect_runs_rebuild(code, losses)
}

// One XOR that rebuilds any frame of a burst that the code is made for, so that those need no
// search.
//
// It's the solver's answer for the first frame of the longest burst. It reads nothing of the
// packets that such a burst would take, so it suits a shorter one too, and a later frame is the
// first of what's left once those before it are rebuilt.
import ./code { Code, Tap }
import ./masks { low_bits, with_bit }
import ./ring { Mix, Ring, xor_regroups }
import ./runs { Run }
import ./slots { holds_frame, holds_parity }
import ./solver { Losses, Solver, max_delay }
import ./stream { Stream, byte_symbol, in_symbols, symbol_byte, tap_sum, taps_make_column }
import ./wire { Sequence }

part proofs/plan

// The bits are for the frames and the parity that the mix reads, and are laid out as in Losses.
pub type Plan { pub readonly code: Code, pub readonly mix: Mix, reads: Reads }
  claim @code.delay <= max_delay and @mix.size == @code.frame_size()
  claim gives_frame(@mix.runs, @code) and are_ordinary(@reads, @code)

data Reads { frames_before: u64 = 0, frames_after: u64 = 0, parity: u64 = 0 }

pub fn Plan.new(code: Code, solver: Solver, slots: Ring) -> Plan {
  require code.delay <= max_delay

  claim result.code == code and result.mix.slot_size == slots.slot_size

  runs = runs_for_longest_burst(code, solver)

  // The solver's answer isn't proved right, so it's checked. The tests try it for every code.
  if not check_runs(runs, code) { panic("the solver can rebuild the first frame of any burst") }

  var mix = Mix.new(code.frame_size(), slots), reads = Reads {}
  for done, run in runs {
    invariant mix.runs == runs[..done] and are_ordinary(reads, code)

    mix.merge(run)
    if run.source / code.symbol_size >= code.rows {
      reads.parity = with_bit(reads.parity, -run.lag)
    } else if run.lag > 0 {
      reads.frames_before = with_bit(reads.frames_before, 64 - run.lag)
    } else {
      reads.frames_after = with_bit(reads.frames_after, -run.lag)
    }
  }

  Plan { code, mix, reads }
}

fn runs_for_longest_burst(code: Code, solver: Solver) -> List<Run> {
  burst = low_bits(code.burst)
  worst = Losses {
    lost_before: 0,
    lost_after: burst,
    arrived: (low_bits(code.clean_gap()) << 1) & ~burst,
  }

  var runs = List<Run>()
  solver.runs(worst, run => runs.push(run))
  runs
}

// Whether all that the mix reads is there.
pub inline fn Plan.suits(self, losses: Losses) -> Bool {
  claim if is_ordinary(losses, @code) { result }

  lost = (losses.lost_before & @reads.frames_before) | (losses.lost_after & @reads.frames_after)
  lost | (@reads.parity & ~losses.arrived) == 0
}

// Whether a frame is the first of a burst that the code is made for, and its clean gap has arrived.
pub spec fn is_ordinary(losses: Losses, code: Code) -> Bool {
  every k in 0..64 {
    (k <= 64 - code.rows or not has_bit(losses.lost_before, k))
      and if code.burst <= k <= code.clean_gap() {
        has_bit(losses.arrived, k) and not has_bit(losses.lost_after, k)
      }
  }
}

// Works the runs out with a bit in place of each symbol of a codeword, so the answer holds for any
// bytes. All that should be left in each row is the lost frame's own symbol.
fn check_runs(runs: [Run], code: Code) -> Bool {
  proved require code.delay <= max_delay

  claim if result { gives_frame(runs, code) }

  taps = code.taps()
  covered = List.filled_by(code.columns(), column => rows_covered(taps, column))
  var sums = [u64(0); 64]
  for done, run in runs {
    invariant every row in 0..code.rows { sums[row] == runs_bits(runs, done, row, code) }

    if not is_in_codewords(run, code) { return false }
    spec before = sums
    (first, symbol) = (run.target / code.symbol_size, run.source / code.symbol_size)
    for i in 0..run.size / code.symbol_size {
      // The run has been added to the rows so far, and to no others.
      invariant every row in 0..code.rows {
        sums[row]
          == if row < first + i { before[row] ^ run_bits(run, row, code) } else { before[row] }
      }

      bits = if symbol < code.rows {
        with_bit(0, symbol + i)
      } else {
        covered[symbol - code.rows + i]
      }

      sums[first + i] ^= bits
    }
  }

  every row in 0..code.rows { sums[row] == with_bit(0, row) }
}

// Whether a run is of whole symbols, each from the codeword of the row that it goes into, and from
// a packet that's there by the end of the clean gap.
fn is_in_codewords(run: Run, code: Code) -> Bool {
  size = code.symbol_size
  (row, symbol, count) = (run.target / size, run.source / size, run.size / size)
  if run.target % size != 0 or run.source % size != 0 or run.size % size != 0 { return false }
  if count == 0 or row + count > code.rows { return false }
  if symbol < code.rows {
    symbol + count <= code.rows
      and run.lag == row - symbol
      and (run.lag > 0 or run.lag <= -code.burst)
  } else {
    column = symbol - code.rows
    column + count <= code.columns()
      and run.lag == row - column - code.clean_gap()
      and -code.clean_gap() <= run.lag <= -code.burst
  }
}

// A bit for each row that's in a column.
fn rows_covered(taps: [Tap], column: Int) -> u64 {
  claim result == tap_bits(taps, taps.size, column)

  var bits = u64(0)
  for done, tap in taps {
    invariant bits == tap_bits(taps, done, column)

    if tap.column <= column < tap.column + tap.size {
      bits ^= with_bit(0, tap.row + column - tap.column)
    }
  }

  bits
}

// Whether the ring has all that can be counted on when the first frame of a burst is due.
pub spec fn holds_clean_gaps(slots: Ring, stream: Stream, lost: Int) -> Bool {
  code = stream.code
  (every n in lost - code.rows + 1..lost { holds_frame(slots, stream, n) })
    and every n in lost + code.burst..lost + code.clean_gap() + 1 {
      holds_frame(slots, stream, n) and holds_parity(slots, stream, n)
    }
}

// The planned mix then gives the frame that was sent, byte for byte.
pub proof fn plan_rebuilds(plan: Plan, slots: Ring, stream: Stream, lost: Sequence, out: [u8]) {
  require plan.code == stream.code and holds_clean_gaps(slots, stream, lost)
  require slots.is_joined() and slots.has_mixed(out, plan.mix, slots.start(lost))

  claim every at in 0..plan.code.frame_size() { out[at] == stream.byte(lost, at) }

  prove every run in plan.mix.runs { slots.can_read(run, lost) } by {
    run_is_there(slots, stream, lost, run)
  }

  prove every at in 0..plan.code.frame_size() { out[at] == stream.byte(lost, at) } by {
    runs_give_byte(slots, stream, lost, plan.mix.runs, at)
  }
}

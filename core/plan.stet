// One XOR that rebuilds any frame of a burst that the code is made for, so that those need no
// search.
//
// It's the solver's answer for the first frame of the longest burst. It reads nothing of the
// packets that such a burst would take, so it suits a shorter one too, and a later frame is the
// first of what's left once those before it are rebuilt.
import ./code { Code }
import ./ring { Mix, Ring }
import ./solver { Losses, Solver, low_bits }

// The bits are for the frames and the parity that the mix reads, and are laid out as in Losses.
pub type Plan { pub readonly mix: Mix, frames_before: u64, frames_after: u64, parity: u64 }

pub fn Plan.new(code: Code, solver: Solver, slots: Ring) -> Plan {
  claim result.mix.size == code.frame_size() and result.mix.slot_size == slots.slot_size

  burst = low_bits(code.burst)
  worst = Losses {
    lost_before: 0,
    lost_after: burst,
    arrived: (low_bits(code.span()) << 1) & ~burst,
  }

  var plan = Plan {
    mix: Mix.new(code.frame_size(), slots),
    frames_before: 0,
    frames_after: 0,
    parity: 0,
  }

  solver.runs(worst, run => {
    plan.mix.merge(run)
    if run.source >= code.frame_size() {
      plan.parity |= u64(1) << -run.lag
    } else if run.lag > 0 {
      plan.frames_before |= u64(1) << (64 - run.lag)
    } else {
      plan.frames_after |= u64(1) << -run.lag
    }
  })

  plan
}

// Whether all that the mix reads is there.
pub inline fn Plan.suits(self, losses: Losses) -> Bool {
  lost = (losses.lost_before & @frames_before) | (losses.lost_after & @frames_after)
  lost | (@parity & ~losses.arrived) == 0
}

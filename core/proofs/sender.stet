// Why the sender's mix gives the stream's parity.
part of sender

spec fn are_runs_of(runs: [Run], taps: [Tap], size: Int) -> Bool {
  runs.size == taps.size and every i, run in runs {
    run.lag == taps[i].lag
      and run.size == taps[i].size * size
      and run.source == taps[i].row * size
      and run.target == taps[i].column * size
  }
}

spec fn is_parity_mix(mix: Mix, code: Code, frames: Ring) -> Bool {
  frames.fits(code.clean_gap() + 1)
    and frames.slot_size >= code.frame_size()
    and mix.size == code.parity_size()
    and mix.slot_size == frames.slot_size
    and are_runs_of(mix.runs, code.taps(), code.symbol_size)
}

// Whether the ring has each frame that packet `next`'s parity covers.
spec fn holds_frames(frames: Ring, stream: Stream, next: Int) -> Bool {
  every n in next - stream.code.clean_gap()..next { holds_frame(frames, stream, n) }
}

proof fn starts_empty(frames: Ring, stream: Stream) {
  require frames.slot_size >= stream.code.frame_size()
  require every n: Int {
    frames.is_whole(n) and every byte in frames.held(n) { byte == 0 }
  }

  claim holds_frames(frames, stream, 0)
}

proof fn still_holds(frames: Ring, stream: Stream, payload: [u8]) {
  spec (next, longer) = (stream.payloads.size, stream.followed_by(payload))

  require holds_frames(frames, stream, next)

  claim holds_frames(frames, longer, next)
}

proof fn takes_frame(before: Ring, now: Ring, stream: Stream, next: Int, spilled: Int) {
  require before.fits(stream.code.clean_gap() + 1) and holds_frames(before, stream, next)
  require 0 <= spilled <= ring.spill
    and now.only_changed(before, next, spilled)
    and holds_frame(now, stream, next)

  claim holds_frames(now, stream, next) and holds_frames(now, stream, next + 1)

  prove every n in next - stream.code.clean_gap()..next { holds_frame(now, stream, n) } by {
    ring.keeps_other_slot(before, now, next, spilled, n, stream.code.clean_gap() + 1)
  }
}

proof fn runs_follow_taps(
  frames: Ring,
  runs: [Run],
  taps: [Tap],
  stream: Stream,
  next: Int,
  at: Int,
  count: Int,
) {
  spec (code, size) = (stream.code, stream.code.symbol_size)
  spec symbols = stream.diagonal(next - code.clean_gap() - at / size, at % size)

  require code.has_taps(taps)
    and are_runs_of(runs, taps, size)
    and holds_frames(frames, stream, next)
  require 0 <= at and 0 <= count <= taps.size
  decreases count

  claim frames.run_sum(runs[..count], next, at) == tap_sum(taps, count, symbols, at / size)

  if count > 0 {
    spec (tap, run) = (taps[count - 1], runs[count - 1])
    spec row = tap.row + at / size - tap.column
    runs_follow_taps(frames, runs, taps, stream, next, at, count - 1)
    in_symbols(at, size, tap.column, tap.size)
    if run.covers(at) {
      symbol_byte(row, at % size, size, code.rows)
      prove holds_frame(frames, stream, next - tap.lag)
    }
  }
}

proof fn mixes_parity(frames: Ring, mix: Mix, stream: Stream, next: Sequence, out: [u8]) {
  spec (code, size) = (stream.code, stream.code.symbol_size)

  require is_parity_mix(mix, code, frames) and holds_frames(frames, stream, next)
  require frames.has_mixed(out, mix, frames.start(next))

  claim out[..mix.size] == stream.parity(next)

  spec taps = code.taps()
  prove every i, run in mix.runs { frames.can_read(run, next) } by {
    mul_monotonic(taps[i].column, taps[i].row, size)
    prove holds_frame(frames, stream, next - run.lag)
  }

  prove every at in 0..mix.size { out[at] == stream.parity(next)[at] } by {
    runs_follow_taps(frames, mix.runs, taps, stream, next, at, taps.size)
    taps_make_column(
      code,
      taps,
      stream.diagonal(next - code.clean_gap() - at / size, at % size),
      at / size,
    )
  }
}

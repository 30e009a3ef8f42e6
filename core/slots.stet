// What it means for a ring's slots to hold a stream's packets. It's only for claims and proofs.
import ./ring { Ring }
import ./stream { Stream }
import ./wire

pub spec fn holds_frame(frames: Ring, stream: Stream, n: Int) -> Bool {
  opaque

  frames.is_whole(n)
    and frames.slot_size >= stream.code.frame_size()
    and every at in 0..stream.code.frame_size() { frames.held(n)[at] == stream.byte(n, at) }
}

// The receiver keeps a packet's parity after its frame.
pub spec fn holds_parity(slots: Ring, stream: Stream, n: Int) -> Bool {
  opaque

  start = stream.code.frame_size()
  end = start + stream.code.parity_size()
  slots.is_whole(n) and slots.slot_size >= end and slots.held(n)[start..end] == stream.parity(n)
}

pub proof fn holds_zeros(frames: Ring, stream: Stream, n: Int) {
  require frames.is_whole(n) and frames.slot_size >= stream.code.frame_size()
  require not (0 <= n < stream.payloads.size) and every byte in frames.held(n) { byte == 0 }

  claim holds_frame(frames, stream, n)
}

pub proof fn holds_payload(frames: Ring, stream: Stream, n: Int) {
  require frames.is_whole(n)
    and frames.slot_size >= stream.code.frame_size()
    and 0 <= n < stream.payloads.size
  require every at in 0..stream.code.frame_size() {
    frames.held(n)[at] == wire.frame_byte(
      wire.fingerprint_of(stream.identity, n, stream.payloads[n]),
      stream.payloads[n],
      at,
    )
  }

  claim holds_frame(frames, stream, n)
}

// Whether a change to the ring has left a slot alone.
pub spec fn keeps_slot(now: Ring, before: Ring, n: Int) -> Bool {
  if before.is_whole(n) { now.is_whole(n) and now.held(n) == before.held(n) } else { true }
}

pub proof fn kept_slot_holds(now: Ring, before: Ring, stream: Stream, n: Int) {
  require keeps_slot(now, before, n) and now.slot_size == before.slot_size

  claim if holds_frame(before, stream, n) { holds_frame(now, stream, n) }
  claim if holds_parity(before, stream, n) { holds_parity(now, stream, n) }
}

// A change to one of the latest `count` slots leaves the others alone.
pub proof fn keeps_others(
  now: Ring,
  before: Ring,
  changed: Int,
  spilled: Int,
  newest: Int,
  count: Int,
) {
  require now.only_changed(before, changed, spilled) and before.fits(count)
  require newest - count < changed <= newest
    and 0 <= spilled <= (if changed == newest { ring.spill } else { 0 })

  claim every n in newest - count + 1..newest + 1 { n == changed or keeps_slot(now, before, n) }

  prove every n in newest - count + 1..newest + 1 {
    n == changed or keeps_slot(now, before, n)
  } by {
    ring.keeps_other_slot(before, now, changed, spilled, n, count)
  }
}

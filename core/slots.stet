// What it means for a ring's slots to hold a stream's packets. It's only for claims and proofs.
import ./ring { Ring }
import ./stream { Stream }
import ./wire

pub spec fn holds_frame(frames: Ring, stream: Stream, n: Int) -> Bool {
  opaque

  frames.is_whole(n)
    and frames.slot_size >= stream.code.frame_size()
    and every at in 0..stream.code.frame_size() { frames.held(n)[at] == stream.byte(n, at) }
}

// The receiver keeps a packet's parity after its frame.
pub spec fn holds_parity(slots: Ring, stream: Stream, n: Int) -> Bool {
  opaque

  start = stream.code.frame_size()
  end = start + stream.code.parity_size()
  slots.is_whole(n) and slots.slot_size >= end and slots.held(n)[start..end] == stream.parity(n)
}

pub proof fn holds_zeros(frames: Ring, stream: Stream, n: Int) {
  require frames.is_whole(n) and frames.slot_size >= stream.code.frame_size()
  require not (0 <= n < stream.payloads.size) and every byte in frames.held(n) { byte == 0 }

  claim holds_frame(frames, stream, n)

  prove every at in 0..stream.code.frame_size() { stream.byte(n, at) == 0 } by {
    unfold stream.byte(n, at)
  }

  unfold holds_frame(frames, stream, n)
}

pub proof fn holds_payload(frames: Ring, stream: Stream, n: Int) {
  require frames.is_whole(n)
    and frames.slot_size >= stream.code.frame_size()
    and 0 <= n < stream.payloads.size
  require every at in 0..stream.code.frame_size() {
    frames.held(n)[at] == wire.frame_byte(
      wire.check_of(stream.identity, n, stream.payloads[n]),
      stream.payloads[n],
      at,
    )
  }

  claim holds_frame(frames, stream, n)

  prove every at in 0..stream.code.frame_size() { frames.held(n)[at] == stream.byte(n, at) } by {
    unfold stream.byte(n, at)
  }

  unfold holds_frame(frames, stream, n)
}

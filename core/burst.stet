// A burst that the code promises to repair. It's only for claims and proofs.
import ./stream { Stream }
import ./wire { Packet, fingerprint_of }

// The link loses the packets in `first..end` of a stream, and carries the clean gap on each side.
pub spec data Burst { stream: Stream, first: Int, end: Int }

pub spec fn Burst.is_promised(self) -> Bool {
  @stream.is_valid()
    and 0 <= @first < @stream.payloads.size
    and @first < @end <= @first + @stream.code.burst
}

// The burst may take closing packets too, and this is where its payloads end.
pub spec fn Burst.payloads_end(self) -> Int { min(@end, @stream.payloads.size) }

pub spec fn Burst.takes_payload(self, n: Int) -> Bool { @first <= n < @payloads_end() }

// Whether packet n is the next of the clean gaps to come, after `newest`. The first gap may be cut
// short by the stream's start.
pub spec fn Burst.is_next(self, newest: Int, n: Int) -> Bool {
  gap = @stream.code.clean_gap()
  n < @payloads_end() + gap
    and n == if newest + 1 == @first { @end } else { max(newest + 1, @first - gap) }
}

// Whether a packet that has been read has what the stream's own does.
pub spec fn Burst.has_packet(self, packet: Packet) -> Bool {
  (n, payloads) = (packet.sequence, @stream.payloads)
  packet.parity == @stream.parity(n) and match packet.body {
    :payload(payload, fingerprint) => n < payloads.size
      and payload == payloads[n]
      and fingerprint == fingerprint_of(@stream.identity, n, payload)
    :closing(length) => length == payloads.size and length <= n
  }
}

# Notes

## Open questions about the spec
- **What is a deadline measured in?** Packets. Packet n is due when packet n + delay or a later one
  arrives, so a sender that wants a deadline in milliseconds has to send at a steady rate.
- **Are packets "clean" if they're out of order?** No. With `Code.new(2, 4, 11)`, if 3 and 4 are lost
  and 8 overtakes 7, then 3 is reported missing just before 7 would have rebuilt it. The alternative
  is a setting that keeps some of the delay spare, at the cost of more parity.
- **Does "wrong data is never delivered" cover an attacker?** It's taken to cover accidents: loss,
  damage, duplicates, reordering and packets from another stream. Those are caught by checksums,
  which anyone can forge, so a hostile link needs authentication around these packets. One forged
  packet with a high number silences a receiver for good. The alternative is a keyed checksum.
- **Is an intact packet handed over after its deadline?** No. It has been reported missing by then,
  and an old force reading would do the driver more harm than good.

## Rules that must always hold
1. I'm never given wrong data: a payload is byte for byte what was sent under its number.
2. If a burst is no longer than I chose, and the clean gap on either side arrives in order, I get
   every packet of it by that packet's deadline.
3. A packet that arrives intact and in time is handed to me at once, whatever is lost around it.
4. I hear about each packet exactly once, and by its deadline: it's intact, repaired or missing. If
   the link falls silent, that takes my timer.
5. A packet is only reported missing if what had arrived by its deadline couldn't rebuild it.
6. Neither end's memory grows, however long the stream or the outage.
7. Nothing that comes off the link crashes the receiver, and a packet that it refuses changes nothing.
8. If every loss is a promised burst, even among the closing packets, the receiver learns where the
   stream ended, and is done without my timer. After worse losses that may need the timer or `finish`.
9. A payload's packet that's accepted after its deadline is always counted, and no other packet is.

## Other rules that a user would notice
- Events come as soon as they can, so they aren't in order of their numbers.
- A packet that's rebuilt before it arrives counts as repaired, and its arrival causes no event. Nor
  does a duplicate, or a packet that's past its deadline.
- After an outage, or on joining a stream late, what's past its deadline is reported missing in one
  gap. The last `delay` packets before the one that arrived follow as their deadlines pass.
- A packet that contradicts an earlier one about the stream's end is refused as `:conflicting`.
- If a sender restarts with the same id, the receiver can't tell its packets from the old sender's,
  and may hand over either's payload. One that's rebuilt as a mix of the two fails its check, and is
  reported missing.
- No payload that's handed over is larger than `max_payload`, even if the parity was forged. Its
  packet is reported missing.
- Sequence numbers don't wrap. They stop at 2^62.
- Nor does `too_old` wrap. It stops at 2^63 - 1, so that rule 7 holds however many packets come.

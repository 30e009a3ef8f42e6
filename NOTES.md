# Notes

## Open questions about the spec
None.

## Rules that must always hold
Rules 2 to 5 and 8 to 10 are about a receiver. A player has the payload of every packet that it
accepts, and the repairs that a receiver with no timer would hand over. Its lags say when they're
played, which may be after their deadlines.

1. I'm never given wrong data: a payload is byte for byte what was sent under its number, even if a
   sender restarts with the same id, and whatever checksums of their own the payloads hold.
2. If a burst is no longer than I chose, and the clean gap on either side arrives in order, I get
   every packet of it by that packet's deadline.
3. A packet that arrives intact and in time is handed to me at once, whatever is lost around it.
4. I hear about each packet exactly once, and by its deadline: it's intact, repaired or missing. If
   the link falls silent, that takes my timer.
5. A packet is only reported missing if what had arrived by its deadline couldn't rebuild it.
6. Neither end's memory grows, however long the stream or the outage.
7. Nothing that comes off the link crashes the receiver, and a packet that it refuses changes nothing.
8. If every loss is a promised burst, even among the closing packets, the receiver learns where the
   stream ended, and is done without my timer. After worse losses that may need the timer or `finish`.
9. A payload's packet that's accepted after its deadline is always counted, and no other packet is.
10. A packet is never handed over after its deadline, even if it's intact. An old force reading would
    do the driver more harm than good.
11. Another stream's packets are refused. Every bit of the id and of the three settings matters.
12. A player's numbers are played, missing or skipped in order, once each, with none left out and
    none beyond the stream's end.
13. What's played is what was sent, and is never more than that tick's most lag behind the highest
    number that has been accepted.
14. If one packet is sent for each tick, and each arrives just before its tick or is lost in a
    promised burst, then from the first payload to the last, every tick plays the next one. A
    change of lags costs only the waits that reach the new least lag, or one skip.
15. A player's memory never grows, and no packets, ticks or changes of lags crash it. It refuses
    just the packets that a receiver does, and a refusal changes nothing.
16. A change of lags isn't a tick. Whose turn it is, the clock, the payloads that await their turns,
    repairs under way, and the last payload and its age all carry over. An ended player stays ended.
17. A tick goes by the last lags that were accepted. A change is refused just when a new player
    would be, for the same reason, and a refusal changes nothing.
18. A player never answers missing for a number whose packet it had accepted before that tick.

## Other rules that a user would notice
- Deadlines count packets. Packet n's passes once n + `delay` or later has been accepted, or given
  to `expire`.
- A clean gap has to arrive in order, and there's no setting for spare delay. With
  `Code.new(2, 4, 11)`, if 3 and 4 are lost and 8 overtakes 7, then 3 is reported missing.
- The checksums are for accidents, and have no key, so rules 1 and 11 don't cover an attacker. One
  forged packet with a high number silences a receiver or a player for good.
- Each setting stops at 65,535.
- Events come as soon as they can, so they aren't in order of their numbers.
- A packet that's rebuilt before it arrives counts as repaired, and its arrival causes no event. Nor
  does a duplicate, or a packet that's past its deadline.
- After an outage, or on joining a stream late, what's past its deadline is reported missing in one
  gap. The last `delay` packets before the one that arrived follow as their deadlines pass.
- A packet that contradicts an earlier one about the stream's end is refused as `:conflicting`.
- No payload that's handed over is larger than `max_payload`, even if the parity was forged. Its
  packet is reported missing.
- Sequence numbers don't wrap. They stop at 2^62.
- Nor does `too_old` wrap. It stops at 2^63 - 1, so that rule 7 holds however many packets come.
- A player's clock and the age of its last payload stop there too, so that rule 15 holds however
  many ticks come.
- Every tick adds to that age, including those that answer waiting or ended.

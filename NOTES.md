# Notes

## Open questions about the spec
None.

## Rules that must always hold
Rules 4 to 8 are about a receiver, and 9 to 12 about a player. A player has the payload of every
packet that it accepts, and the repairs that a receiver with no timer would hand over. Its lags say
when they're played, which may be after their deadlines.

1. I'm never given wrong data. What's handed over or played is byte for byte what was sent under its
   number, even if a sender restarts with the same id, and whatever checksums the payloads hold.
2. No end's memory grows, however long the stream or the outage. No packets, ticks or changes of
   lags crash a receiver or a player, and whatever either one refuses changes nothing.
3. Another stream's packets are refused, and every bit of the id and of the three settings matters.
   A player refuses just the packets that a receiver does.
4. If a burst is no longer than I chose, and the clean gap on either side arrives in order, I get
   every packet of it by that packet's deadline.
5. I hear about each packet exactly once, and by its deadline: it's intact, repaired or missing. If
   the link falls silent, that takes my timer. It's only missing if what had arrived by its deadline
   couldn't rebuild it.
6. A packet that arrives intact and in time is handed to me at once, whatever is lost around it.
7. A packet is never handed over after its deadline, even if it's intact, since an old force reading
   would do the driver more harm than good. A payload's packet that's accepted that late is always
   counted, and no other packet is.
8. If every loss is a promised burst, even among the closing packets, the receiver learns where the
   stream ended, and is done without my timer.
9. A player's numbers are played, missing or skipped in order, once each, with none left out and
   none beyond the stream's end. None is missing if its packet had been accepted before that tick.
10. What's played is never more than that tick's most lag behind the highest accepted number.
11. If one packet is sent for each tick, and each arrives just before its tick or is lost in a
    promised burst, then from the first payload to the last, every tick plays the next one. A
    change of lags costs only the waits that reach the new least lag, or one skip.
12. A tick goes by the last lags that were accepted, and a change is refused just when a new player
    would be, for the same reason. A change isn't a tick, and alters nothing but the lags. Whose
    turn it is, the clock, the payloads that await their turns, repairs under way, and the last
    payload and its age all carry over, and an ended player stays ended.

## Other rules that a user would notice
- A receiver's events come as soon as they can, so they aren't in order of their numbers.
- A packet that's rebuilt before it arrives counts as repaired, and its arrival causes no event. Nor
  does a duplicate.
- After an outage, or on joining a stream late, a receiver reports what's past its deadline in one
  gap. The last `delay` packets before the one that arrived follow as their deadlines pass.
- A packet that contradicts an earlier one about the stream's end is refused as `:conflicting`.
- If forged parity rebuilds a payload that's larger than `max_payload`, it's reported missing.
- One forged packet with a high number silences a receiver or a player for good. The checksum and
  the fingerprint have no key, so rules 1 and 3 don't cover an attacker.
- Nothing wraps. Sequence numbers stop at 2^62. `too_old`, a player's clock and the age of its last
  payload stop at 2^63 - 1, so that rule 2 holds however many packets and ticks come.
- Every tick adds to that age, including those that answer waiting or ended.

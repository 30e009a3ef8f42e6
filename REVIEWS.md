# Reviews

## 2027-01-07, after "Change the lags while it plays"
**No bug was found.**

### What was tried
All of it ran through built callers that aren't committed.
- 38,000 drawn streams, with 12 million ticks and 10 million calls of `set_lags`, against a separate
  model that uses README.md's rules and Gaussian elimination. They had loss, reordering, repeats,
  damage, pauses, bunches, timers, refused lags, payloads of zeros and `0x80`, delays up to 140 and
  payloads up to 65,535 bytes. Every event, tick and last payload matched.
- The player from before the ticket matches that model too, on 17,000 streams, so unchanged lags
  give the same answers. Its time for a packet is the same, within this machine's noise of 7%.
- 18 codes, up to the limits on each setting, on links with heavy loss or with every packet out of
  order. There was no panic, wrong byte or second event, and no run averaged 0.5 ms a packet.
- The memory of the largest codes, which was within README.md's figures, and both of its examples
  from another project.

### For the owner to decide
Each of these follows the rules as they're written, but could hurt a driver. The code is
`Code.new(2, 4, 11)`, and packet t arrives just before tick t, unless it says otherwise.

1. **A longer lag gives no room for reordering.** With lags of 24 and 30, let 10, 11 and 12 arrive
   just after 14. Tick 34 says that 10 is missing, though it came intact 19 ticks earlier. On a link
   that loses nothing and delays each packet by 0 to 8 ticks, lags of 12 and 20 are what README.md
   advises, and 1,464 of 10,000 readings were missing. So `set_lags` can't help on that kind of
   rough link, and only a longer `delay` can. Should a player keep what arrives before its turn?
2. **Lowering the lags in a silence can throw away the newest reading.** With lags of 24 and 30, lose
   40 to 50, and change to 4 and 6 before tick 50. That tick skips 26 to 39, which had all arrived,
   and waits. Tick 51 skips again. Until tick 55 the cab holds 25, at an age of 1 to 5, when it could
   have had 39. This is the open question in NOTES.md. Should the skip stop at the highest number,
   and play it?
3. **A player can't tell a restarted sender from a dead radio.** Play 500 packets, and then 500 from
   a new sender with the same id. All are accepted, and 496 ticks wait. One packet numbered 100,000
   among packets 0 to 999 does the same for the rest of them. A receiver has `too_old` and
   `highest_sequence()` for this, and a player has neither. Should it?
4. **Every player now pays for the longest lag, even if its lags never change.** With lags of 4 and
   6, a process with one player took under 0.5 MB before the ticket. It now takes up to 1.7 MB, or
   17 MB with a `max_payload` of 251 or 1,200. `Player.new` took a few microseconds. With those
   larger payloads it now takes up to 0.4 ms at first, but 1 to 7 ms once earlier players have been
   dropped, as when each new stream id gets a new one. With 65,535 bytes it averaged up to 20 ms.
   README.md said half a millisecond. Should a caller be able to name the longest lag it will use?
5. **A short fade at the end leaves a player waiting for good.** With lags of 12 and 20, send 30
   payloads, and lose 28, 29 and the 4 closing packets. Every tick from 40 on waits. That's more
   than a promised burst, but only half the least lag. The cab has to give up by the last payload's
   age, as README.md says.

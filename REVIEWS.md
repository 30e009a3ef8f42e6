# Reviews

## 2027-01-07, after "Change the lags while it plays"
**No bug was found.**

### What was tried
All of it ran through built callers that aren't committed.
- 38,000 drawn streams, with 12 million ticks and 10 million calls of `set_lags`, against a separate
  model that uses README.md's rules and Gaussian elimination. They had loss, reordering, repeats,
  damage, pauses, bunches, timers, refused lags, payloads of zeros and `0x80`, delays up to 140 and
  payloads up to 65,535 bytes. Every event, tick and last payload matched.
- The player from before the ticket matches that model too, on 17,000 streams, so unchanged lags
  give the same answers. Its time for a packet is the same, within this machine's noise of 7%.
- 18 codes, up to the limits on each setting, on links with heavy loss or with every packet out of
  order. There was no panic, wrong byte or second event, and no run averaged 0.5 ms a packet.
- The memory of the largest codes, which was within README.md's figures, and both of its examples
  from another project.

### For the owner to decide
Each of these follows the rules as they're written, but could hurt a driver. The code is
`Code.new(2, 4, 11)`, and packet t arrives just before tick t, unless it says otherwise.

1. **A longer lag gives no room for reordering.** With lags of 24 and 30, let 10, 11 and 12 arrive
   just after 14. Tick 34 says that 10 is missing, though it came intact 19 ticks earlier. On a link
   that loses nothing and delays each packet by 0 to 8 ticks, lags of 12 and 20 are what README.md
   advises, and 1,464 of 10,000 readings were missing. So `set_lags` can't help on that kind of
   rough link, and only a longer `delay` can. Should a player keep what arrives before its turn?
2. **Lowering the lags in a silence can throw away the newest reading.** With lags of 24 and 30, lose
   40 to 50, and change to 4 and 6 before tick 50. That tick skips 26 to 39, which had all arrived,
   and waits. Tick 51 skips again. Until tick 55 the cab holds 25, at an age of 1 to 5, when it could
   have had 39. This is the open question in NOTES.md. Should the skip stop at the highest number,
   and play it?
3. **A player can't tell a restarted sender from a dead radio.** Play 500 packets, and then 500 from
   a new sender with the same id. All are accepted, and 496 ticks wait. One packet numbered 100,000
   among packets 0 to 999 does the same for the rest of them. A receiver has `too_old` and
   `highest_sequence()` for this, and a player has neither. Should it?
4. **Every player now pays for the longest lag, even if its lags never change.** With lags of 4 and
   6, a process with one player took under 0.5 MB before the ticket. It now takes up to 1.7 MB, or
   17 MB with a `max_payload` of 251 or 1,200. `Player.new` took a few microseconds. With those
   larger payloads it now takes up to 0.4 ms at first, but 1 to 7 ms once earlier players have been
   dropped, as when each new stream id gets a new one. With 65,535 bytes it averaged up to 20 ms.
   README.md said half a millisecond. Should a caller be able to name the longest lag it will use?
5. **A short fade at the end leaves a player waiting for good.** With lags of 12 and 20, send 30
   payloads, and lose 28, 29 and the 4 closing packets. Every tick from 40 on waits. That's more
   than a promised burst, but only half the least lag. The cab has to give up by the last payload's
   age, as README.md says.

## 2027-01-07, a second look: the receiver, its timer and restarts
**One bug was found.**

### Bugs
1. **After a sender restarts with the same id, a repair can hand over bytes that nobody sent.** It
   takes payloads in which a field has a CRC-32C of its own, and more bytes follow.
   - **Input.** Use `Code.new(2, 3, 16)` and id 1. A reading is a force as a little-endian u32, the
     little-endian `crc.crc32c(0, …)` of those 4 bytes, and 8 zeros. A sender sends packets 0 to 99,
     with forces of 1000 + n, and stops without `finish`. A new one with the same id sends 0 to 199,
     with forces of 2000 + n. All arrive in order, except that the new sender's 100 is lost.
   - **The right answer** is that 100 is missing, or else is the payload that was sent. NOTES.md says
     of this restart that a payload "that's rebuilt as a mix of the two fails its check, and is
     reported missing". SPEC.md and rules 1 and 13 say that wrong data is never delivered.
   - **What it did.** Packet 103 gives `:repaired(100, …)` with the wrong bytes, and no warning. A
     player with lags of 3 and 5 plays them.

         sent        34080000 47e15535 00000000 00000000
         handed over 34080000 47e1554d 0c000068 032cc500

   - **It isn't a chance of one in 4 billion.** `Code.new(3, 4, 16)` does it too, with id 1 or 98765.
     So does `Code.new(2, 4, 27)`, with 19 zeros, for both packets if 100 and 101 are lost. With drawn
     forces, and a promised burst just after the new sender had caught up, 648 of 2,980 codes handed
     over wrong bytes: 29,976 payloads in 202,074 streams. With readings that were packed full of
     such 8-byte records, 71 codes did.
   - **How far it goes.** README.md tells a sender to pick a new id, and then its packets are refused.
     The same sweep gave nothing wrong for random bytes, plain or constant forces, a big-endian
     CRC-32C, zlib's CRC-32, or one CRC-32C at the very end of the payload.

### What was tried
All of it ran through built callers that import the package, and aren't committed.
- A receiver and a player against a separate encoder and a model that uses Gaussian elimination, for
  42 million steps. That was one stream for each of the 77,327 shapes of code with a delay under 64,
  and 3,600 with delays from 64 to about 250. Every event, tick, `too_old`, `highest_sequence()` and
  `is_done()` matched.
- Those streams had loss, reordering, repeats, timers that ran early or late, `finish` in mid-stream,
  and packets that were cut short, padded or joined. Two thirds were joined late, and crossed 2^16,
  2^31, 2^32, 2^44, 2^53 or 2^58, or ended at the last number that there is.
- The receiver's time on 3,456 codes with small payloads, with up to 30% loss and 40 packets of
  jitter. Each link's median was under 0.2 µs a packet, and the slowest run took 8 µs a packet.
- One stream's packets as another's payloads, with the same id. The demo, and bench/main.stet.

### For the owner to decide
Both follow the rules as they're written. The code is `Code.new(2, 4, 11)`.

1. **One pause can silence a receiver whose timer runs freely, as the demo's does.** Call `expire` with
   the tick's number, and let the sender pause for 10 ticks after packet 99. The next 900 packets all
   arrive intact, and all are `too_old`. Setting the timer by `highest_sequence()` after each packet
   cuts that to 6. Should README.md's row for `expire` tell callers to do so?
2. **A cab whose clock is faster than the sender's loses promised repairs.** Lose 2 packets in every
   6, with no jitter, and give the cab one extra tick for every 50 packets. With lags of 4 and 6, 7 of
   1,000 readings were missing, and with 5 and 7 none were. README.md says that `clean_gap()` is enough
   on a steady link, and doesn't mention drift. Should it advise one more?

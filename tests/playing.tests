// A player, on streams whose every tick is written out.
import packetrepair { BadLags, Code, Held, Player }

import ./plain { Settings }
import ./streams { Cab, Link, text_payloads }

const settings = Settings { burst: 2, delay: 4, max_payload: 11, stream_id: 1 }

const four_waits = "waiting, waiting, waiting, waiting"

test "a burst is repaired before its turn, and the stream then ends" {
  var cab = Cab.new(settings, 8, 4, 6)
  cab.packets[3][9] ^= 1
  expect cab.run(0, 3, lost: [2]) == "waiting, waiting, waiting"
  expect cab.deliver([3]) fails :unrecognized
  expect cab.tick() == "waiting" and cab.held() == "none"
  expect cab.run(4, 12) == "0, 1, 2 repaired, 3 repaired, 4, 5, 6, 7"
  expect cab.held() == "7, from 0 ticks ago"
  expect cab.tick() == "ended" and cab.tick() == "ended"
  expect cab.held() == "7, from 2 ticks ago"
}

test "an empty payload is played and held like any other, even if it was repaired" {
  var cab = Cab.of(settings, text_payloads(["force 0", "", "", "force 30"]), 5, 7)
  expect cab.run(0, 6, lost: [2]) == "{four_waits}, waiting, 0"
  expect cab.run(6, 8) == "1, 2 repaired"
  expect cab.player.last_played() == Held { sequence: 2, payload: "", age: 0 }
  expect cab.tick() == "3" and cab.tick() == "ended"
}

test "a player that joins late skips to the least lag, and holds nothing until it plays" {
  var cab = Cab.new(settings, 1010, 5, 7)
  expect cab.run(1000, 1001) == "skipped 995 from 0 and missing 995"
  expect cab.run(1001, 1005) == "missing 996, missing 997, missing 998, missing 999"
  expect cab.held() == "none"
  expect cab.run(1005, 1006) == "1000"
}

test "nothing is missing or skipped when the sender pauses" {
  var cab = Cab.new(settings, 20, 4, 6)
  expect cab.run(0, 6) == "{four_waits}, 0, 1"
  for n in 2..=5 { expect cab.tick() == "{n}" }
  expect cab.waits_for(6) and cab.run(6, 10) == four_waits
  expect cab.held() == "5, from 10 ticks ago"
  for n in 6..20 { expect cab.run(n + 4, n + 5) == "{n}" }
  expect cab.tick() == "ended"
}

test "an outage is skipped as far as the least lag, and the rest of it is missing" {
  var cab = Cab.new(settings, 40, 4, 6)
  expect cab.run(0, 6) == "{four_waits}, 0, 1"
  for n in 2..=5 { expect cab.tick() == "{n}" }
  expect cab.waits_for(10)
  expect cab.run(20, 21) == "skipped 10 from 6 and missing 16"
  expect cab.run(21, 24) == "missing 17, missing 18, missing 19"
  expect cab.held() == "5, from 14 ticks ago"
  expect cab.run(24, 25) == "20"
}

test "packets that come early are only skipped once the lag is over the most" {
  var cab = Cab.new(settings, 20, 4, 6)
  expect cab.run(0, 5) == "{four_waits}, 0"
  cab.deliver([5, 6, 7])
  expect cab.tick() == "1"
  cab.deliver([8])
  expect cab.tick() == "2"
  cab.deliver([9, 10])
  expect cab.tick() == "skipped 3 from 3 and 6"
}

test "a payload that turns up after its turn is never played" {
  var cab = Cab.new(settings, 8, 4, 6)
  expect cab.run(0, 6, lost: [2]) == "{four_waits}, 0, 1"
  expect cab.tick() == "missing 2"
  expect cab.run(6, 8) == "waiting, 3"
  expect cab.run(8, 12) == "4, 5, 6, 7" and cab.tick() == "ended"
}

test "a player waits for as long as it takes to learn that the stream has closed" {
  var cab = Cab.new(settings, 3, 4, 6)
  expect cab.run(0, 7, lost: [3, 4, 5, 6]) == "{four_waits}, 0, 1, 2"
  expect cab.waits_for(994)
  expect cab.run(3, 4) == "ended"
}

test "a jump can end the stream" {
  var cab = Cab.new(Settings { burst: 4, delay: 4, max_payload: 3 }, 6, 4, 4)
  expect cab.run(10, 11) == "skipped 6 from 0 and ended"
  expect cab.tick() == "ended" and cab.held() == "none"
}

test "lags are refused for the first reason that applies" {
  code = Code.new(2, 4, 11)
  expect Player.new(code, 1, 4, 4) succeeds
  expect Player.new(code, 1, 4, 65_535) succeeds
  expect Player.new(code, 1, 3, 6) fails :least_lag_out_of_range
  expect Player.new(code, 1, 3, 65_536) fails :least_lag_out_of_range
  expect Player.new(code, 1, 5, 4) fails :most_lag_out_of_range
  expect Player.new(code, 1, 4, 65_536) fails :most_lag_out_of_range

  wide = Code.new(4, 12, 4091)
  expect Player.new(wide, 1, 12, 4096) succeeds
  expect Player.new(wide, 1, 12, 4097) fails :backlog_too_large
  expect Player.new(wide, 1, 11, 4097) fails :least_lag_out_of_range
  expect Player.new(wide, 1, 12, Int.max_value()) fails :most_lag_out_of_range

  // It's the clean gap that counts, and not the delay.
  expect Player.new(Code.new(4, 1000, 5), 1, 10, 10) succeeds
}

test "a refusal says which lags are allowed" {
  expect "{BadLags.least_lag_out_of_range}".ends_with("at least the code's clean gap")
  expect "{BadLags.most_lag_out_of_range}".contains("from the least lag to 65535")
  expect "{BadLags.backlog_too_large}"
    == "most_lag * (max_payload + 5) must be at most 16777216 bytes"
}

test "ticks before the first packet don't count, and an empty stream ends at once" {
  var cab = Cab.new(settings, 8, 4, 6), empty = Cab.new(settings, 0, 4, 6)
  expect cab.waits_for(100) and cab.run(0, 5) == "{four_waits}, 0"
  expect empty.waits_for(1) and empty.run(0, 1) == "ended"
}

test "a packet that disagrees about the stream's end is refused, and doesn't move the clock" {
  var cab = Cab.new(settings, 3, 4, 6)
  expect cab.run(0, 4) == four_waits
  expect cab.player.receive(Link.new(settings, 20).packets[19]) fails :conflicting
  expect cab.run(4, 7) == "0, 1, 2" and cab.tick() == "ended"
}

test "a packet that's in time, but long after its turn, doesn't displace a later one" {
  // Packets 0 and 6 share a slot of the backlog.
  var cab = Cab.new(Settings { burst: 1, delay: 40, max_payload: 0 }, 20, 5, 5)
  cab.deliver([6, 0, 11])
  expect cab.tick() == "skipped 6 from 0 and 6"
}

test "the last payload outlasts its slot in the backlog" {
  var cab = Cab.new(settings, 40, 4, 6)
  expect cab.run(0, 5) == "{four_waits}, 0"
  for n in 5..40 { cab.deliver([n]) }
  expect cab.held() == "0, from 0 ticks ago"
}

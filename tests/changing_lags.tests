// A player whose lags are changed, on streams whose every tick is written out.
import packetrepair { Code, Player }

import ./plain { Settings }
import ./streams { Cab }

const settings = Settings { burst: 2, delay: 4, max_payload: 11 }

// A player that has just played its first `count` payloads, out of 30, on a link with no loss.
fn playing(least: Int, most: Int, count: Size) -> Cab {
  var cab = Cab.new(settings, 30, least, most)
  for now in 0..least + count {
    expect cab.run(now, now + 1) == if now < least { "waiting" } else { "{now - least}" }
  }

  cab
}

test "a lag that's now over the most skips to the least" {
  var cab = playing(8, 12, count: 4)
  cab.player.set_lags(4, 6)
  expect cab.run(12, 14) == "skipped 4 from 4 and 8, 9"
}

test "a lag that's between the new ones plays on" {
  var cab = playing(8, 12, count: 4)
  cab.player.set_lags(4, 8)
  expect cab.run(12, 14) == "4, 5"
}

test "a lag that's now under the least waits, and the last payload is held" {
  var cab = playing(4, 12, count: 6)
  cab.player.set_lags(7, 12)
  expect cab.held() == "5, from 0 ticks ago"
  expect cab.run(10, 13) == "waiting, waiting, waiting"
  expect cab.held() == "5, from 3 ticks ago"
  expect cab.run(13, 14) == "6"
}

test "a repair that's under way carries over" {
  var cab = playing(4, 12, count: 2)
  expect cab.run(6, 9, lost: [6, 7]) == "2, 3, 4"
  cab.player.set_lags(6, 8)
  expect cab.run(9, 14) == "waiting, waiting, 5, 6 repaired, 7 repaired"
}

test "of several changes between two ticks, the last that was accepted counts" {
  var cab = playing(8, 12, count: 4)
  cab.player.set_lags(4, 4)
  cab.player.set_lags(8, 10)
  expect cab.run(12, 13) == "4"

  cab.player.set_lags(4, 4)
  expect cab.player.set_lags(8, 7) fails :most_lag_out_of_range
  expect cab.run(13, 14) == "skipped 4 from 5 and 9"
}

test "lags can change before any packet, and an ended player stays ended" {
  var cab = Cab.new(settings, 3, 8, 12)
  cab.player.set_lags(4, 6)
  expect cab.run(0, 7) == "waiting, waiting, waiting, waiting, 0, 1, 2"
  expect cab.tick() == "ended"
  cab.player.set_lags(8, 10)
  expect cab.tick() == "ended"
}

test "a refused change changes nothing" {
  var cab = playing(8, 12, count: 4)
  expect cab.player.set_lags(3, 6) fails :least_lag_out_of_range
  expect cab.player.set_lags(5, 4) fails :most_lag_out_of_range
  expect cab.run(12, 13) == "4"
}

test "a change is refused for the first reason that applies" {
  var narrow = Player.new(Code.new(2, 4, 11), 1, 4, 4)
  expect narrow.set_lags(65_535, 65_535) succeeds
  expect narrow.set_lags(3, 65_536) fails :least_lag_out_of_range
  expect narrow.set_lags(4, 65_536) fails :most_lag_out_of_range
  expect narrow.set_lags(Int.min_value(), 4) fails :least_lag_out_of_range

  var wide = Player.new(Code.new(4, 12, 4091), 1, 12, 12)
  expect wide.set_lags(12, 4096) succeeds
  expect wide.set_lags(12, 4097) fails :backlog_too_large
  expect wide.set_lags(11, 4097) fails :least_lag_out_of_range
  expect wide.set_lags(12, Int.max_value()) fails :most_lag_out_of_range
}

test "lags can rise past the most that the player was made with" {
  var cab = playing(4, 4, count: 2)
  cab.player.set_lags(24, 24)
  for now in 6..26 { expect cab.run(now, now + 1, lost: [9, 10]) == "waiting" }
  expect cab.held() == "1, from 20 ticks ago"
  expect cab.run(26, 34) == "2, 3, 4, 5, 6, 7, 8, 9 repaired"
}

test "a bunch of packets that passed the old most lag is played if that's raised in time" {
  var cab = playing(4, 6, count: 2)
  for n in 6..30 { cab.deliver([n]) }
  cab.player.set_lags(4, 27)
  for n in 2..30 { expect cab.tick() == "{n}" }
}

test "packets that come while the lags are briefly low displace nothing" {
  var cab = playing(8, 12, count: 4)
  cab.player.set_lags(4, 4)
  cab.deliver([12, 13, 14])
  cab.player.set_lags(8, 10)
  expect List.filled_by(3, _ => cab.tick()) == ["4", "5", "6"]
}

test "lowering the lags in a pause skips nothing that's still to be sent" {
  var cab = playing(12, 12, count: 1)
  for n in 1..=8 { expect cab.tick() == "{n}" }
  cab.player.set_lags(4, 6)
  expect cab.tick() == "skipped 3 from 9 and 12" and cab.waits_for(3)
  expect cab.run(13, 19) == "waiting, waiting, waiting, waiting, 13, 14"
}

test "lowering the lags after the closing packets skips nothing beyond the end" {
  var cab = playing(12, 12, count: 22)
  for n in 22..26 { expect cab.tick() == "{n}" }
  cab.player.set_lags(4, 6)
  expect cab.tick() == "skipped 4 from 26 and ended"
}

test "lowering the lags in an outage plays the newest reading" {
  var cab = Cab.new(settings, 60, 24, 30)
  _ = cab.run(0, 40)
  for now in 40..50 { expect cab.tick() == "{now - 24}" }
  cab.player.set_lags(4, 6)
  expect cab.tick() == "skipped 13 from 26 and 39"
  expect cab.run(51, 52) == "skipped 7 from 40 and missing 47"
  expect cab.held() == "39, from 1 ticks ago"
}

test "if it's already the newest reading's turn, nothing is skipped" {
  var cab = Cab.new(settings, 30, 12, 20)
  _ = cab.run(0, 10)
  expect cab.waits_for(2)
  for now in 12..=20 { expect cab.tick() == "{now - 12}" }
  cab.player.set_lags(4, 6)
  expect cab.tick() == "9" and cab.tick() == "waiting"
}

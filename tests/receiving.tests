import packetrepair { Refusal }

import ./plain { Settings }
import ./streams { Link }

const settings = Settings { burst: 2, delay: 4, max_payload: 11 }

test "intact packets are handed over at once, and only once" {
  var link = Link.new(settings, 40)
  for n in 0..40 {
    expect link.deliver(n) == "intact {n}"
    expect link.deliver(n) == "" and link.deliver(n / 2) == ""
  }
}

test "both ends can be made for settings at the limit on memory" {
  (burst, delay, max_payload) = each((4096, 4096, 4091), (1, 65_535, 251), (255, 255, 65_535))
  var link = Link.new(Settings { burst, delay, max_payload }, 1)
  expect link.deliver(0) == "intact 0"
}

test "a packet that's overtaken is still handed over" {
  var link = Link.new(settings, 10)
  expect link.deliver(1) == "intact 1"
  expect link.deliver(0) == "intact 0"
}

test "a long outage is reported in one event" {
  var link = Link.new(settings, 200)
  _ = link.deliver(0)
  expect link.deliver(100) == "missing 1-95, intact 100, missing 96"
}

test "a silent link's losses are reported as their deadlines pass" {
  var link = Link.new(settings, 20)
  _ = link.deliver(1)
  expect link.expire(3) == ""
  expect link.expire(4) == "missing 0"
  expect link.expire(4) == "" and link.expire(5) == ""
  expect link.expire(9) == "missing 2-5"
  expect link.expire(0) == ""
}

test "a packet that has been reported missing isn't handed over later" {
  var link = Link.new(settings, 20)
  expect link.expire(4) == "missing 0"
  expect link.deliver(0) == ""
  expect link.deliver(1) == "intact 1"
}

test "the highest number follows accepted packets, and nothing else" {
  var link = Link.new(Settings { ..settings, delay: each(4, 64) }, 3)
  _ = link.expire(2)
  expect link.receiver.highest_sequence() is none
  for (n, highest) in [(0, 0), (2, 2), (1, 2), (5, 5), (3, 5)] {
    _ = link.deliver(n)
    expect link.receiver.highest_sequence() == highest
  }

  link.packets[6][9] ^= 1
  expect link.deliver(6) fails :unrecognized
  _ = link.expire(100)
  expect link.receiver.highest_sequence() == 5
}

test "damaged packets, and those of other streams, are refused" {
  var link = Link.new(settings, 4)
  good = copy link.packets[0]
  link.packets[0][9] ^= 1
  link.packets[1] = Link.new(Settings { ..settings, stream_id: 8 }, 4).packets[1]
  link.packets[2] = Link.new(Settings { ..settings, delay: 5 }, 4).packets[2]
  link.packets[3] = []
  for n in 0..4 { expect link.deliver(n) fails :unrecognized }
  link.packets[0] = good
  expect link.deliver(0) == "intact 0"
}

expect "{Refusal.unrecognized}".starts_with("the packet is damaged")

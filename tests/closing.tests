import packetrepair { Receiver, Refusal }
import random

import ./links { Bursts, worst_promised }
import ./plain { Settings }
import ./streams { Link, code_for, describe }

const settings = Settings { burst: 2, delay: 4, max_payload: 11 }

fn finish(take link: Link) -> Text {
  Link { receiver, payloads, .. } = take link
  var events = List<Text>()
  receiver.finish(event => events.push(describe(event, payloads)))
  events.join(", ")
}

test "a burst anywhere in a short stream is repaired, even at its end" {
  delay = each(1..=7)
  for burst in 1..=delay {
    for count in [0, 1, delay + 2] {
      for first_lost in 0..count + delay {
        var link = Link.new(Settings { burst, delay, max_payload: 2 * delay }, count)
        var events = ""
        for n in 0..link.packets.size {
          if not (first_lost <= n < first_lost + burst) { events.add(link.deliver(n)) }
        }

        expect events.count("intact") + events.count("repaired") == count
        expect not events.contains("missing") and finish(link) == ""
      }
    }
  }
}

test "the receiver is done once the last payload is repaired" {
  var link = Link.new(settings, 3)
  for n in [0, 1] { _ = link.deliver(n) }
  expect link.receiver.length is none and not link.receiver.is_done()
  expect link.deliver(4) == ""
  expect link.receiver.length == 3 and not link.receiver.is_done()
  expect link.deliver(6) == "repaired 2"
  expect link.receiver.is_done()
  expect link.expire(100) == ""
}

test "a deadline that's after the last closing packet only passes by the timer" {
  var link = Link.new(Settings { ..settings, delay: 5 }, 6)
  expect link.packets.size == 10
  for n in [0, 1, 2, 6, 7] { _ = link.deliver(n) }
  expect link.deliver(8) == "repaired 4, missing 3"
  expect link.deliver(9) == "" and not link.receiver.is_done()
  expect link.expire(10) == "missing 5" and link.receiver.is_done()
}

test "a burst among the closing packets doesn't hide the stream's end" {
  first_lost = each(100, 101)
  var link = Link.new(Settings { burst: 20, delay: 50, max_payload: 8 }, 100)
  for n in 0..100 { expect link.deliver(n) == "intact {n}" }
  for n in 100..link.packets.size {
    if not (first_lost <= n < first_lost + 20) { expect link.deliver(n) == "" }
  }

  expect link.receiver.length == 100 and link.receiver.is_done()
  expect link.expire(1000) == ""
  expect link.packets.size == 100 + 21
}

test "there's one more closing packet only if the gap equals the burst, and no repair needs it" {
  expect Link.new(settings, 6).packets.size == 6 + 4

  var link = Link.new(Settings { burst: 4, delay: 4, max_payload: 3 }, 6)
  expect link.packets.size == 6 + 5
  for n in 0..4 { expect link.deliver(n) == "intact {n}" }
  expect link.deliver(8) == "repaired 4"
  expect link.deliver(9) == "repaired 5" and link.receiver.is_done()
  expect link.deliver(10) == ""
}

test "the last closing packet of the longest burst still gives the length" {
  var link = Link.new(Settings { burst: 65_535, delay: 65_535, max_payload: 0 }, 1)
  expect link.packets.size == 1 + 65_536
  expect link.deliver(0) == "intact 0" and link.deliver(65_536) == ""
  expect link.receiver.length == 1 and link.receiver.is_done()
}

test "a longer loss that takes every closing packet leaves the stream's end unknown" {
  var link = Link.new(Settings { ..settings, burst: 4 }, 3)
  for n in 0..3 { expect link.deliver(n) == "intact {n}" }
  expect link.expire(9) == "missing 3-5"
  expect link.receiver.length is none and not link.receiver.is_done()
}

fn expect_done_after_bursts(code_settings: Settings, count: Size, pattern: Bursts) {
  packets = Link.new(code_settings, count).packets
  for bursts in pattern.at_each_phase() {
    var receiver = Receiver.new(code_for(code_settings), code_settings.stream_id)
    for n, packet in packets {
      if bursts.loses(n) { continue }
      receiver.receive(packet, event => { expect event is not :missing(_) })
    }

    expect receiver.length == count and receiver.is_done()
    receiver.expire(1 << 40, _ => panic("no event is due"))
  }
}

test "if every loss is a promised burst, the receiver is done with no timer" (seed: u32) {
  set_time_limit(120s)
  var rng = random.new(seed)
  for delay in [1 + rng.below(8), 9 + rng.below(55), 64 + rng.below(20)] {
    burst = 1 + rng.below(delay)
    drawn = Settings { burst, delay, max_payload: rng.below(2 * delay) }
    count = if rng.chance(0.1) { 0 } else { rng.below(3 * delay) }
    expect_done_after_bursts(drawn, count, worst_promised(drawn))
    milder = Bursts { length: 1 + rng.below(burst), gap: drawn.clean_gap() + rng.below(3) }
    expect_done_after_bursts(drawn, count, milder)
  }
}

test "finishing reports what's still awaited" {
  var closed = Link.new(settings, 3), cut_off = Link.new(settings, 9)
  expect closed.deliver(3) == "" and finish(closed) == "missing 0-2"
  expect cut_off.deliver(2) == "intact 2" and finish(cut_off) == "missing 0-1"
}

test "packets that disagree about the stream's end are refused" {
  longer = Link.new(settings, 6).packets
  var link = Link.new(settings, 3)
  _ = link.deliver(3)
  for n in [3, 6] {
    expect link.receiver.receive(longer[n], _ => panic("no event is due")) fails :conflicting
  }

  var overrun = Link.new(settings, 6)
  _ = overrun.deliver(3)
  expect overrun.receiver.receive(link.packets[3], _ => {}) fails :conflicting
  expect overrun.receiver.length is none
}

expect "{Refusal.conflicting}".ends_with("where the stream ends")

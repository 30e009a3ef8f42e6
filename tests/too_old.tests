// Packets that come after their deadlines. They cause no event of their own, but are counted.
import ./plain { Settings }
import ./streams { Link, random_payloads, send_all }

const settings = Settings { burst: 2, delay: 4, max_payload: 11 }

test "packets that a timer has run past are counted" {
  var link = Link.new(settings, 20)
  expect link.receiver.too_old == 0 and link.receiver.highest_sequence() is none
  for n in [0, 1] { expect link.deliver(n) == "intact {n}" }
  expect link.expire(9) == "missing 2-5"
  for n in 2..=5 { expect link.deliver(n) == "" }
  expect link.receiver.too_old == 4 and link.receiver.highest_sequence() == 5

  // A repeat is only counted if it's past its deadline, and a timer can't bring a deadline back.
  expect link.deliver(6) == "intact 6" and link.deliver(6) == ""
  expect link.expire(0) == "" and link.receiver.too_old == 4
  expect link.deliver(1) == ""
  expect link.receiver.too_old == 5 and link.receiver.highest_sequence() == 6

  link.packets[2][9] ^= 1
  expect link.deliver(2) fails :unrecognized
  expect link.receiver.too_old == 5 and link.receiver.highest_sequence() == 6

  expect link.deliver(5) == "" and link.receiver.too_old == 6
}

test "so are those of a sender that restarts with the same id" {
  var link = Link.new(settings, 500)
  for n in 0..500 { expect link.deliver(n) == "intact {n}" }
  expect link.receiver.too_old == 0

  link.packets = send_all(settings, random_payloads(settings, 500, seed: 2))
  for n in 0..500 { expect link.deliver(n) == "" }
  expect link.receiver.too_old == 496 and link.receiver.highest_sequence() == 499
}

test "a closing packet is never counted, but a payload still is after the stream has closed" {
  var link = Link.new(settings, 3)
  for n in 0..3 + 4 { _ = link.deliver(n) }
  expect link.receiver.highest_sequence() == 6
  expect link.expire(100) == ""
  expect link.deliver(3) == "" and link.receiver.too_old == 0
  expect link.deliver(2) == "" and link.receiver.too_old == 1
}

test "a deadline passes by the timer even if nothing is reported missing" {
  var link = Link.new(settings, 20)
  for n in 0..3 { expect link.deliver(n) == "intact {n}" }
  expect link.expire(5) == ""
  expect link.deliver(2) == "" and link.receiver.too_old == 0
  expect link.deliver(1) == "" and link.receiver.too_old == 1
}

test "a packet that's too old still helps with a repair" {
  // Packet 5's parity mixes 1 with 3, and 1 can't be rebuilt without it.
  var link = Link.new(settings, 20)
  for n in [0, 2, 4] { expect link.deliver(n) == "intact {n}" }
  expect link.deliver(5) == "intact 5, missing 1"
  expect link.deliver(1) == "" and link.receiver.too_old == 1
  expect link.deliver(6) == "intact 6" and link.deliver(7) == "intact 7, repaired 3"
}

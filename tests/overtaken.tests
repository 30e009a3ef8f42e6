// A player, and packets that come after a receiver's deadlines for them.
import ./plain { Settings }
import ./streams { Cab, Link }

const settings = Settings { burst: 2, delay: 4, max_payload: 11 }

test "a packet that came before its turn is played, however many overtook it" {
  var cab = Cab.new(settings, 60, 24, 30)
  _ = cab.run(0, 14, lost: [10, 11, 12])
  cab.deliver([14, 10, 11, 12])
  expect cab.tick() == "waiting"
  _ = cab.run(15, 34)
  expect cab.run(34, 37) == "10, 11, 12"
}

test "a long lag gives a packet until its turn" {
  // Packet 1 arrives intact before its turn, but after packet 5.
  var cab = Cab.new(settings, 20, 10, 10)
  cab.deliver([0, 4, 5, 6, 1, 2, 3, 10])
  expect List.filled_by(5, _ => cab.tick()) == ["0", "1", "2 repaired", "3", "4"]
}

test "a receiver still reports that packet missing, and counts it" {
  var link = Link.new(settings, 60)
  for n in 0..10 { _ = link.deliver(n) }
  expect [13, 14, 10, 11, 12].map(n => link.deliver(n))
    == ["intact 13", "intact 14, missing 10", "", "intact 11", "intact 12"]
  expect link.receiver.too_old == 1
}

test "it may come just before its turn, but not after, and it puts off no repair's deadline" {
  var cab = Cab.new(settings, 60, 24, 30)
  _ = cab.run(0, 34, lost: [10, 11, 12])
  cab.deliver([10])
  expect cab.run(34, 37) == "10, 11 repaired, missing 12"
  cab.deliver([12])
  expect cab.run(37, 38) == "13"
}

test "a payload that had already been repaired doesn't become intact" {
  var cab = Cab.new(settings, 60, 24, 30)
  _ = cab.run(0, 34, lost: [10])
  cab.deliver([10])
  expect cab.run(34, 35) == "10 repaired"
}

test "with a long delay too, a late packet is played, and can complete the next one's repair" {
  var cab = Cab.new(Settings { ..settings, delay: 64, stream_id: 1 }, 300, 200, 200)
  _ = cab.run(0, 150, lost: [10, 11, 12])
  cab.deliver([150, 10, 11, 12])
  expect cab.tick() == "waiting"
  _ = cab.run(151, 210)
  expect cab.run(210, 213) == "10, 11 repaired, 12"
}

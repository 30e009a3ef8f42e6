import ./sender { Sender }

test "the last payload's age stops rather than overflow" {
  code = Code.new(1, 1, 1)
  var sender = Sender.new(code, 1), player = Player.new(code, 1, 1, 1)
  player.receive(sender.send("a"))
  for _ in 0..2 {
    player.tick(_ => {})
  }

  player.hold.age = Int.max_value() - 1
  for _ in 0..2 {
    player.tick(_ => {})
  }

  expect player.last_played() == Held { sequence: 0, payload: "a", age: Int.max_value() }
}

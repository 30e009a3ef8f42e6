fn Backlog.show(self, sequence: Sequence) -> Text {
  kept = @get(sequence) else return "none"
  kept.payload.utf8_lossy() + if kept.was_repaired { ", repaired" } else { "" }
}

test "payloads of any size are kept side by side, in any order" {
  var backlog = Backlog.new(reach: 2, max_payload: 4)
  expect backlog.show(0) == "none"
  backlog.put(2, "full", was_repaired: false)
  backlog.put(0, "", was_repaired: false)
  backlog.put(1, "late", was_repaired: true)
  expect [0, 1, 2, 3].map(n => backlog.show(n)) == ["", "late, repaired", "full", "none"]
}

test "a payload gives way to a later one, and never to an earlier one" {
  var backlog = Backlog.new(reach: 2, max_payload: 4)
  backlog.put(1, "one", was_repaired: true)
  backlog.put(7, "7", was_repaired: false)
  backlog.put(4, "four", was_repaired: true)
  expect [1, 4, 7].map(n => backlog.show(n)) == ["none", "none", "7"]
}

test "a backlog of empty payloads still knows which it has" {
  var backlog = Backlog.new(reach: 1, max_payload: 0)
  backlog.put((1 << 62) - 1, "", was_repaired: false)
  expect backlog.show((1 << 62) - 1) == "" and backlog.show(1) == "none"
}

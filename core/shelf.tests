fn Shelf.show(self, sequence: Sequence) -> Text {
  kept = @get(sequence) else return "none"
  kept.payload.utf8_lossy() + if kept.was_repaired { ", repaired" } else { "" }
}

test "payloads of any size are kept side by side, in any order" {
  var shelf = Shelf.new(reach: 2, max_payload: 4)
  expect shelf.show(0) == "none"
  shelf.put(2, "full", was_repaired: false)
  shelf.put(0, "", was_repaired: false)
  shelf.put(1, "late", was_repaired: true)
  expect [0, 1, 2, 3].map(n => shelf.show(n)) == ["", "late, repaired", "full", "none"]
}

test "a payload gives way to a later one, and never to an earlier one" {
  var shelf = Shelf.new(reach: 2, max_payload: 4)
  shelf.put(1, "one", was_repaired: true)
  shelf.put(7, "7", was_repaired: false)
  shelf.put(4, "four", was_repaired: true)
  expect [1, 4, 7].map(n => shelf.show(n)) == ["none", "none", "7"]
}

test "a shelf of empty payloads still knows which it has" {
  var shelf = Shelf.new(reach: 1, max_payload: 0)
  shelf.put((1 << 62) - 1, "", was_repaired: false)
  expect shelf.show((1 << 62) - 1) == "" and shelf.show(1) == "none"
}

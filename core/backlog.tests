import random

fn Backlog.show(self, sequence: Sequence) -> Text {
  kept = @get(sequence) else return "none"
  kept.payload.utf8_lossy() + if kept.was_repaired { ", repaired" } else { "" }
}

test "a payload that loses its slot is kept if its turn is still to come" {
  var backlog = Backlog.new(usual_reach: 1, reach: 9, max_payload: 4)
  backlog.put(0, "zero", was_repaired: false, next: 0)
  backlog.put(1, "one", was_repaired: true, next: 0)
  backlog.put(2, "two", was_repaired: false, next: 1)
  backlog.put(3, "", was_repaired: false, next: 1)
  expect [0, 1, 2, 3].map(n => backlog.show(n)) == ["none", "one, repaired", "two", ""]
}

test "a payload is kept if a later one took its slot before it came" {
  var backlog = Backlog.new(usual_reach: 1, reach: 9, max_payload: 4)
  backlog.put(9, "nine", was_repaired: false, next: 0)
  backlog.put(1, "one", was_repaired: true, next: 0)
  expect backlog.show(1) == "one, repaired" and backlog.show(9) == "nine"
}

test "in any order, every payload that's in reach and awaits its turn is kept" (seed: u32) {
  var rng = random.new(seed)
  reach = 1 + rng.below(20)
  var backlog = Backlog.new(1 + rng.below(reach), reach, max_payload: 4)
  var were_put = Set<Int>(), highest = 0, next = 0
  for _ in 0..200 {
    sequence = max(highest + 3 - rng.below(if rng.chance(0.7) { 4 } else { 2 * reach + 4 }), 0)
    backlog.put(sequence, "{sequence}", was_repaired: false, next)
    were_put.add(sequence)
    highest = max(highest, sequence)
    if rng.chance(0.1) { next += rng.below(highest + 2 - next) }
    for n in max(next, highest - reach)..=highest {
      expect backlog.show(n) == if were_put.has(n) { "{n}" } else { "none" }
    }
  }
}

type Step = add(u8, u8) | remove(u8)

test "it agrees with a Set about the latest 128 numbers" (steps: List<Step>) {
  var history = History.new(), model = Set<Int>(), end = 0
  for step in steps {
    match step {
      :add(gap, extra) => {
        first = end + gap
        end = first + 1 + extra
        history.add(first, end)
        for n in first..end { model.add(n) }
      }
      :remove(age) => {
        history.remove(end + 9 - age)
        _ = model.swap_remove(end + 9 - age)
      }
    }
  }

  for first in end - 200..end + 5 {
    var expected = u64(0)
    for k in 0..64 {
      if first + k >= end - 128 and model.has(first + k) { expected |= u64(1) << k }
    }

    expect history.bits_from(first) == expected
  }
}

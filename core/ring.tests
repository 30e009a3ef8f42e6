import random

test ring_size {
  1  => 1
  2  => 2
  3  => 4
  16 => 16
  17 => 32
}

test "a mix over a ring agrees with one over the whole stream" (seed: u32) {
  var rng = random.new(seed)
  largest = [100, 400, 3 * max_cut][rng.below(3)]
  (slots, slot_size, size) = (1 + rng.below(9), 5 + rng.below(largest), 1 + rng.below(largest))
  var ring = Ring.new(slots, slot_size)
  var mix = Mix.new(size, ring), runs = List<Run>()
  for _ in 0..rng.below(20) {
    (source, target) = (rng.below(slot_size), rng.below(size))
    run_size = 1 + rng.below(min(slot_size - source, size - target))
    run = Run { lag: rng.below(slots), source, target, size: run_size }
    for part in [run, Run { ..run, size: 1 + rng.below(run_size) }][..1 + rng.below(2)] {
      if rng.chance(0.5) { mix.add(part) } else { mix.merge(part) }
      runs.push(part)
    }
  }

  var stream = List<List<u8>>()
  for sequence in 0..60 {
    place = ring.place(sequence)
    ring.slot(place).copy_from(rng.bytes(ring.slot(place).size))
    stream.push(rng.bytes(slot_size))
    ring.edit_slot(sequence, slot => slot[..slot_size].copy_from(stream[sequence]))

    // An older slot may change too, if it doesn't spill.
    older = sequence - rng.below(min(slots, sequence + 1))
    stream[older] = rng.bytes(slot_size)
    ring.edit_slot(older, slot => slot[..slot_size].copy_from(stream[older]))

    var expected = List.filled(size, u8(0)), out = List.filled(size + block_size, u8(0xff))
    for run in runs {
      slot = stream.get(sequence - run.lag) else continue
      for i in 0..run.size { expected[run.target + i] ^= slot[run.source + i] }
    }

    ring.join_ends()
    ring.mix_into(edit out, mix, place)
    expect out[..size] == expected
    if size > block_size { continue }
    out.fill(0xff)
    ring.mix_block_into(edit out, mix, place)
    expect out[..size] == expected
  }
}

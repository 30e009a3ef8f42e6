part of ring

proof fn masks_wrap(ring: Ring, place: Int) {
  require -(1 << 63) <= place < 1 << 63

  claim place & ring.mask == wrapped(ring.mask, place)

  unfold wrapped(ring.mask, place)
}

proof fn whole_turns(ring: Ring, place: Int, turns: Int) {
  claim wrapped(ring.mask, place + turns * (ring.mask + 1)) == wrapped(ring.mask, place)
}

proof fn product_wraps(ring: Ring, sequence: Int) {
  require -(1 << 63) <= sequence < 1 << 63

  claim (sequence *% ring.slot_size) & ring.mask == ring.start(sequence)

  spec size = ring.mask + 1
  spec turns = (sequence * ring.slot_size - (sequence *% ring.slot_size)) / (1 << 64)
  prove sequence * ring.slot_size == (sequence *% ring.slot_size) + turns * (1 << 64)
  prove (1 << 62) / size * size == 1 << 62
  masks_wrap(ring, sequence *% ring.slot_size)
  whole_turns(ring, sequence *% ring.slot_size, 4 * turns * ((1 << 62) / size))
}

proof fn moves_on(ring: Ring, place: Int, distance: Int) {
  spec (size, sum) = (ring.mask + 1, wrapped(ring.mask, place) + distance)

  claim wrapped(ring.mask, place + distance) == wrapped(ring.mask, sum)
  claim if -size <= sum < 2 * size {
    wrapped(ring.mask, sum)
      == if sum < 0 { sum + size } else if sum < size { sum } else { sum - size }
  }

  whole_turns(ring, sum, place.floor_div(size))
  stays(ring, sum)
}

proof fn stays(ring: Ring, place: Int) {
  claim if 0 <= place <= ring.mask { wrapped(ring.mask, place) == place }
}

// A change to one slot leaves the others alone. Only the newest may spill.
pub proof fn keeps_other_slot(
  before: Ring,
  now: Ring,
  changed: Int,
  spilled: Int,
  other: Int,
  slots: Int,
) {
  require now.only_changed(before, changed, spilled)
    and before.fits(slots)
    and before.is_whole(other)
  require 0 < (changed - other).abs() < slots
  require 0 <= spilled <= (if other < changed { spill } else { 0 })

  claim now.held(other) == before.held(other) and now.is_whole(other)

  spec (early, late) = (min(changed, other), max(changed, other))
  spec distance = (late - early) * now.slot_size
  scaling_keeps_order(late - early, slots, now.slot_size)
  moves_on(now, early * now.slot_size, distance)
}

pub proof fn rounded_slot_is_whole(ring: Ring, sequence: Int) {
  require ring.slot_size <= max_rounded and -(1 << 63) <= sequence < 1 << 63

  claim ring.is_whole(sequence) and ring.start(sequence) + ring.slot_size <= ring.mask + 1

  product_wraps(ring, sequence)
  stays_aligned(sequence, ring.slot_size, ring.mask)
}

proof fn stays_aligned(sequence: Int, size: Int, mask: Size) {
  require -(1 << 63) <= sequence < 1 << 63 and size is 8 | 16 | 32 | 64 | 128 | 256
  require size <= mask < 1 << 40 and (mask + 1).is_power_of_two()

  claim ((sequence *% size) & mask) + size <= mask + 1

  spec product = sequence *% size
  prove product & (size - 1) == 0
}

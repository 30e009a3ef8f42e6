// Measures README.md's chance that a wrong payload has the right fingerprint. Payloads that differ
// only in some forces and their CRCs should share one as seldom as random payloads do. That
// takes millions of them, so test/collisions.sh builds this.
import crc

import ../core/fingerprint

const count = 1 << 21

// One pair in 2^32 is 512 pairs, give or take 23.
const most_collisions = 620

// Each payload is zeros, but for a force and its CRC-32C at each of the places.
fn collisions(size: Size, places: [Size]) -> Int {
  var payload = List.filled(size, u8(0)), fingerprints = List<Int>()
  for force in 0..count {
    field = u32(force).le_bytes()
    for at in places {
      payload[at..at + 4].copy_from(field)
      if at + 8 <= size { payload.store_le32(at + 4, crc.crc32c(0, field)) }
    }

    fingerprints.push(Int(fingerprint.of(1, 100, payload)))
  }

  fingerprints.sort_by_int(value => value)
  fingerprints.dedup()
  count - fingerprints.size
}

fn main() {
  layouts: List<(Size, List<Size>)> = [
    (4, [0]),
    (8, [0]),
    (16, [0]),
    (16, [0, 8]),
    (27, [5]),
    (64, [0, 16, 32, 48]),
    (200, [0, 16]),
    (200, [8, 72, 136]),
    (200, [192]),
  ]

  for (size, places) in layouts {
    found = collisions(size, places)
    Console.print("{size} bytes, with forces at {places}: {found} collisions")
    if found > most_collisions { panic("that's more than chance would give") }
  }
}

// Invented forces on an excavator's bucket, which are read once a millisecond.
import math { pi, tau }
import random

pub const reading_size = 16

// A cycle is a cut through the soil, and then a lift and a swing with a full bucket.
const cycle_ms = 6000
const cut_ms = 4000

// The forces are in newtons.
pub data Reading { time_ms: u32, drag: i32, side: i32, lift: i32 }

pub fn Reading.bytes(self) -> [u8; reading_size] {
  var bytes = [u8(0); reading_size]
  bytes.store_be32(0, @time_ms)
  for i, force in [@drag, @side, @lift] { bytes.store_be32(4 + 4 * i, u32.wrap(force)) }
  bytes
}

pub fn Reading.from_bytes(bytes: [u8]) -> Reading {
  require bytes.size == reading_size

  Reading {
    time_ms: bytes.load_be32(0),
    drag: i32.wrap(bytes.load_be32(4)),
    side: i32.wrap(bytes.load_be32(8)),
    lift: i32.wrap(bytes.load_be32(12)),
  }
}

pub fn dig(duration_ms: Size) -> List<Reading> {
  var rng = random.new(1), readings = List<Reading>(), struck_at: Int? = none
  for now in 0..duration_ms {
    phase = now % cycle_ms
    depth = if phase < cut_ms { (pi * F64(phase) / F64(cut_ms)).sin() } else { 0.0 }
    load = F64(min(phase, cut_ms)) / F64(cut_ms)
    has_settled = if struck_at is some(time) { now - time > 150 } else { true }
    if has_settled and rng.chance(0.01 * depth) { struck_at = now }
    jolt = if struck_at is some(time) { ringing(now - time) } else { 0.0 }
    grit = 600.0 * depth * rng.normal()
    readings.push(Reading {
      time_ms: u32(now),
      drag: newtons(40_000.0 * depth + 35_000.0 * jolt + grit),
      side: newtons(6000.0 * jolt + grit),
      lift: newtons(-9000.0 * load - 12_000.0 * depth),
    })
  }

  readings
}

// Striking a rock makes the arm ring at 45 Hz, and that dies away.
fn ringing(age_ms: Int) -> F64 {
  (-F64(age_ms) / 40.0).exp() * (tau * 0.045 * F64(age_ms)).sin()
}

fn newtons(force: F64) -> i32 { i32(force.round().to_int() else panic("a force is finite")) }

// A cab that plays one reading each millisecond, from a link that jitters and a sender that pauses.
import packetrepair { Code, Player, Sender }
import random

import ./digging { Reading }

// The link holds packets up for as much as `jitter_ms`, but keeps them in order.
pub data Trouble { jitter_ms: Size, pause_before: Size, pause_ms: Size }

// What happened in one millisecond.
pub data Frame { arrivals: Int = 0, played: Reading? = none, felt: Reading? = none }

pub data Ride { frames: List<Frame> = [], missing: Int = 0, skipped: Int = 0 }

// The driver feels the last force through a gap, until it's this old.
pub const longest_hold_ms = 10

// The millisecond in which each packet arrives.
fn arrival_times(count: Size, trouble: Trouble) -> List<Int> {
  var rng = random.new(3), latest = 0
  List.filled_by(count, n => {
    sent_at = if n < trouble.pause_before { n } else { n + trouble.pause_ms }
    delay = if rng.chance(0.15) { rng.below(trouble.jitter_ms + 1) } else { 0 }
    latest = max(latest, sent_at + delay)
    latest
  })
}

pub fn ride(code: Code, readings: [Reading], trouble: Trouble) -> Ride {
  stream_id = u32(Random.below(1 << 32))

  // This cab keeps time with the sender. One with a clock of its own needs one more, for drift.
  least_lag = code.clean_gap() + trouble.jitter_ms
  var sender = Sender.new(code, stream_id)
  var player = Player.new(code, stream_id, least_lag, most_lag: least_lag + trouble.jitter_ms)
  packets = readings.map(reading => copy sender.send(reading.bytes())) + sender.finish()
  times = arrival_times(packets.size, trouble)

  var log = Ride {}, arrived = 0, has_ended = false
  while not has_ended {
    var frame = Frame {}
    while times.get(arrived) == log.frames.size {
      player.receive(packets[arrived])
      arrived += 1
      frame.arrivals += 1
    }

    player.tick(tick => {
      if tick.skipped is some(gap) { log.skipped += gap.count }
      match tick.answer {
        :waiting => {}
        :played(played) => frame.played = Reading.from_bytes(played.payload)
        :missing(_) => log.missing += 1
        :ended => has_ended = true
      }
    })

    if player.last_played() is some(held) and held.age <= longest_hold_ms {
      frame.felt = Reading.from_bytes(held.payload)
    }

    log.frames.push(frame)
  }

  log
}

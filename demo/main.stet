// Sends a minute of an excavator's force readings over a fading radio link, and draws what the
// driver would feel with and without repair. It then plays them through jitter and a pause.
import packetrepair { Code, Event, Receiver, Sender }

import ./cab { Trouble }
import ./digging { Reading, reading_size }
import ./radio { Radio }
import ./timer { Timer }

const duration_ms = 60_000
const chart_ms = 64
const bars: List<Text> = ["▁", "▂", "▃", "▄", "▅", "▆", "▇", "█"]

// What became of one reading. A repaired one says how many milliseconds late it was.
type Fate = intact(Reading) | repaired(Reading, Int) | missing

fn transmit(code: Code, readings: [Reading]) -> List<Fate> {
  // A real sender picks a new id whenever it starts, and tells the receiver as they connect.
  stream_id = u32(Random.below(1 << 32))
  var sender = Sender.new(code, stream_id), receiver = Receiver.new(code, stream_id)
  var radio = Radio.new(), timer = Timer.new(), fates = List.filled(readings.size, Fate.missing)
  for now, reading in readings {
    packet = sender.send(reading.bytes())
    if radio.carries_next() {
      receiver.receive(packet, event => record(event, now, edit fates))
    }

    timer.tick(edit receiver, event => record(event, now, edit fates))
  }

  var now = readings.size
  for packet in sender.finish() {
    if radio.carries_next() {
      receiver.receive(packet, event => record(event, now, edit fates))
    }

    now += 1
  }

  receiver.finish(event => record(event, now, edit fates))
  fates
}

fn record(event: Event, now: Int, edit fates: [Fate]) {
  match event {
    :intact(n, payload) => fates[n] = :intact(Reading.from_bytes(payload))
    :repaired(n, payload) => fates[n] = :repaired(Reading.from_bytes(payload), now - n)
    :missing(gap) => fates[gap.first..gap.first + gap.count].fill(:missing)
  }
}

fn Fate.reading(self) -> Reading? {
  match self {
    :intact(reading) | :repaired(reading, _) => reading
    :missing => none
  }
}

fn Fate.unrepaired(self) -> Reading? {
  if self is :intact(reading) { reading } else { none }
}

fn Fate.lateness(self) -> Int {
  if self is :repaired(_, ms) { ms } else { 0 }
}

fn shows_repair(fates: [Fate]) -> Bool {
  fates.count(fate => fate is :repaired(_, _)) >= 8 and not fates.has(:missing)
}

fn shows_outage(fates: [Fate]) -> Bool { fates.count(fate => fate is :missing) >= 16 }

// Of the stretches that suit, draws the one in which the force moves most.
fn draw_liveliest(title: Str, readings: [Reading], fates: [Fate], suits: fn([Fate]) -> Bool) {
  var start = 0, most = 0
  for first in 1..readings.size - chart_ms by 4 {
    if not suits(fates[first..first + chart_ms]) { continue }
    var movement = 0
    for n in first..first + chart_ms {
      movement += Int(readings[n].drag - readings[n - 1].drag).abs()
    }

    if movement > most { (start, most) = (first, movement) }
  }

  sent = readings[start..start + chart_ms]
  felt = fates[start..start + chart_ms]
  Console.print("\n{title} ({chart_ms} ms from {(F64(start) / 1000.0).to_fixed(1)} s)")
  Console.print("  at the bucket   {chart(sent, sent.map(reading => some(reading)))}")
  Console.print("  without repair  {chart(sent, felt.map(fate => fate.unrepaired()))}")
  Console.print("  with repair     {chart(sent, felt.map(fate => fate.reading()))}")
}

// Draws the drag in `shown`, to the scale of `sent`.
fn chart(sent: [Reading], shown: [Reading?]) -> Text {
  drags = sent.map(reading => Int(reading.drag)).sorted()
  (low, high) = (drags[0], drags[drags.size - 1])
  var line = ""
  for item in shown {
    line.add(
      if item is some(reading) {
        bars[(reading.drag - low) * bars.size / (high - low + 1)]
      } else {
        "·"
      }
    )
  }

  line
}

fn show_player(code: Code, readings: [Reading]) {
  // The sender pauses soon after the bucket has hit a rock.
  trouble = Trouble { jitter_ms: 4, pause_before: 25_500, pause_ms: 25 }
  ride = cab.ride(code, readings, trouble)
  played = ride.frames.filter_map(frame => frame.played)
  verdict = if played == readings { "all in order and as they were sent" } else { "not all right" }
  Console.print(
    "\nA player rides out {trouble.jitter_ms} ms of jitter and a pause of {trouble.pause_ms} ms."
  )
  Console.print("  played    {played.size.with_commas()}, {verdict}")
  Console.print("  missing   {ride.missing}")
  Console.print("  skipped   {ride.skipped}")

  start = trouble.pause_before - 6
  frames = ride.frames[start..start + chart_ms]
  scale = frames.filter_map(frame => frame.played)
  arrivals = frames.map(frame => if frame.arrivals == 0 { "·" } else { "{frame.arrivals}" })
  Console.print(
    "\nThe sender pauses, and the cab holds the last force for {cab.longest_hold_ms} ms"
  )
  Console.print("  packets in      {arrivals.join("")}")
  Console.print("  played          {chart(scale, frames.map(frame => frame.played))}")
  Console.print("  felt            {chart(scale, frames.map(frame => frame.felt))}")
}

fn main() {
  code = Code.new(burst: 8, delay: 21, max_payload: reading_size)
  readings = digging.dig(duration_ms)
  fates = transmit(code, readings)

  repaired = fates.count(fate => fate is :repaired(_, _))
  missing = fates.count(fate => fate is :missing)
  latest = fates.map(fate => fate.lateness()).max() else 0
  var wrong = 0
  for n, fate in fates {
    if fate.reading() is some(reading) and reading != readings[n] { wrong += 1 }
  }

  Console.print("{readings.size.with_commas()} force readings, one each millisecond")
  Console.print("Each has {reading_size} bytes, and travels with {code.parity_size()} of parity.")
  Console.print("That repairs {code.burst} losses in a row within {code.delay} ms.")
  Console.print("The radio lost {repaired + missing}.")
  Console.print("  repaired  {repaired}, at most {latest} ms late")
  Console.print("  missing   {missing}")
  Console.print("  wrong     {wrong}")
  draw_liveliest("The bucket hits a rock", readings, fates, shows_repair)
  draw_liveliest("A fade that's too long to repair", readings, fates, shows_outage)
  show_player(code, readings)
}

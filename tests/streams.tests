// Helpers that make streams for the other tests.
import packetrepair { Code, Event, Player, Receiver, Sender, Tick }
import random

import ./plain { Settings }

pub fn code_for(settings: Settings) -> Code {
  Code.new(settings.burst, settings.delay, settings.max_payload)
}

// Most codes are small. Some have delays around 64, from which the receiver decodes in another way,
// and some have payloads that are too long for the quick paths.
pub fn any_settings(edit rng: random.Rng, least_payload: Size = 0) -> Settings {
  delay = if rng.chance(0.85) { 1 + rng.below(16) } else { 60 + rng.below(10) }
  burst = 1 + rng.below(if rng.chance(0.5) { min(delay, 12) } else { delay })
  max_payload = least_payload + rng.below([20, 20, 40, 40, 200][rng.below(5)])
  Settings { burst, delay, max_payload, stream_id: u32(rng.below(1 << 32)) }
}

// Either lag may be shorter or longer than the delay.
pub fn any_lags(edit rng: random.Rng, settings: Settings) -> (Int, Int) {
  least = settings.clean_gap() + (if rng.chance(0.5) { 0 } else { rng.below(2 * settings.delay) })
  (least, least + (if rng.chance(0.3) { 0 } else { rng.below(2 * settings.delay) }))
}

pub fn text_payloads(texts: [Text]) -> List<List<u8>> { texts.map(text => copy text.bytes) }

// Half of them are of the largest size, so that every symbol of a frame matters.
pub fn random_payloads(settings: Settings, count: Size, seed: Int = 1) -> List<List<u8>> {
  var rng = random.new(seed)
  List.filled_by(count, _ => {
    size = if rng.chance(0.5) { settings.max_payload } else { rng.below(settings.max_payload + 1) }
    rng.bytes(size)
  })
}

pub fn send_all(settings: Settings, payloads: [List<u8>]) -> List<List<u8>> {
  var sender = Sender.new(code_for(settings), settings.stream_id)
  packets = payloads.map(payload => copy sender.send(payload))
  packets + sender.finish()
}

// A stream that has been sent, and a receiver for it. Its methods return the events that they
// cause, as in "intact 5, missing 0-1", and expect each payload to be the one that was sent.
pub type Link { pub payloads: List<List<u8>>, pub packets: List<List<u8>>, pub receiver: Receiver }

pub fn Link.new(settings: Settings, count: Size) -> Link {
  payloads = random_payloads(settings, count)
  packets = send_all(settings, payloads)
  Link { payloads, packets, receiver: Receiver.new(code_for(settings), settings.stream_id) }
}

pub fn Link.deliver(edit self, sequence: Int) -> Text {
  var events = List<Text>()
  @receiver.receive(@packets[sequence], event => events.push(describe(event, @payloads)))
  events.join(", ")
}

pub fn Link.expire(edit self, now: Int) -> Text {
  var events = List<Text>()
  @receiver.expire(now, event => events.push(describe(event, @payloads)))
  events.join(", ")
}

pub fn describe(event: Event, payloads: [List<u8>]) -> Text {
  if event is :intact(sequence, payload) | :repaired(sequence, payload) {
    expect payload == payloads[sequence]
  }

  match event {
    :intact(sequence, _) => "intact {sequence}"
    :repaired(sequence, _) => "repaired {sequence}"
    :missing(gap) if gap.count == 1 => "missing {gap.first}"
    :missing(gap) => "missing {gap.first}-{gap.first + gap.count - 1}"
  }
}

// A stream that has been sent, and a player for it.
pub type Cab { pub payloads: List<List<u8>>, pub packets: List<List<u8>>, pub player: Player }

pub fn Cab.new(settings: Settings, count: Size, least_lag: Int, most_lag: Int) -> Cab {
  Cab.of(settings, random_payloads(settings, count), least_lag, most_lag)
}

pub fn Cab.of(settings: Settings, payloads: [List<u8>], least_lag: Int, most_lag: Int) -> Cab {
  player = Player.new(code_for(settings), settings.stream_id, least_lag, most_lag)
  Cab { payloads, packets: send_all(settings, payloads), player }
}

pub fn Cab.deliver(edit self, sequences: [Int]) {
  for n in sequences { @player.receive(@packets[n]) }
}

// Gives the answer, as in "5", "5 repaired" or "skipped 3 from 2 and missing 5", and expects a
// payload to be the one that was sent.
pub fn Cab.tick(edit self) -> Text {
  var answers = List<Text>()
  @player.tick(tick => answers.push(describe_tick(tick, @payloads)))
  expect answers.size == 1
  answers[0]
}

// Gives the player each packet in `first..end` that isn't lost, with a tick after each.
pub fn Cab.run(edit self, first: Int, end: Int, lost: [Int] = []) -> Text {
  var ticks = List<Text>()
  for n in first..end {
    if not lost.has(n) { @deliver([n]) }
    ticks.push(@tick())
  }

  ticks.join(", ")
}

pub fn Cab.waits_for(edit self, count: Int) -> Bool {
  List.filled_by(count, _ => @tick()).all(tick => tick == "waiting")
}

// Gives the last payload that was played, as in "5, from 2 ticks ago", and checks its bytes.
pub fn Cab.held(self) -> Text {
  held = @player.last_played() else return "none"
  expect held.payload == @payloads[held.sequence]
  "{held.sequence}, from {held.age} ticks ago"
}

fn describe_tick(tick: Tick, payloads: [List<u8>]) -> Text {
  answer = match tick.answer {
    :waiting => "waiting"
    :played(played) => {
      expect played.payload == payloads[played.sequence]
      if played.was_repaired { "{played.sequence} repaired" } else { "{played.sequence}" }
    }
    :missing(sequence) => "missing {sequence}"
    :ended => "ended"
  }

  gap = tick.skipped else return answer
  "skipped {gap.count} from {gap.first} and {answer}"
}

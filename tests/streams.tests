// Helpers that make streams for the other tests.
import packetrepair { Code, Sender }
import random

import ./plain { Settings }

pub fn code_for(settings: Settings) -> Code {
  Code.new(settings.burst, settings.delay, settings.max_payload)
}

// Half of them are of the largest size, so that every symbol of a frame matters.
pub fn random_payloads(settings: Settings, count: Size, seed: Int = 1) -> List<List<u8>> {
  var rng = random.new(seed)
  List.filled_by(count, _ => {
    size = if rng.chance(0.5) { settings.max_payload } else { rng.below(settings.max_payload + 1) }
    rng.bytes(size)
  })
}

pub fn send_all(settings: Settings, payloads: [List<u8>]) -> List<List<u8>> {
  var sender = Sender.new(code_for(settings), settings.stream_id)
  payloads.map(payload => copy sender.send(payload))
}

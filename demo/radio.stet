// An invented radio link, which loses packets in bursts.
import random

pub type Radio { rng: random.Rng, fade_left: Int = 0 }

pub fn Radio.new() -> Radio { Radio { rng: random.new(2) } }

// Whether the next packet gets through. Most fades last for 1 to 8 packets, but one in 40 is far
// longer, and nothing keeps one fade from closely following another.
pub fn Radio.carries_next(edit self) -> Bool {
  if @fade_left == 0 and @rng.chance(0.004) {
    @fade_left = if @rng.chance(0.025) { 20 + @rng.below(10) } else { 1 + @rng.below(8) }
  }

  if @fade_left == 0 { return true }
  @fade_left -= 1
  false
}

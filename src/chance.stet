// Random choices that a seed repeats.

import random
import ./units { Percent }

pub fn happens(edit rng: random.Rng, chance: Percent) -> Bool { rng.below(100) < chance }

// A random whole number of milliseconds.
pub fn between(edit rng: random.Rng, low: Duration, high: Duration) -> Duration {
  require 0s <= low <= high

  rng.between(low.ms(), high.ms()) * 1ms
}

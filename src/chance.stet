// Random choices that a seed repeats.

import random
import ./units { Percent }

// Each use of chance has its own stream, so that other faults don't make a different crowd. A new
// number for one of them would change the morning that each seed gives.
pub table Stream | number: Int {
  crowd          | 0
  network        | 1
  balancer       | 2
  churn          | 3
  retries        | 4
}

pub fn stream(seed: Int, purpose: Stream) -> random.Rng { random.stream(seed, purpose.number) }

pub fn happens(edit rng: random.Rng, chance: Percent) -> Bool { rng.below(100) < chance }

// A random whole number of milliseconds.
pub fn between(edit rng: random.Rng, low: Duration, high: Duration) -> Duration {
  require 0s <= low <= high

  rng.between(low.ms(), high.ms()) * 1ms
}

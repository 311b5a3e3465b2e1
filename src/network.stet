// The simulated network's faults. Each message has a delay of its own, so they also overtake each
// other.

import random
import ./chance { between, happens }
import ./units { Percent, Period }

pub data Faults { loss: Percent, repeats: Percent, max_delay: Period }
pub data Traffic { sent: Size = 0, lost: Size = 0, repeated: Size = 0 }

pub type Network { faults: Faults, rng: random.Rng, pub readonly traffic: Traffic = Traffic {} }

pub fn Network.new(faults: Faults, take rng: random.Rng) -> Network { Network { faults, rng } }

// Sends one message, and calls `arrive` with the delay of each copy that gets through.
pub fn Network.carry(edit self, arrive: fn(Duration)) {
  @traffic.sent += 1
  if happens(edit @rng, @faults.loss) {
    @traffic.lost += 1
    return
  }

  arrive(between(edit @rng, 1ms, @faults.max_delay))
  if happens(edit @rng, @faults.repeats) {
    @traffic.repeated += 1
    arrive(between(edit @rng, 1ms, @faults.max_delay))
  }
}

test "the network delivers what it says that it did, in time" (faults: Faults, seed: u8) {
  var network = Network(faults, random.new(seed)), delays = List<Duration>()
  for _ in 0..100 { network.carry(delay => delays.push(delay)) }

  traffic = network.traffic
  expect delays.size == 100 - traffic.lost + traffic.repeated
  expect delays.all(delay => 1ms <= delay <= faults.max_delay)
  if faults.loss == 0 and faults.repeats == 100 { expect delays.size == 200 }
  if faults.loss == 100 { expect delays.is_empty() }
}

test "faults come about as often as they were asked for" {
  var network = Network(Faults { loss: 20, repeats: 50, max_delay: 1s }, random.new(1))
  for _ in 0..10_000 {
    network.carry(_ => {})
  }

  expect 1900 < network.traffic.lost < 2100 and 3850 < network.traffic.repeated < 4150
}

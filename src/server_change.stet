// What happens to the servers during a run, as the user wrote it or as chance has it.

import random
import ./chance { between }
import ./offer { ServerId }

pub data ServerChange { at: Duration, action: Action }

pub type Action =
  | add  // it gets the next unused number
  | retire(ServerId)
  | crash(ServerId)
  | cut(ServerId, lasts: Duration)  // it keeps running, but no message gets in or out

// Changes at random times up to `end`. A server is added before each one that goes, so there are
// never fewer than at first.
pub fn generate(
  count: Int,
  first_servers: Int,
  end: Duration,
  edit rng: random.Rng,
) -> List<ServerChange> {
  var times = List<Duration>()
  for _ in 0..count { times.push(between(edit rng, 0s, end)) }
  times.sort()

  var plan = List<ServerChange>(), started = first_servers
  var up: List<ServerId> = List.filled_by(first_servers, at => at + 1)
  for step, at in times {
    if step % 5 is 0 | 3 or up.is_empty() {
      started += 1
      up.push(started)
      plan.push(ServerChange { at, action: :add })
      continue
    }

    victim = rng.below(up.size)
    action: Action = match step % 5 {
      1 => :crash(up.remove(victim))
      2 => :cut(up[victim], between(edit rng, 1s, 40s))
      else => :retire(up.remove(victim))
    }

    plan.push(ServerChange { at, action })
  }

  plan
}

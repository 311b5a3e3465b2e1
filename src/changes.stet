// What happens to the servers during a run, as the user wrote it or as chance has it.

import random
import time
import ./network { between }
import ./offer { ServerId }

pub data Change { at: Duration, action: Action }

pub type Action =
  | add  // it gets the next unused number
  | retire(ServerId)
  | crash(ServerId)
  | cut(ServerId, lasts: Duration)  // it keeps running, but no message gets in or out

pub type BadChange = unreadable(Text) | no_such_server(ServerId, at: Duration)

// Reads changes such as `add@1m`, `retire:2@90s`, `crash:1@2m` and `cut:3@4m+20s`, and sorts them
// by time.
pub fn parse_all(words: [Text], first_servers: Int) -> List<Change> {
  claim never panics

  var plan = words.map(word => parse(word) else fail BadChange.unreadable(word))
  plan.sort_by(change => change.at)

  var added = 0
  for change in plan {
    match change.action {
      :add => added += 1
      :retire(server) | :crash(server) | :cut(server, _) => if server - added > first_servers {
        fail BadChange.no_such_server(server, change.at)
      }
    }
  }

  plan
}

fn parse(word: Str) -> Change? {
  (what, some(when)) = word.cut('@') else return none
  (verb, number) = what.cut(':')
  (start, length) = when.cut('+')
  at = try parse_span(start)
  if what == "add" and length is none { return Change { at, action: :add } }

  server = try ServerId.of(try (try number).to_int())
  action: Action = match (verb, length) {
    ("retire", none) => :retire(server)
    ("crash", none) => :crash(server)
    ("cut", some(lasts)) => :cut(server, try parse_span(lasts))
    else => return none
  }

  Change { at, action }
}

pub fn parse_span(text: Str) -> Duration? {
  span = try time.parse_duration(text)
  if span >= 0s { span } else { none }
}

// Changes at random times up to `end`. A server is added before each one that goes, so there are
// never fewer than at first.
pub fn generate(
  count: Int,
  first_servers: Int,
  end: Duration,
  edit rng: random.Rng,
) -> List<Change> {
  var times = List<Duration>()
  for _ in 0..count { times.push(between(edit rng, 0s, end)) }
  times.sort()

  var plan = List<Change>(), started = first_servers
  var up: List<ServerId> = List.filled_by(first_servers, at => at + 1)
  for step, at in times {
    if step % 5 is 0 | 3 or up.is_empty() {
      started += 1
      up.push(started)
      plan.push(Change { at, action: :add })
      continue
    }

    victim = rng.below(up.size)
    action: Action = match step % 5 {
      1 => :crash(up.remove(victim))
      2 => :cut(up[victim], between(edit rng, 1s, 40s))
      else => :retire(up.remove(victim))
    }

    plan.push(Change { at, action })
  }

  plan
}

// Reads the server changes on the command line.

import time
import ./offer { ServerId }
import ./server_change { Action, ServerChange }

pub type BadChange = unreadable(Text) | no_such_server(ServerId, at: Duration)

// Reads changes such as `add@1m`, `retire:2@90s`, `crash:1@2m` and `cut:3@4m+20s`, and sorts them
// by time.
pub fn parse_all(words: [Text], first_servers: Int) -> List<ServerChange> {
  claim never panics

  var plan = words.map(word => parse(word) else fail BadChange.unreadable(word))
  plan.sort_by(change => change.at)

  var added = 0
  for change in plan {
    match change.action {
      :add => added += 1
      :retire(server) | :crash(server) | :cut(server, _) => if server - added > first_servers {
        fail BadChange.no_such_server(server, change.at)
      }
    }
  }

  plan
}

fn parse(word: Str) -> ServerChange? {
  (what, some(when)) = word.cut('@') else return none
  (verb, number) = what.cut(':')
  (start, length) = when.cut('+')
  at = try parse_span(start)
  if what == "add" and length is none { return ServerChange { at, action: :add } }

  server = try ServerId.of(try (try number).to_int())
  action: Action = match (verb, length) {
    ("retire", none) => :retire(server)
    ("crash", none) => :crash(server)
    ("cut", some(lasts)) => :cut(server, try parse_span(lasts))
    else => return none
  }

  ServerChange { at, action }
}

pub fn parse_span(text: Str) -> Duration? {
  span = try time.parse_duration(text)
  if span >= 0s { span } else { none }
}

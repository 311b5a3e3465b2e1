// Reads the CHANGE words of a command line. Each is either a step of the registrar's timetable,
// such as `open:junior@5m`, `pause@2m+30s` or `interval:1s@3m`, or a server change, such as
// `add@1m`, `retire:2@90s`, `crash:1@2m` or `cut:3@4m+20s`.

import time
import ./offer { ServerId }
import ./receipt { Group }
import ./server_change { Action, ServerChange }
import ./timetable { Measure, Step, Timetable }
import ./units { Period }

// Each kind is in order of time, and then in the order given.
pub data Changes { timetable: Timetable, to_servers: List<ServerChange> }

// A Text here is the word that's at fault.
pub type BadChange =
  | beside_churn
  | malformed_step(Text)
  | no_such_group(Text)
  | too_fast(Text)
  | opened_twice(Text, first: Text)
  | opens_early(Text, higher: Group)
  | malformed_server_change(Text)
  | no_such_server(ServerId, at: Duration)

pub fn BadChange.message(self) -> LogLine {
  match self {
    :beside_churn => "--churn can't be used with a server change"
    :malformed_step(word) =>
      "{word} isn't a change like open:junior@5m, pause@2m+30s or interval:1s@3m"
    :no_such_group(word) => "{word} doesn't name priority, senior, junior, sophomore or first-year"
    :too_fast(word) => "{word} has an interval under 1ms"
    :opened_twice(word, first) => "{word} opens the same group as {first}"
    :opens_early(word, higher) => "{word} is earlier than the opening for {higher.title} students"
    :malformed_server_change(word) =>
      "{word} isn't a change like add@1m, retire:2@90s, crash:1@2m or cut:3@4m+20s"
    :no_such_server(server, at) => "there is no server {server} at {at}"
  }
}

// The order of these lines decides which refusal is given when several apply. `has_churn` says
// whether --churn was given.
pub fn parse_all(texts: [Text], first_servers: Int, has_churn: Bool = false) -> Changes {
  claim never panics

  words = texts.map(text => take_apart(text))
  step_words = words.filter(word => word.is_step())
  server_words = words.filter(word => not word.is_step())
  if has_churn and not server_words.is_empty() { fail BadChange.beside_churn }

  var steps = step_words.map(word => read_step(word))
  check_openings(step_words, steps)
  steps.sort_by(step => step.at)

  var to_servers = server_words.map(word => {
    read_server_change(word) else fail BadChange.malformed_server_change(word.text)
  })

  to_servers.sort_by(change => change.at)
  check_servers(to_servers, first_servers)
  Changes { timetable: Timetable { steps }, to_servers }
}

// Every change is written VERB:SUBJECT@TIME+LENGTH, and its verb decides whether it has a subject
// and a length.
type Word {
  text: Text,
  verb: Text,
  subject: Text?,
  timing: Timing?,  // none if there's no time, or it or the length can't be read
}

type Timing { at: Duration, lasts: Duration? }

fn take_apart(text: Str) -> Word {
  (what, when) = text.cut('@')
  (verb, subject) = what.cut(':')
  Word {
    text,
    verb,
    subject,
    timing: if when is some(written) { parse_timing(written) } else { none },
  }
}

fn parse_timing(text: Str) -> Timing? {
  (start, length) = text.cut('+')
  at = try parse_span(start)
  written = length else return Timing { at, lasts: none }
  Timing { at, lasts: try parse_span(written) }
}

fn parse_span(text: Str) -> Duration? {
  span = try time.parse_duration(text)
  if span >= 0s { span } else { none }
}

// Any other word is taken for a server change, even if its verb is mistyped.
fn Word.is_step(self) -> Bool { @verb is "open" | "pause" | "interval" }

fn read_step(word: Word) -> Step {
  timing = word.timing else fail BadChange.malformed_step(word.text)
  measure: Measure = match (word.verb, word.subject, timing.lasts) {
    ("open", some(title), none) => {
      named = Group.all.first_where(group => group.title == title)
      :open(named else fail BadChange.no_such_group(word.text))
    }
    ("pause", none, some(lasts)) => :pause(lasts)
    ("interval", some(written), none) => {
      span = parse_span(written) else fail BadChange.malformed_step(word.text)
      :interval(Period.of(span) else fail BadChange.too_fast(word.text), written)
    }
    else => fail BadChange.malformed_step(word.text)
  }

  Step { at: timing.at, measure }
}

// The line goes in by group, so a higher group that opened later would hold up a lower one.
fn check_openings(words: [Word], steps: [Step]) {
  proved require words.size == steps.size

  for index, step in steps {
    :open(group) = step.measure else continue
    for other_index, other in steps {
      :open(other_group) = other.measure else continue
      if other_group == group and other_index < index {
        fail BadChange.opened_twice(words[index].text, words[other_index].text)
      }

      if other_group.rank < group.rank and step.at < other.at {
        fail BadChange.opens_early(words[index].text, other_group)
      }
    }
  }
}

fn read_server_change(word: Word) -> ServerChange? {
  timing = try word.timing
  action: Action = match (word.verb, word.subject, timing.lasts) {
    ("add", none, none) => :add
    ("retire", some(number), none) => :retire(try parse_server(number))
    ("crash", some(number), none) => :crash(try parse_server(number))
    ("cut", some(number), some(lasts)) => :cut(try parse_server(number), lasts)
    else => return none
  }

  ServerChange { at: timing.at, action }
}

fn parse_server(number: Str) -> ServerId? { ServerId.of(try number.to_int()) }

// A change can't name a server that hasn't started by then. They have to be in order of time.
fn check_servers(plan: [ServerChange], first_servers: Int) {
  var added = 0
  for change in plan {
    match change.action {
      :add => added += 1
      :retire(server) | :crash(server) | :cut(server, _) => if server - added > first_servers {
        fail BadChange.no_such_server(server, change.at)
      }
    }
  }
}

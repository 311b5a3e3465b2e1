// The registrar's timetable for the morning, as the user wrote it.

import ./changes { parse_span }
import ./network { Period }
import ./receipt { Group, Openings }

pub data Step { at: Duration, measure: Measure }

pub type Measure = open(Group) | pause(lasts: Duration) | interval(Period, written: Text)

// The steps are in order of time, and then in the order given.
pub data Timetable { steps: List<Step> = [] }

// Each has the word that's at fault.
pub type BadStep =
  | malformed(Text)
  | no_such_group(Text)
  | too_fast(Text)
  | opened_twice(Text, first: Text)
  | opens_early(Text, higher: Group)

// Whether a CHANGE is meant for the timetable, and not for a server.
pub fn is_step(word: Str) -> Bool { word.cut('@').0.cut(':').0 is "open" | "pause" | "interval" }

// Reads steps such as `open:junior@5m`, `pause@2m+30s` and `interval:1s@3m`.
pub fn parse_all(words: [Text]) -> Timetable {
  claim never panics

  var steps = words.map(word => parse(word))
  check_openings(words, steps)
  steps.sort_by(step => step.at)
  Timetable { steps }
}

fn parse(word: Str) -> Step {
  (what, some(when)) = word.cut('@') else fail BadStep.malformed(word)
  (start, length) = when.cut('+')
  at = parse_span(start) else fail BadStep.malformed(word)
  (verb, subject) = what.cut(':')
  measure: Measure = match (verb, subject, length) {
    ("open", some(title), none) => :open(
      Group.all.first_where(group => group.title == title) else fail BadStep.no_such_group(word)
    )
    ("pause", none, some(lasts)) => :pause(parse_span(lasts) else fail BadStep.malformed(word))
    ("interval", some(written), none) => {
      span = parse_span(written) else fail BadStep.malformed(word)
      :interval(Period.of(span) else fail BadStep.too_fast(word), written)
    }
    else => fail BadStep.malformed(word)
  }

  Step { at, measure }
}

// The line goes in by group, so a higher group that opened later would hold up a lower one.
fn check_openings(words: [Text], steps: [Step]) {
  proved require words.size == steps.size

  for index, step in steps {
    :open(group) = step.measure else continue
    for other_index, other in steps {
      :open(other_group) = other.measure else continue
      if other_group == group and other_index < index {
        fail BadStep.opened_twice(words[index], words[other_index])
      }

      if other_group.rank < group.rank and step.at < other.at {
        fail BadStep.opens_early(words[index], other_group)
      }
    }
  }
}

spec fn Step.holds_back(self, group: Group) -> Bool {
  @measure is :open(named) and named.rank <= group.rank
}

// A group with no opening of its own opens with the one above it, and the first at 0s.
pub fn Timetable.openings(self) -> Openings {
  claim every group: Group {
    every step in @steps { not step.holds_back(group) or result[group.rank] >= step.at }
  }

  claim every group: Group {
    result[group.rank] == 0s
      or any step in @steps { step.holds_back(group) and result[group.rank] == step.at }
  }

  var opens = receipt.all_open
  for step in @steps {
    :open(group) = step.measure else continue
    for rank in group.rank..opens.size { opens[rank] = max(opens[rank], step.at) }
  }

  opens
}

// The interval that's in force at this time, or none if it hasn't been changed yet.
pub fn Timetable.interval_at(self, now: Duration) -> Duration? {
  for step in reverse @steps {
    if step.at <= now and step.measure is :interval(length, _) { return length }
  }

  none
}

// The registrar's timetable for the morning, as the user wrote it.

import ./receipt { Group, Openings }
import ./units { Period }

pub data Step { at: Duration, measure: Measure }

pub type Measure = open(Group) | pause(lasts: Duration) | interval(Period, written: Text)

// The steps are in order of time, and then in the order given.
pub data Timetable { steps: List<Step> = [] }

spec fn Step.holds_back(self, group: Group) -> Bool {
  @measure is :open(named) and named.rank <= group.rank
}

// A group with no opening of its own opens with the one above it, and the first at 0s.
pub fn Timetable.openings(self) -> Openings {
  claim every group: Group {
    every step in @steps { not step.holds_back(group) or result[group.rank] >= step.at }
  }

  claim every group: Group {
    result[group.rank] == 0s
      or any step in @steps { step.holds_back(group) and result[group.rank] == step.at }
  }

  var opens = receipt.all_open
  for step in @steps {
    :open(group) = step.measure else continue
    for rank in group.rank..opens.size { opens[rank] = max(opens[rank], step.at) }
  }

  opens
}

// The interval that's in force at this time, or none if it hasn't been changed yet.
pub fn Timetable.interval_at(self, now: Duration) -> Duration? {
  for step in reverse @steps {
    if step.at <= now and step.measure is :interval(length, _) { return length }
  }

  none
}

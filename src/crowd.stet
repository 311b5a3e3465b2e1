// Who comes on registration morning, and what they do.

import random
import ./chance { between, happens }
import ./options { Options }
import ./receipt { Group }

// Student n is the nth of the crowd.
pub data Person {
  group: Group,
  arrives: Duration,
  extra_tabs: List<Duration> = [],  // when they're opened
  absence: Absence? = none,
}

// All of the student's tabs are dead to the world until they're back, if they ever are.
pub data Absence { from: Duration, back: Duration? }

pub fn Person.absence_at(self, now: Duration) -> Absence? {
  absence = try @absence
  has_ended = absence.back is some(back) and back <= now
  if absence.from <= now and not has_ended { absence } else { none }
}

pub fn generate(options: Options, edit rng: random.Rng) -> List<Person> {
  var crowd = List<Person>()
  for _ in 0..options.students {
    // The earlier of two times, so that the crowd is thickest as the doors open.
    arrives = min(between(edit rng, 0s, options.rush), between(edit rng, 0s, options.rush))
    var person = Person { group: choose_group(edit rng), arrives }
    person.absence = choose_absence(options, arrives, edit rng)
    if happens(edit rng, options.extra_tabs) { person.extra_tabs = extra_tabs(edit rng, arrives) }

    crowd.push(person)
  }

  crowd
}

fn choose_group(edit rng: random.Rng) -> Group {
  if happens(edit rng, 4) { :priority } else { Group.all[rng.between(1, Group.all.size - 1)] }
}

fn choose_absence(options: Options, arrives: Duration, edit rng: random.Rng) -> Absence? {
  from = arrives + 1s + between(edit rng, 0s, options.expected_length())
  if happens(edit rng, options.quit) { return Absence { from, back: none } }
  if not happens(edit rng, options.away) { return none }
  Absence { from, back: from + between(edit rng, 10s, 3m) }
}

// Half of them race the first tab for a place, and the others are opened out of impatience.
fn extra_tabs(edit rng: random.Rng, arrives: Duration) -> List<Duration> {
  var times = List<Duration>()
  for _ in 0..rng.between(1, 3) {
    times.push(if happens(edit rng, 50) { arrives } else { arrives + between(edit rng, 0s, 2m) })
  }

  times
}

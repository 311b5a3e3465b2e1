// Who comes on registration morning, and what they do.

import random
import ./network { between, happens }
import ./options { Options }
import ./receipt { Group }

// Student n is the nth of the crowd.
pub data Person {
  group: Group,
  arrives: Duration,
  extra_tabs: List<Duration> = [],  // when they're opened
}

pub fn generate(options: Options, edit rng: random.Rng) -> List<Person> {
  var crowd = List<Person>()
  for _ in 0..options.students {
    // The earlier of two times, so that the crowd is thickest as the doors open.
    arrives = min(between(edit rng, 0s, options.rush), between(edit rng, 0s, options.rush))
    var person = Person { group: choose_group(edit rng), arrives }
    if happens(edit rng, options.extra_tabs) { person.extra_tabs = extra_tabs(edit rng, arrives) }

    crowd.push(person)
  }

  crowd
}

fn choose_group(edit rng: random.Rng) -> Group {
  if happens(edit rng, 4) { :priority } else { Group.all[rng.between(1, Group.all.size - 1)] }
}

// Half of them race the first tab for a place, and the others are opened out of impatience.
fn extra_tabs(edit rng: random.Rng, arrives: Duration) -> List<Duration> {
  var times = List<Duration>()
  for _ in 0..rng.between(1, 3) {
    times.push(if happens(edit rng, 50) { arrives } else { arrives + between(edit rng, 0s, 2m) })
  }

  times
}

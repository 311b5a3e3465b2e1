// What the tests of whole mornings share: ways to set one up, to run it and to see who went in.

import random
import ../changes
import ../crowd { Absence, Person }
import ../options { Options }
import ../receipt { Group, Student }
import ../server_change { ServerChange }
import ../simulation { Simulation, staged }
import ../timetable { Timetable }

// Runs a morning, which has to end with everyone who stayed in, and with a clean audit.
pub fn finished(take unrun: Simulation) -> Simulation {
  var morning = unrun
  expect morning.run() == :everyone_done
  expect morning.audit.breaches.is_empty()
  morning
}

pub fn admitted(morning: Simulation) -> List<Int> {
  morning.registrar.line.admissions.map(admission => admission.receipt.student)
}

pub fn admission_times(morning: Simulation) -> List<Duration> {
  morning.registrar.line.admissions.map(admission => admission.at)
}

// The estimates on record that came after the student went in, or while their tabs were dead.
pub fn unseen_estimates(morning: Simulation) -> List<(Student, Duration)> {
  var unseen = List<(Student, Duration)>()
  for student, history in morning.audit.histories {
    went_in = history.turn.map(turn => morning.registrar.line.admissions[turn - 1].at)
    for recorded in [morning.estimates.first(student), morning.estimates.last(student)] {
      shown = recorded?.shown else continue
      if (went_in is some(at) and at < shown)
          or morning.crowd[student - 1].absence_at(shown) is not none {
        unseen.push((student, shown))
      }
    }
  }

  unseen
}

// A morning on which nobody leaves the keyboard.
pub fn everyone_stays(chosen: Options) -> Simulation {
  Simulation(Options { ..chosen, away: 0, quit: 0 })
}

// The options and their seed make the crowd, but only these changes happen.
pub fn with_random_crowd(
  chosen: Options,
  plan: [ServerChange],
  timetable: Timetable = Timetable {},
) -> Simulation {
  var rng = random.new(chosen.seed)
  staged(chosen, crowd.generate(chosen, edit rng), plan, timetable)
}

// Each time that this student is moved, they hold up the line for a whole grace period.
pub const gone_senior = Person {
  group: :senior,
  arrives: 0s,
  absence: Absence { from: 3s, back: none },
}

// Three seniors wait on server 1, and one may go in each minute. The first leaves at 10s.
pub fn three_seniors(back: Duration?, plan: [ServerChange]) -> Simulation {
  people = [
    Person { group: :senior, arrives: 1s, absence: Absence { from: 10s, back } },
    Person { group: :senior, arrives: 2s },
    Person { group: :senior, arrives: 3s },
  ]

  staged(Options { servers: 1, interval: 1m, grace: 5m, loss: 0 }, people, plan)
}

pub fn timetable_of(words: [Text]) -> Timetable {
  changes.parse_all(words, first_servers: 0).timetable
}

// A senior and two juniors wait from the start, and one may go in every 10 seconds.
pub fn timetabled(words: [Text]) -> Simulation {
  people = [Group.senior, Group.junior, Group.junior].map(group => Person { group, arrives: 0s })
  chosen = Options { servers: 1, interval: 10s, loss: 0 }
  staged(chosen, people, timetable: timetable_of(words))
}

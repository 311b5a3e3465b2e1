// The estimates that students are shown over a whole morning: how near they come, and how they're
// rounded.

import ../crowd { Person }
import ../estimates { Estimate }
import ../forecast { Outlook }
import ../options { Options }
import ../simulation { Simulation, staged }
import ./generated { Bunch, Millis, Ruling, Seconds, Weather, opening_of, rough_morning, words_of }
import ./helpers { everyone_stays, finished, unseen_estimates }

// How far out each student's first estimate was, if they were shown one.
fn estimate_errors(morning: Simulation) -> List<Duration> {
  morning.registrar.line.admissions.filter_map(admission => {
    first = try morning.estimates.first(admission.receipt.student)
    (first.shown + first.outlook.wait - admission.at).abs()
  })
}

test "an estimate allows for the time until the next slot" {
  people = [Person { group: :senior, arrives: 20s }]
  morning = finished(staged(Options { interval: 1m, loss: 0 }, people))
  first = morning.estimates.first(1) else panic("no estimate was shown")
  expect 1m <= first.shown + first.outlook.wait < 1m + 2s
}

test "on a calm morning, everyone's first estimate comes true to within 15 seconds" {
  morning = finished(everyone_stays(Options { students: 600, rush: 5s, interval: 200ms, churn: 0 }))
  errors = estimate_errors(morning)
  expect errors.size > 550 and errors.max() is some(worst) and worst < 15s
}

test "on a slow morning with hardly any line, estimates come true to within a minute" {
  morning = finished(everyone_stays(Options { students: 100, rush: 1h, interval: 10s, churn: 0 }))
  errors = estimate_errors(morning)
  expect errors.size > 50 and errors.max() is some(worst) and worst < 1m
}

type IntervalSeconds = Int where 2 <= it <= 20

// The same bunch of students arrives again and again, at a third of the rate of admission.
test "when the line keeps clearing, no estimate is out by more than it takes to clear" (
  bunch: Bunch,
  seconds: IntervalSeconds,
  seed: u8,
) {
  set_time_limit(120s)
  interval = seconds * 1s
  clears_in = interval * bunch.size
  var people = List<Person>()
  for round in 1..=6 {
    for group in bunch {
      people.push(Person { group, arrives: clears_in * 3 * round })
    }
  }

  morning = finished(staged(Options { servers: 1, interval, loss: 0, seed }, people))

  // An estimate counts from a snapshot, which takes up to 3 seconds to be replaced on a tab.
  for error in estimate_errors(morning) { expect error <= clears_in + 3s }
}

test "an answer that comes too late isn't reported as a student's estimate" {
  morning =
    finished(Simulation(Options { students: 200, rush: 10s, delay: 2s, quit: each(0, 100) }))
  expect unseen_estimates(morning) == []
}

// Counts up to the figure that a student should see, a step at a time.
fn plainly_rounded(exact: Estimate, step: Duration, opens: Duration) -> Estimate {
  var wait = 0s
  while (exact.outlook.wait - wait) * 2 >= step or exact.shown + wait < opens { wait += step }
  Estimate { ..exact, outlook: Outlook { ..exact.outlook, wait } }
}

test "rounding changes the waits that are shown, and nothing else about a morning" (
  millis: Millis,
  delays: [Seconds?; 5],
  rulings: [(Seconds, Ruling)],
  weather: Weather,
  seed: u8,
) {
  set_time_limit(120s)
  chosen = Options {
    ..rough_morning(weather, seed),
    changes: words_of(delays, rulings),
    students: 12,
  }

  step = millis * 1ms
  var exact = Simulation(chosen), rounded = Simulation(Options { ..chosen, round: step })
  expect rounded.run() == exact.run() and rounded.agenda.now == exact.agenda.now
  expect rounded.audit.breaches.is_empty()
  expect rounded.network.traffic == exact.network.traffic
  expect rounded.registrar.line.admissions == exact.registrar.line.admissions
  expect rounded.tabs == exact.tabs
  for student, history in exact.audit.histories {
    opens = opening_of(history.receipt.place.group.rank, delays)
    expect rounded.audit.histories[student] == history
    expect rounded.estimates.first(student)
      == exact.estimates.first(student).map(first => plainly_rounded(first, step, opens))
    expect rounded.estimates.last(student)
      == exact.estimates.last(student).map(last => plainly_rounded(last, step, opens))
  }
}

// When students go in under openings, pauses and interval changes.

import ../crowd { Person }
import ../options { Options }
import ../receipt { Group }
import ../registrar { Registrar }
import ../simulation { Simulation, replace_registrar, staged }
import ./generated {
  Bunch, Mishap, Ruling, Seconds, Weather, opening_of, plan_of, rough_morning, words_of,
}
import ./helpers { admission_times, finished, timetable_of, timetabled, with_random_crowd }

fn times_under(words: [Text]) -> List<Duration> { admission_times(finished(timetabled(words))) }

test "a group goes in from the first slot after it opens, however long that takes" {
  expect times_under(["open:junior@40s"]) == [10s, 40s, 50s]
  expect times_under(["open:junior@40001ms"]) == [10s, 50s, 60s]
  expect times_under(["open:priority@30m"]) == [30m, 30m + 10s, 30m + 20s]
}

test "a pause takes the slot at its start, and leaves the one at its end" {
  expect times_under(["pause@20s+10s"]) == [10s, 30s, 40s]
  expect times_under(["pause@20s+0s"]) == [10s, 20s, 30s]
  expect times_under(["pause@21s+8s"]) == [10s, 20s, 30s]
  expect times_under(["pause@0s+30m"]) == [30m, 30m + 10s, 30m + 20s]
}

test "a short pause doesn't end a longer one" {
  expect times_under(["pause@15s+1m", "pause@20s+5s"]) == [10s, 80s, 90s]
}

test "a new interval counts from the last slot, used or not, and starts no sooner than it's set" {
  expect times_under(["interval:30s@20s"]) == [10s, 40s, 70s]
  expect times_under(["interval:2s@17s"]) == [10s, 17s, 19s]
  expect times_under(["interval:10s@15s"]) == [10s, 20s, 30s]
  expect times_under(["interval:3s@0s"]) == [3s, 6s, 9s]
  expect times_under(["pause@15s+10s", "interval:7s@26s"]) == [10s, 27s, 34s]
}

test "of two intervals for the same time, the later word stands" {
  expect times_under(["interval:2s@17s", "interval:30s@17s"]) == [10s, 40s, 70s]
  expect times_under(["interval:30s@17s", "interval:2s@17s"]) == [10s, 17s, 19s]
}

test "a timetable changes neither the crowd nor the random server changes" {
  chosen = Options { students: 20, interval: 2s, rush: 10s, churn: each(none, 3), until: 40s }
  var plain = Simulation(chosen)
  var timed = Simulation(Options { ..chosen, changes: ["open:junior@30s"] })
  _ = plain.run()
  _ = timed.run()
  expect timed.crowd == plain.crowd
  expect timed.server_changes_made == plain.server_changes_made
    and plain.server_changes_made.size >= 3
}

test "a registrar that doesn't know of an opening is found out" {
  var morning = timetabled(["open:junior@25s"])
  replace_registrar(
    edit morning,
    Registrar(morning.registrar.roster, [1], interval: 10s, grace: 30s),
  )
  _ = morning.run()
  expect morning.audit.breaches.map(found => (found.at, found.rule)) == [(20s, :unopened)]
}

test "under any timetable, no rule is broken and no estimate ends before its group opens" (
  delays: [Seconds?; 5],
  rulings: [(Seconds, Ruling)],
  mishaps: [(Seconds, Mishap)],
  weather: Weather,
  seed: u8,
) {
  set_time_limit(120s)
  chosen = rough_morning(weather, seed)
  timetable = timetable_of(words_of(delays, rulings))
  morning = finished(with_random_crowd(chosen, plan_of(mishaps), timetable))
  for student, history in morning.audit.histories {
    opens = opening_of(history.receipt.place.group.rank, delays)
    for recorded in [morning.estimates.first(student), morning.estimates.last(student)] {
      if recorded is some(estimate) { expect estimate.shown + estimate.outlook.wait >= opens }
    }
  }
}

// A plain model of the timetable, a tenth of a second at a time, for students who are all there by
// 100ms. The servers need a moment to learn of an interval under a second, so in its first 2
// seconds a slot counts only if it was `used`.
fn plain_times(
  groups: [Group],
  delays: [Seconds?],
  rulings: [(Seconds, Ruling)],
  used: [Duration],
) -> List<Duration> {
  var times = List<Duration>(), interval = 20, last_slot = 0, tenth = 0
  ranks = groups.map(group => group.rank).sorted()
  while times.size < ranks.size {
    var is_paused = false, is_settling = false
    for (at, ruling) in rulings {
      match ruling {
        :pause(lasts) => if at * 10 <= tenth < (at + lasts) * 10 { is_paused = true }
        :interval(tenths) => {
          if at * 10 == tenth { interval = tenths }
          if at * 10 <= tenth < (at + 2) * 10 and tenths < 10 { is_settling = true }
        }
      }
    }

    if tenth - last_slot >= interval {
      last_slot = tenth
      opens = opening_of(ranks[times.size], delays) / 100ms
      is_missed = is_settling and not used.has(tenth * 100ms)
      if not is_paused and tenth >= opens and not is_missed { times.push(tenth * 100ms) }
    }

    tenth += 1
  }

  times
}

test "on a calm morning, students go in just when the timetable says" (
  groups: Bunch,
  delays: [Seconds?; 5],
  rulings: [(Seconds, Ruling)],
) {
  set_time_limit(120s)
  people = groups.map(group => Person { group, arrives: 0s })
  chosen = Options { servers: 1, interval: 2s, loss: 0, delay: 1ms }
  timetable = timetable_of(words_of(delays, rulings))
  morning = finished(staged(chosen, people, timetable: timetable))
  times = admission_times(morning)
  expect times == plain_times(groups, delays, rulings, used: times)
}

// That students keep their places over a whole morning, whatever happens to the servers and the
// network. The tests of whole mornings on other subjects are in src/mornings/.

import ./mornings/generated { Mishap, Seconds, ServerCount, Weather, plan_of, rough_morning }
import ./mornings/helpers {
  admission_times, admitted, everyone_stays, finished, three_seniors, unseen_estimates,
  with_random_crowd,
}
import ./server_change { Action, ServerChange }

// The order of admission

// The order that the spec asks for, if everyone is in line before the first admission.
fn fair_order(morning: Simulation) -> List<Int> {
  var order = List<Int>()
  for group in Group.all {
    for entry in morning.registrar.line.entries {
      if morning.crowd[entry.receipt.student - 1].group == group {
        order.push(entry.receipt.student)
      }
    }
  }

  order
}

test "students go in by group and then by arrival, one in each interval" {
  people = [
    Person { group: :junior, arrives: 1s },
    Person { group: :first_year, arrives: 2s },
    Person { group: :junior, arrives: 3s, extra_tabs: [3s, 4s, 5m] },
    Person { group: :senior, arrives: 4s },
  ]

  morning = finished(staged(Options { interval: 10s, loss: 0 }, people))
  expect admitted(morning) == [4, 1, 3, 2]
  expect admission_times(morning) == [10s, 20s, 30s, 40s]
  expect morning.tabs.map(node => node.turn) == [2, 4, 3, 3, 3, 3, 1]
}

test "lost and repeated messages and racing tabs don't disturb the order" (seed: u8) {
  morning = finished(everyone_stays(Options {
    students: 12,
    churn: 0,
    rush: 1s,
    interval: 20s,
    extra_tabs: 100,
    loss: 10,
    repeats: 50,
    seed,
  }))

  expect admitted(morning).size == 12
  expect admitted(morning) == fair_order(morning)
}

test "servers are added, retired, crashed and cut off without disturbing the order" (seed: u8) {
  plan: List<Text> = [
    "add@21s", "crash:1@39.9s", "cut:2@55s+40s", "retire:3@58s", "crash:4@59s", "add@2m",
  ]
  morning = finished(everyone_stays(Options {
    students: 16,
    servers: 3,
    rush: 1s,
    interval: 20s,
    changes: plan,
    seed,
  }))

  expect admitted(morning).size == 16
  expect admitted(morning) == fair_order(morning)
  expect morning.servers.keys().sorted() == [2, 5]
  expect morning.registrar.line.entries.any(entry => entry.grace_ends is not none)
}

test "the line outlives the loss of every server" {
  plan: List<Text> =
    each(["crash:1@15s", "add@30m"], ["cut:1@15s+30m"], ["retire:1@15s", "add@30m"])
  morning = finished(everyone_stays(Options {
    students: 8,
    servers: 1,
    rush: 1s,
    interval: 10s,
    changes: plan,
  }))

  expect admitted(morning) == fair_order(morning)
  expect morning.registrar.line.admissions[1].at > 30m
}

// Who may be passed

fn admissions_if_first_is(back: Duration?, plan: [ServerChange]) -> List<(Int, Duration)> {
  morning = finished(three_seniors(back, plan))
  morning.registrar.line.admissions.map(admission => (Int(admission.receipt.student), admission.at))
}

test "a student who steps away is passed, and is next when they're back" {
  expect admissions_if_first_is(back: 90s, []) == [(2, 1m), (1, 2m), (3, 3m)]
  expect admissions_if_first_is(back: none, []) == [(2, 1m), (3, 2m)]
}

test "after a server change, the line waits for them until their grace period ends" {
  action = each(Action.crash(1), Action.retire(1), Action.cut(1, 10s))
  plan = [ServerChange { at: 15s, action: :add }, ServerChange { at: 20s, action }]
  expect admissions_if_first_is(back: 270s, plan) == [(1, 5m), (2, 6m), (3, 7m)]
  expect admissions_if_first_is(back: 390s, plan) == [(2, 6m), (1, 7m), (3, 8m)]
  expect admissions_if_first_is(back: none, plan) == [(2, 6m), (3, 7m)]
}

test "nobody who stays at the keyboard is passed, while the line moves through server changes" (
  seed: u8,
) {
  set_time_limit(120s)
  morning =
    finished(everyone_stays(Options { students: 150, rush: 20s, interval: 400ms, churn: 10, seed }))
  expect morning.audit.admitted == 150
  expect morning.audit.histories.all((_, history) => not history.was_passed)
  expect morning.audit.histories.any((_, history) => history.moves > 0)
}

test "lost or late answers don't get a student passed while they're at the keyboard" {
  set_time_limit(120s)
  (loss, delay) = each((40, 300ms), (0, 12s))
  morning = finished(everyone_stays(Options { students: 1500, rush: 5s, churn: 0, loss, delay }))
  passed = morning.audit.histories.filter_map((student, history) => {
    if history.was_passed { student } else { none }
  })

  expect passed == []
}

// Bad networks

test "a slow network isn't mistaken for one lost server after another" {
  morning = finished(Simulation(Options {
    students: 300,
    rush: 5s,
    churn: 0,
    quit: 20,
    delay: 10s,
    interval: 1s,
  }))

  expect morning.registrar.decisions.all(decision => decision.at < 20s)
}

test "whatever goes wrong, no rule is broken and everyone who stays gets in" (
  mishaps: [(Seconds, Mishap)],
  weather: Weather,
  servers: ServerCount,
  grace: Seconds,
  seed: u8,
) {
  set_time_limit(120s)
  chosen = Options {
    ..rough_morning(weather, seed),
    students: 25,
    servers,
    rush: 10s,
    grace: grace * 1s,
    extra_tabs: 50,
  }

  morning = finished(with_random_crowd(chosen, plan_of(mishaps)))
  expect unseen_estimates(morning) == []

  order = admitted(morning)
  expect Set.of(order).size == order.size
  for node in morning.tabs {
    quits = morning.crowd[node.student - 1].absence is some(absence) and absence.back is none
    expect quits or (node.turn is some(turn) and order[turn - 1] == node.student)
  }
}

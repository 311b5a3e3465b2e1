fn finished(options: Options) -> Simulation {
  var simulation = Simulation(options)
  expect simulation.run() == :everyone_done
  simulation
}

fn Simulation.admitted(self) -> List<Int> {
  @registrar.line.admissions.map(admission => admission.receipt.student)
}

// The order that the spec asks for, if everyone is in line before the first admission.
fn Simulation.fair_order(self) -> List<Int> {
  var order = List<Int>()
  for group in Group.all {
    for entry in @registrar.line.entries {
      if @crowd[entry.receipt.student - 1].group == group { order.push(entry.receipt.student) }
    }
  }

  order
}

test "students go in by group and then by arrival, one in each interval" {
  people = [
    Person { group: :junior, arrives: 1s },
    Person { group: :first_year, arrives: 2s },
    Person { group: :junior, arrives: 3s, extra_tabs: [3s, 4s, 5m] },
    Person { group: :senior, arrives: 4s },
  ]

  var simulation = Simulation.of(Options { interval: 10s, loss: 0 }, people, plan: [])
  expect simulation.run() == :everyone_done
  expect simulation.admitted() == [4, 1, 3, 2]
  expect simulation.registrar.line.admissions.map(admission => admission.at) == [10s, 20s, 30s, 40s]
  expect simulation.tabs.map(node => node.turn) == [2, 4, 3, 3, 3, 3, 1]
}

test "lost and repeated messages and racing tabs don't disturb the order" (seed: u8) {
  simulation = finished(Options {
    students: 12,
    churn: 0,
    rush: 1s,
    interval: 20s,
    extra_tabs: 100,
    loss: 10,
    repeats: 50,
    seed,
  })

  expect simulation.admitted().size == 12
  expect simulation.admitted() == simulation.fair_order()
}

test "a run ends when its time is up, or when nothing gets through" {
  var stopped = Simulation(Options { students: 50, until: 5s })
  expect stopped.run() == :out_of_time and stopped.agenda.now == 5s

  var cut_off = Simulation(Options { students: 3, loss: 100 })
  expect cut_off.run() == :stalled and cut_off.admitted().is_empty()
}

test "servers are added, retired, crashed and cut off without disturbing the order" (seed: u8) {
  plan: List<Text> = [
    "add@21s", "crash:1@39.9s", "cut:2@55s+40s", "retire:3@58s", "crash:4@59s", "add@2m",
  ]
  simulation =
    finished(Options { students: 16, servers: 3, rush: 1s, interval: 20s, changes: plan, seed })
  expect simulation.admitted().size == 16
  expect simulation.admitted() == simulation.fair_order()
  expect simulation.servers.keys().sorted() == [2, 5]
  expect simulation.registrar.line.entries.any(entry => entry.grace_ends is not none)
}

test "the line outlives the loss of every server" {
  plan: List<Text> =
    each(["crash:1@15s", "add@30m"], ["cut:1@15s+30m"], ["retire:1@15s", "add@30m"])
  simulation = finished(Options { students: 8, servers: 1, rush: 1s, interval: 10s, changes: plan })
  expect simulation.admitted() == simulation.fair_order()
  expect simulation.registrar.line.admissions[1].at > 30m
}

fn finished(options: Options) -> Simulation {
  var simulation = Simulation(options)
  expect simulation.run() == :everyone_done
  simulation
}

fn Simulation.admitted(self) -> List<Int> {
  @registrar.line.admissions.map(admission => admission.receipt.student)
}

// The order that the spec asks for, if everyone is in line before the first admission.
fn Simulation.fair_order(self) -> List<Int> {
  var order = List<Int>()
  for group in Group.all {
    for entry in @registrar.line.entries {
      if @crowd[entry.receipt.student - 1].group == group { order.push(entry.receipt.student) }
    }
  }

  order
}

test "students go in by group and then by arrival, one in each interval" {
  people = [
    Person { group: :junior, arrives: 1s },
    Person { group: :first_year, arrives: 2s },
    Person { group: :junior, arrives: 3s, extra_tabs: [3s, 4s, 5m] },
    Person { group: :senior, arrives: 4s },
  ]

  var simulation = Simulation.of(Options { interval: 10s, loss: 0 }, people)
  expect simulation.run() == :everyone_done
  expect simulation.admitted() == [4, 1, 3, 2]
  expect simulation.registrar.line.admissions.map(admission => admission.at) == [10s, 20s, 30s, 40s]
  expect simulation.tabs.map(node => node.turn) == [2, 4, 3, 3, 3, 3, 1]
}

test "lost and repeated messages and racing tabs don't disturb the order" (seed: u8) {
  simulation = finished(Options {
    students: 12,
    rush: 1s,
    interval: 20s,
    extra_tabs: 100,
    loss: 10,
    repeats: 50,
    seed,
  })

  expect simulation.admitted().size == 12
  expect simulation.admitted() == simulation.fair_order()
}

test "a run ends when its time is up, or when nothing gets through" {
  var stopped = Simulation(Options { students: 50, until: 5s })
  expect stopped.run() == :out_of_time and stopped.agenda.now == 5s

  var cut_off = Simulation(Options { students: 3, loss: 100 })
  expect cut_off.run() == :stalled and cut_off.admitted().is_empty()
}

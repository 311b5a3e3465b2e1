import ./offer { Offer }
import ./receipt { Receipt }

// Students 1 to 9 are seniors.
fn registrar_with(servers: [ServerId]) -> Registrar {
  var roster = Map<Student, Group>()
  for student in 1..=9 { roster[student] = :senior }
  Registrar(roster, servers, interval: 1s, grace: 30s)
}

// The receipt of a student whose arrival number is the same as their own.
fn receipt_of(student: Student) -> Receipt {
  Receipt { student, place: Place { group: :senior, arrival: student } }
}

fn Registrar.knock(
  edit self,
  student: Student,
  server: ServerId,
  receipt: Receipt? = none,
) -> Notice? {
  var out = List<Envelope>()
  @receive(:lookup(server, CheckIn { tab: 0, student, receipt }), 0s, edit out)
  [:to_server(_, :relay(_, notice))] = out else return none
  notice
}

fn report_of(server: ServerId, round: Size, applied: Size, ready: [Student] = []) -> Report {
  Report {
    server,
    round,
    offer: Offer { applied, ready: ready.map(student => receipt_of(student).place) },
  }
}

fn Registrar.orders_after(edit self, report: Report, now: Duration = 0s) -> List<Order> {
  var out = List<Envelope>()
  @receive(:report(report), now, edit out)
  [:to_server(_, :orders(_, orders))] = out else return []
  orders
}

test "a second tab, on another server, is sent to the place that the first one got" {
  var registrar = registrar_with([1, 2])
  expected = Notice { receipt: receipt_of(1), status: :assigned(1) }
  expect registrar.knock(1, server: 1) == expected
  expect registrar.knock(1, server: 2) == expected
  expect registrar.line.entries.size == 1
}

test "a forged receipt buys nothing" {
  var registrar = registrar_with([1])
  _ = registrar.knock(1, server: 1)
  forged = Receipt { student: 2, place: Place { group: :priority, arrival: 1 } }
  for _ in 0..2 {
    expect registrar.knock(2, server: 1, receipt: forged)?.receipt == receipt_of(2)
  }

  expect registrar.knock(10, server: 1) is none
}

test "orders are repeated until they're acknowledged, and a stale report is ignored" {
  var registrar = registrar_with([1])
  _ = registrar.knock(1, server: 1)
  for round in 1..=2 {
    expect registrar.orders_after(report_of(1, round, applied: 0)) == [:welcome(receipt_of(1), 0)]
  }

  expect registrar.orders_after(report_of(1, round: 4, applied: 1, ready: [1])).is_empty()
  expect registrar.orders_after(report_of(1, round: 3, applied: 0)).is_empty()
  expect registrar.offers[1].applied == 1
}

test "an admitted student who asks again is shown the same admission" {
  var registrar = registrar_with([1, 2])
  _ = registrar.knock(1, server: 1)
  _ = registrar.orders_after(report_of(1, round: 1, applied: 1, ready: [1]))
  registrar.admit(0s)
  expect registrar.knock(1, server: 2) == Notice { receipt: receipt_of(1), status: :admitted(1) }

  registrar.admit(1s)
  expect registrar.orders_after(report_of(1, round: 2, applied: 1, ready: [1]))
    == [:admit(receipt_of(1).place, 1)]
}

// Student n knocks at the nth of these servers.
fn registrar_holding(servers: [ServerId], homes: [ServerId]) -> Registrar {
  var registrar = registrar_with(servers)
  for at, server in homes { _ = registrar.knock(at + 1, server) }
  registrar
}

fn Registrar.homes(self) -> List<ServerId?> { @line.entries.map(entry => entry.home?.server) }

test "a new server takes every second student of the longest queue" {
  var registrar = registrar_holding([1, 2], homes: [1, 2, 2, 2, 2])
  orders = registrar.orders_after(report_of(3, round: 1, applied: 0), 1s)
  expect orders == [:adopt(receipt_of(3)), :adopt(receipt_of(5))]
  expect registrar.homes() == [1, 2, 3, 2, 3]
  expect registrar.line.entries.map(entry => entry.grace_ends) == [none, none, 31s, none, 31s]
  expect registrar.decisions == [Decision { at: 1s, server: 3, kind: :split(2), moved: 2 }]
}

test "a retiring server's queue merges into the shortest one, just once" {
  var registrar = registrar_holding([1, 2, 3], homes: [1, 1, 2, 2, 3])
  for round in 1..=2 {
    orders = registrar.orders_after(Report { ..report_of(1, round, applied: 2), is_leaving: true })
    expect orders == [:release(receipt_of(1).place, 3), :release(receipt_of(2).place, 3), :stop]
  }

  expect registrar.homes() == [3, 3, 2, 2, 3]
  expect registrar.knock(6, server: 1) is none
}

test "a silent server's students are shared out, and it's told so if it comes back" {
  var registrar = registrar_holding([1, 2, 3], homes: [1, 1, 1, 2])
  for server in [2, 3] {
    _ = registrar.orders_after(report_of(server, round: 1, applied: 0), 2s)
  }

  registrar.watch(2999ms)
  expect registrar.homes() == [1, 1, 1, 2]
  registrar.watch(3s)
  expect registrar.homes() == [3, 2, 3, 2]

  orders = registrar.orders_after(report_of(1, round: 1, applied: 3, ready: [1, 2, 3]), 4s)
  expect orders is [:release(_, some(3)), :release(_, some(2)), :release(_, some(3)), :adopt(_)]
  registrar.admit(4s)
  expect registrar.line.admissions.is_empty()
}

test "when every server is lost, the grace period starts again with the next one" {
  var registrar = registrar_holding([1, 2], homes: [1, 2])
  registrar.watch(3s)
  expect registrar.homes() == [none, none]

  _ = registrar.orders_after(report_of(3, round: 1, applied: 0), 1h)
  _ = registrar.orders_after(report_of(3, round: 2, applied: 2, ready: [2]), 1h)
  registrar.admit(1h + 29s)
  expect registrar.line.admissions.is_empty()
  registrar.admit(1h + 30s)
  expect registrar.line.admissions.map(admission => admission.receipt) == [receipt_of(2)]
}

// Server 2 is lost at 3s and again at 7s, while server 1 stays. Its latest report was its 5th.
fn twice_lost() -> Registrar {
  var registrar = registrar_holding([1, 2], homes: [1, 2])
  _ = registrar.orders_after(report_of(1, round: 1, applied: 0), 3s)
  registrar.watch(3s)
  _ = registrar.orders_after(report_of(2, round: 5, applied: 0), 4s)
  _ = registrar.orders_after(report_of(1, round: 2, applied: 0), 7s)
  registrar.watch(7s)
  registrar
}

fn Registrar.kept_out_at(self) -> List<Duration> {
  @decisions.filter(decision => decision.kind == :kept_out(2m)).map(decision => decision.at)
}

test "a server that's kept out gets its orders, the snapshot and answers, but no newcomer" {
  var registrar = twice_lost(), out = List<Envelope>()
  registrar.publish(8s)
  registrar.receive(:report(report_of(2, round: 6, applied: 3)), 8s, edit out)
  expect out is [:to_server(2, :snapshot(_)), :to_server(2, :orders(3, [:release(_, some(1))]))]
  expect registrar.knock(2, server: 2) == Notice { receipt: receipt_of(2), status: :assigned(1) }
  expect registrar.knock(3, server: 2) is none
  expect registrar.homes() == [1, 1]
}

test "overtaken reports start and keep up the count, but only a new one ends the wait" {
  var registrar = twice_lost()
  for second in 10..=130 {
    _ = registrar.orders_after(report_of(2, round: 1, applied: 0), second * 1s)
  }

  expect registrar.kept_out_at() == [10s] and registrar.homes() == [1, 1]
  now = each(130s, 133s - 1us, 133s)
  _ = registrar.orders_after(report_of(2, round: 6, applied: 0), now)
  expect registrar.homes() == if now < 133s { [1, 2] } else { [1, 1] }
  expect registrar.kept_out_at() == if now < 133s { [10s] } else { [10s, 133s] }
}

test "a server isn't said to be kept out if it comes back to retire, or as the only one" {
  var registrar = twice_lost()
  is_leaving = each(true, false)
  if not is_leaving { registrar.watch(10s) }
  _ = registrar.orders_after(Report { ..report_of(2, round: 6, applied: 0), is_leaving }, 10s)
  expect registrar.kept_out_at() == []
  expect registrar.homes() == if is_leaving { [1, 1] } else { [2, 2] }
}

test "a count that starts with no server in service isn't told of, but still holds" {
  var registrar = twice_lost()
  registrar.watch(10s)
  _ = registrar.orders_after(report_of(2, round: 1, applied: 0), 10s)
  _ = registrar.orders_after(report_of(1, round: 3, applied: 0), 11s)
  for round in 6..=7 {
    _ = registrar.orders_after(report_of(2, round, applied: 0), round * 2s)
  }

  expect registrar.homes() == [1, 1] and registrar.kept_out_at() == []
}

test "a snapshot merges every server's students, and leaves out those who are in or absent" {
  var registrar = registrar_holding([1, 2], homes: [1, 2, 1, 2])
  _ = registrar.orders_after(report_of(1, round: 1, applied: 2, ready: [1, 3]))
  _ = registrar.orders_after(report_of(2, round: 1, applied: 2, ready: [4]))
  registrar.admit(0s)
  registrar.publish(0s)
  snapshot = registrar.snapshot else panic("no snapshot was published")
  expect snapshot.line == [receipt_of(3).place, receipt_of(4).place]
  expect snapshot.inflows.has(Inflow { group: :senior, recent: 0, expected: 5 })
}

test "an arrival counts toward the pace for as long as 300 admissions take" {
  var registrar = registrar_with([1])
  registrar.publish(0s)
  _ = registrar.knock(1, server: 1)
  for second in 1..=301 {
    registrar.publish(second * 1s)
    snapshot = registrar.snapshot else panic("no snapshot was published")
    expect snapshot.window == min(second, 300) * 1s
    expect snapshot.inflows.sum(inflow => inflow.recent) == if second <= 300 { 1 } else { 0 }
  }
}

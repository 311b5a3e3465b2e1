// The real nodes never break a rule, so these tests hand the audit histories that do.
import ./mornings/helpers { timetable_of }
import ./offer { Offer }
import ./protocol { CheckIn, Order }

const ann = Receipt { student: 7, place: Place { group: :senior, arrival: 1 } }
const ben = Receipt { student: 8, place: Place { group: :senior, arrival: 2 } }
const cho = Receipt { student: 9, place: Place { group: :priority, arrival: 3 } }

// They're all on server 1, of two.
fn three_waiting() -> Audit {
  var audit = Audit([1, 2], interval: 1s, grace: 30s)
  for issued in [ann, ben, cho] { audit.joined(issued, issued.place.group, 1, 0s) }
  audit
}

fn Audit.findings(self) -> List<(Rule, Student)> {
  @breaches.map(found => (found.rule, found.student))
}

// Server 3 joins and is given this student. It seats them, and reports them absent.
fn Audit.moved(edit self, moved: Receipt, now: Duration) {
  for round in 1..=2 {
    @reported(3)
    @heard(report_of(3, round), now, held => if held == moved { 3 } else { 1 })
    @delivered(3, :orders(0, [:adopt(moved)]), now)
  }
}

// An admission, from a ledger that has everyone where the audit last found them.
fn Audit.let_in(edit self, shown: Receipt, now: Duration) {
  stays = copy @stays
  @went_in(shown, now, held => stays[held.student]?.server)
}

fn report_of(server: ServerId, round: Size) -> Report {
  Report { server, round, offer: Offer { applied: 0, ready: [] } }
}

test "passing a moved student is a breach only until their grace period ends" {
  var audit = three_waiting()
  audit.moved(ann, 10s)
  audit.let_in(cho, 11s)
  expect not audit.histories[ann.student].was_passed

  now = each(40s - 1us, 40s)
  audit.let_in(ben, now)
  expect audit.histories[ann.student].was_passed
  expect audit.findings() == if now < 40s { [(:grace, ann.student)] } else { [] }
}

test "a student who was passed before is protected by a later move" {
  var audit = three_waiting()
  audit.ordered(:adopt(cho), 0s)
  audit.offered(0s)
  audit.let_in(ann, 1s)
  audit.moved(cho, 2s)
  audit.let_in(ben, 3s)
  expect audit.findings() == [(:grace, cho.student)]
}

// A ledger that has moved everyone to server 2, but for this student.
fn forgetting(student: Student, held: Receipt) -> ServerId? {
  if held.student == student { 1 } else { 2 }
}

test "a student who's left on a lost or retired server is found, and is still owed their grace" {
  var audit = three_waiting()
  audit.heard(report_of(2, round: 1), 2s, _ => 1)
  audit.watched(3s - 1us, _ => 1)
  expect audit.findings() == []

  if each(true, false) {
    leaving = Report { ..report_of(1, round: 1), is_leaving: true }
    audit.heard(leaving, 3s, held => forgetting(cho.student, held))
  } else {
    audit.watched(3s, held => forgetting(cho.student, held))
  }

  audit.watched(4s, held => forgetting(cho.student, held))
  expect audit.breaches == [Breach { at: 3s, student: cho.student, rule: :stranded }]
  now = each(33s - 1us, 33s)
  audit.let_in(ann, now)
  expect audit.findings().has((:grace, cho.student)) == (now < 33s)
}

test "students may be without a server only until one appears" {
  var audit = three_waiting()
  audit.watched(3s, _ => none)
  expect audit.findings() == []
  audit.heard(report_of(each(1, 3), round: 1), 1h, _ => none)
  expect audit.findings() == [(:stranded, 7), (:stranded, 8), (:stranded, 9)]
}

test "an overtaken report keeps a server in service, but doesn't bring it back" {
  var audit = three_waiting()
  audit.heard(report_of(1, round: 3), 0s, _ => 1)
  audit.heard(report_of(1, round: 2), 2s, _ => 1)
  audit.watched(4s, _ => 1)
  audit.watched(5s, _ => none)
  audit.heard(report_of(1, round: 1), 6s, _ => none)
  expect audit.findings() == []
}

test "a server that was lost twice is in service only once it has stayed up, or if it's needed" {
  var fleet = Fleet([1], grace: 1s)
  expect fleet.drop_silent(3s) and fleet.hear(report_of(1, round: 1), 3s)
  expect fleet.drop_silent(6s) and fleet.hear(report_of(1, round: 2), 6s)
  expect fleet.drop_silent(9s) and fleet.hear(report_of(2, round: 1), 9s)

  // The silence before 15s starts the count afresh.
  for round, now in [10s, 12s, 15s, 17s, 19s - 1us] {
    expect not fleet.hear(report_of(1, round + 3), now) and not fleet.can_hold(1)
  }

  expect fleet.hear(report_of(1, round: 9), 19s) and fleet.can_hold(1)
}

// Server 1 makes a report, which reaches the registrar at once.
fn Audit.offered(edit self, now: Duration, ready: [Place] = [], cutoff: Place? = none) {
  @reported(1)
  offer = Offer { applied: 1, ready, cutoff }
  @heard(Report { server: 1, round: @fleet.reports_made(1), offer }, now, _ => 1)
}

fn Audit.ordered(edit self, order: Order, now: Duration) { @delivered(1, :orders(0, [order]), now) }

fn Audit.cho_checks_in(edit self, server: ServerId, now: Duration) {
  @delivered(server, :check_in(CheckIn { tab: 0, student: cho.student, receipt: cho }), now)
}

// What the audit would find if Ann went in now, ahead of Cho.
fn Audit.on_passing_cho(self, now: Duration) -> List<Rule> {
  var audit = copy self
  audit.let_in(ann, now)
  audit.breaches.map(found => found.rule)
}

test "a student may only be passed on the word of their own server, once it holds them" {
  var audit = three_waiting()
  expect audit.on_passing_cho(0s) == [:unreported]

  audit.delivered(2, :orders(0, [:adopt(cho)]), 0s)
  audit.heard(report_of(2, round: 1), 0s, _ => 1)
  audit.offered(0s)
  expect audit.on_passing_cho(0s) == [:unreported]

  audit.ordered(:adopt(cho), 1s)
  expect audit.on_passing_cho(1s) == [:unreported]
  audit.offered(1s)
  expect audit.on_passing_cho(1s) == []
}

test "only the latest offer counts, and only for a student whom it covers and leaves out" {
  var audit = three_waiting()
  audit.ordered(:adopt(cho), 0s)
  audit.offered(1s, cutoff: ann.place)
  expect audit.on_passing_cho(1s) == []
  audit.offered(2s, cutoff: cho.place)
  expect audit.on_passing_cho(2s) == [:unreported]

  audit.offered(3s, ready: [cho.place])
  audit.heard(report_of(1, round: 1), 3s, _ => 1)
  expect audit.on_passing_cho(3s) == [:unreported]
}

test "an offer that leaves out a connected student is found out" {
  var audit = three_waiting()
  order = each(Order.welcome(cho, 0), Order.adopt(cho))
  audit.ordered(order, 0s)
  if order is :adopt(_) { audit.cho_checks_in(1, 0s) }

  // Neither a repeated order nor a check-in at another server changes anything.
  audit.ordered(order, 1s)
  audit.cho_checks_in(2, 1s)
  audit.offered(2s)
  expect audit.on_passing_cho(20s - 1us) == [:misreported]
  expect audit.on_passing_cho(20s) == []

  audit.cho_checks_in(1, 19s)
  expect audit.on_passing_cho(20s) == [:misreported]
}

test "a student who's only just back may be passed on an offer from before then" {
  var audit = three_waiting()
  audit.ordered(:welcome(cho, 0), 0s)
  audit.offered(20s)
  audit.cho_checks_in(1, 20s)
  expect audit.on_passing_cho(21s) == []
  audit.offered(20s)
  expect audit.on_passing_cho(21s) == [:misreported]
}

test "an old server's word doesn't excuse passing a student who was quietly moved" {
  var audit = three_waiting()
  audit.ordered(:adopt(cho), 0s)
  audit.offered(0s)
  audit.went_in(ann, 1s, _ => 2)
  expect audit.findings() == [(:stray_move, cho.student)]
}

test "a second place, a second admission and too fast a pace are found" {
  var audit = three_waiting()
  audit.joined(Receipt { ..ann, place: Place { group: :senior, arrival: 4 } }, :senior, 1, 1s)
  audit.let_in(cho, 2s)
  audit.let_in(cho, 3s)
  audit.let_in(ann, 3.9s)
  expect audit.findings() == [(:one_place, 7), (:one_turn, 9), (:rate, 7)]
}

test "a wrong group, number or turn is found, wherever it shows" {
  var audit = three_waiting()
  audit.joined(Receipt { student: 1, place: Place { group: :senior, arrival: 4 } }, :junior, 1, 1s)
  audit.told(
    ann.student,
    Notice { receipt: Receipt { ..ann, place: ben.place }, status: :waiting(1, none) },
    1s,
  )
  audit.let_in(Receipt { ..cho, place: ann.place }, 2s)
  audit.told(ben.student, Notice { receipt: ben, status: :admitted(1) }, 3s)
  expect audit.findings()
    == [(:same_receipt, 1), (:same_receipt, 7), (:same_receipt, 9), (:one_turn, 8)]
}

test "a notice to a student who has no place is found" {
  var audit = three_waiting()
  audit.told(1, Notice { receipt: ann, status: :waiting(1, none) }, 1s)
  expect audit.findings() == [(:same_receipt, 1)]
}

fn three_waiting_under(words: [Text]) -> Audit {
  Audit { ..three_waiting(), timetable: timetable_of(words) }
}

test "the pace is judged by the interval in force at the later admission" {
  var audit = three_waiting_under(["interval:5s@3s", "interval:100ms@4s"])
  audit.let_in(cho, 1s)
  audit.let_in(ann, 3s)
  audit.let_in(ben, 4s)
  expect audit.findings() == [(:rate, ann.student)]
}

test "someone who goes in before their group opens, or the one above it, is found" {
  var audit = three_waiting_under([each("open:senior@1m", "open:priority@1m"), "open:junior@2m"])
  now = each(1m - 1us, 1m)
  audit.let_in(ann, now)
  expect audit.findings().has((:unopened, ann.student)) == (now < 1m)
}

test "someone who goes in from the start of a pause up to its end is found" {
  var audit = three_waiting_under(["pause@10s+20s", "pause@15s+1s"])
  now = each(10s - 1us, 10s, 30s - 1us, 30s)
  audit.let_in(cho, now)
  expect audit.findings() == if 10s <= now < 30s { [(:paused, cho.student)] } else { [] }
}

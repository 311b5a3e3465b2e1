// The real nodes never break a rule, so these tests hand the audit histories that do.
import ./offer { Offer }
import ./receipt { Place }

const ann = Receipt { student: 7, place: Place { group: :senior, arrival: 1 } }
const ben = Receipt { student: 8, place: Place { group: :senior, arrival: 2 } }
const cho = Receipt { student: 9, place: Place { group: :priority, arrival: 3 } }

// They're all on server 1, of two.
fn three_waiting() -> Audit {
  var audit = Audit([1, 2], interval: 1s, grace: 30s)
  for issued in [ann, ben, cho] { audit.joined(issued, issued.place.group, 1, 0s) }
  audit
}

fn Audit.findings(self) -> List<(Rule, Student)> {
  @breaches.map(found => (found.rule, found.student))
}

// The ledger now has this student on server 2.
fn Audit.moved(edit self, student: Student, now: Duration) {
  for server in [1, 2] { @heard(report_of(server, round: 1), now, _ => 1) }
  @watched(now, held => if held.student == student { 2 } else { 1 })
}

fn report_of(server: ServerId, round: Size) -> Report {
  Report { server, round, offer: Offer { applied: 0, ready: [] } }
}

test "passing a moved student is a breach only until their grace period ends" {
  var audit = three_waiting()
  audit.moved(ann.student, 10s)
  audit.went_in(cho, 11s)
  expect not audit.histories[ann.student].was_passed

  now = each(40s - 1us, 40s)
  audit.went_in(ben, now)
  expect audit.histories[ann.student].was_passed
  expect audit.findings() == if now < 40s { [(:grace, ann.student)] } else { [] }
}

test "a student who was passed before is protected by a later move" {
  var audit = three_waiting()
  audit.went_in(ann, 1s)
  audit.moved(cho.student, 2s)
  audit.went_in(ben, 3s)
  expect audit.findings() == [(:grace, cho.student)]
}

// A ledger that has moved everyone to server 2, but for this student.
fn forgetting(student: Student, held: Receipt) -> ServerId? {
  if held.student == student { 1 } else { 2 }
}

test "a student who's left on a lost or retired server is found, and is still owed their grace" {
  var audit = three_waiting()
  audit.heard(report_of(2, round: 1), 2s, _ => 1)
  audit.watched(3s - 1us, _ => 1)
  expect audit.findings() == []

  if each(true, false) {
    leaving = Report { ..report_of(1, round: 1), is_leaving: true }
    audit.heard(leaving, 3s, held => forgetting(cho.student, held))
  } else {
    audit.watched(3s, held => forgetting(cho.student, held))
  }

  audit.watched(4s, held => forgetting(cho.student, held))
  expect audit.breaches == [Breach { at: 3s, student: cho.student, rule: :stranded }]
  now = each(33s - 1us, 33s)
  audit.went_in(ann, now)
  expect audit.findings().has((:grace, cho.student)) == (now < 33s)
}

test "students may be without a server only until one appears" {
  var audit = three_waiting()
  audit.watched(3s, _ => none)
  expect audit.findings() == []
  audit.heard(report_of(each(1, 3), round: 1), 1h, _ => none)
  expect audit.findings() == [(:stranded, 7), (:stranded, 8), (:stranded, 9)]
}

test "an overtaken report keeps a server in service, but doesn't bring it back" {
  var audit = three_waiting()
  audit.heard(report_of(1, round: 3), 0s, _ => 1)
  audit.heard(report_of(1, round: 2), 2s, _ => 1)
  audit.watched(4s, _ => 1)
  audit.watched(5s, _ => none)
  audit.heard(report_of(1, round: 1), 6s, _ => none)
  expect audit.findings() == []
}

test "a second place, a second admission and too fast a pace are found" {
  var audit = three_waiting()
  audit.joined(Receipt { ..ann, place: Place { group: :senior, arrival: 4 } }, :senior, 1, 1s)
  audit.went_in(cho, 2s)
  audit.went_in(cho, 3s)
  audit.went_in(ann, 3.9s)
  expect audit.findings() == [(:one_place, 7), (:one_turn, 9), (:rate, 7)]
}

test "a wrong group, number or turn is found, wherever it shows" {
  var audit = three_waiting()
  audit.joined(Receipt { student: 1, place: Place { group: :senior, arrival: 4 } }, :junior, 1, 1s)
  audit.told(
    ann.student,
    Notice { receipt: Receipt { ..ann, place: ben.place }, status: :waiting(none) },
    1s,
  )
  audit.went_in(Receipt { ..cho, place: ann.place }, 2s)
  audit.told(ben.student, Notice { receipt: ben, status: :admitted(1) }, 3s)
  expect audit.findings()
    == [(:same_receipt, 1), (:same_receipt, 7), (:same_receipt, 9), (:one_turn, 8)]
}

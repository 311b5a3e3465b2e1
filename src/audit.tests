// The real nodes never break a rule, so these tests hand the audit histories that do.
import ./receipt { Place }

const ann = Receipt { student: 7, place: Place { group: :senior, arrival: 1 } }
const ben = Receipt { student: 8, place: Place { group: :senior, arrival: 2 } }
const cho = Receipt { student: 9, place: Place { group: :priority, arrival: 3 } }

fn three_waiting() -> Audit {
  var audit = Audit(interval: 1s, grace: 30s)
  for issued in [ann, ben, cho] { audit.joined(issued, issued.place.group, 0s) }
  audit
}

fn Audit.findings(self) -> List<(Rule, Student)> {
  @breaches.map(found => (found.rule, found.student))
}

test "passing a moved student is a breach only until their grace period ends" {
  var audit = three_waiting()
  audit.moved(ann.student, 10s)
  audit.went_in(cho, 11s)
  expect not audit.histories[ann.student].was_passed

  now = each(40s - 1us, 40s)
  audit.went_in(ben, now)
  expect audit.histories[ann.student].was_passed
  expect audit.findings() == if now < 40s { [(:grace, ann.student)] } else { [] }
}

test "a student who was passed before is protected by a later move" {
  var audit = three_waiting()
  audit.went_in(ann, 1s)
  audit.moved(cho.student, 2s)
  audit.went_in(ben, 3s)
  expect audit.findings() == [(:grace, cho.student)]
}

test "a second place, a second admission and too fast a pace are found" {
  var audit = three_waiting()
  audit.joined(Receipt { ..ann, place: Place { group: :senior, arrival: 4 } }, :senior, 1s)
  audit.went_in(cho, 2s)
  audit.went_in(cho, 3s)
  audit.went_in(ann, 3.9s)
  expect audit.findings() == [(:one_place, 7), (:one_turn, 9), (:rate, 7)]
}

test "a wrong group, number or turn is found, wherever it shows" {
  var audit = three_waiting()
  audit.joined(Receipt { student: 1, place: Place { group: :senior, arrival: 4 } }, :junior, 1s)
  audit.told(
    ann.student,
    Notice { receipt: Receipt { ..ann, place: ben.place }, status: :waiting(none) },
    1s,
  )
  audit.went_in(Receipt { ..cho, place: ann.place }, 2s)
  audit.told(ben.student, Notice { receipt: ben, status: :admitted(1) }, 3s)
  expect audit.findings()
    == [(:same_receipt, 1), (:same_receipt, 7), (:same_receipt, 9), (:one_turn, 8)]
}

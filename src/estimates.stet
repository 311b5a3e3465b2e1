// The estimates that students were shown, which are kept for the report.

import ./forecast { Outlook }
import ./receipt { Student }

pub data Estimate { shown: Duration, outlook: Outlook }

// The first and the latest that a student was shown, on any of their tabs.
type Seen { first: Estimate, last: Estimate }

pub type Estimates { by_student: List<Seen?> }

pub fn Estimates.new(students: Size) -> Estimates {
  Estimates { by_student: List.filled(students, none) }
}

pub fn Estimates.record(edit self, student: Student, estimate: Estimate) {
  edit seen = @by_student[student - 1]
  seen = Seen { first: seen?.first else estimate, last: estimate }
}

pub fn Estimates.first(self, student: Student) -> Estimate? { @by_student[student - 1]?.first }
pub fn Estimates.last(self, student: Student) -> Estimate? { @by_student[student - 1]?.last }

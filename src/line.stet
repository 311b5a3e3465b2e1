// The registrar's ledger of who holds which place. Only this module can change it, so its claims
// hold whatever the other nodes send, and in whatever order their messages arrive.

import ./receipt { Arrival, Group, Place, Receipt, Student }

pub data Entry { receipt: Receipt }

pub type Line {
  pub readonly entries: List<Entry> = [],  // in order of arrival
  pub readonly arrivals: Map<Student, Arrival> = Map(),
}
  claim every at, entry in @entries {
    entry.receipt.place.arrival == at + 1 and @arrivals.get(entry.receipt.student) == at + 1
  }
  claim every student, arrival in @arrivals {
    arrival <= @entries.size and @entries[arrival - 1].receipt.student == student
  }

  // No student holds two places.
  claim every i in 0..@entries.size {
    every j in 0..i { @entries[i].receipt.student != @entries[j].receipt.student }
  }

  // No receipt is ever changed or withdrawn.
  claim every method { keeps_receipts(old @entries, @entries) }

spec fn keeps_receipts(before: [Entry], after: [Entry]) -> Bool {
  before.size <= after.size
    and every at in 0..before.size { after[at].receipt == before[at].receipt }
}

pub fn Line.new() -> Line { Line {} }

pub fn Line.find(self, student: Student) -> Entry? {
  claim (result is not none) == @entries.any(entry => entry.receipt.student == student)
  claim if result is some(entry) { entry.receipt.student == student and @entries.has(entry) }

  arrival = try @arrivals.get(student)
  @entries[arrival - 1]
}

// Gives a student who has no place yet the next arrival number.
pub fn Line.join(edit self, student: Student, group: Group) -> Receipt {
  proved require not @arrivals.has(student)
  claim result.student == student and result.place.group == group
  claim result.place.arrival == (old @entries).size + 1
  claim @entries == old @entries + [Entry { receipt: result }]

  receipt = Receipt { student, place: Place { group, arrival: @entries.size + 1 } }
  @entries.push(Entry { receipt })
  @arrivals[student] = receipt.place.arrival
  receipt
}

// A place in line, and the receipt that says whose it is.

pub type Student = Int where it >= 1
pub type Arrival = Int where it >= 1

// A group with a lower rank goes in first.
pub table Group | rank: Int | title: Str {
  priority      | 0         | "priority"
  senior        | 1         | "senior"
  junior        | 2         | "junior"
  sophomore     | 3         | "sophomore"
  first_year    | 4         | "first-year"
}

// So a rank can index a list that follows `Group.all`.
claim every group: Group { group.rank == Int(group) }

// When each group opens, by rank.
pub type Openings = [Duration; 5]

pub const all_open: Openings = [0s; 5]

pub data Place { group: Group, arrival: Arrival }
pub data Receipt { student: Student, place: Place }

// The order of the line, as the claims state it.
pub spec fn is_earlier(a: Place, b: Place) -> Bool {
  a.group.rank < b.group.rank or (a.group == b.group and a.arrival < b.arrival)
}

pub fn Place.is_before(self, other: Place) -> Bool {
  claim result == is_earlier(self, other)

  if @group == other.group { @arrival < other.arrival } else { @group.rank < other.group.rank }
}

// Sorts as `is_before` does, for maps that keep their keys in order.
pub fn Place.key(self) -> (Int, Int) { (@group.rank, @arrival) }

claim every a: Place, b: Place { (a.key() < b.key()) == is_earlier(a, b) }

test "priority comes first, and then arrival" {
  late_senior = Place { group: :senior, arrival: 900 }
  expect late_senior.is_before(Place { group: :junior, arrival: 1 })
  expect late_senior.is_before(Place { group: :senior, arrival: 901 })
  expect not late_senior.is_before(Place { group: :priority, arrival: 901 })
  expect not late_senior.is_before(late_senior)
}

import ./offer { Offer }

// Each student's number is also their arrival number.
fn line_of(students: [(Group, ServerId)]) -> Line {
  var line = Line(interval: 1s, grace: 30s)
  for at, (group, server) in students { _ = line.join(at + 1, group, Home { server, order: 0 }) }

  line
}

// Up-to-date offers from servers 1 and 2, which say that all but these students are connected.
fn Line.offers(self, without: [Student] = []) -> Offers {
  Map.of([1, 2], server => {
    here = @entries.filter(entry => {
      entry.home?.server == server and not without.has(entry.receipt.student)
    })

    (server, Offer { applied: 100, ready: here.map(entry => entry.receipt.place) })
  })
}

fn Line.next_student(edit self, offers: Offers, now: Duration) -> Student? {
  @admit(offers, now)?.student
}

test "students are numbered as they arrive, across all groups" {
  var line = Line(interval: 1s, grace: 30s)
  first = line.join(7, :junior, Home { server: 1, order: 0 })
  second = line.join(3, :senior, Home { server: 2, order: 0 })
  expect first == Receipt { student: 7, place: Place { group: :junior, arrival: 1 } }
  expect second == Receipt { student: 3, place: Place { group: :senior, arrival: 2 } }
  expect line.find(7)?.receipt == first
  expect line.find(4) is none
}

test "the servers' queues merge by group and then by arrival, and nobody goes in twice" {
  var line = line_of([(:junior, 1), (:senior, 2), (:junior, 2), (:senior, 1)])
  offers = line.offers()
  for at, student in [2, 4, 1, 3] { expect line.next_student(offers, at * 1s) == student }
  expect line.admit(offers, 10s) is none
}

test "unused time doesn't add up to a burst" {
  var line = line_of([(:senior, 1), (:senior, 1)])
  expect line.next_student(line.offers(), 1h) == 1
  expect line.admit(line.offers(), 1h + 999ms) is none
  expect line.next_student(line.offers(), 1h + 1s) == 2
}

test "an absent student is passed, and is next once they're back" {
  var line = line_of([(:senior, 1), (:senior, 2), (:senior, 2)])
  expect line.next_student(line.offers(without: [1]), 0s) == 2
  expect line.next_student(line.offers(), 1s) == 1
}

test "the line waits for a server that has said nothing about the next student" {
  var line = line_of([(:senior, 1), (:senior, 2)])
  var offers = line.offers()
  offers[1] = Offer { applied: 1, ready: [], cutoff: Place { group: :senior, arrival: 1 } }
  expect line.admit(offers, 0s) is none
  _ = offers.swap_remove(1)
  expect line.admit(offers, 0s) is none
}

test "a newcomer can go in before their server has heard of their place" {
  var line = line_of([(:senior, 1)])
  expect line.next_student(Map.of_pairs([(1, Offer { applied: 0, ready: [] })]), 0s) == 1
}

test "a moved student keeps their receipt, and isn't passed until their grace period ends" {
  var line = line_of([(:senior, 1), (:senior, 2)])
  receipt = line.entries[0].receipt
  line.move(1, Home { server: 2, order: 1 }, 10s)
  expect line.find(1)?.receipt == receipt
  expect line.admit(line.offers(without: [1]), 40s - 1us) is none
  expect line.next_student(line.offers(without: [1]), 40s) == 2
  expect line.admit(line.offers(), 41s) == receipt
}

test "a grace period holds up only later places, and only until the student is back" {
  var line = line_of([(:junior, 1), (:junior, 2), (:senior, 2)])
  line.move(1, Home { server: 2, order: 1 }, 0s)
  expect line.next_student(line.offers(without: [1]), 1s) == 3
  expect line.admit(line.offers(without: [1]), 2s) is none
  expect line.next_student(line.offers(), 3s) == 1
  expect line.next_student(line.offers(), 4s) == 2
}

test "a second move starts the grace period again" {
  var line = line_of([(:senior, 1), (:senior, 2)])
  line.move(1, Home { server: 2, order: 1 }, 0s)
  line.move(1, Home { server: 1, order: 1 }, 20s)
  expect line.admit(line.offers(without: [1]), 49s) is none
  expect line.next_student(line.offers(without: [1]), 50s) == 2
}

test "an offer from before a move neither admits the student nor lets others pass" {
  var line = line_of([(:senior, 1), (:senior, 2)])
  line.move(1, Home { server: 1, order: 100 }, 0s)
  expect line.admit(line.offers(without: each([], [1])), 1h) is none
}

test "a student with no server isn't passed" {
  var line = line_of([(:senior, 1), (:senior, 2)])
  line.move(1, none, 0s)
  expect line.admit(line.offers(), 1h) is none
}

test "a group waits for its opening, even while everyone above it is absent" {
  var line = Line(interval: 1s, grace: 30s, opens: [0s, 0s, 1m, 1m, 1m])
  for at, group in [Group.junior, Group.senior] {
    _ = line.join(at + 1, group, Home { server: 1, order: 0 })
  }

  expect line.admit(line.offers(without: [2]), 0s) is none
  expect line.next_student(line.offers(), 1s) == 2
  expect line.admit(line.offers(), 1m - 1us) is none
  expect line.next_student(line.offers(), 1m) == 1
}

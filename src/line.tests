test "students are numbered as they arrive, across all groups" {
  var line = Line()
  first = line.join(7, :junior)
  second = line.join(3, :senior)
  expect first == Receipt { student: 7, place: Place { group: :junior, arrival: 1 } }
  expect second == Receipt { student: 3, place: Place { group: :senior, arrival: 2 } }
  expect line.find(7)?.receipt == first
  expect line.find(4) is none
}

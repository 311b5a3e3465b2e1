import ./mornings/helpers { timetable_of }

test "a group with no opening of its own opens with the one above it" {
  expect timetable_of([]).openings() == [0s, 0s, 0s, 0s, 0s]
  expect timetable_of(["open:first-year@20m", "open:junior@45s"]).openings()
    == [0s, 0s, 45s, 45s, 20m]
  expect timetable_of(["open:senior@1m", "open:priority@1m"]).openings() == [1m, 1m, 1m, 1m, 1m]
}

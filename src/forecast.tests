// Ten juniors are waiting, one goes in each second, and seniors are still arriving.
fn outlook_of(arrival: Int, recent: Size, expected: Size) -> Outlook? {
  board = Board {
    at: 10s,
    issued: 10,
    line: List.filled_by(10, at => Place { group: :junior, arrival: at + 1 }),
    interval: 1s,
    next_slot: 500ms,
    inflows: [
      Inflow { group: :senior, recent, expected },
      Inflow { group: :junior, recent: 10, expected: 500 },
    ],
    window: 10s,
  }

  board.outlook(Place { group: :junior, arrival })
}

test "the wait is the time to the next slot, and one interval for each student ahead" {
  expect outlook_of(1, recent: 0, expected: 100) == Outlook { ahead: 0, wait: 0.5s }
  expect outlook_of(7, recent: 0, expected: 100) == Outlook { ahead: 6, wait: 6.5s }
  expect outlook_of(11, recent: 0, expected: 100) is none
}

test "it allows for higher groups that are still arriving, up to all who are on the roster" {
  expect outlook_of(7, recent: 5, expected: 100) == Outlook { ahead: 6, wait: 12.5s }
  expect outlook_of(7, recent: 5, expected: 2) == Outlook { ahead: 6, wait: 8.5s }
  expect outlook_of(7, recent: 10, expected: 100) == Outlook { ahead: 6, wait: 106.5s }
}

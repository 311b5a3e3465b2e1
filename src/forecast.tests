// Ten juniors are waiting, one goes in each second, and seniors are still arriving.
fn outlook_of(
  arrival: Int,
  recent: Size,
  expected: Size,
  opens: Openings = receipt.all_open,
  paused_until: Duration = 0s,
) -> Outlook? {
  snapshot = Snapshot {
    at: 10s,
    issued: 10,
    line: List.filled_by(10, at => Place { group: :junior, arrival: at + 1 }),
    interval: 1s,
    until_next_slot: 500ms,
    opens,
    paused_until,
    inflows: [
      Inflow { group: :senior, recent, expected },
      Inflow { group: :junior, recent: 10, expected: 500 },
    ],
    window: 10s,
  }

  snapshot.outlook(Place { group: :junior, arrival })
}

test "the wait is the time to the next slot, and one interval for each student ahead" {
  expect outlook_of(1, recent: 0, expected: 100) == Outlook { ahead: 0, wait: 0.5s }
  expect outlook_of(7, recent: 0, expected: 100) == Outlook { ahead: 6, wait: 6.5s }
  expect outlook_of(11, recent: 0, expected: 100) is none
}

test "it allows for higher groups that are still arriving, up to all who are on the roster" {
  expect outlook_of(7, recent: 5, expected: 100) == Outlook { ahead: 6, wait: 12.5s }
  expect outlook_of(7, recent: 5, expected: 2) == Outlook { ahead: 6, wait: 8.5s }
  expect outlook_of(7, recent: 10, expected: 100) == Outlook { ahead: 6, wait: 106.5s }
}

// A senior arrives every 2 seconds, and 20 slots are closed to the juniors.
test "higher groups that arrive may use the slots before an opening, but not those in a pause" {
  opens = [0s, 0s, 30s, 30s, 30s]
  expect outlook_of(7, recent: 5, expected: 100, opens)?.wait == 20.5s + 12s
  expect outlook_of(7, recent: 5, expected: 12, opens)?.wait == 20.5s + 8s
  expect outlook_of(7, recent: 5, expected: 10, opens)?.wait == 20.5s + 6s
  expect outlook_of(7, recent: 5, expected: 100, paused_until: 30s)?.wait == 20.5s + 32s
  expect outlook_of(7, recent: 5, expected: 100, opens: [30s; 5])?.wait == 20.5s + 32s
}

test "a flood of higher groups may outlast the opening" {
  opens = [0s, 0s, 30s, 30s, 30s]
  expect outlook_of(7, recent: 20, expected: 30, opens)?.wait == 36.5s
  expect outlook_of(7, recent: 20, expected: 15, opens)?.wait == 26.5s
}

type Seconds = Int where 0 <= it <= 60
type Tenths = Int where 1 <= it <= 50

test "with nobody else to come, an estimate is for the slot that going in by turns would give" (
  groups: [Group],
  openings: [Seconds; 5],
  pause: Seconds,
  interval: Tenths,
  next_slot: Tenths,
) {
  var line = List.filled_by(groups.size, at => Place { group: groups[at], arrival: at + 1 })
  line.sort_by(place => place.key())
  var opens = receipt.all_open
  for rank, seconds in openings.sorted() { opens[rank] = seconds * 1s }
  snapshot = Snapshot {
    at: 10s,
    issued: line.size,
    line,
    interval: interval * 100ms,
    until_next_slot: (next_slot - 1) * 100ms,
    opens,
    paused_until: pause * 1s,
    inflows: Group.all.map(group => Inflow { group, recent: 3, expected: 0 }),
    window: 9s,
  }

  var slot = snapshot.at + snapshot.until_next_slot
  for ahead, place in line {
    while slot < opens[place.group.rank] or slot < snapshot.paused_until {
      slot += snapshot.interval
    }

    expect snapshot.outlook(place) == Outlook { ahead, wait: slot - snapshot.at }
    slot += snapshot.interval
  }
}

fn rounded_wait(wait: Duration, step: Period, opens_in: Duration = 0s) -> Duration? {
  Outlook { ahead: 0, wait }.rounded(step, opens_in)?.wait
}

test "a wait rounds to the nearest multiple, and exactly half rounds up" {
  expect Outlook { ahead: 7, wait: 269.9s }.rounded(1m, 0s) == Outlook { ahead: 7, wait: 4m }
  expect rounded_wait(270s - 1us, 1m) == 4m and rounded_wait(270s, 1m) == 5m
  expect rounded_wait(4m, 1m) == 4m
  expect rounded_wait(29s, 1m) == 0s and rounded_wait(0s, 1m) == 0s
  expect rounded_wait(500us, 1001us) == 0s and rounded_wait(501us, 1001us) == 1001us
}

test "it rounds up instead just if it would end before the group opens" {
  expect rounded_wait(260s, 1m, opens_in: 255s) == 5m
  expect rounded_wait(260s, 1m, opens_in: 4m + 1us) == 5m
  expect rounded_wait(260s, 1m, opens_in: 4m) == 4m
  expect rounded_wait(1s, 1m, opens_in: 1s) == 1m
  expect rounded_wait(1s, 1m, opens_in: -90s) == 0s
}

test "a wait that would round past the longest time has no round figure" {
  expect rounded_wait(299_999_999h, 200_000_000h) == 200_000_000h
  expect rounded_wait(300_000_000h, 200_000_000h) is none
  expect rounded_wait(250_000_000h, 200_000_000h, opens_in: 250_000_000h) is none
}

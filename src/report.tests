import ./changes
import ./mornings/helpers { three_seniors, timetabled }
import ./mornings/tables { rows_under }
import ./options { Options }

// The report on three seniors, of whom the first leaves at 10s.
fn report_if_first_is(back: Duration?, plan: List<Text> = []) -> Text {
  var morning = three_seniors(back, changes.parse_all(plan, first_servers: 1).to_servers)
  ending = morning.run()
  write(morning, ending)
}

// The rows that have this note, with single spaces.
fn rows_with(note: Str, report: Str) -> List<Text> {
  rows = report.lines().filter(row => row.contains("senior") and row.contains(note))
  rows.map(row => row.words().list().join(" "))
}

test "only the student who was passed is marked so, whether they came back or gave up" {
  expect rows_with("passed", report_if_first_is(back: 90s)) is [returned]
    and returned.starts_with("2 2:00.0 1 senior 1 ")
    and returned.ends_with(" 1:59.0 passed")

  expect rows_with("passed", report_if_first_is(back: none)) is [gone]
    and gone.starts_with("1 senior 1 ")
    and gone.ends_with(" passed, gave up")
}

test "a spell with no server shows in the timeline, and as two moves for each student" {
  report = report_if_first_is(back: 15s, ["retire:1@20s", "add@30s"])
  expect report.contains("server 1 retires, and leaves 3 students with no server")
  expect report.contains("inherit: server 2, the only one, takes 3 students")
  expect rows_with("2 moves", report).size == 3
}

test "the timetable's lines come first at their time, in the order given, once they've happened" {
  words: List<Text> = ["add@5s", "open:junior@5s", "open:senior@5s", "open:first-year@1m"]
  var morning = Simulation(Options { changes: words, students: 3, until: 5s })
  _ = morning.run()
  expect timeline.lines(morning) == [
    "  0:05.0  admission opens to junior students",
    "  0:05.0  admission opens to senior students",
    "  0:05.0  server 5 starts",
  ]
}

fn resumptions(words: [Text]) -> List<Text> {
  var morning = timetabled(words)
  _ = morning.run()
  timeline.lines(morning).filter(event => event.contains("resumes"))
}

test "a gap is told of only if it's 2 seconds longer than every interval in force during it" {
  expect resumptions(["interval:1s@21999ms", "interval:1m@11s"]) == []
  expect resumptions(["pause@11s+11s", "interval:1s@15s"])
    == ["  0:22.0  admission resumes after 0:12.0"]
  expect resumptions(["pause@11s+11s", "interval:11s@14s", "interval:1s@15s"]) == []

  // An interval that's replaced at its own time is never in force.
  expect resumptions(["pause@11s+11s", "interval:1m@15s", "interval:1s@15s"]).size == 1
}

type Seconds = Int where 0 <= it <= 120

test "Waits agrees with the students that --all lists, whenever the run stops" (
  until: Seconds,
  seed: u8,
) {
  set_time_limit(120s)
  var morning = Simulation(Options {
    students: 20,
    rush: 20s,
    interval: 4s,
    grace: 5s,
    away: 40,
    quit: 30,
    until: until * 1s,
    seed,
    all: true,
  })

  ending = morning.run()
  report = write(morning, ending)
  var expected = List<Text>()
  for group in Group.all {
    admitted = rows_under("Admission order", report).filter(row => row[3] == group.title)
    listed = admitted + rows_under("Still in line", report).filter(row => row[1] == group.title)
    if listed.is_empty() { continue }

    moved = listed.count(row => row.any(word => word.starts_with("move")))
    passed = listed.count(row => row.any(word => word.starts_with("passed")))
    expected.push("{group.title} {admitted.size} {moved} {passed}")
  }

  waits = rows_under("Waits", report)
  expect waits.map(row => "{row[0]} {row[1]} {row[5]} {row[6]}") == expected
  for row in waits {
    if row[1] == "0" { expect row[2..5].join(" ") == "- - -" }
  }
}

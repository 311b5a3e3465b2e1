// These tests run the real main on a simulated machine. One that compares a whole report first
// expects the part that makes its point. The reports are in src/golden/, just as they're printed.

import system { FakeStdout }
import server/scenarios { run_command, start_command }
import ./changes
import ./mornings/helpers { three_seniors }
import ./mornings/tables { column, rows_under }
import ./registrar { Registrar }

const readme: Str = embed "../README.md"
const golden_files = embed "golden/"

// A few students, on the usual network.
const small = "--students 6 --servers 2 --rush 2s --interval 10s"

const perfect_network = "--loss 0 --repeats 0 --delay 1ms"

// Everyone comes at once with one tab, nobody steps away, and no message goes astray.
const calm = "{perfect_network} --rush 0s --extra-tabs 0 --away 0"

// Calm mornings with so many students on so many servers. The six all stay.
const six_on_one = "{calm} --students 6 --quit 0 --servers 1 --interval 10s --churn 0"
const six_on_two = "{calm} --students 6 --quit 0 --servers 2 --interval 10s"
const eight_on_two = "{calm} --students 8 --servers 2 --interval 10s"

fn with_tool(scene: fn()) { scenarios.run(main, autostart: false, scene) }

// What the command prints. It has to exit with this code, and complain of nothing.
fn output_of(arguments: Str, exit_code: u8 = 0) -> Text {
  var output = ""
  with_tool(() => {
    run = run_command(arguments)
    expect run.exit_code == exit_code and run.stderr == ""
    output = run.stdout
  })

  output
}

fn golden(name: Str) -> Text {
  (_, report) = golden_files.first_where(file => file.0 == "{name}.txt") else panic("no such file")
  report.utf8_lossy()
}

// Everyday runs

test "README.md's first run prints what it shows" with scenarios {
  blocks = readme.split_text("```\n").list()
  arguments = blocks[1].trim().strip_prefix("tmp/main ") else panic("that isn't the command")
  expect output_of(arguments) == blocks[3]
}

test "a run tells what happened to the servers, and who went in when" with scenarios {
  with_tool(() => {
    run = run_command("{small} crash:1@15s add@25s retire:2@31s cut:3@33s+1s crash:1@34s")
    expect run.exit_code == 0 and run.stderr == ""
    for event in [
      "0:15.0  server 1 crashes",
      "inherit: server 1 is silent, and leaves 3 students to 1 server",
      "split: server 3 takes 2 students from server 2",
      "merge: server 2 hands 2 students to server 3",
      "0:33.0  server 3 is cut off for 0:01.0",
    ] {
      expect run.stdout.contains(event)
    }

    expect run.stdout.count("crashes") == 1
    expect run.stdout.contains("Audit: no receipt changed")
    expect rows_under("Admission order", run.stdout).map(row => "{row[0]} {row[3]} {row[4]}") == [
      "1 senior 1", "2 senior 3", "3 junior 6", "4 sophomore 4", "5 first-year 2", "6 first-year 5",
    ]
  })
}

test "a run that's stopped early shows what those in line were last told" with scenarios {
  with_tool(() => {
    run = run_command("{small} --churn 0 --until 25s")
    expect run.exit_code == 0 and run.stdout.starts_with("At 0:25.0, time is up.")
    expect run.stdout.contains("2 admitted, 4 still in line, 0 without a place")
    expect rows_under("Still in line", run.stdout).map(row => "{row[1]} {row[4]}")
      == ["junior 0", "sophomore 1", "first-year 2", "first-year 3"]
  })
}

test "the notes tell who had more tabs, was moved or passed, and is away or gave up"
    with scenarios {
  crowd = "--students 24 --rush 10s --extra-tabs 50 --away 70 --quit 20"
  network = "--loss 30 --repeats 50 --delay 2s"
  output = output_of("{crowd} {network} --interval 4s --until 75s --seed 5 --all")
  expect output.contains("2 tabs, passed, away") and output.contains("1 move, gave up")
  expect output == golden("rough_morning")
}

test "a long list is sampled unless --all is given" with scenarios {
  with_tool(() => {
    crowd = "--students 40 --rush 1s --quit 0"
    sample = rows_under("Admission order (15 of 40", run_command(crowd).stdout)
    whole = rows_under("Admission order\n", run_command("{crowd} --all").stdout)
    expect sample.size == 15 and whole.size == 40
    expect sample[0] == whole[0] and sample[14] == whole[39]
  })
}

test "the seed decides the run" with scenarios {
  with_tool(() => {
    expect run_command("{small} --seed 5") == run_command("{small} --seed 5")
    expect run_command("{small} --seed 5") != run_command("{small} --seed 6")
  })
}

// Unsteady servers

const two_losses = "cut:2@5s+5s cut:2@15s+5s"

test "a server that keeps dropping out doesn't stop admission" with scenarios {
  cuts = List.filled_by(9, round => "cut:2@{5 + 20 * round}s+5s").join(" ")
  output = output_of("{eight_on_two} --quit 30 {cuts}")
  expect output.starts_with("At 1:20.0, everyone who stayed knows that they're in.")
  expect output == golden("keeps_dropping_out")
}

test "a server that was lost twice rejoins after four grace periods" with scenarios {
  output = output_of("{six_on_two} --grace 5s {two_losses}")
  expect output.contains("0:20.0  server 2 is back, but must stay up for 0:20.0 first")
  expect output.contains("0:40.0  split: server 2 takes")
  expect output == golden("rejoins_after_four_graces")
}

test "a long silence starts a kept-out server's count afresh, and a short one doesn't"
    with scenarios {
  output = output_of("{six_on_two} --grace 5s cut:2@2s+5s cut:2@12s+5s cut:2@22s+1s cut:2@26s+4s")
  expect not output.contains("0:23.0  server 2 is back")
  expect output.contains("0:30.0  server 2 is back, but must stay up for 0:20.0 first")
  expect output.contains("0:50.0  split: server 2 takes")
  expect output == golden("count_starts_afresh")
}

test "a server that's kept out stops waiting when no other is in service" with scenarios {
  output = output_of("{six_on_two} {two_losses} crash:1@25s")
  expect output.contains("0:28.0  inherit: server 2, the only one, takes 4 students")
  expect output == golden("kept_out_but_needed")
}

test "a server that rejoins as the only one can be given students after others join"
    with scenarios {
  words = "cut:1@2s+5s cut:1@12s+5s add@22s add@24s retire:3@26s"
  output = output_of("{calm} --students 6 --quit 0 --servers 1 --interval 10s {words}")
  expect output.contains("0:17.0  inherit: server 1, the only one, takes 5 students")
  expect output.contains("0:26.0  merge: server 3 hands 1 student to server 1")
  expect output == golden("only_server_stays")
}

test "a server can retire while it's kept out" with scenarios {
  output = output_of("{six_on_two} {two_losses} retire:2@25s")
  expect output.contains("0:25.0  merge: server 2 hands 0 students to server 1")
  expect output == golden("kept_out_retires")
}

test "with no grace, a server that was lost twice isn't kept out" with scenarios {
  output = output_of("{six_on_two} --grace 0s {two_losses}")
  expect output.contains("0:20.0  split: server 2 takes") and not output.contains("must stay up")
  expect output == golden("not_kept_out_without_grace")
}

test "an unsteady server doesn't stop a line whose interval is under three grace periods"
    with scenarios {
  cuts = List.filled_by(5, round => "cut:2@{140 + 160 * round}s+5s").join(" ")
  output = output_of("{calm} --students 6 --quit 50 --servers 2 --interval 80s {cuts}")
  expect output.starts_with("At 6:40.0, everyone who stayed knows that they're in.")
  expect output == golden("interval_under_three_graces")
}

test "cuts that are too brief to be losses move nobody, and keep nobody out" with scenarios {
  cuts = List.filled_by(30, round => "cut:1@{5 + 2 * round}s+1500ms").join(" ")
  output = output_of("{six_on_two} {cuts}")
  expect output.starts_with("At 1:00.0, everyone who stayed knows that they're in.")
  expect column("Waits", "moved", output) == "0 0 0 0"
  expect output == golden("brief_cuts")
}

// The timetable

test "groups go in as they open, and Waits says when" with scenarios {
  output = output_of("{six_on_one} open:junior@45s open:first-year@20m")
  expect column("Admission order", "at", output) == "0:10.0 0:20.0 0:50.0 1:00.0 20:00.0 20:10.0"
  expect column("Waits", "opens", output) == "0:00.0 0:45.0 0:45.0 20:00.0"
  expect output == golden("openings")
}

test "pauses may overlap, and an earlier estimate doesn't foresee them" with scenarios {
  output = output_of("{six_on_one} pause@20s+15s pause@30s+20s")
  expect output.contains("0:50.0  admission resumes after 0:40.0")
  expect column("Admission order", "estimate", output)
    == "0:10.0 0:20.0 0:30.0 0:40.0 0:50.0 1:00.0"
  expect output == golden("overlapping_pauses")
}

// The pause ends at 1:25, and the grace of a student who has left ends at 1:42.
test "servers change and grace periods run during a pause" with scenarios {
  output = output_of("{eight_on_two} --quit 30 pause@65s+20s retire:1@72s")
  expect output.contains("1:12.0  merge: server 1 hands 2 students to server 2")
  expect output.contains("1:50.0  admission resumes")
  expect output == golden("grace_during_pause")
}

test "the interval can be changed, and is told of as it was written" with scenarios {
  output = output_of("{six_on_one} interval:30s@20s interval:4s@47s")
  expect column("Admission order", "at", output) == "0:10.0 0:40.0 0:47.0 0:51.0 0:55.0 0:59.0"
  expect output.contains("0:20.0  the interval is now 30s")
  expect output == golden("interval_changes")
}

// They're told at 0:26, of slots 7 seconds apart from 0:55, and from 2:05 for the last three.
test "an estimate allows for every opening, and for the pause and interval in force"
    with scenarios {
  steps = "open:sophomore@2m pause@15s+40s interval:7s@22s interval:1s@50s"
  output = output_of("{six_on_one} --until 30s {steps}")
  expect column("Still in line", "to wait", output) == "0:29.0 0:36.0 1:39.0 1:46.0 1:53.0"
  expect output == golden("estimates_under_timetable")
}

test "the random server changes still happen under a timetable" with scenarios {
  output = output_of("{six_on_two} open:junior@35s")
  expect output.contains("0:15.3  server 1 crashes")
  expect output == golden("churn_under_timetable")
}

// Rounding

// Each is first shown a wait at 0:01.0.
test "an estimate counts from the first tab to the end of the first rounded wait" with scenarios {
  output = output_of("{six_on_one} --round 15s")
  expect column("Admission order", "estimate", output)
    == "0:16.0 0:16.0 0:31.0 0:46.0 0:46.0 1:01.0"
  expect output == golden("rounded_estimates")
}

test "a short wait may round to nothing, and the count of those ahead stays exact" with scenarios {
  output = output_of("{six_on_one} --until 15s --round 1m")
  expect column("Still in line", "to wait", output) == "0:00.0 0:00.0 0:00.0 1:00.0 1:00.0"
  expect column("Still in line", "ahead", output) == "0 1 2 3 4"
  expect output == golden("rounded_to_nothing")
}

// At 0:01.0 they have 9, 19, 29, 39, 49 and 59 seconds to wait.
test "a wait that's exactly halfway rounds up" with scenarios {
  output = output_of("{six_on_one} --until 5s --round 2s")
  expect column("Still in line", "to wait", output) == "0:10.0 0:20.0 0:30.0 0:40.0 0:50.0 1:00.0"
  expect output == golden("rounded_halfway")
}

// At 0:36.0, under the new interval, they have 29, 74, 119 and 164 seconds to wait.
test "each new estimate is worked out afresh, and then rounded" with scenarios {
  output = output_of("{six_on_one} --until 40s --round 30s interval:45s@22s")
  expect column("Still in line", "to wait", output) == "0:30.0 1:00.0 2:00.0 2:30.0"
  expect output == golden("rounded_afresh")
}

test "waits are rounded through a server change, and for a student who gives up" with scenarios {
  output = output_of("{eight_on_two} --quit 30 --round 20s retire:1@32s")
  expect output.contains("1:00.0  1 move, passed, gave up")
  expect output == golden("rounded_through_a_merge")
}

// At 0:01.0 the last four have 69, 79, 89 and 99 seconds to wait, and open in 64.
test "a wait isn't rounded down to before the student's group opens" with scenarios {
  output = output_of("{six_on_one} --until 5s --round 1m open:junior@65s")
  expect column("Still in line", "to wait", output) == "0:00.0 0:00.0 2:00.0 2:00.0 2:00.0 2:00.0"
  expect output == golden("rounded_up_to_opening")
}

// At 0:01.0 they have 69 to 119 seconds to wait, and the pause has 64 to go.
test "a wait may be rounded down into a pause" with scenarios {
  output = output_of("{six_on_one} --until 5s --round 1m pause@0s+65s")
  expect column("Still in line", "to wait", output) == "1:00.0 1:00.0 1:00.0 2:00.0 2:00.0 2:00.0"
}

// The table of waits

test "Waits counts a student who was moved and then gave up" with scenarios {
  output = output_of("{eight_on_two} --quit 50 --seed 2 retire:2@22s")
  expect output.contains("1 move, gave up") and column("Waits", "moved", output) == "0 0 0 1"
  expect output == golden("waits_moved_then_gave_up")
}

test "Waits counts a student once, however often they were moved" with scenarios {
  output = output_of("{eight_on_two} --quit 0 --until 28s retire:1@12s add@22s")
  expect output.count("1 move\n") == 2 and output.count("2 moves\n") == 3
  expect column("Waits", "moved", output) == "1 1 1 2"
  expect output == golden("waits_moved_twice")
}

test "in Waits, a group with nobody in yet has an opening, but no last in" with scenarios {
  output = output_of("{eight_on_two} --quit 0 --until 45s open:junior@2m retire:2@32s")
  expect column("Waits", "opens", output) == "0:00.0 2:00.0 2:00.0 2:00.0"
  expect column("Waits", "last in", output) == "0:20.0 - - -"
  expect output == golden("waits_nobody_in")
}

test "a group has a row in Waits only once one of its students has a place" with scenarios {
  crowd = "--students 8 --rush 2m --extra-tabs 0 --away 0 --quit 0"
  output = output_of("{perfect_network} {crowd} --servers 1 --interval 10s --churn 0 --until 25s")
  expect column("Waits", "group", output) == "senior sophomore first-year"
  expect output == golden("waits_nobody_placed")
}

// Endings and exit codes

test "the line is stuck when someone who stayed isn't in" with scenarios {
  output = output_of("{six_on_two} crash:1@15s crash:2@15s", exit_code: 3)
  expect output.starts_with("At 10:55.0, the line is stuck.")
  expect output == golden("stuck")
}

test "the line isn't stuck when everyone is in, though a late tab finds no server" with scenarios {
  crowd = "--students 3 --rush 0s --extra-tabs 100 --away 0 --quit 0"
  output = output_of("{perfect_network} {crowd} --servers 1 crash:1@5s")
  expect output.starts_with("At 12:22.0, everyone who stayed is in, but not every tab was told.")
  expect output == golden("late_tab_untold")
}

test "the line isn't stuck when everyone is in, though the network is too slow to tell them"
    with scenarios {
  output = output_of("--students 10 --delay 1h")
  expect output.lines()[0].ends_with("everyone who stayed is in, but not every tab was told.")
}

// So many messages are lost that servers are given up by mistake, and students keep being moved.
const lossy = "--servers 2 --rush 0s --extra-tabs 0 --away 0 --quit 50 --loss 60"

// The only admission is at 1:00, and each wait is 16 minutes.
test "students who keep being moved earn a run one more wait, and no more" with scenarios {
  set_time_limit(120s)
  arguments = "{lossy} --students 4 --interval 1m --grace 5m --churn 0 --seed 119"
  output = output_of(arguments, exit_code: 3)
  expect output.starts_with("At 33:00.0, the line is stuck.")
  expect output == golden("one_extension")
}

// If server 2's return didn't count, the run would end at 56:00.0.
test "an unsteady server's return puts off giving up, and a recent move does again" with scenarios {
  set_time_limit(120s)
  arguments = "{lossy} --students 8 --interval 5m --grace 8m --seed 249 {two_losses}"
  output = output_of(arguments, exit_code: 3)
  expect output.starts_with("At 57:58.7, the line is stuck.")
  expect output == golden("late_return")
}

test "an empty room is done at once, and a stuck line exits with 3" with scenarios {
  with_tool(() => {
    expect run_command("--students 0").exit_code == 0
    stuck = run_command("{small} crash:1@5s crash:2@5s")
    expect stuck.exit_code == 3 and stuck.stdout.contains("the line is stuck")
    expect stuck.stdout.contains("students with no server")
  })
}

test "a broken rule is reported and exits with 1, even if the line then sticks"
    with Stdout = FakeStdout.new() {
  is_stuck = each(false, true)
  var plan: List<Text> = ["add@15s", "crash:1@20s"]
  if is_stuck { plan.push("crash:2@90s") }

  var morning = three_seniors(back: none, changes.parse_all(plan, first_servers: 1).to_servers)
  graceless = Registrar(morning.registrar.roster, [1], interval: 1m, grace: 0s)
  simulation.replace_registrar(edit morning, graceless)
  ending = morning.run()
  expect ending == if is_stuck { :stalled } else { :everyone_done }
  expect conclude(morning, ending) == 1

  var verdict = "Audit: RULES WERE BROKEN\n1:00.0  student 1 was passed during a grace period\n"
  if not is_stuck {
    verdict.add("2:00.0  student 1 was passed during a grace period\n")
  }

  printed = Stdout.out.utf8_lossy()
  expect printed.ends_with(verdict) and printed.count("Audit:") == 1
}

test "a report that can't be written exits with 4, however the run ended" with scenarios {
  with_tool(() => {
    for arguments in ["{small}", "{small} crash:1@5s crash:2@5s"] {
      run = start_command(arguments)
      run.close_output()
      expect run.wait_for_exit(1m) == 4
      expect run.stderr().contains("waiting-room: the report was lost")
    }
  })
}

// The command line

test "a bad command line is refused" with scenarios {
  with_tool(() => {
    for (arguments, message) in [
      ("--students -1", "can't be negative"),
      ("--grace=-1s", "--grace has to be a length of time"),
      ("--interval 0s", "must be at least 1ms"),
      ("--round 0s", "--round: must be at least 1ms"),
      ("--round 999us", "--round: must be at least 1ms"),
      ("--round=-1m", "--round has to be a length of time"),
      ("--round soon", "--round has to be a length of time"),
      ("--loss 101", "--loss"),
      ("explode@1m", "isn't a change"),
      ("crash:5@1s", "there is no server 5 at 1s"),
      ("--churn 2 add@1m", "--churn can't be used with a server change"),
      ("add@1s --churn 2", "--churn can't be used with a server change"),
      ("open:junior@1s add@1s --churn 2", "--churn can't be used with a server change"),
      ("open:junior@-1s", "open:junior@-1s"),
      ("pause@1m+-1s", "pause@1m+-1s"),
      ("interval:0s@1m", "interval:0s@1m"),
      ("open:staff@1m", "open:staff@1m"),
      ("open:junior@1m open:junior@2m", "open:junior@2m"),
      ("open:senior@10m open:junior@5m", "open:junior@5m"),
    ] {
      run = run_command(arguments)
      expect run.exit_code == 2 and run.stdout == "" and run.stderr.contains(message)
    }
  })
}

// Each command line has another fault in an earlier word.
test "of several faults in the changes, the same one is always told of, in the same words"
    with scenarios {
  with_tool(() => {
    for (arguments, message) in [
      ("open:staff@1m puase@1m+1s --churn 0", "--churn can't be used with a server change"),
      (
        "open:junior@1m open:junior@2m pause@1m",
        `"pause@1m" isn't a change like open:junior@5m, pause@2m+30s or interval:1s@3m`,
      ),
      (
        "crash:9@1m open:staff@1m",
        `"open:staff@1m" doesn't name priority, senior, junior, sophomore or first-year`,
      ),
      ("boom interval:0s@1m", `"interval:0s@1m" has an interval under 1ms`),
      (
        "boom open:junior@1m open:junior@2m",
        `"open:junior@2m" opens the same group as "open:junior@1m"`,
      ),
      (
        "boom open:senior@10m open:junior@5m",
        `"open:junior@5m" is earlier than the opening for senior students`,
      ),
      (
        "crash:9@1m boom",
        `"boom" isn't a change like add@1m, retire:2@90s, crash:1@2m or cut:3@4m+20s`,
      ),
      ("crash:9@1m crash:5@1s", "there is no server 5 at 1s"),
    ] {
      run = run_command(arguments)
      expect run.exit_code == 2 and run.stdout == ""
      expect run.stderr == "waiting-room: {message} (see --help)\n"
    }
  })
}

test "the help explains the timetable's words" with scenarios {
  help = output_of("--help")
  for word in ["open:GROUP@TIME", "pause@TIME+LENGTH", "interval:LENGTH@TIME"] {
    expect help.contains(word)
  }
}

test "the help explains --round" with scenarios {
  help = output_of("--help")
  expect help.contains("--round TIME") and help.contains("the nearest multiple of TIME")
}

// When a run gives up (src/patience.stet), and whether it then calls the line stuck.

import ../crowd { Absence, Person }
import ../offer { ServerId }
import ../options { Options }
import ../registrar { Registrar }
import ../server_change { Action, ServerChange }
import ../simulation { Ending, Simulation, replace_registrar, staged, surprise }
import ../units { Percent }
import ./generated { Millis, Seconds, ServerCount }
import ./helpers { admission_times, admitted, finished, gone_senior, timetabled }

test "a run ends when its time is up, or when nothing gets through" {
  var stopped = Simulation(Options { students: 50, until: 5s })
  expect stopped.run() == :out_of_time and stopped.agenda.now == 5s

  var cut_off = Simulation(Options { students: 3, loss: 100 })
  expect cut_off.run() == :stalled and admitted(cut_off).is_empty()
}

test "giving up allows for the interval then in force" {
  slowed = finished(timetabled(["interval:20m@15s"]))
  expect admission_times(slowed) == [10s, 20m + 10s, 40m + 10s]

  chosen = Options { students: 1, loss: 100, rush: 0s, extra_tabs: 0, away: 0, quit: 0, churn: 0 }
  var stuck = Simulation(Options { ..chosen, interval: 1h, changes: ["interval:5s@20m"] })
  expect stuck.run() == :stalled and stuck.agenda.now == 20m + 10m + 30s + 5s
}

type StudentCount = Int where 1 <= it <= 6
type HeavyLoss = Int where 70 <= it <= 100

test "every run ends, however bad the network" (
  students: StudentCount,
  servers: ServerCount,
  loss: HeavyLoss,
  delay: Millis,
  grace: Seconds,
  seed: u8,
) {
  set_time_limit(120s)
  chosen = Options {
    students,
    servers,
    rush: 0s,
    grace: grace * 1s,
    extra_tabs: 0,
    away: 0,
    churn: 0,
    loss,
    delay: delay * 1ms,
    seed,
  }

  // Each admission may take two waits, and so may the end.
  longest = (10m + chosen.grace + chosen.interval) * 2 * (students + 1)
  var morning = Simulation(Options { ..chosen, until: longest + 1s })
  expect morning.run() != :out_of_time
  expect morning.audit.breaches.is_empty()
}

// Whether the line is stuck

test "a student who's shut out makes the line stuck, unless they've left for good by then" {
  from = each(1m, 1h)
  people = [
    Person { group: :senior, arrives: 0s, extra_tabs: [20s] },
    Person { group: :senior, arrives: 20s, absence: Absence { from, back: none } },
  ]

  plan = [ServerChange { at: 10s, action: :crash(1) }]
  var morning = staged(Options { servers: 1, loss: 0 }, people, plan)
  expect morning.run() == if from == 1m { :tabs_untold } else { :stalled }
  expect admitted(morning) == [1] and morning.agenda.now == 650.1s
}

test "when the last server goes, the line is stuck just if someone who stayed isn't in" (
  students: StudentCount,
  crash: Seconds,
  quit: Percent,
  seed: u8,
) {
  set_time_limit(120s)
  var morning = Simulation(Options {
    changes: ["crash:1@{crash}s"],
    students,
    servers: 1,
    rush: 2s,
    interval: 4s,
    extra_tabs: 100,
    away: 30,
    quit,
    seed,
  })

  ending = morning.run()
  var is_anyone_left_out = false
  for at, person in morning.crowd {
    quits = person.absence is some(absence) and absence.back is none
    if not quits and not admitted(morning).has(at + 1) { is_anyone_left_out = true }
  }

  expect (ending == :stalled) == is_anyone_left_out
}

// Waiting for an unsteady server to return

// The junior isn't on the roster, so they never get in, and there's nobody whose move could earn
// more time. Without the return at 12:20, the run would be given up at 14:20.
test "a twice-lost server's return puts off giving up by a grace period and an interval" {
  plan = [5s, 15s].map(at => ServerChange { at, action: :cut(2, 5s) })
  chosen = Options { servers: 2, interval: 1m, grace: 3m, loss: 0, delay: 1ms }
  var morning = staged(chosen, [Person { group: :junior, arrives: 0s }], plan)
  replace_registrar(edit morning, Registrar(Map(), [1, 2], interval: 1m, grace: 3m))
  expect morning.run() == :stalled and morning.agenda.now == 16m + 20.001s
}

// Server 2 rejoins at 72:20, and takes a senior who has left. Their grace lasts past the slot at
// 90:00, so nobody goes in for 45 minutes.
test "a run isn't given up during the grace that a server's late return starts" {
  set_time_limit(120s)
  people = [
    Person { group: :first_year, arrives: 0s },
    Person { ..gone_senior, arrives: 1s },
    Person { group: :junior, arrives: 2s },
    Person { group: :junior, arrives: 2s },
    Person { group: :junior, arrives: 2s },
  ]

  plan = [5s, 15s].map(at => ServerChange { at, action: :cut(2, 5s) })
  chosen = Options { servers: 2, interval: 15m, grace: 18m, loss: 0 }
  morning = finished(staged(chosen, people, plan))
  expect admission_times(morning) == [30m, 45m, 60m, 105m]
}

// Longer than the 10 minutes of quiet that a run allows for.
type MinutesPastPatience = Int where 11 <= it <= 14

// Every queue has seniors who have left, so each return holds up the line for a grace period.
test "on a working network, long waits for two unsteady servers never end a run" (
  grace: MinutesPastPatience,
  interval: MinutesPastPatience,
  second_loss: MinutesPastPatience,
) {
  set_time_limit(120s)
  people = List.filled(6, gone_senior) + List.filled(4, Person { group: :junior, arrives: 2s })
  cuts: List<(ServerId, Duration)> = [(2, 5s), (3, 5s), (2, 15s), (3, second_loss * 1m)]
  plan = cuts.map(((id, at)) => ServerChange { at, action: :cut(id, 5s) })
  chosen = Options { servers: 3, interval: interval * 1m, grace: grace * 1m, loss: 0 }
  morning = finished(staged(chosen, people, plan))
  expect morning.audit.admitted == 4
}

// More time for a recent move

// Nobody has gone in by 21:00, when the last move is 3 minutes old.
test "a line that's waiting out a grace period isn't called stuck" {
  people = [gone_senior, Person { group: :junior, arrives: 2s }]
  chosen = Options { servers: 1, interval: 1m, grace: 10m, loss: 0 }
  var morning = staged(chosen, people)
  for server, at in [30s, 9m, 18m] {
    surprise(edit morning, at, :add)
    surprise(edit morning, at, :crash(server + 1))
  }

  expect morning.run() == :everyone_done
  expect admission_times(morning) == [29m]
}

// The junior isn't on the roster, so they never get in. The run would be given up at 16:00, and the
// senior is moved at 10:00, or a quarter of a second later.
test "a move earns more time only if it's less than a grace period and an interval old" {
  (crash, until, ending, ends) = each(
    (596.9s, 1h, Ending.stalled, 16m),
    (597.1s, 1h, Ending.stalled, 32m),
    (597.1s, 16m, Ending.out_of_time, 16m),
  )

  people = [gone_senior, Person { group: :junior, arrives: 0s }]
  chosen = Options { servers: 1, interval: 1m, grace: 5m, loss: 0, delay: 1ms, until }
  var morning = staged(chosen, people)
  replace_registrar(
    edit morning,
    Registrar(Map.of_pairs([(1, :senior)]), [1], interval: 1m, grace: 5m),
  )
  surprise(edit morning, 1m, :add)
  surprise(edit morning, crash, :crash(1))
  expect morning.run() == ending and morning.agenda.now == ends
}

type GraceMinutes = Int where 1 <= it <= 14
type IntervalMinutes = Int where 1 <= it <= 4

// So many minutes after the last upset, the only server crashes, and a new one may start.
data Upset { after: Int where 1 <= it <= 14, is_replaced: Bool }

type Upsets = List<Upset> where it.size <= 12

// A plain model of giving up, a minute at a time, for two students behind one who has left. There's
// a slot every `interval` minutes. An upset comes half a minute into its minute, and they're all
// first moved at 0:30.
fn plain_ending(upsets: Map<Int, Bool>, grace: Int, interval: Int) -> (Ending, Int) {
  wait = 10 + grace + interval
  var waiting = 2, has_server = true, moved = 0, give_up = wait, may_extend = true, minute = 0
  loop {
    minute += 1
    if minute % interval == 0 and has_server and minute > moved + grace {
      waiting -= 1
      if waiting == 0 { return (:everyone_done, minute) }
      give_up = minute + wait
      may_extend = true
    }

    if minute == give_up {
      if not (may_extend and has_server and minute <= moved + grace + interval) {
        return (:stalled, minute)
      }

      give_up += wait
      may_extend = false
    }

    if upsets.get(minute) is some(is_replaced) {
      has_server = is_replaced
      moved = minute
    }
  }
}

test "whenever students are moved, a run gets more time just once for each admission" (
  upsets: Upsets,
  grace: GraceMinutes,
  interval: IntervalMinutes,
) {
  set_time_limit(120s)
  junior = Person { group: :junior, arrives: 2s }
  chosen = Options { servers: 1, interval: interval * 1m, grace: grace * 1m, loss: 0 }
  var morning = staged(chosen, [gone_senior, junior, junior])
  var by_minute = Map<Int, Bool>(), minute = 0, server = 2
  for action in [Action.crash(1), Action.add] { surprise(edit morning, 30s, action) }

  for upset in upsets {
    minute += upset.after
    by_minute[minute] = upset.is_replaced
    surprise(edit morning, minute * 1m + 30s, :crash(server))
    if upset.is_replaced {
      surprise(edit morning, minute * 1m + 30s, :add)
      server += 1
    }
  }

  expect (morning.run(), morning.agenda.now / 1m) == plain_ending(by_minute, grace, interval)
  expect morning.audit.breaches.is_empty()
}

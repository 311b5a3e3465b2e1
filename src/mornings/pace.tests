// That no slot goes unused while students wait, on a slow network or after an interval change.

import ../options { Options }
import ../simulation { Simulation }
import ./generated { ServerCount, ToleratedDelayMillis }
import ./helpers { admission_times, everyone_stays, finished }

test "within a few seconds of a change, the line really keeps the new pace" (
  servers: ServerCount,
  seed: u8,
) {
  set_time_limit(120s)
  plan: List<Text> = ["interval:100ms@30s"]
  morning = finished(everyone_stays(Options {
    students: 120,
    servers,
    rush: 5s,
    interval: 10s,
    churn: 0,
    changes: plan,
    seed,
  }))

  expect admission_times(morning).count(at => 35s <= at < 40s) == 50
}

// 600 students take a minute, and a few seconds more for the first to come and the last to be told.
test "one server keeps the pace on a slow network" {
  morning = finished(everyone_stays(Options {
    students: 600,
    servers: 1,
    rush: 5s,
    extra_tabs: 0,
    churn: 0,
    delay: 2s,
  }))

  expect morning.agenda.now < 70s
}

type IntervalMillis = Int where 50 <= it <= 8000

// The interval changes at 30s. The line gets 10 seconds to settle, both at first and after that.
test "with delays of up to 2 seconds, no slot is lost while students wait, at any interval" (
  first: IntervalMillis,
  second: IntervalMillis,
  delay: ToleratedDelayMillis,
  servers: ServerCount,
  seed: u8,
) {
  set_time_limit(120s)
  var morning = Simulation(Options {
    changes: ["interval:{second}ms@30s"],
    students: 30_000 / first + 30_000 / second + 2,
    servers,
    rush: 1s,
    interval: first * 1ms,
    extra_tabs: 0,
    away: 0,
    quit: 0,
    churn: 0,
    delay: delay * 1ms,
    until: 1m,
    seed,
  })

  expect morning.run() == :out_of_time
  times = admission_times(morning)
  for (from, to, interval) in [(10s, 30s, first * 1ms), (40s, 1m, second * 1ms)] {
    expect times.count(at => from <= at < to) >= (to - from) / interval
  }
}

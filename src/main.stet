import cli
import io
import ./audit
import ./changes { BadChange }
import ./options { Options }
import ./report
import ./simulation { Ending, Simulation }
import ./timetable { BadStep }

// Every estimate in the report came by way of the one function that's proved to round it.
claim never uses audit.Audit.showed except [Simulation.notify]

fn main() -> u8 {
  chosen = cli.read<Options>("waiting-room") catch e { return cli.report(e) }
  var morning = Simulation(chosen) catch e {
    message = match e {
      BadChange(problem) => explain_change(problem)
      BadStep(problem) => explain_step(problem)
    }

    return cli.report(cli.invalid("waiting-room", message))
  }

  ending = morning.run()
  conclude(morning, ending)
}

// Prints the report, and returns the exit code.
fn conclude(morning: Simulation, ending: Ending) -> u8 {
  io.write_stdout(report.write(morning, ending)) catch e {
    return io.report(4, "waiting-room: the report was lost: {e}")
  }

  if not morning.audit.breaches.is_empty() { 1 } else if ending == :stalled { 3 } else { 0 }
}

fn explain_change(problem: BadChange) -> LogLine {
  match problem {
    :unreadable(word) =>
      "{word} isn't a change like add@1m, retire:2@90s, crash:1@2m or cut:3@4m+20s"
    :no_such_server(server, at) => "there is no server {server} at {at}"
  }
}

fn explain_step(problem: BadStep) -> LogLine {
  match problem {
    :malformed(word) => "{word} isn't a change like open:junior@5m, pause@2m+30s or interval:1s@3m"
    :no_such_group(word) => "{word} doesn't name priority, senior, junior, sophomore or first-year"
    :too_fast(word) => "{word} has an interval under 1ms"
    :opened_twice(word, first) => "{word} opens the same group as {first}"
    :opens_early(word, higher) => "{word} is earlier than the opening for {higher.title} students"
  }
}

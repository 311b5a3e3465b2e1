import cli
import io
import ./changes { BadChange }
import ./options { Options }
import ./report
import ./simulation { Ending, Simulation }

fn main() -> u8 {
  chosen = cli.read<Options>("waiting-room") catch e { return cli.report(e) }
  var morning = Simulation(chosen) catch e {
    return cli.report(cli.invalid("waiting-room", explain(e)))
  }

  ending = morning.run()
  conclude(morning, ending)
}

// Prints the report, and returns the exit code.
fn conclude(morning: Simulation, ending: Ending) -> u8 {
  io.write_stdout(report.write(morning, ending)) catch e {
    return io.report(4, "waiting-room: the report was lost: {e}")
  }

  if not morning.audit.breaches.is_empty() { 1 } else if ending == :stalled { 3 } else { 0 }
}

fn explain(problem: BadChange) -> LogLine {
  match problem {
    :unreadable(word) =>
      "{word} isn't a change like add@1m, retire:2@90s, crash:1@2m or cut:3@4m+20s"
    :no_such_server(server, at) => "there is no server {server} at {at}"
  }
}

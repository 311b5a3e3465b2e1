import cli
import io
import ./estimates
import ./options { Options }
import ./report
import ./simulation { Ending, Simulation }

// Every estimate in the report came by way of the one function that's proved to round it.
claim never uses estimates.Estimates.record except [Simulation.notify]

fn main() -> u8 {
  chosen = cli.read<Options>("waiting-room") catch e { return cli.report(e) }
  var morning = Simulation(chosen) catch e {
    return cli.report(cli.invalid("waiting-room", e.message()))
  }

  ending = morning.run()
  conclude(morning, ending)
}

// Prints the report, and returns the exit code.
fn conclude(morning: Simulation, ending: Ending) -> u8 {
  io.write_stdout(report.write(morning, ending)) catch e {
    return io.report(4, "waiting-room: the report was lost: {e}")
  }

  if not morning.audit.breaches.is_empty() { 1 } else if ending == :stalled { 3 } else { 0 }
}

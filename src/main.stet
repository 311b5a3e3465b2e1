import cli
import ./options { Options }
import ./simulation { Simulation }

fn main() -> u8 {
  chosen = cli.read<Options>("waiting-room") catch e { return cli.report(e) }
  var morning = Simulation(chosen)
  ending = morning.run()
  for admission in morning.registrar.line.admissions {
    Console.print("{admission.at} student {admission.receipt.student}")
  }

  if ending == :stalled { 1 } else { 0 }
}

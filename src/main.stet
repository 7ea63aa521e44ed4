// The command, which runs one simulation and prints what came of it.
import cli
import ./report
import ./simulation { Settings }

// Simulates a translation log that moves between cities, and prints its chain and its entries.
data Options {
  settings: Settings,
  packets: Bool,  // also print every packet as it's sent
  brief: Bool,    // leave out the events
}

Options is cli.Cli

fn main() -> u8 {
  // A run that stalls exits with 1, and only a run that settles exits with 0.
  claim every simulation.run(_, _) returned outcome {
    result == if outcome.is_settled { 0 } else { 1 }
  }

  options = cli.read<Options>("homes") catch e { return cli.report(e) }
  outcome = simulation.run(options.settings, (at, packet) => if options.packets {
    Console.print(report.describe_packet(at, packet))
  })

  Console.print(report.describe(outcome, is_brief: options.brief))
  if outcome.is_settled { 0 } else { 1 }
}

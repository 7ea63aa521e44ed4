// The command, which runs one simulation and prints what came of it.
import cli
import ./report
import ./simulation { Settings }

// Simulates a translation log that moves between cities, and prints its chain and its entries.
data Options {
  settings: Settings,
  packets: Bool,  // also print every packet as it's sent
}

Options is cli.Cli

fn main() -> u8 {
  options = cli.read<Options>("homes") catch e { return cli.report(e) }
  outcome = simulation.run(options.settings, (at, packet) => if options.packets {
    Console.print(report.describe_packet(at, packet))
  })

  Console.print(report.describe(outcome))
  if outcome.is_settled { 0 } else { 1 }
}

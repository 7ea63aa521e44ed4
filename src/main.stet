// The command, which runs one simulation and prints what came of it.
import cli
import io
import ./network { Percent }
import ./plan { BadLine, Plan }
import ./report
import ./settings { ServerCount, Settings }
import ./simulation

const defaults = Settings {}
const defaults_with_a_plan = Settings { translations: 0, moves: 0, crashes: 0, partitions: 0 }

// Simulates a translation log that moves between cities, and prints its chain and its entries.
data Options {
  plan: cli.File?,  // follow these timed actions, and add random ones only if asked
  seed: Int = defaults.seed,  // picks the run
  translations: Size?,  // how many are approved (24 by default)
  moves: Size?,  // how often two cities race to take the log (2 by default)
  crashes: Size?,  // how often a sequencer, a server or a mover crashes (3 by default)
  partitions: Size?,  // how often a city is cut off (1 by default)
  servers: ServerCount = defaults.servers,  // how many each segment has
  loss: Percent = defaults.loss,  // the percentage of packets that are lost
  packets: Bool,  // also print every packet as it's sent
  brief: Bool,  // leave out the events and the waits
}

Options is cli.Cli { plan as "--plan FILE" }

fn Options.settings(self) -> Settings {
  counts = if @plan is none { defaults } else { defaults_with_a_plan }
  Settings {
    seed: @seed,
    translations: @translations else counts.translations,
    moves: @moves else counts.moves,
    crashes: @crashes else counts.crashes,
    partitions: @partitions else counts.partitions,
    servers: @servers,
    loss: @loss,
  }
}

fn read_plan(options: Options) -> Plan {
  file = options.plan else return Plan.empty()

  // Bytes that aren't UTF-8 make a word unknown, and do no harm in a comment.
  Plan.parse(io.reader(file.path()).read_all().utf8_lossy(), options.servers)
}

fn main() -> u8 {
  // A run that stalls exits with 1, and only a run that settles exits with 0.
  claim every simulation.run(_, _, _) returned outcome {
    result == if outcome.is_settled { 0 } else { 1 }
  }

  options = cli.read<Options>("homes") catch e { return cli.report(e) }
  plan = read_plan(options) catch e {
    return match e {
      BadLine(bad) => io.report(2, "homes: line {bad.number} of the plan: {bad.problem.message}")
      io.Error(reason) => io.report(2, "homes: can't read the plan: {reason}")
    }
  }

  outcome = simulation.run(options.settings(), plan, (at, packet) => if options.packets {
    Console.print(report.describe_packet(at, packet))
  })

  Console.print(report.describe(outcome, is_brief: options.brief))
  if outcome.is_settled { 0 } else { 1 }
}

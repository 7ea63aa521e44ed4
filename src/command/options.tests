// The options, and runs that have no plan.
import server/scenarios { CommandResult }
import ../main { run_tool }

with scenarios

test "the defaults ask for every kind of trouble" {
  expect run_tool("") == run_tool(
    "--seed 1 --translations 24 --moves 2 --crashes 3 --partitions 1 --servers 3 --loss 5"
  )
}

test "--packets adds the traffic, and doesn't change the run" {
  plain = run_tool("").stdout
  traced = run_tool("--packets").stdout
  expect plain.contains("Every office has read the same 24 entries")
  expect traced.starts_with("0.000s  segment 0  sequencer sends heartbeat(0)\n")
  expect traced.ends_with(plain)
}

test "--brief leaves out the events, and doesn't change the run" {
  (events, some(stdout)) = run_tool("").stdout.cut_text("\n\n") else panic("no sections")
  expect events.starts_with("Events\n") and stdout.starts_with("Chain\n")
  expect run_tool("--brief") == CommandResult { stdout }
}

test "--help gives one lower limit for --servers" {
  expect run_tool("--help").stdout.contains("each segment has (at least 1) (3 by default)\n")
}

test "a setting that's out of range is refused" {
  for arguments in ["--servers 0", "--loss 101", "--moves -1", "--seed x"] {
    result = run_tool(arguments)
    expect result.exit_code == 2 and result.stdout == ""
  }
}

test "a run in which nothing happens prints an empty log" {
  stdout = """
    Events
      none

    Chain
      segment 0  Strasbourg  open    empty

    Entries
      none

    Every office has read the same 0 entries in 1 segment.

    """
  expect run_tool("--translations 0 --moves 0 --crashes 0 --partitions 0 --loss 0")
    == CommandResult { stdout }
}

test "a race whose first packets are all lost still produces a successor" {
  result = run_tool("--translations 0 --moves 1 --crashes 0 --partitions 0 --loss 100")
  expect result.exit_code == 0 and result.stdout.contains("Brussels bids to follow segment 0")
  expect result.stdout.ends_with("Every office has read the same 0 entries in 2 segments.\n")
}

test "a move that starts again isn't called a recovery" {
  arguments = "--seed 98 --moves 1 --crashes 0 --partitions 0 --loss 60"
  expect run_tool(arguments).stdout.lines()[6..8] == [
    "  0.900s  Luxembourg times out, and renews Luxembourg's bid to follow segment 0",
    "  1.222s  segment 0 ends with 1 entry, and the next is in Luxembourg",
  ]
}

test "a lost server's seal doesn't hold up a run with no plan" {
  arguments = "--seed 285 --translations 0 --moves 0 --crashes 2 --partitions 0 --loss 60"
  stdout = """
    Events
      0.195s  Strasbourg bids to follow segment 0
      0.197s  Strasbourg's mover crashes, and is down for 900ms
      0.461s  server 1 of segment 0 is lost for good

    Chain
      segment 0  Strasbourg  open    empty

    Entries
      none

    Every office has read the same 0 entries in 1 segment.

    """
  expect run_tool(arguments) == CommandResult { stdout }
}

// These tests run the real main on a simulated machine.
import server/scenarios { CommandResult, run_command }

fn with_tool(scene: fn()) { scenarios.run(main, autostart: false, scene) }

test "a run in which nothing happens prints an empty log" with scenarios {
  stdout = """
    Events
      none

    Chain
      segment 0  Strasbourg  open    empty

    Entries
      none

    Every office has read the same 0 entries in 1 segment.

    """
  with_tool(() => {
    expect run_command("--translations 0 --moves 0 --crashes 0 --partitions 0 --loss 0")
      == CommandResult { stdout }
  })
}

test "--packets adds the traffic, and doesn't change the run" with scenarios {
  with_tool(() => {
    plain = run_command("").stdout
    traced = run_command("--packets").stdout
    expect plain.contains("Every office has read the same 24 entries")
    expect traced.starts_with("0.000s  segment 0  sequencer sends heartbeat(0)\n")
    expect traced.ends_with(plain)
  })
}

test "a setting that's out of range is refused" with scenarios {
  with_tool(() => {
    for arguments in ["--servers 0", "--loss 101", "--moves -1", "--seed x"] {
      result = run_command(arguments)
      expect result.exit_code == 2 and result.stdout == ""
    }
  })
}

// Runs the real main on a simulated machine. This file tries the examples in README.md, and
// command/ has the other tests of the whole command, with a file for each topic.
import server/scenarios { CommandResult, run_command, write_file }

with scenarios

pub fn run_tool(arguments: Str, plan_file: [u8]? = none) -> CommandResult {
  var result: CommandResult? = none
  scenarios.run(main, autostart: false, () => {
    if plan_file is some(contents) { write_file("plan.txt", contents) }
    result = run_command(arguments)
  })

  result else panic("the command has run")
}

pub fn run_plan(plan: [u8], arguments: Str) -> CommandResult {
  run_tool("--plan plan.txt {arguments}", plan)
}

test "the example in README.md" {
  stdout = """
    Events
      0.321s  Brussels bids to follow segment 0
      0.349s  Luxembourg bids to follow segment 0
      0.403s  segment 0 ends with 2 entries, and the next is in Brussels
      0.803s  the sequencer of segment 1 crashes
      1.150s  Strasbourg times out, and tries to recover segment 1
      1.199s  segment 1 ends with 3 entries, and the next is in Brussels

    Chain
      segment 0  Strasbourg  sealed  positions 0-1
      segment 1  Brussels    sealed  positions 2-4
      segment 2  Brussels    open    position 5

    Entries
      0  segment 0  Strasbourg  document 1 in French
      1  segment 0  Strasbourg  document 1 in German
      2  segment 1  Brussels    document 1 in Italian
      3  segment 1  Brussels    document 1 in Polish
      4  segment 1  Brussels    document 2 in French
      5  segment 2  Brussels    document 2 in German

    Every office has read the same 6 entries in 3 segments.

    """
  expect run_tool("--seed 5 --translations 6 --moves 1 --crashes 1 --partitions 0")
    == CommandResult { stdout }
}

test "the plan in README.md" {
  plan = """
    # One week, two cities.
    0 sit Strasbourg
    0.5 approve Strasbourg 12 French
    2 sit Brussels
    2 approve Brussels 12 German
    3 crash Luxembourg 0.5
    3.25 bid Luxembourg
    4 approve Luxembourg 7 Polish
    """
  stdout = """
    Events
      2.000s  Brussels bids to follow segment 0
      2.047s  segment 0 ends with 2 entries, and the next is in Brussels
      3.000s  Luxembourg's mover crashes, and is down for 500ms
      3.250s  line 7 of the plan is skipped

    Chain
      segment 0  Strasbourg  sealed  positions 0-1
      segment 1  Brussels    open    position 2

    Entries
      0  segment 0  Strasbourg  document 12 in French
      1  segment 0  Strasbourg  document 12 in German
      2  segment 1  Brussels    document 7 in Polish

    Sittings
      Strasbourg from 0.000s: 1 approved, 1 logged there, longest wait 0.009s
      Brussels from 2.000s: 2 approved, 1 logged there, longest wait 0.036s

    Every office has read the same 3 entries in 2 segments.

    """
  expect run_plan(plan, "--loss 0") == CommandResult { stdout }
}

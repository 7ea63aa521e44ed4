// The random translations and incidents that options add to a plan.
import server/scenarios { CommandResult }
import ../main { run_plan, run_tool }

with scenarios

test "with a plan, there's only the random trouble that's asked for" {
  expect run_plan("", "") == run_tool("--translations 0 --moves 0 --crashes 0 --partitions 0")
  expect run_plan("", "--translations 24 --moves 2 --crashes 3 --partitions 1") == run_tool("")
}

test "a random translation doesn't take the place of the plan's" {
  plan = "0 sit Strasbourg\n5 sit Brussels\n6 approve Brussels 1 French\n"
  stdout = """
    Chain
      segment 0  Strasbourg  sealed  position 0
      segment 1  Brussels    open    position 1

    Entries
      0  segment 0  Strasbourg  document 1 in German
      1  segment 1  Brussels    document 1 in French

    Sittings
      Strasbourg from 0.000s: 1 approved, 1 logged there
      Brussels from 5.000s: 1 approved, 1 logged there

    Every office has read the same 2 entries in 2 segments.

    """
  expect run_plan(plan, "--loss 0 --brief --translations 1") == CommandResult { stdout }
}

test "random translations keep their order and times, and pass over the plan's" {
  plan = """
    1 approve Brussels 1 German
    3 approve Luxembourg 1 Polish
    3.5 approve Strasbourg 1 Polish
    5 approve Strasbourg 2 French
    8 approve Brussels 999999999 French
    """
  stdout = """
    Chain
      segment 0  Strasbourg  open    positions 0-7

    Entries
      0  segment 0  Strasbourg  document 1 in French
      1  segment 0  Strasbourg  document 1 in German
      2  segment 0  Strasbourg  document 1 in Italian
      3  segment 0  Strasbourg  document 1 in Polish
      4  segment 0  Strasbourg  document 2 in German
      5  segment 0  Strasbourg  document 2 in French
      6  segment 0  Strasbourg  document 2 in Italian
      7  segment 0  Strasbourg  document 999999999 in French

    Every office has read the same 8 entries in 1 segment.

    """
  expect run_plan(plan, "--loss 0 --brief --translations 4") == CommandResult { stdout }
}

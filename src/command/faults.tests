// A plan's crashes, losses and cuts.
import server/scenarios { CommandResult }
import ../main { run_plan }

with scenarios

test "a plan's faults hit the newest segment" {
  plan = """
    1 lose server 0
    1.5 lose server 1
    2 approve Brussels 1 French
    3 crash server 2 2.5
    4 approve Luxembourg 1 German
    7 crash sequencer
    9 approve Strasbourg 1 Italian
    10 bid Luxembourg
    """
  stdout = """
    Chain
      segment 0  Strasbourg  sealed  positions 0-1
      segment 1  Strasbourg  sealed  position 2
      segment 2  Luxembourg  open    empty

    Entries
      0  segment 0  Strasbourg  document 1 in French
      1  segment 0  Strasbourg  document 1 in German
      2  segment 1  Strasbourg  document 1 in Italian

    Every office has read the same 3 entries in 3 segments.

    """
  expect run_plan(plan, "--loss 0 --brief") == CommandResult { stdout }
}

test "a run waits out a cut-off of over a minute" {
  plan = """
    1 cut Brussels 90
    1 sit Brussels
    3 approve Strasbourg 999999999 French
    """
  stdout = """
    Chain
      segment 0  Strasbourg  sealed  position 0
      segment 1  Brussels    open    empty

    Entries
      0  segment 0  Strasbourg  document 999999999 in French

    Sittings
      Brussels from 1.000s: 1 approved, 0 logged there

    Every office has read the same 1 entry in 2 segments.

    """
  expect run_plan(plan, "--loss 0 --brief") == CommandResult { stdout }
}

test "skipped lines are told, and a sitting with no approvals has no wait" {
  plan = """
    1 lose server 0
    2 lose server 1
    2.5 sit Strasbourg
    3 crash Luxembourg 0.5
    3.25 bid Luxembourg
    """
  stdout = """
    Events
      1.000s  server 0 of segment 0 is lost for good
      2.000s  line 2 of the plan is skipped
      3.000s  Luxembourg's mover crashes, and is down for 500ms
      3.250s  line 5 of the plan is skipped

    Chain
      segment 0  Strasbourg  open    empty

    Entries
      none

    Sittings
      Strasbourg from 2.500s: 0 approved, 0 logged there

    Every office has read the same 0 entries in 1 segment.

    """
  expect run_plan(plan, "--loss 0") == CommandResult { stdout }
}

// A plan's crashes, losses and cuts.
import server/scenarios { CommandResult }
import ../main { run_plan }

with scenarios

test "a plan's faults hit the newest segment" {
  plan = """
    1 lose server 0
    1.5 lose server 1
    2 approve Brussels 1 French
    3 crash server 2 2.5
    4 approve Luxembourg 1 German
    7 crash sequencer
    9 approve Strasbourg 1 Italian
    10 bid Luxembourg
    """
  stdout = """
    Chain
      segment 0  Strasbourg  sealed  positions 0-1
      segment 1  Strasbourg  sealed  position 2
      segment 2  Luxembourg  open    empty

    Entries
      0  segment 0  Strasbourg  document 1 in French
      1  segment 0  Strasbourg  document 1 in German
      2  segment 1  Strasbourg  document 1 in Italian

    Every office has read the same 3 entries in 3 segments.

    """
  expect run_plan(plan, "--loss 0 --brief") == CommandResult { stdout }
}

test "skipped lines are told, and a sitting with no approvals has no wait" {
  plan = """
    1 lose server 0
    2 lose server 1
    2.5 sit Strasbourg
    3 crash Luxembourg 0.5
    3.25 bid Luxembourg
    """
  stdout = """
    Events
      1.000s  server 0 of segment 0 is lost for good
      2.000s  line 2 of the plan is skipped
      3.000s  Luxembourg's mover crashes, and is down for 500ms
      3.250s  line 5 of the plan is skipped

    Chain
      segment 0  Strasbourg  open    empty

    Entries
      none

    Sittings
      Strasbourg from 2.500s: 0 approved, 0 logged there

    Every office has read the same 0 entries in 1 segment.

    """
  expect run_plan(plan, "--loss 0") == CommandResult { stdout }
}

test "a machine can't be hit until the moment that it's back, though its city can be cut off" {
  plan = """
    1 crash server 1 0.5
    1.499 lose server 1
    1.5 crash server 1 0.2
    1.7 lose server 1
    2 crash server 1 0.1
    3 crash Luxembourg 0.2
    3.1 cut Luxembourg 0.1
    3.199 crash Luxembourg 0.1
    3.2 crash Luxembourg 0.1
    """
  stdout = """
    Events
      1.000s  server 1 of segment 0 crashes, and is down for 500ms
      1.499s  line 2 of the plan is skipped
      1.500s  server 1 of segment 0 crashes, and is down for 200ms
      1.700s  server 1 of segment 0 is lost for good
      2.000s  line 5 of the plan is skipped
      3.000s  Luxembourg's mover crashes, and is down for 200ms
      3.100s  Luxembourg is cut off for 100ms
      3.199s  line 8 of the plan is skipped
      3.200s  Luxembourg's mover crashes, and is down for 100ms

    Chain
      segment 0  Strasbourg  open    empty

    Entries
      none

    Every office has read the same 0 entries in 1 segment.

    """
  expect run_plan(plan, "--loss 0") == CommandResult { stdout }
}

test "five servers can spare two, in a plan that's spaced with tabs and indents" {
  plan = "\t# Five servers can spare two.\n1\tlose  server 4\n  2 lose server 0\n"
    + "3 lose server 2\n4 approve\tBrussels 8 Italian \n"
  stdout = """
    Events
      1.000s  server 4 of segment 0 is lost for good
      2.000s  server 0 of segment 0 is lost for good
      3.000s  line 4 of the plan is skipped

    Chain
      segment 0  Strasbourg  open    position 0

    Entries
      0  segment 0  Strasbourg  document 8 in Italian

    Every office has read the same 1 entry in 1 segment.

    """
  expect run_plan(plan, "--loss 0 --servers 5") == CommandResult { stdout }
}

test "a run waits out a cut-off of over a minute" {
  plan = """
    1 cut Brussels 90
    1 sit Brussels
    3 approve Strasbourg 999999999 French
    """
  stdout = """
    Chain
      segment 0  Strasbourg  sealed  position 0
      segment 1  Brussels    open    empty

    Entries
      0  segment 0  Strasbourg  document 999999999 in French

    Sittings
      Brussels from 1.000s: 1 approved, 0 logged there

    Every office has read the same 1 entry in 2 segments.

    """
  expect run_plan(plan, "--loss 0 --brief") == CommandResult { stdout }
}

test "a shorter cut doesn't end a longer one that it overlaps" {
  plan = """
    1 cut Luxembourg 0.5
    1.1 cut Luxembourg 0.1
    1.25 approve Luxembourg 1 French
    1.4 approve Strasbourg 2 French
    """
  stdout = """
    Events
      1.000s  Luxembourg is cut off for 500ms
      1.100s  Luxembourg is cut off for 100ms

    Chain
      segment 0  Strasbourg  open    positions 0-1

    Entries
      0  segment 0  Strasbourg  document 2 in French
      1  segment 0  Strasbourg  document 1 in French

    Every office has read the same 2 entries in 1 segment.

    """
  expect run_plan(plan, "--loss 0") == CommandResult { stdout }
}

test "a city that's cut off with the log still gets its own translations in" {
  plan = """
    1 cut Strasbourg 0.3
    1.05 approve Brussels 1 German
    1.15 approve Strasbourg 2 German
    """
  stdout = """
    Events
      1.000s  Strasbourg is cut off for 300ms

    Chain
      segment 0  Strasbourg  open    positions 0-1

    Entries
      0  segment 0  Strasbourg  document 2 in German
      1  segment 0  Strasbourg  document 1 in German

    Every office has read the same 2 entries in 1 segment.

    """
  expect run_plan(plan, "--loss 0") == CommandResult { stdout }
}

test "a city that was only cut off replaces a healthy segment, even one with a single server" {
  plan = """
    1 cut Luxembourg 2
    2 approve Brussels 6 French
    5 approve Luxembourg 6 German
    """
  stdout = """
    Chain
      segment 0  Strasbourg  sealed  position 0
      segment 1  Strasbourg  open    position 1

    Entries
      0  segment 0  Strasbourg  document 6 in French
      1  segment 1  Strasbourg  document 6 in German

    Every office has read the same 2 entries in 2 segments.

    """
  expect run_plan(plan, "--loss 0 --brief --servers 1") == CommandResult { stdout }
}

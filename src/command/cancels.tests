// What comes of a `cancel` line.
import server/scenarios { CommandResult }
import ../main { run_plan }

with scenarios

test "a cancelled bid becomes a recovery" {
  plan = """
    1 cut Brussels 5
    1 bid Brussels
    2 approve Strasbourg 1 French
    3 cancel Brussels
    8 approve Brussels 1 German
    """
  stdout = """
    Chain
      segment 0  Strasbourg  sealed  position 0
      segment 1  Strasbourg  open    position 1

    Entries
      0  segment 0  Strasbourg  document 1 in French
      1  segment 1  Strasbourg  document 1 in German

    Every office has read the same 2 entries in 2 segments.

    """
  expect run_plan(plan, "--loss 0 --brief") == CommandResult { stdout }
}

test "a city that was cut off for its sitting doesn't take the log once it has cancelled" {
  plan = """
    1 cut Brussels 90
    1 sit Brussels
    2 approve Strasbourg 4 Polish
    10 sit Strasbourg
    10 cancel Brussels
    95 approve Luxembourg 4 French
    """
  stdout = """
    Chain
      segment 0  Strasbourg  sealed  position 0
      segment 1  Strasbourg  open    position 1

    Entries
      0  segment 0  Strasbourg  document 4 in Polish
      1  segment 1  Strasbourg  document 4 in French

    Sittings
      Brussels from 1.000s: 1 approved, 0 logged there
      Strasbourg from 10.000s: 1 approved, 1 logged there

    Every office has read the same 2 entries in 2 segments.

    """
  expect run_plan(plan, "--loss 0 --brief") == CommandResult { stdout }
}

test "a rival's bid goes on after a cancel" {
  plan = """
    1 cut Brussels 5
    1 cut Luxembourg 3
    1 bid Brussels
    1 bid Luxembourg
    2 cancel Brussels
    8 approve Brussels 2 Italian
    """
  stdout = """
    Chain
      segment 0  Strasbourg  sealed  empty
      segment 1  Luxembourg  open    position 0

    Entries
      0  segment 1  Luxembourg  document 2 in Italian

    Every office has read the same 1 entry in 2 segments.

    """
  expect run_plan(plan, "--loss 0 --brief") == CommandResult { stdout }
}

test "a city that's still sitting bids again after a cancel" {
  plan = """
    1 cut Brussels 5
    1 sit Brussels
    3 cancel Brussels
    8 approve Brussels 3 German
    """
  stdout = """
    Chain
      segment 0  Strasbourg  sealed  empty
      segment 1  Brussels    open    position 0

    Entries
      0  segment 1  Brussels    document 3 in German

    Sittings
      Brussels from 1.000s: 1 approved, 1 logged there

    Every office has read the same 1 entry in 2 segments.

    """
  expect run_plan(plan, "--loss 0 --brief") == CommandResult { stdout }
}

test "a cancelled bid leaves the log where an earlier move put it" {
  plan = """
    1 bid Brussels
    2 approve Luxembourg 5 French
    3 bid Luxembourg
    3 cancel Luxembourg
    6 approve Luxembourg 5 Polish
    """
  stdout = """
    Chain
      segment 0  Strasbourg  sealed  empty
      segment 1  Brussels    sealed  position 0
      segment 2  Brussels    open    position 1

    Entries
      0  segment 1  Brussels    document 5 in French
      1  segment 2  Brussels    document 5 in Polish

    Every office has read the same 2 entries in 3 segments.

    """
  expect run_plan(plan, "--loss 0 --brief") == CommandResult { stdout }
}

test "a cancel is skipped if its city is down or has no bid" {
  plan = """
    1 cancel Brussels
    2 crash Luxembourg 0.5
    2.25 cancel Luxembourg
    3 cancel Strasbourg
    """
  stdout = """
    Events
      1.000s  line 1 of the plan is skipped
      2.000s  Luxembourg's mover crashes, and is down for 500ms
      2.250s  line 3 of the plan is skipped
      3.000s  line 4 of the plan is skipped

    Chain
      segment 0  Strasbourg  open    empty

    Entries
      none

    Every office has read the same 0 entries in 1 segment.

    """
  expect run_plan(plan, "--loss 0") == CommandResult { stdout }
}

test "a cancel is told at its line's time, with the segment that the bid was for" {
  plan = "1 bid Luxembourg\n2 bid Brussels\n2.007 cancel Brussels"
  expect run_plan(plan, "--loss 0").stdout.lines()[4]
    == "  2.007s  Brussels cancels its bid to follow segment 1"
}

// How the log follows the sittings, and what counts in each.
import server/scenarios { CommandResult }
import ../main { run_plan }

with scenarios

test "the log follows a week of sittings" {
  plan = """
    # One week, three cities.
    0 sit Strasbourg
    0.5 approve Strasbourg 12 French
    1 approve Brussels 12 German

    2 sit Brussels
    4 approve Brussels 12 Polish
    4 approve Brussels 7 Italian
    5 approve Luxembourg 12 French
    6.25 sit Luxembourg
    8 approve Luxembourg 7 French
    """
  stdout = """
    Chain
      segment 0  Strasbourg  sealed  positions 0-1
      segment 1  Brussels    sealed  positions 2-3
      segment 2  Luxembourg  open    position 4

    Entries
      0  segment 0  Strasbourg  document 12 in French
      1  segment 0  Strasbourg  document 12 in German
      2  segment 1  Brussels    document 12 in Polish
      3  segment 1  Brussels    document 7 in Italian
      4  segment 2  Luxembourg  document 7 in French

    Sittings
      Strasbourg from 0.000s: 2 approved, 2 logged there
      Brussels from 2.000s: 2 approved, 2 logged there
      Luxembourg from 6.250s: 1 approved, 1 logged there

    Every office has read the same 5 entries in 3 segments.

    """
  expect run_plan(plan, "--loss 0 --brief") == CommandResult { stdout }
}

test "a sitting city takes the log back, and a recovery keeps it there" {
  plan = """
    9 approve Strasbourg 3 Polish
    1 sit Brussels
    3 approve Brussels 3 French
    4 bid Luxembourg
    7 crash sequencer
    0.2 approve Luxembourg 1 German
    """
  stdout = """
    Chain
      segment 0  Strasbourg  sealed  position 0
      segment 1  Brussels    sealed  position 1
      segment 2  Luxembourg  sealed  empty
      segment 3  Brussels    sealed  empty
      segment 4  Brussels    open    position 2

    Entries
      0  segment 0  Strasbourg  document 1 in German
      1  segment 1  Brussels    document 3 in French
      2  segment 4  Brussels    document 3 in Polish

    Sittings
      Brussels from 1.000s: 2 approved, 2 logged there

    Every office has read the same 3 entries in 5 segments.

    """
  expect run_plan(plan, "--loss 0 --brief") == CommandResult { stdout }
}

test "a city that's down for all of its sitting never gets the log" {
  plan = """
    1 crash Luxembourg 4
    1 crash Brussels 7
    2 sit Luxembourg
    2.5 approve Luxembourg 5 Polish
    3 approve Strasbourg 6 French
    4 sit Brussels
    6 approve Strasbourg 6 German
    7 bid Brussels
    11 approve Brussels 6 Italian
    """
  stdout = """
    Chain
      segment 0  Strasbourg  sealed  positions 0-2
      segment 1  Brussels    open    position 3

    Entries
      0  segment 0  Strasbourg  document 6 in French
      1  segment 0  Strasbourg  document 5 in Polish
      2  segment 0  Strasbourg  document 6 in German
      3  segment 1  Brussels    document 6 in Italian

    Sittings
      Luxembourg from 2.000s: 2 approved, 0 logged there
      Brussels from 4.000s: 2 approved, 1 logged there

    Every office has read the same 4 entries in 2 segments.

    """
  expect run_plan(plan, "--loss 0 --brief") == CommandResult { stdout }
}

test "a translation counts in the sitting of its first approval, and ties go by the file" {
  plan = """
    0 approve Brussels 2 French
    0 sit Strasbourg
    0 approve Brussels 1 French
    1 sit Strasbourg
    1 approve Luxembourg 2 French
    """
  stdout = """
    Chain
      segment 0  Strasbourg  open    positions 0-1

    Entries
      0  segment 0  Strasbourg  document 2 in French
      1  segment 0  Strasbourg  document 1 in French

    Sittings
      Strasbourg from 0.000s: 1 approved, 1 logged there
      Strasbourg from 1.000s: 0 approved, 0 logged there

    Every office has read the same 2 entries in 1 segment.

    """
  expect run_plan(plan, "--loss 0 --brief") == CommandResult { stdout }
}

test "a city that comes back and sits gets the log, though it had missed a move" {
  plan = """
    1 crash Brussels 2
    2 bid Luxembourg
    3 sit Brussels
    5 approve Brussels 1 French
    """
  stdout = """
    Chain
      segment 0  Strasbourg  sealed  empty
      segment 1  Luxembourg  sealed  empty
      segment 2  Brussels    open    position 0

    Entries
      0  segment 2  Brussels    document 1 in French

    Sittings
      Brussels from 3.000s: 1 approved, 1 logged there

    Every office has read the same 1 entry in 3 segments.

    """
  expect run_plan(plan, "--loss 0 --brief") == CommandResult { stdout }
}

// What comes of a `bid` line that doesn't win.
import server/scenarios { CommandResult }
import ../main { run_plan }

with scenarios

test "a segment gets a successor though the server that turned a bid down is lost" {
  plan = """
    1 crash server 1 2
    1 crash server 2 2
    1 bid Luxembourg
    1 crash Luxembourg 2
    1.02 bid Brussels
    {each("1.021 cancel Brussels", "")}
    1.045 lose server 0
    10 approve Brussels 1 French
    """
  stdout = """
    Chain
      segment 0  Strasbourg  sealed  empty
      segment 1  Strasbourg  open    position 0

    Entries
      0  segment 1  Strasbourg  document 1 in French

    Every office has read the same 1 entry in 2 segments.

    """
  expect run_plan(plan, "--loss 0 --brief") == CommandResult { stdout }
}

test "a bid that's turned down leaves the log where an earlier move put it" {
  plan = """
    0.2 bid Brussels
    0.6 approve Brussels 3 German
    1 crash server 1 2
    1 crash server 2 2
    1 bid Luxembourg
    1 crash Luxembourg 2
    1.02 bid Strasbourg
    1.045 lose server 0
    10 approve Strasbourg 3 Polish
    """
  stdout = """
    Chain
      segment 0  Strasbourg  sealed  empty
      segment 1  Brussels    sealed  position 0
      segment 2  Brussels    open    position 1

    Entries
      0  segment 1  Brussels    document 3 in German
      1  segment 2  Brussels    document 3 in Polish

    Every office has read the same 2 entries in 3 segments.

    """
  expect run_plan(plan, "--loss 0 --brief") == CommandResult { stdout }
}

test "a city that comes back and bids for a segment that has closed gets nothing" {
  plan = """
    1 crash Brussels 2
    2 bid Luxembourg
    3 bid Brussels
    5 approve Brussels 1 French
    """
  stdout = """
    Chain
      segment 0  Strasbourg  sealed  empty
      segment 1  Luxembourg  open    position 0

    Entries
      0  segment 1  Luxembourg  document 1 in French

    Every office has read the same 1 entry in 2 segments.

    """
  expect run_plan(plan, "--loss 0 --brief") == CommandResult { stdout }
}

test "the recovery that a cancelled bid becomes can beat a later bid" {
  plan = """
    1 bid Luxembourg
    1 cancel Luxembourg
    1.006 bid Brussels
    3 approve Brussels 4 Polish
    """
  stdout = """
    Chain
      segment 0  Strasbourg  sealed  empty
      segment 1  Strasbourg  open    position 0

    Entries
      0  segment 1  Strasbourg  document 4 in Polish

    Every office has read the same 1 entry in 2 segments.

    """
  expect run_plan(plan, "--loss 0 --brief") == CommandResult { stdout }
}

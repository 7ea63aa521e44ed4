// These tests run the real main on a simulated machine.
import server/scenarios { CommandResult, run_command, write_file }

with scenarios

fn run_tool(arguments: Str, plan_file: [u8]? = none) -> CommandResult {
  var result: CommandResult? = none
  scenarios.run(main, autostart: false, () => {
    if plan_file is some(contents) { write_file("plan.txt", contents) }
    result = run_command(arguments)
  })

  result else panic("the command has run")
}

fn run_plan(plan: [u8], arguments: Str) -> CommandResult {
  run_tool("--plan plan.txt {arguments}", plan)
}

test "a run in which nothing happens prints an empty log" {
  stdout = """
    Events
      none

    Chain
      segment 0  Strasbourg  open    empty

    Entries
      none

    Every office has read the same 0 entries in 1 segment.

    """
  expect run_tool("--translations 0 --moves 0 --crashes 0 --partitions 0 --loss 0")
    == CommandResult { stdout }
}

test "--packets adds the traffic, and doesn't change the run" {
  plain = run_tool("").stdout
  traced = run_tool("--packets").stdout
  expect plain.contains("Every office has read the same 24 entries")
  expect traced.starts_with("0.000s  segment 0  sequencer sends heartbeat(0)\n")
  expect traced.ends_with(plain)
}

test "--brief leaves out the events, and doesn't change the run" {
  (events, some(stdout)) = run_tool("").stdout.cut_text("\n\n") else panic("no sections")
  expect events.starts_with("Events\n") and stdout.starts_with("Chain\n")
  expect run_tool("--brief") == CommandResult { stdout }
}

test "the defaults ask for every kind of trouble" {
  expect run_tool("") == run_tool(
    "--seed 1 --translations 24 --moves 2 --crashes 3 --partitions 1 --servers 3 --loss 5"
  )
}

test "a race whose first packets are all lost still produces a successor" {
  result = run_tool("--translations 0 --moves 1 --crashes 0 --partitions 0 --loss 100")
  expect result.exit_code == 0 and result.stdout.contains("Brussels bids to follow segment 0")
  expect result.stdout.ends_with("Every office has read the same 0 entries in 2 segments.\n")
}

test "a move that starts again isn't called a recovery" {
  arguments = "--seed 98 --moves 1 --crashes 0 --partitions 0 --loss 60"
  expect run_tool(arguments).stdout.lines()[6..8] == [
    "  0.900s  Luxembourg times out, and renews Luxembourg's bid to follow segment 0",
    "  1.222s  segment 0 ends with 1 entry, and the next is in Luxembourg",
  ]
}

test "a setting that's out of range is refused" {
  for arguments in ["--servers 0", "--loss 101", "--moves -1", "--seed x"] {
    result = run_tool(arguments)
    expect result.exit_code == 2 and result.stdout == ""
  }
}

test "--help gives one lower limit for --servers" {
  expect run_tool("--help").stdout.contains("each segment has (at least 1) (3 by default)\n")
}

test "the example in README.md" {
  stdout = """
    Events
      0.321s  Brussels bids to follow segment 0
      0.349s  Luxembourg bids to follow segment 0
      0.403s  segment 0 ends with 2 entries, and the next is in Brussels
      0.803s  the sequencer of segment 1 crashes
      1.150s  Strasbourg times out, and tries to recover segment 1
      1.199s  segment 1 ends with 3 entries, and the next is in Brussels

    Chain
      segment 0  Strasbourg  sealed  positions 0-1
      segment 1  Brussels    sealed  positions 2-4
      segment 2  Brussels    open    position 5

    Entries
      0  segment 0  Strasbourg  document 1 in French
      1  segment 0  Strasbourg  document 1 in German
      2  segment 1  Brussels    document 1 in Italian
      3  segment 1  Brussels    document 1 in Polish
      4  segment 1  Brussels    document 2 in French
      5  segment 2  Brussels    document 2 in German

    Every office has read the same 6 entries in 3 segments.

    """
  expect run_tool("--seed 5 --translations 6 --moves 1 --crashes 1 --partitions 0")
    == CommandResult { stdout }
}

test "a plan's faults hit the newest segment" {
  plan = """
    1 lose server 0
    1.5 lose server 1
    2 approve Brussels 1 French
    3 crash server 2 2.5
    4 approve Luxembourg 1 German
    7 crash sequencer
    9 approve Strasbourg 1 Italian
    10 bid Luxembourg
    """
  stdout = """
    Chain
      segment 0  Strasbourg  sealed  positions 0-1
      segment 1  Strasbourg  sealed  position 2
      segment 2  Luxembourg  open    empty

    Entries
      0  segment 0  Strasbourg  document 1 in French
      1  segment 0  Strasbourg  document 1 in German
      2  segment 1  Strasbourg  document 1 in Italian

    Every office has read the same 3 entries in 3 segments.

    """
  expect run_plan(plan, "--loss 0 --brief") == CommandResult { stdout }
}

test "a bad line runs nothing, and the first is named" {
  plan = "# Servers count from 0.\n1 crash server 2 1\n\n5 crash server 3 1\n2 sit Paris\n"
  stderr = "homes: line 4 of the plan: there's no such server (they count from 0)\n"
  expect run_plan(plan, "--servers 3") == CommandResult { exit_code: 2, stderr }
  expect run_plan(plan, "--servers 4 --packets").stderr.starts_with("homes: line 5 of")
}

test "a plan that can't be read runs nothing" {
  for path in ["missing.txt", "."] {
    result = run_tool("--plan {path}")
    expect result.exit_code == 2 and result.stdout == ""
    expect result.stderr.starts_with("homes: can't read the plan: ")
  }
}

test "a plan may have a byte-order mark, CR LF, and any bytes in a comment" {
  plan = concat([[0xef, 0xbb, 0xbf], "1 bid Brussels\r\n# caf", [0xe9], "\r\n"])
  expect run_plan(plan, "") == run_plan("1 bid Brussels", "")
  expect run_plan(concat([plan, "2 bid ", [0xe9]]), "").stderr.starts_with("homes: line 3 of")
}

test "with a plan, there's only the random trouble that's asked for" {
  expect run_plan("", "") == run_tool("--translations 0 --moves 0 --crashes 0 --partitions 0")
  expect run_plan("", "--translations 24 --moves 2 --crashes 3 --partitions 1") == run_tool("")
}

test "the log follows a week of sittings" {
  plan = """
    # One week, three cities.
    0 sit Strasbourg
    0.5 approve Strasbourg 12 French
    1 approve Brussels 12 German

    2 sit Brussels
    4 approve Brussels 12 Polish
    4 approve Brussels 7 Italian
    5 approve Luxembourg 12 French
    6.25 sit Luxembourg
    8 approve Luxembourg 7 French
    """
  stdout = """
    Chain
      segment 0  Strasbourg  sealed  positions 0-1
      segment 1  Brussels    sealed  positions 2-3
      segment 2  Luxembourg  open    position 4

    Entries
      0  segment 0  Strasbourg  document 12 in French
      1  segment 0  Strasbourg  document 12 in German
      2  segment 1  Brussels    document 12 in Polish
      3  segment 1  Brussels    document 7 in Italian
      4  segment 2  Luxembourg  document 7 in French

    Sittings
      Strasbourg from 0.000s: 2 approved, 2 logged there
      Brussels from 2.000s: 2 approved, 2 logged there
      Luxembourg from 6.250s: 1 approved, 1 logged there

    Every office has read the same 5 entries in 3 segments.

    """
  expect run_plan(plan, "--loss 0 --brief") == CommandResult { stdout }
}

test "a sitting city takes the log back, and a recovery keeps it there" {
  plan = """
    9 approve Strasbourg 3 Polish
    1 sit Brussels
    3 approve Brussels 3 French
    4 bid Luxembourg
    7 crash sequencer
    0.2 approve Luxembourg 1 German
    """
  stdout = """
    Chain
      segment 0  Strasbourg  sealed  position 0
      segment 1  Brussels    sealed  position 1
      segment 2  Luxembourg  sealed  empty
      segment 3  Brussels    sealed  empty
      segment 4  Brussels    open    position 2

    Entries
      0  segment 0  Strasbourg  document 1 in German
      1  segment 1  Brussels    document 3 in French
      2  segment 4  Brussels    document 3 in Polish

    Sittings
      Brussels from 1.000s: 2 approved, 2 logged there

    Every office has read the same 3 entries in 5 segments.

    """
  expect run_plan(plan, "--loss 0 --brief") == CommandResult { stdout }
}

test "a city that's down for all of its sitting never gets the log" {
  plan = """
    1 crash Luxembourg 4
    1 crash Brussels 7
    2 sit Luxembourg
    2.5 approve Luxembourg 5 Polish
    3 approve Strasbourg 6 French
    4 sit Brussels
    6 approve Strasbourg 6 German
    7 bid Brussels
    11 approve Brussels 6 Italian
    """
  stdout = """
    Chain
      segment 0  Strasbourg  sealed  positions 0-2
      segment 1  Brussels    open    position 3

    Entries
      0  segment 0  Strasbourg  document 6 in French
      1  segment 0  Strasbourg  document 5 in Polish
      2  segment 0  Strasbourg  document 6 in German
      3  segment 1  Brussels    document 6 in Italian

    Sittings
      Luxembourg from 2.000s: 2 approved, 0 logged there
      Brussels from 4.000s: 2 approved, 1 logged there

    Every office has read the same 4 entries in 2 segments.

    """
  expect run_plan(plan, "--loss 0 --brief") == CommandResult { stdout }
}

test "a run waits out a cut-off of over a minute" {
  plan = """
    1 cut Brussels 90
    1 sit Brussels
    3 approve Strasbourg 999999999 French
    """
  stdout = """
    Chain
      segment 0  Strasbourg  sealed  position 0
      segment 1  Brussels    open    empty

    Entries
      0  segment 0  Strasbourg  document 999999999 in French

    Sittings
      Brussels from 1.000s: 1 approved, 0 logged there

    Every office has read the same 1 entry in 2 segments.

    """
  expect run_plan(plan, "--loss 0 --brief") == CommandResult { stdout }
}

test "a translation counts in the sitting of its first approval, and ties go by the file" {
  plan = """
    0 approve Brussels 2 French
    0 sit Strasbourg
    0 approve Brussels 1 French
    1 sit Strasbourg
    1 approve Luxembourg 2 French
    """
  stdout = """
    Chain
      segment 0  Strasbourg  open    positions 0-1

    Entries
      0  segment 0  Strasbourg  document 2 in French
      1  segment 0  Strasbourg  document 1 in French

    Sittings
      Strasbourg from 0.000s: 1 approved, 1 logged there
      Strasbourg from 1.000s: 0 approved, 0 logged there

    Every office has read the same 2 entries in 1 segment.

    """
  expect run_plan(plan, "--loss 0 --brief") == CommandResult { stdout }
}

test "skipped lines are told, and a sitting with no approvals has no wait" {
  plan = """
    1 lose server 0
    2 lose server 1
    2.5 sit Strasbourg
    3 crash Luxembourg 0.5
    3.25 bid Luxembourg
    """
  stdout = """
    Events
      1.000s  server 0 of segment 0 is lost for good
      2.000s  line 2 of the plan is skipped
      3.000s  Luxembourg's mover crashes, and is down for 500ms
      3.250s  line 5 of the plan is skipped

    Chain
      segment 0  Strasbourg  open    empty

    Entries
      none

    Sittings
      Strasbourg from 2.500s: 0 approved, 0 logged there

    Every office has read the same 0 entries in 1 segment.

    """
  expect run_plan(plan, "--loss 0") == CommandResult { stdout }
}

test "the plan in README.md" {
  plan = """
    # One week, two cities.
    0 sit Strasbourg
    0.5 approve Strasbourg 12 French
    2 sit Brussels
    2 approve Brussels 12 German
    3 crash Luxembourg 0.5
    3.25 bid Luxembourg
    4 approve Luxembourg 7 Polish
    """
  stdout = """
    Events
      2.000s  Brussels bids to follow segment 0
      2.047s  segment 0 ends with 2 entries, and the next is in Brussels
      3.000s  Luxembourg's mover crashes, and is down for 500ms
      3.250s  line 7 of the plan is skipped

    Chain
      segment 0  Strasbourg  sealed  positions 0-1
      segment 1  Brussels    open    position 2

    Entries
      0  segment 0  Strasbourg  document 12 in French
      1  segment 0  Strasbourg  document 12 in German
      2  segment 1  Brussels    document 7 in Polish

    Sittings
      Strasbourg from 0.000s: 1 approved, 1 logged there, longest wait 0.009s
      Brussels from 2.000s: 2 approved, 1 logged there, longest wait 0.036s

    Every office has read the same 3 entries in 2 segments.

    """
  expect run_plan(plan, "--loss 0") == CommandResult { stdout }
}

test "a lost server's seal doesn't hold up a run with no plan" {
  arguments = "--seed 285 --translations 0 --moves 0 --crashes 2 --partitions 0 --loss 60"
  stdout = """
    Events
      0.195s  Strasbourg bids to follow segment 0
      0.197s  Strasbourg's mover crashes, and is down for 900ms
      0.461s  server 1 of segment 0 is lost for good

    Chain
      segment 0  Strasbourg  open    empty

    Entries
      none

    Every office has read the same 0 entries in 1 segment.

    """
  expect run_tool(arguments) == CommandResult { stdout }
}

test "a cancelled bid becomes a recovery" {
  plan = """
    1 cut Brussels 5
    1 bid Brussels
    2 approve Strasbourg 1 French
    3 cancel Brussels
    8 approve Brussels 1 German
    """
  stdout = """
    Chain
      segment 0  Strasbourg  sealed  position 0
      segment 1  Strasbourg  open    position 1

    Entries
      0  segment 0  Strasbourg  document 1 in French
      1  segment 1  Strasbourg  document 1 in German

    Every office has read the same 2 entries in 2 segments.

    """
  expect run_plan(plan, "--loss 0 --brief") == CommandResult { stdout }
}

test "a city that was cut off for its sitting doesn't take the log once it has cancelled" {
  plan = """
    1 cut Brussels 90
    1 sit Brussels
    2 approve Strasbourg 4 Polish
    10 sit Strasbourg
    10 cancel Brussels
    95 approve Luxembourg 4 French
    """
  stdout = """
    Chain
      segment 0  Strasbourg  sealed  position 0
      segment 1  Strasbourg  open    position 1

    Entries
      0  segment 0  Strasbourg  document 4 in Polish
      1  segment 1  Strasbourg  document 4 in French

    Sittings
      Brussels from 1.000s: 1 approved, 0 logged there
      Strasbourg from 10.000s: 1 approved, 1 logged there

    Every office has read the same 2 entries in 2 segments.

    """
  expect run_plan(plan, "--loss 0 --brief") == CommandResult { stdout }
}

test "a rival's bid goes on after a cancel" {
  plan = """
    1 cut Brussels 5
    1 cut Luxembourg 3
    1 bid Brussels
    1 bid Luxembourg
    2 cancel Brussels
    8 approve Brussels 2 Italian
    """
  stdout = """
    Chain
      segment 0  Strasbourg  sealed  empty
      segment 1  Luxembourg  open    position 0

    Entries
      0  segment 1  Luxembourg  document 2 in Italian

    Every office has read the same 1 entry in 2 segments.

    """
  expect run_plan(plan, "--loss 0 --brief") == CommandResult { stdout }
}

test "a city that's still sitting bids again after a cancel" {
  plan = """
    1 cut Brussels 5
    1 sit Brussels
    3 cancel Brussels
    8 approve Brussels 3 German
    """
  stdout = """
    Chain
      segment 0  Strasbourg  sealed  empty
      segment 1  Brussels    open    position 0

    Entries
      0  segment 1  Brussels    document 3 in German

    Sittings
      Brussels from 1.000s: 1 approved, 1 logged there

    Every office has read the same 1 entry in 2 segments.

    """
  expect run_plan(plan, "--loss 0 --brief") == CommandResult { stdout }
}

test "a cancelled bid leaves the log where an earlier move put it" {
  plan = """
    1 bid Brussels
    2 approve Luxembourg 5 French
    3 bid Luxembourg
    3 cancel Luxembourg
    6 approve Luxembourg 5 Polish
    """
  stdout = """
    Chain
      segment 0  Strasbourg  sealed  empty
      segment 1  Brussels    sealed  position 0
      segment 2  Brussels    open    position 1

    Entries
      0  segment 1  Brussels    document 5 in French
      1  segment 2  Brussels    document 5 in Polish

    Every office has read the same 2 entries in 3 segments.

    """
  expect run_plan(plan, "--loss 0 --brief") == CommandResult { stdout }
}

test "a cancel is skipped if its city is down or has no bid" {
  plan = """
    1 cancel Brussels
    2 crash Luxembourg 0.5
    2.25 cancel Luxembourg
    3 cancel Strasbourg
    """
  stdout = """
    Events
      1.000s  line 1 of the plan is skipped
      2.000s  Luxembourg's mover crashes, and is down for 500ms
      2.250s  line 3 of the plan is skipped
      3.000s  line 4 of the plan is skipped

    Chain
      segment 0  Strasbourg  open    empty

    Entries
      none

    Every office has read the same 0 entries in 1 segment.

    """
  expect run_plan(plan, "--loss 0") == CommandResult { stdout }
}

test "a cancel with an extra word is a bad line" {
  plan = "1 bid Brussels\n1 cancel Brussels\n2 cancel Brussels 5\n3 cancel\n"
  stderr = "homes: line 3 of the plan: a word is unknown, missing or extra\n"
  expect run_plan(plan, "") == CommandResult { exit_code: 2, stderr }
}

test "a cancel is told at its line's time, with the segment that the bid was for" {
  plan = "1 bid Luxembourg\n2 bid Brussels\n2.007 cancel Brussels"
  expect run_plan(plan, "--loss 0").stdout.lines()[4]
    == "  2.007s  Brussels cancels its bid to follow segment 1"
}

test "a segment gets a successor though the server that turned a bid down is lost" {
  plan = """
    1 crash server 1 2
    1 crash server 2 2
    1 bid Luxembourg
    1 crash Luxembourg 2
    1.02 bid Brussels
    {each("1.021 cancel Brussels", "")}
    1.045 lose server 0
    10 approve Brussels 1 French
    """
  stdout = """
    Chain
      segment 0  Strasbourg  sealed  empty
      segment 1  Strasbourg  open    position 0

    Entries
      0  segment 1  Strasbourg  document 1 in French

    Every office has read the same 1 entry in 2 segments.

    """
  expect run_plan(plan, "--loss 0 --brief") == CommandResult { stdout }
}

test "a bid that's turned down leaves the log where an earlier move put it" {
  plan = """
    0.2 bid Brussels
    0.6 approve Brussels 3 German
    1 crash server 1 2
    1 crash server 2 2
    1 bid Luxembourg
    1 crash Luxembourg 2
    1.02 bid Strasbourg
    1.045 lose server 0
    10 approve Strasbourg 3 Polish
    """
  stdout = """
    Chain
      segment 0  Strasbourg  sealed  empty
      segment 1  Brussels    sealed  position 0
      segment 2  Brussels    open    position 1

    Entries
      0  segment 1  Brussels    document 3 in German
      1  segment 2  Brussels    document 3 in Polish

    Every office has read the same 2 entries in 3 segments.

    """
  expect run_plan(plan, "--loss 0 --brief") == CommandResult { stdout }
}

test "a random translation doesn't take the place of the plan's" {
  plan = "0 sit Strasbourg\n5 sit Brussels\n6 approve Brussels 1 French\n"
  stdout = """
    Chain
      segment 0  Strasbourg  sealed  position 0
      segment 1  Brussels    open    position 1

    Entries
      0  segment 0  Strasbourg  document 1 in German
      1  segment 1  Brussels    document 1 in French

    Sittings
      Strasbourg from 0.000s: 1 approved, 1 logged there
      Brussels from 5.000s: 1 approved, 1 logged there

    Every office has read the same 2 entries in 2 segments.

    """
  expect run_plan(plan, "--loss 0 --brief --translations 1") == CommandResult { stdout }
}

test "random translations keep their order and times, and pass over the plan's" {
  plan = """
    1 approve Brussels 1 German
    3 approve Luxembourg 1 Polish
    3.5 approve Strasbourg 1 Polish
    5 approve Strasbourg 2 French
    8 approve Brussels 999999999 French
    """
  stdout = """
    Chain
      segment 0  Strasbourg  open    positions 0-7

    Entries
      0  segment 0  Strasbourg  document 1 in French
      1  segment 0  Strasbourg  document 1 in German
      2  segment 0  Strasbourg  document 1 in Italian
      3  segment 0  Strasbourg  document 1 in Polish
      4  segment 0  Strasbourg  document 2 in German
      5  segment 0  Strasbourg  document 2 in French
      6  segment 0  Strasbourg  document 2 in Italian
      7  segment 0  Strasbourg  document 999999999 in French

    Every office has read the same 8 entries in 1 segment.

    """
  expect run_plan(plan, "--loss 0 --brief --translations 4") == CommandResult { stdout }
}

test "a plan's lines may end in CR alone" {
  plan = "# week\r1 sit Brussels\r2 approve Brussels 1 French\r"
  stdout = """
    Chain
      segment 0  Strasbourg  sealed  empty
      segment 1  Brussels    open    position 0

    Entries
      0  segment 1  Brussels    document 1 in French

    Sittings
      Brussels from 1.000s: 1 approved, 1 logged there

    Every office has read the same 1 entry in 2 segments.

    """
  expect run_plan(plan, "--loss 0 --brief") == CommandResult { stdout }
}

test "LF, CR LF and a lone CR each count as one line" {
  plan = "# one\r\n# two\r1 cancel Brussels\n\r2 cancel Luxembourg\r\r\n3 cancel Strasbourg"
  stdout = """
    Events
      1.000s  line 3 of the plan is skipped
      2.000s  line 5 of the plan is skipped
      3.000s  line 7 of the plan is skipped

    Chain
      segment 0  Strasbourg  open    empty

    Entries
      none

    Every office has read the same 0 entries in 1 segment.

    """
  expect run_plan(plan, "--loss 0") == CommandResult { stdout }
}

test "a bad line's number counts lines that end in CR" {
  plan = "# week\r1 sit Brussels\r\r2 sit Paris\r"
  stderr = "homes: line 4 of the plan: expected Strasbourg, Brussels or Luxembourg\n"
  expect run_plan(plan, "") == CommandResult { exit_code: 2, stderr }
}

table LineEnd | characters: Str {
  lf          | "\n"
  cr_lf       | "\r\n"
  cr          | "\r"
}

// The output gives the number of a line that's skipped or bad.
table SampleLine | words: Str {
  empty          | ""
  blank          | " "
  comment        | "# A comment"
  bid            | "0 bid Brussels"
  skipped        | "0 cancel Luxembourg"
  bad            | "0 sit Paris"
}

test "a plan gives the same run whichever line ends it has" (
  lines: List<(SampleLine, LineEnd)>,
  last: SampleLine,
) {
  var mixed = "", plain = ""
  for (line, end) in lines {
    mixed += line.words

    // Side by side, these two would be a single CR LF.
    if mixed.ends_with("\r") and end == :lf { mixed += " " }
    mixed += end.characters
    plain += "{line.words}\n"
  }

  expect run_plan(mixed + last.words, "") == run_plan(plain + last.words, "")
}

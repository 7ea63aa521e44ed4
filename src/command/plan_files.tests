// Reading a plan: files that are refused, and then line ends.
import server/scenarios { CommandResult }
import ../main { run_plan, run_tool }

with scenarios

test "a plan that can't be read runs nothing" {
  for path in ["missing.txt", "."] {
    result = run_tool("--plan {path}")
    expect result.exit_code == 2 and result.stdout == ""
    expect result.stderr.starts_with("homes: can't read the plan: ")
  }
}

test "a bad line runs nothing, and the first is named" {
  plan = "# Servers count from 0.\n1 crash server 2 1\n\n5 crash server 3 1\n2 sit Paris\n"
  stderr = "homes: line 4 of the plan: there's no such server (they count from 0)\n"
  expect run_plan(plan, "--servers 3") == CommandResult { exit_code: 2, stderr }
  expect run_plan(plan, "--servers 4 --packets").stderr.starts_with("homes: line 5 of")
}

test "a cancel with an extra word is a bad line" {
  plan = "1 bid Brussels\n1 cancel Brussels\n2 cancel Brussels 5\n3 cancel\n"
  stderr = "homes: line 3 of the plan: a word is unknown, missing or extra\n"
  expect run_plan(plan, "") == CommandResult { exit_code: 2, stderr }
}

test "a plan may have a byte-order mark, CR LF, and any bytes in a comment" {
  plan = concat([[0xef, 0xbb, 0xbf], "1 bid Brussels\r\n# caf", [0xe9], "\r\n"])
  expect run_plan(plan, "") == run_plan("1 bid Brussels", "")
  expect run_plan(concat([plan, "2 bid ", [0xe9]]), "").stderr.starts_with("homes: line 3 of")
}

test "a plan's lines may end in CR alone" {
  plan = "# week\r1 sit Brussels\r2 approve Brussels 1 French\r"
  stdout = """
    Chain
      segment 0  Strasbourg  sealed  empty
      segment 1  Brussels    open    position 0

    Entries
      0  segment 1  Brussels    document 1 in French

    Sittings
      Brussels from 1.000s: 1 approved, 1 logged there

    Every office has read the same 1 entry in 2 segments.

    """
  expect run_plan(plan, "--loss 0 --brief") == CommandResult { stdout }
}

test "LF, CR LF and a lone CR each count as one line" {
  plan = "# one\r\n# two\r1 cancel Brussels\n\r2 cancel Luxembourg\r\r\n3 cancel Strasbourg"
  stdout = """
    Events
      1.000s  line 3 of the plan is skipped
      2.000s  line 5 of the plan is skipped
      3.000s  line 7 of the plan is skipped

    Chain
      segment 0  Strasbourg  open    empty

    Entries
      none

    Every office has read the same 0 entries in 1 segment.

    """
  expect run_plan(plan, "--loss 0") == CommandResult { stdout }
}

test "a bad line's number counts lines that end in CR" {
  plan = "# week\r1 sit Brussels\r\r2 sit Paris\r"
  stderr = "homes: line 4 of the plan: expected Strasbourg, Brussels or Luxembourg\n"
  expect run_plan(plan, "") == CommandResult { exit_code: 2, stderr }
}

table LineEnd | characters: Str {
  lf          | "\n"
  cr_lf       | "\r\n"
  cr          | "\r"
}

// The output gives the number of a line that's skipped or bad.
table SampleLine | words: Str {
  empty          | ""
  blank          | " "
  comment        | "# A comment"
  bid            | "0 bid Brussels"
  skipped        | "0 cancel Luxembourg"
  bad            | "0 sit Paris"
}

test "a plan gives the same run whichever line ends it has" (
  lines: List<(SampleLine, LineEnd)>,
  last: SampleLine,
) {
  var mixed = "", plain = ""
  for (line, end) in lines {
    mixed += line.words

    // Side by side, these two would be a single CR LF.
    if mixed.ends_with("\r") and end == :lf { mixed += " " }
    mixed += end.characters
    plain += "{line.words}\n"
  }

  expect run_plan(mixed + last.words, "") == run_plan(plain + last.words, "")
}

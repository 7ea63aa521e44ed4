import ./samples { french, plan_of }

fn action_of(words: Str) -> Action { plan_of("1 {words}").lines[0].action }

test action_of {
  "approve Brussels 1 French"           => :approve(:brussels, french(1))
  "approve Strasbourg 999999999 French" => :approve(:strasbourg, french(999_999_999))
  "sit Strasbourg"                      => :sit(:strasbourg)
  "bid Luxembourg"                      => :bid(:luxembourg)
  "cancel Brussels"                     => :cancel(:brussels)
  "crash sequencer"                     => :crash_sequencer
  "crash server 2 0.25"                 => :crash_server(2, 250ms)
  "lose server 0"                       => :lose_server(0)
  "crash Brussels 0"                    => :crash_city(:brussels, 0s)
  "  cut   Brussels\t86400.000 "        => :cut(:brussels, 24h)
}

test "a bad line is refused, with its reason" {
  (line, problem) = each(
    ("1", Problem.bad_words),
    ("1 dance", Problem.bad_words),
    ("1 Bid Brussels", Problem.bad_words),
    ("1 bid", Problem.bad_words),
    ("1 bid Brussels # why", Problem.bad_words),
    ("1 cancel", Problem.bad_words),
    ("1 cancel Brussels 5", Problem.bad_words),
    ("1 approve Brussels 1", Problem.bad_words),
    ("1 crash sequencer 1", Problem.bad_words),
    ("1 crash server 1", Problem.bad_words),
    ("1 crash Brussels", Problem.bad_words),
    ("1 lose server 1 1", Problem.bad_words),
    ("bid Brussels", Problem.bad_seconds),
    ("1 bid brussels", Problem.bad_city),
    ("1 sit Paris", Problem.bad_city),
    ("1 cancel Paris", Problem.bad_city),
    ("1 cut Paris 1", Problem.bad_city),
    ("1 approve Brussels 1 french", Problem.bad_language),
    ("1 approve Brussels 0 French", Problem.bad_document),
    ("1 approve Brussels +1 French", Problem.bad_document),
    ("1 approve Brussels 1000000000 French", Problem.bad_document),
    ("1 crash server 3 1", Problem.bad_server),
    ("1 lose server 3", Problem.bad_server),
    ("1 lose server -1", Problem.bad_server),
  )
  expect plan_of(line) fails BadLine { number: 1, problem }
}

test "a time or a duration is a plain number of seconds, up to a day" {
  word = each(
    "-1",
    "+1",
    "1.",
    ".5",
    "1.0000",
    "1.2.3",
    "1.-2",
    "1e3",
    "1s",
    "86400.001",
    "9".repeat(30),
  )
  line = each("{word} bid Brussels", "1 cut Brussels {word}", "1 crash server 0 {word}")
  expect plan_of(line) fails BadLine { number: 1, problem: :bad_seconds }
}

type Milliseconds = Int where 0 <= it <= 86_400_000

test "any time is read exactly, with or without its last zeros" (ms: Milliseconds) {
  word = "{ms / 1000}.{(ms % 1000).zero_pad(3)}"
  expect parse_seconds(word).ms() == ms and parse_seconds(word.without_trailing_zeros()).ms() == ms
}

test "the first bad line in the file is the one reported, counting every line" {
  expect plan_of("# A comment\n\n  \n9 bid Paris\n1 dance") fails BadLine {
    number: 4,
    problem: :bad_city,
  }
}

test "lines happen in time order, and ties in file order" {
  plan = plan_of("10 bid Brussels\n2 bid Luxembourg\n  #\n2.0 bid Brussels\n1.999 bid Brussels")
  expect plan.lines.map(line => (line.number, line.at)) == [(5, 1999ms), (2, 2s), (4, 2s), (1, 10s)]
}

fn period_of(text: Str) -> Duration { plan_of(text).period() }

test period_of {
  ""                                     => 0s
  "7 lose server 0\n1 cut Brussels 2"    => 7s
  "7 bid Brussels\n1 cut Brussels 9"     => 10s
  "7 bid Brussels\n1 crash Brussels 9"   => 10s
  "7 bid Brussels\n1 crash server 0 9.5" => 10.5s
}

test "the last sitting is the latest, and the last in the file among ties" {
  expect plan_of("1 bid Brussels").last_to_sit() is none
  expect plan_of("2 sit Strasbourg\n2 sit Brussels\n1 sit Luxembourg\n3 bid Luxembourg")
      .last_to_sit()
    == :brussels
}

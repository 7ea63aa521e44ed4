// These tests check that a run follows its plan.
import ../protocol { Link }
import ../samples { french, plan_of, plan_only }

test "lines happen on time, even between ticks, and ties in file order" {
  outcome = planned("1.013 cut Brussels 0.1\n1.013 crash server 2 0\n1.012 crash Brussels 0.001")
  expect outcome.events == [
    (1012ms, :city_crashed(:brussels, 1ms)),
    (1013ms, :cut_off(:brussels, 100ms)),
    (1013ms, :server_crashed(0, 2, 0s)),
  ]
}

test "an office approves even while it's down, in the plan's order" {
  documents = List.filled_by(50, index => Size(50 - index))
  lines = documents.map(document => "2 approve Brussels {document} French").join("\n")
  expect planned("1 crash Brussels 5\n{lines}").parliament.offices[0].log
    == documents.map(document => french(document))
}

test "a line is skipped if its machine is down, or it would leave no majority" {
  (first, second) = each(
    ("crash sequencer", "crash sequencer"),
    ("crash server 1 1", "crash server 1 1"),
    ("crash server 1 1", "lose server 1"),
    ("lose server 1", "crash server 1 1"),
    ("lose server 1", "lose server 1"),
    ("lose server 1", "lose server 2"),
    ("crash Brussels 1", "crash Brussels 1"),
    ("crash Brussels 1", "bid Brussels"),
  )
  var expected = planned("1 {first}").events
  expected.insert(1, (1.1s, :skipped(2)))
  expect planned("1 {first}\n1.1 {second}").events == expected
}

test "a machine can be hit again the moment that it's back, and a cut is never skipped" {
  events = planned("1 crash Brussels 1\n1.5 cut Brussels 0.1\n2 crash Brussels 1").events
  expect events.map(timed => timed.1)
    == [:city_crashed(:brussels, 1s), :cut_off(:brussels, 100ms), :city_crashed(:brussels, 1s)]
}

test "a planned bid that loses isn't retried" {
  outcome = planned("1 bid Brussels\n1 bid Luxembourg", Settings { ..plan_only, seed: each(0..10) })
  expect outcome.parliament.chain.size == 1
  expect outcome.events.count(((_, event)) => event is :bid_made(_, _)) == 2
}

// The tests below check when a cancel takes effect.

test "a cancel that can't take effect is skipped, and changes nothing" {
  text = each(
    "1 bid Brussels",                                      // It has won.
    "1 cut Brussels 1\n1 bid Brussels\n1 bid Luxembourg",  // It has lost.
    "2.96 bid Brussels",                                   // It has proposed itself.
    "1 cut Brussels 5",                                    // It's recovering.
    "1 cut Brussels 5\n1 bid Brussels\n2 cancel Brussels",
    "1 cut Brussels 5\n1 bid Brussels\n2 crash Brussels 0",
    "1 cut Brussels 5\n1 bid Brussels\n2 crash Brussels 2",
    "1 bid Brussels\n3 bid Brussels",  // It has the log already.
    "3 bid Luxembourg",
    "3 sit Brussels",  // It hasn't bid yet.
  )
  skipped = (3s, Event.skipped(text.lines().size + 1))
  events = planned("{text}\n3 cancel Brussels").events
  expect events.has(skipped)
  expect events.filter(timed => timed != skipped) == planned(text).events
}

test "a race's bids can be cancelled" {
  var simulation = Simulation(plan_only, plan_of("1 cancel Brussels\n1 cancel Luxembourg"))
  simulation.cut_off(:strasbourg, 2s)
  simulation.cause(:race)
  simulation.run_to_end((_, _) => {})
  expect simulation.events.count(((_, event)) => event is :bid_cancelled(_, 0)) == 2
  expect simulation.is_settled()
    and simulation.parliament.chain == [Link { length: 0, home: :strasbourg }]
}

test "a city that hasn't heard that it lost can still cancel" {
  outcome = planned("1 cut Brussels 5\n1 bid Brussels\n2 bid Luxembourg\n3 cancel Brussels")
  expect outcome.events.has((3s, :bid_cancelled(:brussels, 0)))
  expect outcome.homes() == [City.strasbourg, :luxembourg]
}

test "at each moment of a bid, a cancel either keeps the log at home or is skipped" {
  seed = each(0..3)
  trouble =
    each(List<Text>(), ["cut Brussels 1"], ["bid Brussels"], ["crash Brussels 0", "bid Brussels"])
  for ms in 0..90 {
    lines = (trouble + ["cancel Brussels"]).map(action => "0.{ms.zero_pad(3)} {action}").join("\n")
    outcome = planned("0 bid Brussels\n{lines}", Settings { ..plan_only, seed })
    is_cancelled = outcome.events.has((1ms * ms, :bid_cancelled(:brussels, 0)))
    if is_cancelled { expect outcome.homes() == [City.strasbourg, :strasbourg] }
    if not is_cancelled and trouble.is_empty() {
      expect outcome.homes() == [City.strasbourg, :brussels]
    }

    // The seal and its answers take 5 to 20 ms each way.
    if not (10 < ms <= 40) { expect is_cancelled == (ms <= 10) }
  }
}

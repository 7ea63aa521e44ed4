// These tests check when a city recovers the log, and what's reported of its doings.
import ../protocol { Link }
import ../samples { plan_of, plan_only, quiet }

test "the log recovers by itself from each crash of a sequencer" {
  outcome = audited(Settings { ..quiet, seed: each(0..10), crashes: 30 })
  crashed = outcome.events.filter_map(((_, event)) => {
    if event is :sequencer_crashed(segment) { segment } else { none }
  })

  expect not crashed.is_empty()
  expect crashed.all(segment => segment < outcome.parliament.chain.size)
}

test "each city waits its own time for a heartbeat, and then recovers the log where it is" {
  (city, wait) = each((City.strasbourg, 300ms), (City.brussels, 500ms), (City.luxembourg, 700ms))
  var simulation = after_a_move(1)
  start = simulation.now
  for other in City.all {
    if other != city { simulation.outages.take_down(:city(other), until: 3s) }
  }

  simulation.crash_sequencer(1)
  simulation.events.clear()
  simulation.run_to_end((_, _) => {})
  expect simulation.events[0] == (start + wait, :timed_out(city, 1))
  expect simulation.parliament.chain.map(link => link.home) == [City.brussels, :brussels]
}

test "whoever brought a link about is told before it" {
  events = audited(Settings { seed: each(0..10), crashes: 30 }).events.map(timed => timed.1)
  for index, event in events {
    :linked(segment, _) = event else continue
    expect events[..index].any(earlier => {
      earlier is :bid_made(_, tried) | :timed_out(_, tried) and tried == segment
    })
  }
}

// Where the events say that the city was trying to put the next segment, at the given time.
fn Outcome.reported_aim(self, city: City, segment: Size, now: Duration) -> City? {
  var aim: City? = none
  for (at, event) in @events {
    if at >= now { break }
    if event == :bid_made(city, segment) { aim = city }
    if event == :timed_out(city, segment) { aim = @parliament.segments[segment].home }
    if event is :bid_renewed(who, number, bidder) and who == city and number == segment {
      aim = bidder
    }
  }

  aim
}

test "a city that proposes a new link asks for the home that the events said it would" {
  var first_proposed = Map<(Size, Link), (City, Duration)>()
  settings = Settings { seed: each(0..10), translations: 500, moves: 200, loss: 60 }
  outcome = run(settings, Plan.empty(), (at, packet) => {
    if packet.message is :propose(proposal) {
      _ = first_proposed.get_or_insert((packet.segment, proposal.link), (proposal.ballot.city, at))
    }
  })

  for (segment, link), (city, at) in first_proposed {
    expect outcome.reported_aim(city, segment, at) == link.home
  }
}

test "a wait lasts until the office that approved first is back, and has read the entry" {
  text = "0 sit Strasbourg\n1 crash Brussels 5\n2 approve Brussels 1 French\n3 approve Strasbourg 1 French"
  expect planned(text).sittings[0].longest_wait is some(wait) and 4.01s <= wait <= 4.04s
}

// The tests below check when a sitting city bids.

fn Outcome.bids(self) -> List<(Duration, City)> {
  @events.filter_map(((at, event)) => {
    if event is :bid_made(city, _) { (at, city) } else { none }
  })
}

test "a sitting city bids once if nothing gets in its way, and never if it has the log" {
  text = "0 sit Strasbourg\n1 sit Brussels\n2 sit Brussels\n3.01 sit Luxembourg"
  outcome = planned(text, Settings { ..plan_only, seed: each(0..10) })
  expect outcome.bids() == [(1s, City.brussels), (3050ms, City.luxembourg)]
  expect outcome.homes() == [City.strasbourg, :brussels, :luxembourg]
}

test "a sitting city bids again whenever the log is taken away" {
  outcome = planned("1 sit Brussels\n2 bid Luxembourg\n3 bid Strasbourg")
  expect outcome.homes()
    == [City.strasbourg, :brussels, :luxembourg, :brussels, :strasbourg, :brussels]
}

test "a sitting city bids again after losing to a rival or a recovery" {
  (rival, winner) =
    each(("1 bid Luxembourg", City.luxembourg), ("1 crash sequencer", City.strasbourg))
  outcome = planned("1 cut Brussels 2\n1 sit Brussels\n{rival}")
  expect outcome.homes() == [City.strasbourg, winner, :brussels]
  expect outcome.bids().count(((_, city)) => city == :brussels) >= 2
}

test "a sitting city doesn't bid while it's down, and bids again when it's back" {
  outcome = planned("1 sit Brussels\n1.001 crash Brussels 1.999")

  // It comes back to a segment that has been recovered, so it bids for the next one too.
  expect outcome.bids() == [(1s, City.brussels), (3s, City.brussels), (3050ms, City.brussels)]
  expect outcome.homes() == [City.strasbourg, :strasbourg, :brussels]
}

test "a city that comes back just as its sitting ends doesn't bid" {
  expect planned("1 crash Brussels 3\n2 sit Brussels\n4 sit Strasbourg").bids().is_empty()
}

test "a sitting city doesn't bid while its office is reading a segment there, even a sealed one" {
  var simulation =
    Simulation(plan_only, plan_of("1 sit Brussels\n2 bid Luxembourg\n2 crash Brussels 1"))
  while simulation.now < 3s {
    simulation.run_one_tick((_, _) => {})
  }

  expect simulation.parliament.chain.map(link => link.home) == [City.brussels, :luxembourg]

  // Brussels has missed the link, and can't learn of it until these are back.
  for seat in 0..3 { simulation.outages.take_down(:server(1, seat), until: 5s) }
  simulation.network.cut_off(:brussels, until: 5s)
  simulation.events.clear()
  simulation.run_to_end((_, _) => {})
  expect simulation.events.filter(((_, event)) => event is :bid_made(_, _))
    == [(5050ms, :bid_made(:brussels, 2))]
}

test "a sitting city's bid takes the place of its own recovery" {
  outcome = planned("1 cut Brussels 9\n3 sit Brussels")
  expect outcome.events[1].1 == :timed_out(:brussels, 0) and outcome.bids() == [(3s, City.brussels)]
  expect outcome.homes() == [City.strasbourg, :brussels]
}

test "a bid may win after its sitting has ended, and the run waits for the log to come back" {
  outcome = planned("1 cut Brussels 9\n1 sit Brussels\n2 sit Strasbourg")
  expect outcome.bids().map(bid => bid.1) == [City.brussels, :strasbourg]
  expect outcome.homes() == [City.strasbourg, :brussels, :strasbourg]
}

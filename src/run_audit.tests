// Checks from outside what has to hold of every simulated run, whatever its settings and its plan.
// It reads the events for itself, and shares no logic with the simulator or its spec functions.
import ./audit { Audit }
import ./parliament { Packet }
import ./plan { Plan }
import ./protocol { City }
import ./settings { Settings }
import ./simulation { Outcome }

pub fn run_and_audit(settings: Settings, plan: Plan, watch: fn(Packet)) -> Outcome {
  var audit = Audit()
  outcome = simulation.run(settings, plan, (_, packet) => {
    audit.observe(packet)
    watch(packet)
  })

  parliament = outcome.parliament
  audit.check(parliament)
  expect outcome.is_settled
  expect parliament.offices.all(office => office.chain == parliament.chain)
  expect parliament.segments.all(segment => segment.servers.size == settings.servers)
  expect_moves_only_to_bidders(outcome)
  expect_successors(outcome)
  outcome
}

// The log moves only to a city that bid for it, and that didn't cancel afterwards.
fn expect_moves_only_to_bidders(outcome: Outcome) {
  segments = outcome.parliament.segments
  var bids = Set<(City, Size)>()
  for (_, event) in outcome.events {
    if event is :bid_made(city, number) { bids.add((city, number)) }
    :bid_cancelled(city, number) = event else continue
    expect bids.swap_remove((city, number)) and segments[number].home != city
  }

  for number, link in outcome.parliament.chain {
    expect link.home == segments[number].home or bids.has((link.home, number))
  }
}

// A segment that a city has set out to close gets a successor, unless that city then crashes.
fn expect_successors(outcome: Outcome) {
  var unanswered = Set<City>()
  for (_, event) in outcome.events {
    match event {
      :bid_made(city, number) | :timed_out(city, number) | :bid_renewed(city, number, _) => {
        if number == outcome.parliament.chain.size { unanswered.add(city) }
      }
      :city_crashed(city, _) => unanswered.swap_remove(city)
      else => {}
    }
  }

  expect unanswered.is_empty()
}

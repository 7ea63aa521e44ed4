// Runs a parliament on a simulated clock and network. The same inputs always give the same run.
import random
import ./events { Event, bid_stands, has_set_out }
import ./mover { Mover }
import ./network { Network }
import ./office { Office }
import ./outages { Outages }
import ./parliament { Packet, Parliament, Ticket, moves_only_to_a_bidder }
import ./plan { Action, Line, Plan }
import ./protocol { City, Language, Node, Seat, Translation }
import ./segment { Segment }
import ./settings { Settings }
import ./shortcuts { Shortcuts }
import ./sittings { Sitting, Sittings }

part simulation/actions, simulation/cities, simulation/clock, simulation/ending
part simulation/faults, simulation/incidents, simulation/traffic

pub data Outcome {
  parliament: Parliament,
  events: List<(Duration, Event)>,
  sittings: List<Sitting> = [],
  outages: Outages = Outages(),
  is_settled: Bool,  // If not, the run stalled on a sound network, which is a bug.
}

type Simulation {
  parliament: Parliament,
  network: Network,
  rng: random.Rng,
  calm_at: Duration,     // No trouble starts after this.
  to_come: Deque<Line>,  // The rest of the plan.
  last_to_sit: City?,
  sittings: Sittings = Sittings(),
  now: Duration = 0s,
  outages: Outages = Outages(),
  agenda: Heap<Scheduled> = Heap(),
  next_to_post: Ticket = 0,
  shortcuts: Shortcuts = Shortcuts(),  // These are only for speed.
  events: List<(Duration, Event)> = [],
}
  // The events tell of every bid that can still move the log.
  claim every segment: Int {
    every city: City {
      if @parliament.has_bid(city, segment) { bid_stands(@events, city, segment) }
    }
  }
  // A city sees through whatever the events say that it set out to close.
  claim every segment: Int {
    every city: City {
      if has_set_out(@events, city, segment) { @parliament.is_engaged(city, segment) }
    }
  }

// Runs until every office has read every translation. `watch` sees each packet as it's sent.
pub fn run(settings: Settings, plan: Plan, watch: fn(Duration, Packet)) -> Outcome {
  claim if result.is_settled { result.parliament.is_caught_up_spec() }
  claim if result.is_settled {
    result.parliament.is_writable_spec(
      seat => result.outages.is_lost(result.parliament.chain.size, seat)
    )
  }

  claim if result.is_settled and plan.last_to_sit() is some(city) {
    result.parliament.segments.last()?.home == city
  }

  // A bid that the events report as cancelled never moves the log.
  claim every number, link in result.parliament.chain {
    link.home == result.parliament.segments[number].home
      or bid_stands(result.events, link.home, number)
  } by {
    moves_only_to_a_bidder(result.parliament, number)
  }

  // A segment that a city sets out to close gets a successor, unless that city crashes.
  claim every segment: Int {
    every city: City {
      if result.is_settled and has_set_out(result.events, city, segment) {
        segment < result.parliament.chain.size
      }
    }
  }

  // No timeout, packet or crash makes a node bid for the log or approve a translation by itself.
  claim never uses Segment.record_bid except [Simulation.bid]
  claim never uses Office.approve except [Simulation.approve]

  // Actions come from the plan, a sitting or an incident. The last two claim which they may take.
  claim never uses Simulation.try_action except [
    Simulation.follow_plan,
    Simulation.bid_for_sitting,
    Simulation.cause,
  ]
  claim never uses Simulation.bid except [Simulation.try_action]
  claim never uses Mover.cancel_bid except [Simulation.try_action]
  claim never uses Sittings.begin except [Simulation.try_action]

  // There's no other way to submit a translation.
  claim never uses Segment.record_request except [Parliament.send_requests]

  var simulation = Simulation(settings, plan)
  simulation.run_to_end(watch)
  is_settled = simulation.is_settled()
  Outcome {
    parliament: simulation.parliament,
    events: simulation.events,
    sittings: simulation.sittings.begun,
    outages: simulation.outages,
    is_settled,
  }
}

fn Simulation.new(settings: Settings, plan: Plan = Plan.empty()) -> Simulation {
  incidents = settings.moves + settings.crashes + settings.partitions
  span = max(max(40ms * settings.translations, 500ms * incidents), plan.period())
  calm_at = span + 1s
  var simulation = Simulation {
    parliament: Parliament(settings.servers),
    network: Network(random.stream(settings.seed, 0), settings.loss, lossy_until: calm_at),
    rng: random.stream(settings.seed, 1),
    calm_at,
    to_come: Deque.of(plan.lines),
    last_to_sit: plan.last_to_sit(),
  }

  simulation.schedule_incidents(settings, plan, span)
  simulation
}

fn Simulation.note(edit self, event: Event) {
  proved require if event is :bid_cancelled(city, segment) {
    not @parliament.has_bid(city, segment)
  }

  proved require every segment: Int {
    every city: City {
      if event.is_attempt(city, segment) { @parliament.is_engaged(city, segment) }
    }
  }

  @events.push((@now, event))
}

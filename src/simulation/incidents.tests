// These tests check that a run has the translations and the trouble that its settings ask for.
import ../samples { plan_of, quiet }

test "random translations and incidents are spread over a longer plan's period" {
  settings = Settings { translations: 4, moves: 5, crashes: 5, partitions: 5 }
  agenda = Simulation(settings, plan_of("40 cut Brussels 60")).agenda.unordered().map(each => each)
  expect agenda.filter(each => each.task is :incident(:approve(_))).map(each => each.at).sorted()
    == [0s, 25s, 50s, 75s]
  incidents = agenda.filter(each => each.task is not :incident(:approve(_))).map(each => each.at)
  expect incidents.size == 15 and incidents.max() is some(last) and 75s < last <= 100s
}

test "random translations count in the sittings" {
  outcome = planned("0 sit Strasbourg\n3 sit Brussels\n10 sit Brussels", Settings {
    ..quiet,
    translations: 10,
  })

  expect outcome.sittings.map(sitting => sitting.approved.size) == [3, 7, 0]
}

test "each partition cuts a city off" {
  partitions = each(1, 5)
  events = audited(Settings { ..quiet, seed: each(0..5), partitions }).events
  expect events.count(((_, event)) => event is :cut_off(_, _)) == partitions
}

test "either rival can win a race" {
  var winners = Set<City>()
  for seed in 0..20 {
    winners.add(audited(Settings { ..quiet, seed, moves: 1 }).parliament.chain[0].home)
  }

  expect winners == Set.of([City.brussels, City.luxembourg])
}

test "in a race, the two cities that don't have the log bid within 60 ms" {
  var simulation = after_a_move(each(0..10))
  start = simulation.now
  simulation.events.clear()
  simulation.cause(:race)
  simulation.run_to_end((_, _) => {})
  var bidders = List<City>()
  for (at, event) in simulation.events {
    :bid_made(city, _) = event else continue
    expect at <= start + 60ms
    bidders.push(city)
  }

  expect bidders.size == 2 and bidders.has(:strasbourg) and bidders.has(:luxembourg)
}

test "a crash hits the sequencer, a server, or a city that has just bid" {
  var hits = Set<Node>()
  for seed in 0..60 {
    events = audited(Settings { ..quiet, seed, crashes: 1 }).events
    victims = events.filter_map(((_, event)) => match event {
      :sequencer_crashed(0) => some(Node.sequencer)
      :server_crashed(0, seat, _) | :server_lost(0, seat) => Node.server(seat)
      :city_crashed(city, _) => Node.city(city)
      else => none
    })

    expect victims.size == 1
    hits.add(victims[0])
    if victims[0] is :city(city) {
      (bid_at, bid) = events[0]
      expect bid == :bid_made(city, 0)
      expect events.any(((at, event)) => event is :city_crashed(_, _) and at <= bid_at + 50ms)
    }
  }

  expect hits.size == 7
}

test "however many crashes overlap, a city crashes only within 50 ms of its own bid" {
  var bid_at = Map<City, Duration>()
  for (at, event) in run(
    Settings { seed: each(0..4), crashes: 500 },
    Plan.empty(),
    (_, _) => {},
  ).events {
    if event is :bid_made(city, _) { bid_at[city] = at }
    if event is :city_crashed(city, _) { expect at <= bid_at[city] + 50ms }
  }
}

test "a crash or a bid that falls on a machine that's down doesn't happen" {
  var simulation = after_a_move(1)
  simulation.crash_sequencer(1)
  for seat in 0..3 { simulation.outages.take_down(:server(1, seat), until: 2s) }
  for city in City.all { simulation.outages.take_down(:city(city), until: 2s) }
  events = copy simulation.events
  next_ticket = simulation.parliament.next_ticket
  for _ in 0..20 { simulation.cause(:crash_something) }
  for city in City.all { simulation.cause(:crash_city(city)) }
  expect simulation.events == events and simulation.parliament.next_ticket == next_ticket
}

test "a crash that falls on a city that's down doesn't hit it when it comes back" {
  var simulation = after_a_move(1)
  for city in City.all {
    simulation.outages.take_down(:city(city), until: simulation.now + 1ms)
  }

  for _ in 0..20 { simulation.cause(:crash_something) }
  simulation.run_to_end((_, _) => {})
  expect not simulation.events.any(((_, event)) => event is :city_crashed(_, _))
}

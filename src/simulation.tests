import ./audit { Audit }
import ./protocol { Link }
import ./samples { french, plan_of }
import ./settings { ServerCount }

// Runs a simulation, and checks that it kept every rule and got every translation to every office.
fn audited(settings: Settings) -> Outcome {
  var audit = Audit(), submitters = Map<Translation, Node>()
  outcome = run(settings, Plan.empty(), (_, packet) => {
    audit.observe(packet)
    if packet.message is :submit(translation) { submitters[translation] = packet.sender }
  })

  audit.check(outcome.parliament)
  expect outcome.is_settled
  approved = List.filled_by(settings.translations, number => nth_translation(number))
  for office in outcome.parliament.offices {
    expect Set.of(office.log) == Set.of(approved)
    expect office.chain == outcome.parliament.chain

    // Each translation is approved in just one city, so no other can overtake with it.
    for city in City.all {
      expect office.log.filter(entry => submitters[entry] == :city(city))
        == approved.filter(entry => submitters[entry] == :city(city))
    }
  }

  segments = outcome.parliament.segments
  expect segments.all(segment => segment.servers.size == settings.servers)
  for number, link in outcome.parliament.chain {
    expect link.home == segments[number].home
      or outcome.events.any(((_, event)) => event == :bid_made(link.home, number))
  }

  // A segment that a city has set out to close gets a successor, unless that city then crashes.
  var unanswered = Set<City>()
  for (_, event) in outcome.events {
    match event {
      :bid_made(city, number) | :timed_out(city, number) | :bid_renewed(city, number, _) => {
        if number == outcome.parliament.chain.size { unanswered.add(city) }
      }
      :city_crashed(city, _) => unanswered.swap_remove(city)
      else => {}
    }
  }

  expect unanswered.is_empty()
  outcome
}

const quiet = Settings { moves: 0, crashes: 0, partitions: 0, loss: 0 }

test "an undisturbed log stays in one segment" {
  expect audited(Settings { ..quiet, seed: each(0..20) }).parliament.chain.is_empty()
}

test "either rival can win a race" {
  var winners = Set<City>()
  for seed in 0..20 {
    winners.add(audited(Settings { ..quiet, seed, moves: 1 }).parliament.chain[0].home)
  }

  expect winners == Set.of([City.brussels, City.luxembourg])
}

test "every run keeps the rules and settles" {
  servers = each(1..=5)
  loss = each(0, 10, 40, 80, 100)
  for seed in 0..10 {
    _ = audited(Settings {
      seed,
      translations: 60,
      moves: 4,
      crashes: 10,
      partitions: 3,
      servers,
      loss,
    })
  }
}

type Few = Int where 0 <= it <= 4

// With little to translate, there's no backlog to keep a run going until its moves are over.
test "a short run keeps the rules and settles" (seed: Int, moves: Few, crashes: Few, spares: Few) {
  for translations in [0, 2] {
    for loss in [0, 50, 75, 100] {
      _ = audited(Settings { seed, translations, moves, crashes, servers: spares + 1, loss })
    }
  }
}

test "a seed repeats its run" {
  expect audited(Settings { seed: 7 }).events == audited(Settings { seed: 7 }).events
  expect audited(Settings { seed: 7 }).events != audited(Settings { seed: 8 }).events
}

test "the log recovers by itself from each crash of a sequencer" {
  outcome = audited(Settings { ..quiet, seed: each(0..10), crashes: 30 })
  crashed = outcome.events.filter_map(((_, event)) => {
    if event is :sequencer_crashed(segment) { segment } else { none }
  })

  expect not crashed.is_empty()
  expect crashed.all(segment => segment < outcome.parliament.chain.size)
}

test "each city waits its own time for a heartbeat, and then recovers the log where it is" {
  (city, wait) = each((City.strasbourg, 300ms), (City.brussels, 500ms), (City.luxembourg, 700ms))
  var simulation = after_a_move(1)
  start = simulation.now
  for other in City.all {
    if other != city { simulation.outages.take_down(:city(other), until: 3s) }
  }

  simulation.crash_sequencer(1)
  simulation.events.clear()
  simulation.run_to_end((_, _) => {})
  expect simulation.events[0] == (start + wait, :timed_out(city, 1))
  expect simulation.parliament.chain.map(link => link.home) == [City.brussels, :brussels]
}

test "a run doesn't hold on to old packets or stopped sequencers" {
  var simulation = Simulation(troubled(1))
  simulation.run_to_end((_, _) => {})
  expect simulation.parliament.next_ticket > 2000 and simulation.parliament.in_flight.size < 100
  expect simulation.parliament.chain.size > 10 and simulation.sequencers.size <= 2
}

test "whoever brought a link about is told before it" {
  events = audited(Settings { seed: each(0..10), crashes: 30 }).events.map(timed => timed.1)
  for index, event in events {
    :linked(segment, _) = event else continue
    expect events[..index].any(earlier => {
      earlier is :bid_made(_, tried) | :timed_out(_, tried) and tried == segment
    })
  }
}

// Where the events say that the city was trying to put the next segment, at the given time.
fn Outcome.reported_aim(self, city: City, segment: Size, now: Duration) -> City? {
  var aim: City? = none
  for (at, event) in @events {
    if at >= now { break }
    if event == :bid_made(city, segment) { aim = city }
    if event == :timed_out(city, segment) { aim = @parliament.segments[segment].home }
    if event is :bid_renewed(who, number, bidder) and who == city and number == segment {
      aim = bidder
    }
  }

  aim
}

test "a city that proposes a new link asks for the home that the events said it would" {
  var first_proposed = Map<(Size, Link), (City, Duration)>()
  settings = Settings { seed: each(0..10), translations: 500, moves: 200, loss: 60 }
  outcome = run(settings, Plan.empty(), (at, packet) => {
    if packet.message is :propose(proposal) {
      _ = first_proposed.get_or_insert((packet.segment, proposal.link), (proposal.ballot.city, at))
    }
  })

  for (segment, link), (city, at) in first_proposed {
    expect outcome.reported_aim(city, segment, at) == link.home
  }
}

test "a run waits for an office that has missed a link" {
  var simulation = Simulation(Settings { ..quiet, translations: 0 })
  simulation.network.cut_off(:luxembourg, until: 3s)
  simulation.bid(:brussels)
  simulation.run_to_end((_, _) => {})
  expect 3s < simulation.now < 4s
  for office in simulation.parliament.offices {
    expect office.chain == [Link { length: 0, home: :brussels }]
  }
}

test "a run has stalled a minute after the trouble ends, or after an office last read an entry" {
  (returns_at, ends_at) = each((0s, 62s), (30s, 90s))
  var simulation = Simulation(Settings { ..quiet, translations: 25 })
  simulation.outages.take_down(:city(:brussels), until: returns_at)
  simulation.outages.take_down(:city(:luxembourg), until: 24h)
  simulation.run_to_end((_, _) => {})
  expect not simulation.is_settled() and ends_at <= simulation.now < ends_at + 1s
}

// Luxembourg is cut off while Strasbourg closes this many empty segments. No server hears the
// links, so Luxembourg has to find each one again by a recovery of its own.
fn with_a_straggler(segments: Size) -> Simulation {
  var simulation = Simulation(Settings { ..quiet, translations: 0 })
  edit parliament = simulation.parliament
  for _ in 0..segments {
    parliament.bid(:strasbourg)
    while parliament.in_flight.keys().min() is some(ticket) {
      message = parliament.in_flight[ticket].message
      for node in message.recipients(parliament.server_count) {
        is_lost = node == :city(:luxembourg) or (node is :server(_) and message is :linked(_))
        if not is_lost { parliament.deliver(ticket, node) }
      }

      parliament.discard(ticket)
    }
  }

  simulation.next_to_post = simulation.parliament.next_ticket
  simulation.sequencers = [segments]
  simulation
}

test "an office that takes over a minute to follow the chain hasn't stalled" {
  var simulation = with_a_straggler(100)
  simulation.run_to_end((_, _) => {})
  expect simulation.parliament.offices.map(office => office.segment()) == [100, 100, 100]
  expect simulation.is_settled() and simulation.now > 70s
}

type Second = Int where 1 <= it < 60

test "any step towards catching up puts off a stall by a minute" (back: Second, has_entries: Bool) {
  var simulation = if has_entries { Simulation(quiet) } else { with_a_straggler(1) }
  returns_at = 1s * back
  simulation.outages.take_down(:city(:luxembourg), until: returns_at)

  // Brussels never gets this in, so the run can't settle.
  simulation.parliament.approve(:brussels, nth_translation(99))
  simulation.outages.take_down(:city(:brussels), until: 24h)
  simulation.run_to_end((_, _) => {})
  expect not simulation.is_settled() and returns_at + 1m < simulation.now <= returns_at + 61s
}

test "a run that only makes new segments after the trouble ends has stalled" {
  var simulation = Simulation(Settings { ..quiet, translations: 0 })
  simulation.outages.take_down(:city(:brussels), until: 24h)
  for second in 0..120 { simulation.schedule(1s * second, :bid(:strasbourg)) }
  simulation.run_to_end((_, _) => {})
  expect not simulation.is_settled() and simulation.now == 61s
  expect simulation.parliament.chain.size == 61
}

test "a run hasn't settled while its last segment is sealed, or has no sequencer" {
  var simulation = Simulation(quiet)
  simulation.run_to_end((_, _) => {})
  expect simulation.is_settled()
  if each(true, false) {
    simulation.crash_sequencer(0)
  } else {
    ticket = simulation.parliament.next_ticket
    simulation.bid(:brussels)
    simulation.parliament.deliver(ticket, :server(1))
  }

  expect not simulation.is_settled()
}

test "a seal on one server holds a run up while that server is down, but not once it's lost" {
  var simulation = Simulation(quiet)
  simulation.run_to_end((_, _) => {})
  ticket = simulation.parliament.next_ticket
  simulation.bid(:brussels)
  simulation.parliament.deliver(ticket, :server(1))
  simulation.crash_city(:brussels, 0s)
  simulation.crash_server(0, 1, 1s)
  expect not simulation.is_settled()
  expect simulation.lose_server(0, 1) and simulation.is_settled()
}

test "a run hasn't settled unless a majority of the last segment's servers survives" {
  (servers, spares) = each((1, 0), (2, 0), (3, 1), (4, 1), (5, 2))
  var simulation = Simulation(Settings { ..quiet, servers })
  simulation.run_to_end((_, _) => {})
  for seat in 0..servers {
    // No run loses so many, so this overstates the cluster's size.
    expect simulation.outages.lose_if_spare(0, seat, server_count: 99)
    expect simulation.is_settled() == (seat < spares)
  }
}

// The tests below check that the faults which a run reports really happen.

fn troubled(seed: Int) -> Settings {
  Settings { seed, translations: 200, moves: 4, crashes: 20, partitions: 3, servers: 5 }
}

// Whether the events say that the node is down for all of the time from `start` to `end`.
fn Simulation.reports_down(
  self,
  segment: Size,
  node: Node,
  start: Duration,
  end: Duration,
) -> Bool {
  @events.any(((at, event)) => {
    at < start and match event {
      :sequencer_crashed(hit) => hit == segment and node == :sequencer
      :server_lost(hit, seat) => hit == segment and node == :server(seat)
      :server_crashed(hit, seat, downtime) =>
        hit == segment and node == :server(seat) and end < at + downtime
      :city_crashed(city, downtime) => node == :city(city) and end < at + downtime
      else => false
    }
  })
}

test "a machine that's reported down sends nothing, and hears nothing" {
  var simulation = Simulation(troubled(each(0..8))), servers_down = 0, cities_down = 0
  while simulation.now < simulation.calm_at {
    start = simulation.now
    before = copy simulation.parliament
    var sent = List<(Duration, Packet)>()
    simulation.run_one_tick((at, packet) => sent.push((at, packet)))
    for (at, packet) in sent {
      expect not simulation.reports_down(packet.segment, packet.sender, at, at)
    }

    after = simulation.parliament
    for number, segment in before.segments {
      for seat, server in segment.servers {
        if not simulation.reports_down(number, :server(seat), start, simulation.now) { continue }
        expect after.segments[number].servers[seat] == server
        servers_down += 1
      }

      for index, city in City.all {
        if not simulation.reports_down(number, :city(city), start, simulation.now) { continue }
        expect after.segments[number].movers[index] == segment.movers[index]
        expect after.offices[index].log == before.offices[index].log
        cities_down += 1
      }
    }
  }

  expect servers_down > 0 and cities_down > 0
}

// A second after a move, so that the log is in its second segment, and away from Strasbourg.
fn after_a_move(seed: Int) -> Simulation {
  var simulation = Simulation(Settings { ..quiet, seed, translations: 200 })
  simulation.bid(:brussels)
  while simulation.now < 1s {
    simulation.run_one_tick((_, _) => {})
  }

  expect simulation.parliament.chain.map(link => link.home) == [City.brussels]
  simulation
}

fn Simulation.last_event(self) -> Event { @events[@events.size - 1].1 }

test "a server that's reported to crash loses its memory, and is back on time" {
  var crashed = 0, lost = 0
  for seed in 0..12 {
    var simulation = after_a_move(seed)
    before = copy simulation.parliament.segments[1].servers
    simulation.crash_a_server(1)
    event = simulation.last_event()
    if event is :server_lost(1, seat) {
      simulation.now += 24h
      expect not simulation.is_up(1, :server(seat))
      lost += 1
      continue
    }

    :server_crashed(1, seat, downtime) = event else panic("no crash was reported")
    server = simulation.parliament.segments[1].servers[seat]
    expect before[seat].acknowledged > 0 and server.acknowledged == 0
    expect server.entries == before[seat].entries
    simulation.expect_down(:server(seat), downtime)
    crashed += 1
  }

  expect crashed > 0 and lost > 0
}

test "a city that's reported to crash forgets its move, and is back on time" {
  var simulation = after_a_move(each(0..4))
  city = each(City.all)
  simulation.bid(city)
  expect simulation.parliament.segments[1].movers[Int(city)].phase is :sealing(_, _)
  simulation.perform(:crash_city(city))
  :city_crashed(hit, downtime) = simulation.last_event() else panic("no crash was reported")
  expect hit == city and simulation.parliament.segments[1].movers[Int(city)].phase is :watching
  simulation.expect_down(:city(city), downtime)
}

test "a city that crashes forgets the links that it heard ahead of its office" {
  var simulation = Simulation(Settings { ..quiet, seed: each(0..4), translations: 0 })
  simulation.cut_off(:luxembourg, 1s)
  simulation.move_to(:brussels)

  // Luxembourg has missed the first link, and can't learn of it while these are down.
  for seat in 0..3 { simulation.outages.take_down(:server(0, seat), until: 24h) }
  for _ in 0..2 {
    for city in [City.strasbourg, :brussels] { simulation.move_to(city) }
    expect simulation.movers(:luxembourg).count(mover => mover.phase is :done(_)) == 2
    simulation.crash_city(:luxembourg, 0s)
    expect simulation.movers(:luxembourg).all(mover => mover.phase is :watching)
  }
}

fn Simulation.move_to(edit self, city: City) {
  @bid(city)
  for _ in 0..20 {
    @run_one_tick((_, _) => {})
  }
}

fn Simulation.movers(self, city: City) -> List<Mover> {
  @parliament.segments.map(segment => segment.movers[Int(city)])
}

fn Simulation.expect_down(edit self, node: Node, downtime: Duration) {
  expect downtime > 0s and not @is_up(1, node)
  @now += downtime - 1ms
  expect not @is_up(1, node)
  @now += 1ms
  expect @is_up(1, node)
}

// Whether a packet about the second segment that's sent now would be delivered.
fn Simulation.carries(edit self, sender: Node, recipient: Node) -> Bool {
  @agenda = Heap()
  @post(0, 1, sender, [recipient])
  @agenda.unordered().any(scheduled => scheduled.task == :deliver(0, 1, recipient))
}

test "a city that's reported cut off is, with its servers, for just as long as was reported" {
  nodes = [(Node.sequencer, City.brussels), (Node.server(0), City.brussels)]
  everyone = City.all.map(city => (Node.city(city), city)) + nodes
  var victims = Set<City>()
  for seed in 0..12 {
    var simulation = after_a_move(seed)
    start = simulation.now
    simulation.perform(:cut_off_a_city)
    :cut_off(city, downtime) = simulation.last_event() else panic("no cut-off was reported")
    victims.add(city)
    expect downtime > 0s
    for elapsed in [0s, downtime - 1ms, downtime] {
      simulation.now = start + elapsed
      for (sender, from) in everyone {
        for (recipient, to) in everyone {
          is_severed = elapsed < downtime and (from == city) != (to == city)
          expect simulation.carries(sender, recipient) == not is_severed
        }
      }
    }
  }

  expect victims == Set.of(City.all)
}

// The tests below check that a run has the trouble that its settings ask for.

test "each partition cuts a city off" {
  partitions = each(1, 5)
  events = audited(Settings { ..quiet, seed: each(0..5), partitions }).events
  expect events.count(((_, event)) => event is :cut_off(_, _)) == partitions
}

test "in a race, the two cities that don't have the log bid within 60 ms" {
  var simulation = after_a_move(each(0..10))
  start = simulation.now
  simulation.events.clear()
  simulation.perform(:race)
  simulation.run_to_end((_, _) => {})
  var bidders = List<City>()
  for (at, event) in simulation.events {
    :bid_made(city, _) = event else continue
    expect at <= start + 60ms
    bidders.push(city)
  }

  expect bidders.size == 2 and bidders.has(:strasbourg) and bidders.has(:luxembourg)
}

test "a crash hits the sequencer, a server, or a city that has just bid" {
  var hits = Set<Node>()
  for seed in 0..60 {
    events = audited(Settings { ..quiet, seed, crashes: 1 }).events
    victims = events.filter_map(((_, event)) => match event {
      :sequencer_crashed(0) => some(Node.sequencer)
      :server_crashed(0, seat, _) | :server_lost(0, seat) => Node.server(seat)
      :city_crashed(city, _) => Node.city(city)
      else => none
    })

    expect victims.size == 1
    hits.add(victims[0])
    if victims[0] is :city(city) {
      (bid_at, bid) = events[0]
      expect bid == :bid_made(city, 0)
      expect events.any(((at, event)) => event is :city_crashed(_, _) and at <= bid_at + 50ms)
    }
  }

  expect hits.size == 7
}

test "however many crashes overlap, a city crashes only within 50 ms of its own bid" {
  var bid_at = Map<City, Duration>()
  for (at, event) in run(
    Settings { seed: each(0..4), crashes: 500 },
    Plan.empty(),
    (_, _) => {},
  ).events {
    if event is :bid_made(city, _) { bid_at[city] = at }
    if event is :city_crashed(city, _) { expect at <= bid_at[city] + 50ms }
  }
}

test "a crash or a bid that falls on a machine that's down doesn't happen" {
  var simulation = after_a_move(1)
  simulation.crash_sequencer(1)
  for seat in 0..3 { simulation.outages.take_down(:server(1, seat), until: 2s) }
  for city in City.all { simulation.outages.take_down(:city(city), until: 2s) }
  events = copy simulation.events
  next_ticket = simulation.parliament.next_ticket
  for _ in 0..20 { simulation.perform(:crash_something) }
  for city in City.all { simulation.perform(:crash_city(city)) }
  expect simulation.events == events and simulation.parliament.next_ticket == next_ticket
}

test "a crash that falls on a city that's down doesn't hit it when it comes back" {
  var simulation = after_a_move(1)
  for city in City.all {
    simulation.outages.take_down(:city(city), until: simulation.now + 1ms)
  }

  for _ in 0..20 { simulation.perform(:crash_something) }
  simulation.run_to_end((_, _) => {})
  expect not simulation.events.any(((_, event)) => event is :city_crashed(_, _))
}

test "with every packet lost, no server hears anything until a second after the last incident" {
  var first_answer: Duration? = none

  // Three incidents are spread over 1.5 s.
  settings = Settings { moves: 1, crashes: 1, partitions: 1, loss: 100 }
  _ = run(settings, Plan.empty(), (at, packet) => if packet.sender is :server(_) {
    first_answer = first_answer else at
  })

  expect first_answer is some(at) and 2.5s < at < 2.6s
}

test "a packet that the network repeats is delivered twice" {
  var simulation = after_a_move(1)
  simulation.agenda = Heap()
  for _ in 0..1000 { simulation.post(0, 1, :sequencer, [:server(0)]) }
  deliveries = simulation.agenda.unordered().count(each => each.task is :deliver(_, _, _))
  expect 1005 < deliveries < 1040
}

// The tests below check that a run follows its plan.

const plan_only = Settings { ..quiet, translations: 0 }

fn planned(text: Str, settings: Settings = plan_only) -> Outcome {
  outcome = run(settings, plan_of(text, settings.servers), (_, _) => {})
  expect outcome.is_settled
  outcome
}

test "lines happen on time, even between ticks, and ties in file order" {
  outcome = planned("1.013 cut Brussels 0.1\n1.013 crash server 2 0\n1.012 crash Brussels 0.001")
  expect outcome.events == [
    (1012ms, :city_crashed(:brussels, 1ms)),
    (1013ms, :cut_off(:brussels, 100ms)),
    (1013ms, :server_crashed(0, 2, 0s)),
  ]
}

test "an office approves even while it's down, in the plan's order" {
  documents = List.filled_by(50, index => Size(50 - index))
  lines = documents.map(document => "2 approve Brussels {document} French").join("\n")
  expect planned("1 crash Brussels 5\n{lines}").parliament.offices[0].log
    == documents.map(document => french(document))
}

test "a line is skipped if its machine is down, or it would leave no majority" {
  (first, second) = each(
    ("crash sequencer", "crash sequencer"),
    ("crash server 1 1", "crash server 1 1"),
    ("crash server 1 1", "lose server 1"),
    ("lose server 1", "crash server 1 1"),
    ("lose server 1", "lose server 1"),
    ("lose server 1", "lose server 2"),
    ("crash Brussels 1", "crash Brussels 1"),
    ("crash Brussels 1", "bid Brussels"),
  )
  var expected = planned("1 {first}").events
  expected.insert(1, (1.1s, :skipped(2)))
  expect planned("1 {first}\n1.1 {second}").events == expected
}

test "a machine can be hit again the moment that it's back, and a cut is never skipped" {
  events = planned("1 crash Brussels 1\n1.5 cut Brussels 0.1\n2 crash Brussels 1").events
  expect events.map(timed => timed.1)
    == [:city_crashed(:brussels, 1s), :cut_off(:brussels, 100ms), :city_crashed(:brussels, 1s)]
}

test "a planned bid that loses isn't retried" {
  outcome = planned("1 bid Brussels\n1 bid Luxembourg", Settings { ..plan_only, seed: each(0..10) })
  expect outcome.parliament.chain.size == 1
  expect outcome.events.count(((_, event)) => event is :bid_made(_, _)) == 2
}

test "a run and its losses last until a second after the longer period" {
  (text, translations, calm_at) = each(
    ("1 crash Brussels 99", 5, 101s),
    ("100 approve Brussels 1 French", 5, 101s),
    ("1 crash Brussels 1", 100, 5s),
  )
  var simulation = Simulation(Settings { ..quiet, translations, loss: 100 }, plan_of(text))
  var first_answer: Duration? = none
  simulation.run_to_end((at, packet) => if packet.sender is :server(_) {
    first_answer = first_answer else at
  })

  expect simulation.is_settled() and first_answer is some(at) and calm_at < at < calm_at + 100ms
}

test "random translations and incidents are spread over a longer plan's period" {
  settings = Settings { translations: 4, moves: 5, crashes: 5, partitions: 5 }
  agenda = Simulation(settings, plan_of("40 cut Brussels 60")).agenda.unordered().map(each => each)
  expect agenda.filter(each => each.task is :approve(_)).map(each => each.at).sorted()
    == [0s, 25s, 50s, 75s]
  incidents = agenda.filter(each => each.task is not :approve(_)).map(each => each.at)
  expect incidents.size == 15 and incidents.max() is some(last) and 75s < last <= 100s
}

// The tests below check when a sitting city bids.

fn Outcome.homes(self) -> List<City> { @parliament.segments.map(segment => segment.home) }

fn Outcome.bids(self) -> List<(Duration, City)> {
  @events.filter_map(((at, event)) => {
    if event is :bid_made(city, _) { (at, city) } else { none }
  })
}

test "a sitting city bids once if nothing gets in its way, and never if it has the log" {
  text = "0 sit Strasbourg\n1 sit Brussels\n2 sit Brussels\n3.01 sit Luxembourg"
  outcome = planned(text, Settings { ..plan_only, seed: each(0..10) })
  expect outcome.bids() == [(1s, City.brussels), (3050ms, City.luxembourg)]
  expect outcome.homes() == [City.strasbourg, :brussels, :luxembourg]
}

test "a sitting city bids again whenever the log is taken away" {
  outcome = planned("1 sit Brussels\n2 bid Luxembourg\n3 bid Strasbourg")
  expect outcome.homes()
    == [City.strasbourg, :brussels, :luxembourg, :brussels, :strasbourg, :brussels]
}

test "a sitting city bids again after losing to a rival or a recovery" {
  (rival, winner) =
    each(("1 bid Luxembourg", City.luxembourg), ("1 crash sequencer", City.strasbourg))
  outcome = planned("1 cut Brussels 2\n1 sit Brussels\n{rival}")
  expect outcome.homes() == [City.strasbourg, winner, :brussels]
  expect outcome.bids().count(((_, city)) => city == :brussels) >= 2
}

test "a sitting city doesn't bid while it's down, and bids again when it's back" {
  outcome = planned("1 sit Brussels\n1.001 crash Brussels 1.999")

  // It comes back to a segment that has been recovered, so it bids for the next one too.
  expect outcome.bids() == [(1s, City.brussels), (3s, City.brussels), (3050ms, City.brussels)]
  expect outcome.homes() == [City.strasbourg, :strasbourg, :brussels]
}

test "a city that comes back just as its sitting ends doesn't bid" {
  expect planned("1 crash Brussels 3\n2 sit Brussels\n4 sit Strasbourg").bids().is_empty()
}

test "a sitting city doesn't bid while its office is reading a segment there, even a sealed one" {
  var simulation =
    Simulation(plan_only, plan_of("1 sit Brussels\n2 bid Luxembourg\n2 crash Brussels 1"))
  while simulation.now < 3s {
    simulation.run_one_tick((_, _) => {})
  }

  expect simulation.parliament.chain.map(link => link.home) == [City.brussels, :luxembourg]

  // Brussels has missed the link, and can't learn of it until these are back.
  for seat in 0..3 { simulation.outages.take_down(:server(1, seat), until: 5s) }
  simulation.network.cut_off(:brussels, until: 5s)
  simulation.events.clear()
  simulation.run_to_end((_, _) => {})
  expect simulation.events.filter(((_, event)) => event is :bid_made(_, _))
    == [(5050ms, :bid_made(:brussels, 2))]
}

test "a sitting city's bid takes the place of its own recovery" {
  outcome = planned("1 cut Brussels 9\n3 sit Brussels")
  expect outcome.events[1].1 == :timed_out(:brussels, 0) and outcome.bids() == [(3s, City.brussels)]
  expect outcome.homes() == [City.strasbourg, :brussels]
}

test "a bid may win after its sitting has ended, and the run waits for the log to come back" {
  outcome = planned("1 cut Brussels 9\n1 sit Brussels\n2 sit Strasbourg")
  expect outcome.bids().map(bid => bid.1) == [City.brussels, :strasbourg]
  expect outcome.homes() == [City.strasbourg, :brussels, :strasbourg]
}

test "a run hasn't settled while the log is away from the last sitting" {
  var simulation = Simulation(plan_only, plan_of("1 sit Brussels"))
  simulation.outages.take_down(:city(:brussels), until: 24h)
  simulation.run_to_end((_, _) => {})
  expect simulation.parliament.is_caught_up() and not simulation.is_settled()
}

test "a wait lasts until the office that approved first is back, and has read the entry" {
  text = "0 sit Strasbourg\n1 crash Brussels 5\n2 approve Brussels 1 French\n3 approve Strasbourg 1 French"
  expect planned(text).sittings[0].longest_wait is some(wait) and 4.01s <= wait <= 4.04s
}

test "random translations count in the sittings" {
  outcome = planned("0 sit Strasbourg\n3 sit Brussels\n10 sit Brussels", Settings {
    ..quiet,
    translations: 10,
  })

  expect outcome.sittings.map(sitting => sitting.approved.size) == [3, 7, 0]
}

// The tests below check when a cancel takes effect.

test "a cancel that can't take effect is skipped, and changes nothing" {
  text = each(
    "1 bid Brussels",                                      // It has won.
    "1 cut Brussels 1\n1 bid Brussels\n1 bid Luxembourg",  // It has lost.
    "2.96 bid Brussels",                                   // It has proposed itself.
    "1 cut Brussels 5",                                    // It's recovering.
    "1 cut Brussels 5\n1 bid Brussels\n2 cancel Brussels",
    "1 cut Brussels 5\n1 bid Brussels\n2 crash Brussels 0",
    "1 cut Brussels 5\n1 bid Brussels\n2 crash Brussels 2",
    "1 bid Brussels\n3 bid Brussels",  // It has the log already.
    "3 bid Luxembourg",
    "3 sit Brussels",  // It hasn't bid yet.
  )
  skipped = (3s, Event.skipped(text.lines().size + 1))
  events = planned("{text}\n3 cancel Brussels").events
  expect events.has(skipped)
  expect events.filter(timed => timed != skipped) == planned(text).events
}

test "a race's bids can be cancelled" {
  var simulation = Simulation(plan_only, plan_of("1 cancel Brussels\n1 cancel Luxembourg"))
  simulation.cut_off(:strasbourg, 2s)
  simulation.perform(:race)
  simulation.run_to_end((_, _) => {})
  expect simulation.events.count(((_, event)) => event is :bid_cancelled(_, 0)) == 2
  expect simulation.is_settled()
    and simulation.parliament.chain == [Link { length: 0, home: :strasbourg }]
}

test "a city that hasn't heard that it lost can still cancel" {
  outcome = planned("1 cut Brussels 5\n1 bid Brussels\n2 bid Luxembourg\n3 cancel Brussels")
  expect outcome.events.has((3s, :bid_cancelled(:brussels, 0)))
  expect outcome.homes() == [City.strasbourg, :luxembourg]
}

test "at each moment of a bid, a cancel either keeps the log at home or is skipped" {
  seed = each(0..3)
  trouble =
    each(List<Text>(), ["cut Brussels 1"], ["bid Brussels"], ["crash Brussels 0", "bid Brussels"])
  for ms in 0..90 {
    lines = (trouble + ["cancel Brussels"]).map(action => "0.{ms.zero_pad(3)} {action}").join("\n")
    outcome = planned("0 bid Brussels\n{lines}", Settings { ..plan_only, seed })
    is_cancelled = outcome.events.has((1ms * ms, :bid_cancelled(:brussels, 0)))
    if is_cancelled { expect outcome.homes() == [City.strasbourg, :strasbourg] }
    if not is_cancelled and trouble.is_empty() {
      expect outcome.homes() == [City.strasbourg, :brussels]
    }

    // The seal and its answers take 5 to 20 ms each way.
    if not (10 < ms <= 40) { expect is_cancelled == (ms <= 10) }
  }
}

// The tests below try whole plans, against what the plan's own words say must come of them.

type Hundredths = Int where 0 <= it <= 300

// Few values, so that lines often tie, overlap or repeat a translation.
type Step =
  | approve(City, document: Few)
  | sit(City)
  | bid(City)
  | cancel(City)
  | crash_sequencer
  | crash_server(seat: Few, Hundredths)
  | lose_server(seat: Few)
  | crash_city(City, Hundredths)
  | cut(City, Hundredths)

fn seconds(time: Hundredths) -> Text { "{time / 100}.{(time % 100).zero_pad(2)}" }

fn Step.words(self, servers: ServerCount) -> Text {
  match self {
    :approve(city, document) => "approve {city.title} {document + 1} French"
    :sit(city) => "sit {city.title}"
    :bid(city) => "bid {city.title}"
    :cancel(city) => "cancel {city.title}"
    :crash_sequencer => "crash sequencer"
    :crash_server(seat, time) => "crash server {seat % servers} {seconds(time)}"
    :lose_server(seat) => "lose server {seat % servers}"
    :crash_city(city, time) => "crash {city.title} {seconds(time)}"
    :cut(city, time) => "cut {city.title} {seconds(time)}"
  }
}

fn sitting_at(steps: [(Hundredths, Step)], now: Duration) -> City? {
  steps
    .filter_map(((at, step)) => if 10ms * at <= now and step is :sit(city) { city } else { none })
    .last()
}

fn expect_plan_is_kept(unsorted: [(Hundredths, Step)], settings: Settings) {
  text = unsorted.map(((at, step)) => "{seconds(at)} {step.words(settings.servers)}").join("\n")
  var audit = Audit()
  outcome = run(settings, plan_of(text, settings.servers), (_, packet) => audit.observe(packet))
  audit.check(outcome.parliament)
  expect outcome.is_settled

  steps = unsorted.sorted_by(timed => timed.0)
  var approved = Set<Translation>(), sittings = List<(City, List<Translation>)>()
  for (_, step) in steps {
    if step is :sit(city) { sittings.push((city, [])) }
    :approve(_, document) = step else continue
    if approved.add(french(document + 1)) and edit sittings.last() is some(sitting) {
      sitting.1.push(french(document + 1))
    }
  }

  expect outcome.sittings.map(sitting => (sitting.city, copy sitting.approved)) == sittings
  expect outcome.sittings.all(
    sitting => sitting.approved.is_empty() == (sitting.longest_wait is none)
  )
  expect outcome.parliament.offices.all(office => Set.of(office.log) == approved)
  homes = outcome.homes()
  if sittings.last() is some(last) { expect homes.last() == last.0 }

  // The log moves only to a city that bid for it, and that didn't cancel afterwards.
  var bids = Set<(City, Size)>()
  for (_, event) in outcome.events {
    if event is :bid_made(city, number) { bids.add((city, number)) }
    :bid_cancelled(city, number) = event else continue
    expect bids.swap_remove((city, number)) and homes[number] != city
  }

  for number, link in outcome.parliament.chain {
    expect link.home == homes[number] or bids.has((link.home, number))
  }

  // Random incidents bid too, and the events don't tell their bids apart.
  if settings.moves + settings.crashes > 0 { return }
  var back_at = Map<City, Duration>()
  for (now, event) in outcome.events {
    if event is :city_crashed(city, downtime) { back_at[city] = now + downtime }
    :bid_made(city, number) = event else continue
    expect now >= (back_at.get(city) else 0s)
    expect steps.any(((at, step)) => 10ms * at == now and step == :bid(city))
      or (sitting_at(steps, now) == city and homes[number] != city)
  }
}

test "any plan keeps the rules and settles" (
  steps: List<(Hundredths, Step)>,
  seed: Int,
  spares: Few,
) {
  for loss in [0, 50] {
    expect_plan_is_kept(steps, Settings { ..plan_only, seed, servers: spares + 1, loss })
  }
}

test "any plan keeps the rules among random incidents" (
  steps: List<(Hundredths, Step)>,
  seed: Int,
  moves: Few,
  crashes: Few,
) {
  expect_plan_is_kept(steps, Settings { seed, translations: 0, moves, crashes, loss: 20 })
}

type Dozen = Int where 0 <= it <= 12

test "random translations add just as many entries as were asked for, to any plan's" (
  approvals: List<(Hundredths, City, Few, Language)>,
  translations: Dozen,
  seed: Int,
) {
  var text = "0 sit Strasbourg\n", named = Set<Translation>()
  for (at, city, document, language) in approvals {
    text += "{seconds(at)} approve {city.title} {document + 1} {language.title}\n"
    named.add(Translation { document: document + 1, language })
  }

  outcome = planned(text, Settings { seed, translations })
  log = outcome.parliament.offices[0].log
  expect log.size == named.size + translations and Set.of(log).has_all(named)

  // They're the first that the plan doesn't name, and are approved in that order.
  var unnamed = List<Translation>()
  for document in 1..=8 {
    for language in Language.all { unnamed.push(Translation { document, language }) }
  }

  unnamed.retain(each => not named.has(each))
  expect outcome.sittings[0].approved.filter(each => not named.has(each)) == unnamed[..translations]
}

// Here the lines fall within 0.3 s, so that cancels and faults land in the middle of the bids.
test "any plan keeps the rules while rivals bid and cancel" (
  steps: List<(Hundredths, Step)>,
  bids: List<(Hundredths, City, Few)>,
  seed: Int,
  spares: Few,
) {
  var crowded = List<(Hundredths, Step)>()
  for (at, step) in steps { crowded.push((at % 30, step)) }
  for (at, city, delay) in bids {
    crowded.push((at % 26, :bid(city)))
    crowded.push((at % 26 + delay, :cancel(city)))
  }

  for loss in [0, 50] {
    expect_plan_is_kept(crowded, Settings { ..plan_only, seed, servers: spares + 1, loss })
  }
}

test "a run settles after the only server that heard a crashed city's bid is lost" {
  steps: List<(Hundredths, Step)> = [
    (0, :crash_server(1, 1)),
    (0, :bid(:luxembourg)),
    (0, :crash_city(:luxembourg, 0)),
    (1, :lose_server(2)),
  ]
  expect_plan_is_kept(steps, Settings { seed: 2, translations: 0, moves: 0, crashes: 1, loss: 20 })
}

// These tests check that the faults which a run reports really happen.
import ../samples { quiet }

// Whether the events say that the node is down for all of the time from `start` to `end`.
fn Simulation.reports_down(
  self,
  segment: Size,
  node: Node,
  start: Duration,
  end: Duration,
) -> Bool {
  @events.any(((at, event)) => {
    at < start and match event {
      :sequencer_crashed(hit) => hit == segment and node == :sequencer
      :server_lost(hit, seat) => hit == segment and node == :server(seat)
      :server_crashed(hit, seat, downtime) =>
        hit == segment and node == :server(seat) and end < at + downtime
      :city_crashed(city, downtime) => node == :city(city) and end < at + downtime
      else => false
    }
  })
}

fn Simulation.last_event(self) -> Event { @events[@events.size - 1].1 }

fn Simulation.expect_down(edit self, node: Node, downtime: Duration) {
  expect downtime > 0s and not @is_up(1, node)
  @now += downtime - 1ms
  expect not @is_up(1, node)
  @now += 1ms
  expect @is_up(1, node)
}

test "a machine that's reported down sends nothing, and hears nothing" {
  var simulation = Simulation(troubled(each(0..8))), servers_down = 0, cities_down = 0
  while simulation.now < simulation.calm_at {
    start = simulation.now
    before = copy simulation.parliament
    var sent = List<(Duration, Packet)>()
    simulation.run_one_tick((at, packet) => sent.push((at, packet)))
    for (at, packet) in sent {
      expect not simulation.reports_down(packet.segment, packet.sender, at, at)
    }

    after = simulation.parliament
    for number, segment in before.segments {
      for seat, server in segment.servers {
        if not simulation.reports_down(number, :server(seat), start, simulation.now) { continue }
        expect after.segments[number].servers[seat] == server
        servers_down += 1
      }

      for index, city in City.all {
        if not simulation.reports_down(number, :city(city), start, simulation.now) { continue }
        expect after.segments[number].movers[index] == segment.movers[index]
        expect after.offices[index].log == before.offices[index].log
        cities_down += 1
      }
    }
  }

  expect servers_down > 0 and cities_down > 0
}

test "a server that's reported to crash loses its memory, and is back on time" {
  var crashed = 0, lost = 0
  for seed in 0..12 {
    var simulation = after_a_move(seed)
    before = copy simulation.parliament.segments[1].servers
    simulation.crash_a_server()
    event = simulation.last_event()
    if event is :server_lost(1, seat) {
      simulation.now += 24h
      expect not simulation.is_up(1, :server(seat))
      lost += 1
      continue
    }

    :server_crashed(1, seat, downtime) = event else panic("no crash was reported")
    server = simulation.parliament.segments[1].servers[seat]
    expect before[seat].acknowledged > 0 and server.acknowledged == 0
    expect server.entries == before[seat].entries
    simulation.expect_down(:server(seat), downtime)
    crashed += 1
  }

  expect crashed > 0 and lost > 0
}

test "a city that's reported to crash forgets its move, and is back on time" {
  var simulation = after_a_move(each(0..4))
  city = each(City.all)
  simulation.bid(city)
  expect simulation.parliament.segments[1].movers[Int(city)].phase is :sealing(_, _)
  simulation.cause(:crash_city(city))
  :city_crashed(hit, downtime) = simulation.last_event() else panic("no crash was reported")
  expect hit == city and simulation.parliament.segments[1].movers[Int(city)].phase is :watching
  simulation.expect_down(:city(city), downtime)
}

fn Simulation.move_to(edit self, city: City) {
  @bid(city)
  for _ in 0..20 {
    @run_one_tick((_, _) => {})
  }
}

fn Simulation.movers(self, city: City) -> List<Mover> {
  @parliament.segments.map(segment => segment.movers[Int(city)])
}

test "a city that crashes forgets the links that it heard ahead of its office" {
  var simulation = Simulation(Settings { ..quiet, seed: each(0..4), translations: 0 })
  simulation.cut_off(:luxembourg, 1s)
  simulation.move_to(:brussels)

  // Luxembourg has missed the first link, and can't learn of it while these are down.
  for seat in 0..3 { simulation.outages.take_down(:server(0, seat), until: 24h) }
  for _ in 0..2 {
    for city in [City.strasbourg, :brussels] { simulation.move_to(city) }
    expect simulation.movers(:luxembourg).count(mover => mover.phase is :done(_)) == 2
    simulation.crash_city(:luxembourg, 0s)
    expect simulation.movers(:luxembourg).all(mover => mover.phase is :watching)
  }
}

// Whether a packet about the second segment that's sent now would be delivered.
fn Simulation.carries(edit self, sender: Node, recipient: Node) -> Bool {
  @agenda = Heap()
  @post(0, 1, sender, [recipient])
  @agenda.unordered().any(scheduled => scheduled.task == :deliver(0, 1, recipient))
}

test "a city that's reported cut off is, with its servers, for just as long as was reported" {
  nodes = [(Node.sequencer, City.brussels), (Node.server(0), City.brussels)]
  everyone = City.all.map(city => (Node.city(city), city)) + nodes
  var victims = Set<City>()
  for seed in 0..12 {
    var simulation = after_a_move(seed)
    start = simulation.now
    simulation.cause(:cut_off_a_city)
    :cut_off(city, downtime) = simulation.last_event() else panic("no cut-off was reported")
    victims.add(city)
    expect downtime > 0s
    for elapsed in [0s, downtime - 1ms, downtime] {
      simulation.now = start + elapsed
      for (sender, from) in everyone {
        for (recipient, to) in everyone {
          is_severed = elapsed < downtime and (from == city) != (to == city)
          expect simulation.carries(sender, recipient) == not is_severed
        }
      }
    }
  }

  expect victims == Set.of(City.all)
}

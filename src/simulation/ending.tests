// These tests check when a run has settled, and when it has stalled.
import ../parliament { flush }
import ../protocol { Link }
import ../samples { plan_of, plan_only, quiet }

test "a run waits for an office that has missed a link" {
  var simulation = Simulation(plan_only)
  simulation.network.cut_off(:luxembourg, until: 3s)
  simulation.bid(:brussels)
  simulation.run_to_end((_, _) => {})
  expect 3s < simulation.now < 4s
  for office in simulation.parliament.offices {
    expect office.chain == [Link { length: 0, home: :brussels }]
  }
}

test "a run hasn't settled while its last segment is sealed, or has no sequencer" {
  var simulation = Simulation(quiet)
  simulation.run_to_end((_, _) => {})
  expect simulation.is_settled()
  if each(true, false) {
    simulation.crash_sequencer(0)
  } else {
    ticket = simulation.parliament.next_ticket
    simulation.bid(:brussels)
    simulation.parliament.deliver(ticket, :server(1))
  }

  expect not simulation.is_settled()
}

test "a seal on one server holds a run up while that server is down, but not once it's lost" {
  var simulation = Simulation(quiet)
  simulation.run_to_end((_, _) => {})
  ticket = simulation.parliament.next_ticket
  simulation.bid(:brussels)
  simulation.parliament.deliver(ticket, :server(1))
  simulation.crash_city(:brussels, 0s)
  simulation.crash_server(0, 1, 1s)
  expect not simulation.is_settled()
  expect simulation.lose_server(0, 1) and simulation.is_settled()
}

test "a run hasn't settled unless a majority of the last segment's servers survives" {
  (servers, spares) = each((1, 0), (2, 0), (3, 1), (4, 1), (5, 2))
  var simulation = Simulation(Settings { ..quiet, servers })
  simulation.run_to_end((_, _) => {})
  for seat in 0..servers {
    // No run loses so many, so this overstates the cluster's size.
    expect simulation.outages.lose_if_spare(0, seat, server_count: 99)
    expect simulation.is_settled() == (seat < spares)
  }
}

test "a run hasn't settled while the log is away from the last sitting" {
  var simulation = Simulation(plan_only, plan_of("1 sit Brussels"))
  simulation.outages.take_down(:city(:brussels), until: 24h)
  simulation.run_to_end((_, _) => {})
  expect simulation.parliament.is_caught_up() and not simulation.is_settled()
}

test "a run has stalled a minute after the trouble ends, or after an office last read an entry" {
  (returns_at, ends_at) = each((0s, 62s), (30s, 90s))
  var simulation = Simulation(Settings { ..quiet, translations: 25 })
  simulation.outages.take_down(:city(:brussels), until: returns_at)
  simulation.outages.take_down(:city(:luxembourg), until: 24h)
  simulation.run_to_end((_, _) => {})
  expect not simulation.is_settled() and ends_at <= simulation.now < ends_at + 1s
}

// Luxembourg is cut off while Strasbourg closes this many empty segments. No server hears the
// links, so Luxembourg has to find each one again by a recovery of its own.
fn with_a_straggler(segments: Size) -> Simulation {
  var simulation = Simulation(plan_only)
  for _ in 0..segments {
    simulation.parliament.bid(:strasbourg)
    flush(edit simulation.parliament, (packet, node) => {
      node != :city(:luxembourg) and not (node is :server(_) and packet.message is :linked(_))
    })
  }

  simulation.next_to_post = simulation.parliament.next_ticket
  simulation.shortcuts = Shortcuts(first_sequencer: segments)
  simulation
}

test "an office that takes over a minute to follow the chain hasn't stalled" {
  var simulation = with_a_straggler(100)
  simulation.run_to_end((_, _) => {})
  expect simulation.parliament.offices.map(office => office.segment()) == [100, 100, 100]
  expect simulation.is_settled() and simulation.now > 70s
}

type Second = Int where 1 <= it < 60

test "any step towards catching up puts off a stall by a minute" (back: Second, has_entries: Bool) {
  var simulation = if has_entries { Simulation(quiet) } else { with_a_straggler(1) }
  returns_at = 1s * back
  simulation.outages.take_down(:city(:luxembourg), until: returns_at)

  // Brussels never gets this in, so the run can't settle.
  simulation.parliament.approve(:brussels, nth_translation(99))
  simulation.outages.take_down(:city(:brussels), until: 24h)
  simulation.run_to_end((_, _) => {})
  expect not simulation.is_settled() and returns_at + 1m < simulation.now <= returns_at + 61s
}

test "a run that only makes new segments after the trouble ends has stalled" {
  var simulation = Simulation(plan_only)
  simulation.outages.take_down(:city(:brussels), until: 24h)
  for second in 0..120 {
    simulation.schedule(1s * second, :incident(:bid(:strasbourg)))
  }

  simulation.run_to_end((_, _) => {})
  expect not simulation.is_settled() and simulation.now == 61s
  expect simulation.parliament.chain.size == 61
}

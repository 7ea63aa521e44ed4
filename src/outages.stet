// Which of the simulated machines are down. A sequencer has no entry, since it never comes back.
import ./downtimes { Downtimes }
import ./protocol { City, Seat, is_majority }

pub type Machine = server(segment: Size, Seat) | city(City)

pub type Outages { downtimes: Downtimes<Machine> = Downtimes(), lost: Set<Machine> = Set() }

pub fn Outages.new() -> Outages { Outages {} }

pub fn Outages.is_up(self, machine: Machine, now: Duration) -> Bool {
  not @lost.has(machine) and not @downtimes.is_down(machine, now)
}

pub fn Outages.is_lost(self, segment: Size, seat: Seat) -> Bool {
  @lost.has(:server(segment, seat))
}

pub fn Outages.take_down(edit self, machine: Machine, until: Duration) {
  @downtimes.take_down(machine, until)
}

// Loses a server for good and returns true, unless that would leave its segment without a majority.
pub fn Outages.lose_if_spare(edit self, segment: Size, seat: Seat, server_count: Size) -> Bool {
  var survivors: Size = 0
  for other in 0..server_count {
    if other != seat and not @lost.has(:server(segment, other)) { survivors += 1 }
  }

  is_majority(survivors, server_count) and @lost.add(:server(segment, seat))
}

test "a machine comes back when its outage ends" {
  var outages = Outages()
  outages.take_down(:server(0, 1), until: 2s)
  expect not outages.is_up(:server(0, 1), 1s)
  expect outages.is_up(:server(1, 1), 1s) and outages.is_up(:server(0, 1), 2s)
}

test "only a minority of a segment's servers is ever lost" {
  var outages = Outages()
  expect outages.lose_if_spare(0, 1, server_count: 4)
  expect not outages.lose_if_spare(0, 2, server_count: 4)
  expect not outages.is_up(:server(0, 1), 24h) and outages.is_up(:server(0, 2), 0s)
}

// Takes machines and connections down. `try_action` has already checked that the machine is up.
part of simulation

fn Simulation.is_up(self, segment: Size, node: Node) -> Bool {
  match node {
    :server(seat) => @outages.is_up(:server(segment, seat), @now)
    :sequencer => @parliament.segments[segment].sequencer is not none
    :city(city) => @outages.is_up(:city(city), @now)
  }
}

fn Simulation.crash_sequencer(edit self, segment: Size) {
  @parliament.crash(segment, :sequencer)
  @note(:sequencer_crashed(segment))
}

fn Simulation.crash_server(edit self, segment: Size, seat: Seat, downtime: Duration) {
  @parliament.crash(segment, :server(seat))
  @outages.take_down(:server(segment, seat), until: @now + downtime)
  @note(:server_crashed(segment, seat, downtime))
}

// Returns false, and leaves the server alone, if its segment would be left without a majority.
fn Simulation.lose_server(edit self, segment: Size, seat: Seat) -> Bool {
  if not @outages.lose_if_spare(segment, seat, @parliament.server_count) { return false }
  @parliament.crash(segment, :server(seat))
  @note(:server_lost(segment, seat))
  true
}

// The office keeps everything on disk, so it's the city's movers that lose their place.
fn Simulation.crash_city(edit self, city: City, downtime: Duration) {
  @note(:city_crashed(city, downtime))
  @parliament.crash(@parliament.segment_read_by(city), :city(city))
  for segment in @shortcuts.take_heard_early(city) { @parliament.crash(segment, :city(city)) }
  @outages.take_down(:city(city), until: @now + downtime)
}

fn Simulation.cut_off(edit self, city: City, downtime: Duration) {
  @network.cut_off(city, until: @now + downtime)
  @note(:cut_off(city, downtime))
}

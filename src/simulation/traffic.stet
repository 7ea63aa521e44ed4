// Carries packets from the nodes that send them, across the network, to their recipients.
part of simulation

fn Simulation.post_new_packets(edit self, watch: fn(Duration, Packet)) {
  while @parliament.in_flight.get(@next_to_post) is some(packet) {
    watch(@now, packet)
    recipients = packet.message.recipients(@parliament.server_count)
    @post(@next_to_post, packet.segment, packet.sender, recipients)
    @next_to_post += 1
  }
}

fn Simulation.post(edit self, ticket: Ticket, segment: Size, sender: Node, recipients: [Node]) {
  home = @parliament.segments[segment].home
  var last_arrival = @now
  for node in recipients {
    for at in @network.arrivals(location(sender, home), location(node, home), @now) {
      @schedule(at, :deliver(ticket, segment, node))
      last_arrival = max(last_arrival, at)
    }
  }

  @schedule(last_arrival + 1ms, :discard(ticket))
}

fn location(node: Node, home: City) -> City {
  match node {
    :server(_) | :sequencer => home
    :city(city) => city
  }
}

fn Simulation.deliver(edit self, ticket: Ticket, segment: Size, node: Node) {
  if not @is_up(segment, node) { return }
  match node {
    :server(_) | :sequencer => @parliament.deliver(ticket, node)
    :city(city) => {
      @shortcuts.record_delivery(@parliament, city, segment)
      @deliver_to_city(ticket, city)
    }
  }
}

// What the simulator has a city do, and what it reports of that.
part of simulation

fn Simulation.approve(edit self, city: City, translation: Translation) {
  @parliament.approve(city, translation)

  // A long run with no sittings would only waste memory on this.
  if @last_to_sit is not none { @sittings.record_approval(city, translation, @now) }
}

fn Simulation.bid(edit self, city: City) {
  // This can't call `note`, since the claims only hold again once both of these are done.
  @events.push((@now, :bid_made(city, @parliament.segment_read_by(city))))
  @parliament.bid(city)
}

// Returns false if the city has no bid that it can call off.
fn Simulation.cancel_bid(edit self, city: City) -> Bool {
  if not @parliament.cancel_bid(city) { return false }
  @note(:bid_cancelled(city, @parliament.segment_read_by(city)))
  true
}

fn Simulation.bid_for_sitting(edit self) {
  // Only the sitting city bids, and not while its office is reading a segment in that city.
  claim before Simulation.try_action(simulation, action) {
    parliament = simulation.parliament
    action is :bid(bidder)
      and simulation.sittings.current_city() == bidder
      and parliament.segments[parliament.segment_read_by(bidder)].home != bidder
  }

  city = @sittings.current_city() else return
  segment = @parliament.segment_read_by(city)
  if @mover(segment, city).is_ready_to_bid() { _ = @try_action(:bid(city)) }
}

fn Simulation.tick_city(edit self, city: City) {
  segment = @parliament.segment_read_by(city)
  if not @is_up(segment, :city(city)) { return }
  round = @mover(segment, city).ballot.round
  @parliament.tick_city(city)
  mover = @mover(segment, city)
  if mover.ballot.round == round { return }
  :sealing(destination, _) = mover.phase else panic("a new attempt begins with a seal")
  if destination == mover.home {
    @note(:timed_out(city, segment))
  } else {
    @note(:bid_renewed(city, segment, destination))
  }
}

// Records what the packet leads to: the office may read entries, or the mover may complete a link.
fn Simulation.deliver_to_city(edit self, ticket: Ticket, city: City) {
  already_read = @parliament.offices[Int(city)].log.size
  newest = @parliament.chain.size
  @parliament.deliver(ticket, :city(city))
  @sittings.record_reading(city, @parliament.offices[Int(city)].log[already_read..], @now)
  if @parliament.chain.get(newest) is some(link) { @note(:linked(newest, link)) }
}

fn Simulation.mover(self, segment: Size, city: City) -> read Mover {
  @parliament.segments[segment].movers[Int(city)]
}

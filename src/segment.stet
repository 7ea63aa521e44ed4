// The nodes that take part in one segment. They share nothing: each step gives one node one event,
// and returns the message that it sends.
import ./history { History, majorities_meet, may_send, stays_lawful }
import ./mover { Mover }
import ./protocol { City, Message, Node, Proposal }
import ./sequencer { Sequencer }
import ./server { Server }

part proofs/segment

pub type Segment {
  pub readonly home: City,
  pub readonly start: Size,  // The position of its first entry in the whole log.
  pub readonly servers: List<Server>,
  pub readonly sequencer: Sequencer?,  // This is none once it has stopped.
  pub readonly movers: List<Mover>,    // There's one for each city.
  pub readonly past: ProofOnly<History>,
}
  claim @past.is_lawful() and @past.server_count == @servers.size and @past.home == @home
  claim every seat, server in @servers { server.seat == seat and server.fits(@past) }
  claim if @sequencer is some(running) { running.fits(@past) }
  claim every city, mover in @movers { Int(mover.ballot.city) == city and mover.fits(@past) }
  // A sequencer that has stopped never runs again.
  claim every method { old @sequencer is not none or @sequencer is none }

pub type Step =
  | receive(Node, Message)
  | tick(Node)
  | crash(Node)
  | begin_move(mover: City, destination: City)

pub fn Segment.new(home: City, start: Size, server_count: Size) -> Segment {
  claim identical(result.past, History.blank(home, server_count))
  claim result.home == home and result.start == start

  Segment {
    home,
    start,
    servers: List.filled_by(server_count, seat => Server(seat)),
    sequencer: Sequencer(server_count),
    movers: City.all.map(city => Mover(city, home, server_count)),
    past: proof_only(History.blank(home, server_count)),
  }
}

// The city is trying to close the segment, or has heard that it's closed.
pub spec fn Segment.is_engaged(self, city: City) -> Bool {
  @movers.get(Int(city)) is some(mover) and mover.phase is not :watching
}

pub fn Segment.step(edit self, step: Step) -> Message? {
  // The network invents nothing.
  proved require if step is :receive(_, message) { @past.has(message) }
  proved require if step is :begin_move(city, destination) {
    @past.may_go_to(destination) and @past.may_propose(city, destination)
  }

  claim identical(@past, (old @past).after(result)) and (old @past).leads_to(@past)
  claim result is not some(:submit(_))
  claim if step is :crash(node) { result is none and @has_crashed(node, old self) }

  // Once a city has set out to close the segment, only its own crash lets it off.
  claim if step is :begin_move(city, _) { @is_engaged(city) }
  claim every city: City {
    if (old self).is_engaged(city) and step != :crash(:city(city)) { @is_engaged(city) }
  }

  spec before = self
  var output: Message? = none
  match step {
    :receive(:server(seat), message) => output = @servers[seat].receive(message)
    :tick(:server(_)) => {}
    :crash(:server(seat)) => @servers[seat].crash()
    :receive(:sequencer, :refused) | :crash(:sequencer) => @sequencer = none
    :receive(:sequencer, message) => {
      if edit @sequencer is some(running) { output = running.receive(message) }
    }
    :tick(:sequencer) => output = @sequencer?.heartbeat()
    :receive(:city(city), message) => output = @movers[Int(city)].receive(message)
    :tick(:city(city)) => output = @movers[Int(city)].tick()
    :crash(:city(city)) => @movers[Int(city)].crash()
    :begin_move(city, destination) => output = @movers[Int(city)].begin(destination)
  }

  proof stays_lawful(@past, output)
  proof others_still_fit(before, step.node(), output)
  @past = proof_only(@past.after(output))
  output
}

// The node has kept what it had on disk, and lost all the rest.
pub spec fn Segment.has_crashed(self, node: Node, before: Segment) -> Bool {
  match node {
    :server(seat) =>
      before.servers.get(seat) is some(server) and @servers.get(seat) == server.restarted()
    :sequencer => @sequencer is none
    :city(city) =>
      before.movers.get(Int(city)) is some(mover) and @movers.get(Int(city)) == mover.restarted()
  }
}

// Adds an office's request to the history that the proofs read.
pub fn Segment.record_request(edit self, request: Message) {
  proved require request is :read(_, _) | :submit(_)
  claim identical(@past, (old @past).after(request))

  @past = proof_only(@past.after(request))
}

// Adds a city's bid for the next segment to the history that the proofs read.
pub fn Segment.record_bid(edit self, city: City) {
  claim identical(@past, (old @past).after_bid(city))

  @past = proof_only(@past.after_bid(city))
}

// Returns false if the city has no bid that it can call off.
pub fn Segment.cancel_bid(edit self, city: City) -> Bool {
  claim identical(@past, if result { (old @past).after_cancel(city) } else { old @past })
  claim if result { city != @home }

  if not @movers[Int(city)].cancel_bid() { return false }
  @past = proof_only(@past.after_cancel(city))
  true
}

pub proof fn majority_holds_permanent_entries(segment: Segment) {
  require segment.past.permanent_count > 0

  spec permanent = segment.past.permanent()
  claim 2 * segment.servers.count(server => permanent.is_prefix_of(server.entries))
    > segment.servers.size

  majority_is_long_enough(segment)
}

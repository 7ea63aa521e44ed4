// Every node, and the messages in flight between them. There's no clock or chance here: the caller
// plays the network, and may deliver any message to any node, late, repeatedly or never.
import ./history { final_link_was_wanted, is_distinct }
import ./office { Office }
import ./protocol { City, Link, Message, Node, Run, Seat, Translation, is_majority }
import ./segment { Segment, Step, a_survivor_holds_permanent_entries }

pub const first_home = City.strasbourg

pub data Packet { segment: Size, sender: Node, message: Message }

// Packets are numbered in the order that they're sent.
pub type Ticket = Size

pub type Parliament {
  pub readonly server_count: Size,
  pub readonly segments: List<Segment>,
  pub readonly chain: List<Link> = [],  // No node reads this. Each learns the links from messages.
  pub readonly offices: List<Office>,   // There's one for each city.
  pub readonly in_flight: Map<Ticket, Packet> = Map(),
  pub readonly next_ticket: Ticket = 0,
  pub readonly log: ProofOnly<List<Translation>> = proof_only([]),  // The one true sequence.
}
  // An entry keeps its position for good, and a link is never replaced.
  claim every method {
    (old @log).is_prefix_of(@log) and (old @chain).is_prefix_of(@chain)
  }
  // No translation has two positions.
  claim is_distinct(@log)
  // The log has nothing that wasn't approved, and no approval is forgotten.
  claim every entry in @log { was_approved(entry, @offices) }
  claim every method {
    every entry: Translation {
      not was_approved(entry, old @offices) or was_approved(entry, @offices)
    }
  }
  // Every segment has as many servers as were asked for.
  claim every segment in @segments { segment.servers.size == @server_count }
  // The segments follow the chain, with no gaps or overlaps.
  claim @segments.size == @chain.size + 1 and @segments[0].start == 0
  claim every number, link in @chain {
    @segments[number + 1].start == @segments[number].start + link.length
      and @segments[number + 1].home == link.home
  }
  // What's acknowledged is in the log at that position, and not beyond its segment's recorded end.
  claim every number, segment in @segments {
    every run: Run {
      if segment.past.has(:acknowledged(run)) {
        appears_in(@log, run.entries, segment.start + run.offset)
          and if @chain.get(number) is some(link) { run.end() <= link.length }
      }
    }
  }
  // Whoever announces a link announces the same one.
  claim every number, segment in @segments {
    every link: Link {
      if segment.past.has(:linked(link)) { @chain.get(number) == link }
    }
  }
  // Every office has read the start of the same log, along the same chain.
  claim @offices.size == City.all.size
  claim every office in @offices {
    office.log.is_prefix_of(@log) and office.chain.is_prefix_of(@chain)
  }
  // Only these two methods make a bid or call one off.
  claim every method except [bid, cancel_bid] { @has_same_bids(old self) }
  // No city gives up on closing a segment. `crash` and `step` claim it of all but a crashed city.
  claim every method except [crash, step] { @stays_engaged(old self) }
  // The rest tie the log, the offices and the packets to each segment's history.
  claim every number, segment in @segments {
    segment.past.link == @chain.get(number) and is_in_place(segment, @log)
  }
  claim @log.size == @segments[@chain.size].start + @segments[@chain.size].past.permanent_count
  claim every office in @offices { office.start == @segments[office.chain.size].start }
  claim every segment in @segments {
    every entry: Translation {
      if segment.past.has(:submit(entry)) { was_approved(entry, @offices) }
    }
  }
  claim every _, packet in @in_flight { was_sent(packet, @segments) }

// The log only ever moves to a city that bid for it while it was in the segment that it leaves,
// and that hasn't cancelled since.
pub proof fn moves_only_to_a_bidder(parliament: Parliament, number: Size) {
  require number < parliament.chain.size

  spec sealed = parliament.segments[number]
  spec next = parliament.segments[number + 1]
  claim next.home == sealed.home or sealed.past.bidders.has(next.home)

  final_link_was_wanted(sealed.past, parliament.chain[number])
}

// Whichever minority of a segment's servers is lost, one that's left has that part of the log.
pub proof fn outlives_any_minority(parliament: Parliament, number: Size, is_lost: [Bool]) {
  require number < parliament.segments.size

  spec segment = parliament.segments[number]

  require is_lost.size == segment.servers.size, 2 * is_lost.count(lost => lost) < is_lost.size

  spec end = parliament.segments.get(number + 1)?.start else parliament.log.size
  claim any seat in 0..is_lost.size {
    not is_lost[seat]
      and parliament.log[segment.start..end].is_prefix_of(segment.servers[seat].entries)
  }

  a_survivor_holds_permanent_entries(segment, is_lost)
}

pub spec fn was_approved(translation: Translation, offices: [Office]) -> Bool {
  any office in offices { office.approved.has(translation) }
}

spec fn appears_in(log: [Translation], entries: [Translation], position: Int) -> Bool {
  0 <= position <= log.size - entries.size and log[position..position + entries.size] == entries
}

// The segment's permanent entries are in the log, and nothing from before it was submitted to it.
spec fn is_in_place(segment: Segment, log: [Translation]) -> Bool {
  appears_in(log, segment.past.permanent(), segment.start)
    and every position in 0..segment.start { not segment.past.has(:submit(log[position])) }
}

spec fn was_sent(packet: Packet, segments: [Segment]) -> Bool {
  packet.segment < segments.size and segments[packet.segment].past.has(packet.message)
}

// The city has bid to follow the segment, and hasn't cancelled since.
pub spec fn Parliament.has_bid(self, city: City, segment: Int) -> Bool {
  0 <= segment < @segments.size and @segments[segment].past.bidders.has(city)
}

pub spec fn Parliament.has_same_bids(self, other: Parliament) -> Bool {
  every segment: Int {
    every city: City { @has_bid(city, segment) == other.has_bid(city, segment) }
  }
}

// A city is engaged with a segment while it's trying to close it, or has heard that it's closed.
pub spec fn Parliament.is_engaged(self, city: City, segment: Int) -> Bool {
  0 <= segment < @segments.size and @segments[segment].is_engaged(city)
}

// No city has given up on closing a segment.
pub spec fn Parliament.stays_engaged(self, before: Parliament) -> Bool {
  @stays_engaged_except(none, before)
}

// The same, apart from a city that has just crashed.
pub spec fn Parliament.stays_engaged_except(self, crashed: Node?, before: Parliament) -> Bool {
  every segment: Int {
    every city: City {
      if before.is_engaged(city, segment) and crashed != :city(city) { @is_engaged(city, segment) }
    }
  }
}

pub fn Parliament.new(server_count: Size) -> Parliament {
  Parliament {
    server_count,
    segments: [Segment(first_home, 0, server_count)],
    offices: City.all.map(city => Office(city)),
  }
}

// The segment that the city's office is reading, which is the one that the city would try to close.
pub fn Parliament.segment_read_by(self, city: City) -> Size {
  claim result == @offices[Int(city)].chain.size  // Other claims rely on what this means.

  @offices[Int(city)].segment()
}

pub fn Parliament.approve(edit self, city: City, translation: Translation) {
  claim was_approved(translation, @offices)
  claim every index, before in old @offices {
    @offices[index].approved
      == if index == Int(city) and not before.log.has(translation) {
        before.approved + [translation]
      } else {
        before.approved
      }
  }

  @offices[Int(city)].approve(translation)
}

// A run asks two questions before it ends: whether the offices have caught up, and whether the log
// is writable. Each has a spec, which is written apart so that one slip can't change both.
// `simulation.run` claims that a run which has settled meets both specs.

// Every office has adopted every link, and has read the whole log, which has all that was approved.
pub spec fn Parliament.is_caught_up_spec(self) -> Bool {
  every office in @offices {
    office.chain == @chain
      and office.log == @log
      and every entry in office.approved { @log.has(entry) }
  }
}

pub fn Parliament.is_caught_up(self) -> Bool {
  claim result == @is_caught_up_spec()

  // Offices can only differ in how far they've read, so it's enough to compare sizes.
  @offices.all(office => office.pending.is_empty())
    and @offices.all(office => office.chain.size == @chain.size)
    and @offices.all(office => office.log.size == @offices[0].log.size)
}

// The last segment can take translations, and no city is partway through closing it.
pub spec fn Parliament.is_writable_spec(self, is_lost: fn(Seat) -> Bool) -> Bool {
  @segments.last() is some(last)
    and last.sequencer is not none
    and 2 * last.servers.count(server => not is_lost(server.seat)) > @server_count
    and (every seat, server in last.servers {
      is_lost(seat) or (server.promised is none and server.link is none)
    })
    and every mover in last.movers { mover.phase is :watching }
}

// A move is under way from when it begins, even if no server has heard of it yet. A seal on a
// server that's lost for good stops nothing while a majority survives, and nothing will undo it.
pub fn Parliament.is_writable(self, is_lost: fn(Seat) -> Bool) -> Bool {
  newest = @segments[@chain.size]
  newest.sequencer is not none
    and is_majority(newest.servers.count(server => not is_lost(server.seat)), newest.servers.size)
    and newest.servers.all(server => not server.is_sealed() or is_lost(server.seat))
    and newest.movers.all(mover => mover.phase is :watching)
}

// The city tries to close the latest segment that it knows of, and bring the log to itself.
pub fn Parliament.bid(edit self, city: City) {
  // It bids for no other city, and for no other segment.
  claim every number: Int {
    every bidder: City {
      @has_bid(bidder, number)
        == ((old self).has_bid(bidder, number)
          or (bidder == city and number == @segment_read_by(city)))
    }
  }

  claim @is_engaged(city, @segment_read_by(city))

  segment = @segment_read_by(city)
  @segments[segment].record_bid(city)
  @step(segment, :city(city), :begin_move(city, city))
}

// Returns false if the city has no bid that it can call off. Only the segment that its office is
// reading can have one, since its mover hears every link that its office does.
pub fn Parliament.cancel_bid(edit self, city: City) -> Bool {
  // It calls off no other city's bid, and none for another segment.
  claim every number: Int {
    every bidder: City {
      @has_bid(bidder, number)
        == ((old self).has_bid(bidder, number)
          and not (result and bidder == city and number == @segment_read_by(city)))
    }
  }

  @segments[@segment_read_by(city)].cancel_bid(city)
}

pub fn Parliament.tick_city(edit self, city: City) {
  @step(@segment_read_by(city), :city(city), :tick(:city(city)))
  @send_requests(city)
}

pub fn Parliament.tick_sequencer(edit self, segment: Size) {
  @step(segment, :sequencer, :tick(:sequencer))
}

pub fn Parliament.crash(edit self, segment: Size, node: Node) {
  claim @stays_engaged_except(node, old self)
  claim @segments[segment].has_crashed(node, (old @segments)[segment])

  @step(segment, node, :crash(node))
}

// The packet stays in flight until it's discarded.
pub fn Parliament.deliver(edit self, ticket: Ticket, node: Node) {
  packet = @in_flight.get(ticket) else panic("a discarded packet was delivered")
  @step(packet.segment, node, :receive(node, packet.message))

  // This step keeps the proof quick.
  prove was_sent(packet, @segments)
  if node is :city(city) and @tell_office(city, packet) { @send_requests(city) }
}

pub fn Parliament.discard(edit self, ticket: Ticket) { _ = @in_flight.swap_remove(ticket) }

fn Parliament.step(edit self, segment: Size, sender: Node, step: Step) {
  proved require if step is :receive(_, received) {
    segment < @segments.size and @segments[segment].past.has(received)
  }

  proved require if step is :begin_move(city, destination) {
    destination == city and segment < @segments.size and @segments[segment].past.may_go_to(city)
  }

  claim @stays_engaged_except(if step is :crash(node) { node } else { none }, old self)
  claim if step is :begin_move(city, _) { @is_engaged(city, segment) }
  claim every number, before in old @segments { before.past.leads_to(@segments[number].past) }

  message = @segments[segment].step(step) else return
  if segment == @chain.size {
    @log = proof_only(@log[..@segments[segment].start] + @segments[segment].past.permanent())
  }

  // These steps keep the proof quick: the log has only grown, so it still holds every segment.
  prove (old @log).is_prefix_of(@log) and is_in_place(@segments[segment], @log)
  prove every each in @segments { is_in_place(each, @log) }

  // The next segment's machines start, blank, when a link is first announced.
  if message is :linked(link) and segment == @chain.size {
    @chain.push(link)
    @segments.push(Segment(link.home, @segments[segment].start + link.length, @server_count))
  }

  @send(Packet { segment, sender, message })
}

// Returns whether the office made progress.
fn Parliament.tell_office(edit self, city: City, packet: Packet) -> Bool {
  proved require was_sent(packet, @segments)

  @offices[Int(city)].receive(packet.segment, packet.message)
}

fn Parliament.send_requests(edit self, city: City) {
  // It sends just what the office asks for, about the segment that the office has reached.
  spec office = (old @offices)[Int(city)]
  claim @next_ticket == old @next_ticket + office.requests().size
  claim every index, message in office.requests() {
    @in_flight.get(old @next_ticket + index)
      == Packet { segment: office.segment(), sender: :city(city), message }
  }

  segment = @segment_read_by(city)
  for sent, message in @offices[Int(city)].requests() {
    // These keep the proof quick.
    invariant @next_ticket == old @next_ticket + sent
    invariant every index in 0..sent {
      @in_flight.get(old @next_ticket + index)
        == Packet { segment, sender: :city(city), message: office.requests()[index] }
    }

    @segments[segment].record_request(message)
    @send(Packet { segment, sender: :city(city), message })
  }
}

fn Parliament.send(edit self, take packet: Packet) {
  proved require was_sent(packet, @segments)

  @in_flight[@next_ticket] = packet
  @next_ticket += 1
}

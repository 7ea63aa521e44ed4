// The protocol as the proofs see it: all that has ever been sent about one segment, and what may be
// sent next. None of this runs. Each node is proved to send only what `allows` permits, and
// `stays_lawful` shows that this is enough.
import ./protocol { Ballot, City, Link, Message, Node, Proposal, Report, Run, Translation }

part proofs/history

pub spec data History {
  server_count: Int,
  home: City,
  bidders: SpecSet<City>,  // The cities that have bid for the next segment, and not cancelled.
  sent: SpecSet<Message>,
  order: List<Translation>,  // What the sequencer has asked the servers to store.
  permanent_count: Int,      // How much of that is permanent, by an acknowledgment or by the link.
  link: Link?,
}

pub spec fn History.blank(home: City, server_count: Int) -> History {
  History {
    server_count,
    home,
    bidders: SpecSet<City>(),
    sent: SpecSet<Message>(),
    order: [],
    permanent_count: 0,
    link: none,
  }
}

pub spec fn History.has(self, message: Message) -> Bool { @sent.has(message) }

pub spec fn History.permanent(self) -> [Translation] {
  if 0 <= @permanent_count <= @order.size { @order[..@permanent_count] } else { [] }
}

pub spec fn History.after(self, output: Message?) -> History {
  message = output else return self
  sent = @sent.with_key(message)
  match message {
    :store(run) if run.offset <= @order.size => History {
      ..self,
      sent,
      order: @order[..run.offset] + run.entries,
    }
    :acknowledged(run) => History {
      ..self,
      sent,
      permanent_count: max(@permanent_count, run.end()),
    }
    :linked(link) => History { ..self, sent, permanent_count: link.length, link }
    else => History { ..self, sent }
  }
}

pub spec fn History.after_bid(self, city: City) -> History {
  History { ..self, bidders: @bidders.with_key(city) }
}

pub spec fn History.after_cancel(self, city: City) -> History {
  History { ..self, bidders: @bidders.without(city) }
}

// Some mover has asked the servers to put the next segment in this city.
pub spec fn History.was_proposed(self, city: City) -> Bool {
  any proposal: Proposal { @has(:propose(proposal)) and proposal.link.home == city }
}

// Only a city's own mover can be the first to propose moving the log there.
pub spec fn History.may_propose(self, mover: City, destination: City) -> Bool {
  destination == mover or destination == @home or @was_proposed(destination)
}

// The log stays where it is, or goes to a city that has asked for it.
pub spec fn History.may_go_to(self, city: City) -> Bool { city == @home or @bidders.has(city) }

// A majority of servers said that they held `count` entries before they were sealed.
pub spec fn History.shows_stored(self, stored: [Size], count: Int) -> Bool {
  stored.size == @server_count
    and 2 * stored.count(held => held >= count) > @server_count
    and every seat in 0..stored.size { stored[seat] == 0 or @has(:stored(seat, stored[seat])) }
}

pub spec fn History.is_stored(self, count: Int) -> Bool {
  count == 0 or any stored: List<Size> { @shows_stored(stored, count) }
}

pub spec fn History.has_votes(self, votes: [Bool], proposal: Proposal) -> Bool {
  votes.size == @server_count
    and every seat in 0..votes.size { not votes[seat] or @has(:accepted(seat, proposal)) }
}

// A majority of servers accepted the proposal.
pub spec fn History.shows_chosen(self, votes: [Bool], proposal: Proposal) -> Bool {
  @has_votes(votes, proposal) and 2 * votes.count(has_voted => has_voted) > @server_count
}

pub spec fn History.is_chosen(self, proposal: Proposal) -> Bool {
  any votes: List<Bool> { @shows_chosen(votes, proposal) }
}

pub spec fn History.is_final(self, link: Link) -> Bool {
  any proposal: Proposal { proposal.link == link and @is_chosen(proposal) }
}

// Either the link is an old one and no reported vote is later, or it's new and covers the copy.
pub spec fn permits(report: Report, link: Link, carried: Proposal?) -> Bool {
  if carried is some(latest) {
    if report.vote is some(vote) { not latest.ballot.is_before(vote.ballot) }
  } else {
    report.vote is none and report.count <= link.length
  }
}

pub spec fn History.has_reports(self, reports: [Report?], ballot: Ballot) -> Bool {
  reports.size == @server_count and every seat in 0..reports.size {
    if reports[seat] is some(report) { @has(:sealed(seat, ballot, report)) }
  }
}

// A majority of servers was sealed with the proposal's ballot, and their reports permit its link.
pub spec fn History.shows_safe(
  self,
  reports: [Report?],
  carried: Proposal?,
  proposal: Proposal,
) -> Bool {
  @has_reports(reports, proposal.ballot)
    and 2 * reports.count(report => report is not none) > @server_count
    and (every report in reports {
      if report is some(given) { permits(given, proposal.link, carried) }
    })
    and if carried is some(earlier) {
      @has(:propose(earlier))
        and earlier.link == proposal.link
        and earlier.ballot.is_before(proposal.ballot)
    }
}

pub spec fn History.is_safe(self, proposal: Proposal) -> Bool {
  any reports: List<Report?> {
    any carried: Proposal? { @shows_safe(reports, carried, proposal) }
  }
}

// What a node may conclude from a message, however late it arrives.
pub spec fn History.vouches_for(self, message: Message) -> Bool {
  match message {
    :store(run) | :fetched(_, run) => run.is_part_of(@order)
    :acknowledged(run) | :page(_, run) => run.is_part_of(@order) and run.end() <= @permanent_count
    :heartbeat(acknowledged) => acknowledged <= @permanent_count
    :sealed(_, ballot, Report { vote: some(vote), .. }) =>
      @has(:propose(vote)) and not ballot.is_before(vote.ballot)
    :propose(proposal) => @is_safe(proposal) and @may_go_to(proposal.link.home)
    :accepted(_, proposal) => @has(:propose(proposal)) and proposal.link.length <= @order.size
    :linked(link) => @link == link
    else => true
  }
}

spec fn History.is_consistent(self) -> Bool {
  every a: Message {
    every b: Message { not (@has(a) and @has(b) and contradicts(a, b)) }
  }
}

// A node that sent both messages would have broken its word.
pub spec fn contradicts(a: Message, b: Message) -> Bool {
  match (a, b) {
    (:sealed(seat, _, report), :stored(other, count)) => seat == other and count > report.count
    (:sealed(seat, ballot, report), :accepted(other, proposal)) =>
      seat == other and proposal.ballot.is_before(ballot) and not is_as_late(report.vote, proposal)
    (:propose(one), :propose(other)) => one.ballot == other.ballot and one.link != other.link
    else => false
  }
}

pub spec fn is_as_late(vote: Proposal?, proposal: Proposal) -> Bool {
  vote is some(cast) and not cast.ballot.is_before(proposal.ballot)
}

pub spec fn is_distinct(entries: [Translation]) -> Bool {
  every j in 0..entries.size {
    every i in 0..j { entries[i] != entries[j] }
  }
}

pub spec fn History.is_valid_order(self, order: [Translation]) -> Bool {
  is_distinct(order) and every entry in order { @has(:submit(entry)) }
}

pub spec fn History.has_grounds_for(self, message: Message) -> Bool {
  match message {
    :store(run) => run.offset <= @order.size
      and @order.is_prefix_of(@order[..run.offset] + run.entries)
      and @is_valid_order(@order[..run.offset] + run.entries)
    :acknowledged(run) => run.is_part_of(@order) and @is_stored(run.end())
    :propose(proposal) =>
      @vouches_for(message) and @may_propose(proposal.ballot.city, proposal.link.home)
    :linked(link) => @is_final(link)
    else => @vouches_for(message)
  }
}

pub spec fn History.allows(self, output: Message?) -> Bool {
  message = output else return true
  @has_grounds_for(message) and every other: Message {
    if @has(other) {
      not contradicts(message, other) and not contradicts(other, message)
    }
  }
}

pub spec fn History.is_lawful(self) -> Bool {
  0 <= @permanent_count <= @order.size
    and (every message: Message { not @has(message) or @vouches_for(message) })
    and @is_consistent()
    and @is_valid_order(@order)
    and if @link is some(link) {
      @permanent_count == link.length and @is_final(link)
    } else {
      @is_stored(@permanent_count)
    }
}

// Nothing that was permanent has changed.
pub spec fn History.leads_to(self, later: History) -> Bool {
  later.server_count == @server_count
    and (every city: City { not @may_go_to(city) or later.may_go_to(city) })
    and (every message: Message { not @has(message) or later.has(message) })
    and @order.is_prefix_of(later.order)
    and @permanent_count <= later.permanent_count
    and (@link is none or (later.link == @link and later.permanent_count == @permanent_count))
}

// No node speaks for another, and only an office submits translations.
pub spec fn may_send(node: Node, output: Message?) -> Bool {
  message = output else return true
  match message {
    :stored(seat, _) | :sealed(seat, _, _) | :accepted(seat, _) => node == :server(seat)
    :store(_) => node == :sequencer
    :propose(proposal) => node == :city(proposal.ballot.city)
    :submit(_) => false
    else => true
  }
}

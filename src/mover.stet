// The rules of a mover, which closes a segment on behalf of one city. Moving and recovering are the
// same job: one round of Paxos among the segment's servers, whose first phase is also the seal.
import ./history { History, is_as_late, may_send }
import ./protocol { Ballot, City, Link, Message, Proposal, Report, Seat, is_majority }

pub type Phase =
  | watching
  | sealing(destination: City, reports: List<Report?>)
  | proposing(Link, votes: List<Bool>)
  | yielding  // A server has turned it down, so it gives its rival a while to finish.
  | done(Link)

pub type Mover {
  pub readonly server_count: Size,
  pub readonly home: City,      // Where the segment is, and so where a recovery keeps the log.
  pub readonly ballot: Ballot,  // This is on disk, so that no ballot is used twice.
  // This is on disk too, since a proposal can still win after its mover has crashed.
  pub readonly has_proposed_own_city: Bool = false,
  pub readonly phase: Phase = :watching,
  waited: Size = 0,  // Ticks since the phase began, or since the last heartbeat while watching.
}

pub fn Mover.new(city: City, home: City, server_count: Size) -> Mover {
  Mover { server_count, home, ballot: Ballot { round: 0, city } }
}

pub fn Mover.crash(edit self) {
  claim self == (old self).restarted()

  @enter(:watching)
}

// A new mover that has nothing but this one's disk.
pub spec fn Mover.restarted(self) -> Mover {
  Mover {
    server_count: @server_count,
    home: @home,
    ballot: @ballot,
    has_proposed_own_city: @has_proposed_own_city,
  }
}

fn Mover.enter(edit self, take phase: Phase) {
  @phase = phase
  @waited = 0
}

pub fn Mover.begin(edit self, destination: City) -> Message {
  claim @ballot.city == old @ballot.city and may_send(:city(@ballot.city), result)
  claim every past: History {
    if past.is_lawful()
        and (old self).fits(past)
        and past.may_go_to(destination)
        and past.may_propose(@ballot.city, destination) {
      past.allows(result) and @fits(past.after(result))
    }
  }

  if @phase is :done(link) { return :linked(link) }
  @ballot.round += 1
  @enter(:sealing(destination, List<Report?>.filled(@server_count, none)))
  :seal(@ballot)
}

// Turns the city's bid to take the log into a recovery, and returns whether it could. It's too late
// once any attempt has proposed this city, since a majority may have accepted that link, or a rival
// may carry it through. The ballot stays the same, so that no rival is interrupted.
pub fn Mover.cancel_bid(edit self) -> Bool {
  spec city = old @ballot.city
  spec was_bidding = old @phase is :sealing(aim, _) and aim == city and city != old @home
  claim result == (was_bidding and not old @has_proposed_own_city)
  claim if result {
    @ballot == old @ballot and @phase is :sealing(aim, _) and aim == @home
  } else {
    self == old self
  }

  if @home == @ballot.city or @has_proposed_own_city { return false }
  :sealing(destination, _) = edit @phase else return false
  if destination != @ballot.city { return false }
  destination = @home
  true
}

// Whether a city that's sitting should bid now. A bid takes the place of a recovery that's still
// sealing. Any other attempt is left to finish, since starting again at each tick would starve it.
pub fn Mover.is_ready_to_bid(self) -> Bool {
  @home != @ballot.city and match @phase {
    :watching | :yielding => true
    :sealing(destination, _) => destination == @home
    :proposing(_, _) | :done(_) => false
  }
}

// How many ticks a city waits before it starts a new attempt. These differ by more than a move
// takes, so that rivals don't keep interrupting each other.
table patience(city: City) -> Size {
  :strasbourg => 6
  :brussels   => 10
  :luxembourg => 14
}

// Repeats the current request, in case it was lost, or gives up on a silent sequencer or rival. It
// gives up on a proposal too, since the only server that held its last entries may be gone.
pub fn Mover.tick(edit self) -> Message? {
  claim @ballot.city == old @ballot.city and may_send(:city(@ballot.city), result)
  claim every past: History {
    if past.is_lawful() and (old self).fits(past) {
      past.allows(result) and @fits(past.after(result))
    }
  }

  // A new attempt keeps the aim of the one that it replaces, and a recovery stays at home.
  claim if @ballot != old @ballot {
    @phase is :sealing(destination, _)
      and destination == if old @phase is :proposing(link, _) { link.home } else { @home }
  }

  @waited += 1
  is_overdue = @waited > patience(@ballot.city)
  match @phase {
    :watching | :yielding => if is_overdue { @begin(@home) } else { none }
    :sealing(_, _) => :seal(@ballot)
    :proposing(link, _) if is_overdue => @begin(link.home)
    :proposing(link, _) => :propose(Proposal { ballot: @ballot, link })
    :done(link) => :linked(link)
  }
}

pub fn Mover.receive(edit self, message: Message) -> Message? {
  claim @ballot.city == old @ballot.city and may_send(:city(@ballot.city), result)
  claim every past: History {
    if past.is_lawful() and (old self).fits(past) and past.has(message) {
      past.allows(result) and @fits(past.after(result))
    }
  }

  claim if message is :linked(link) { @phase == :done(link) }

  // Nothing that it hears makes it content with a segment that it has set out to close.
  claim if @phase is :watching { old @phase is :watching }

  match message {
    :sealed(seat, ballot, report) if ballot == @ballot => return @count_report(seat, report)
    :accepted(seat, proposal) => return @count_vote(seat, proposal)
    :heartbeat(_) if @phase is :watching => @enter(:watching)
    :outbid(_, rival) if @ballot.is_before(rival) and @phase is not :done(_) => {
      @ballot.round = rival.round
      @enter(if @phase is :watching { :watching } else { :yielding })
    }
    :linked(link) => @enter(:done(link))
    else => {}
  }

  none
}

fn Mover.count_report(edit self, seat: Seat, report: Report) -> Message? {
  :sealing(destination, reports) = edit @phase else return none
  reports[seat] = report
  if not is_majority(reports.count(each => each is not none), @server_count) { return none }
  link = link_to_propose(reports, destination)
  if link.home == @ballot.city { @has_proposed_own_city = true }
  @enter(:proposing(link, List.filled(@server_count, false)))
  :propose(Proposal { ballot: @ballot, link })
}

fn Mover.count_vote(edit self, seat: Seat, proposal: Proposal) -> Message? {
  :proposing(link, votes) = edit @phase else return none
  if proposal != (Proposal { ballot: @ballot, link }) { return none }
  votes[seat] = true
  if not is_majority(votes.count(has_voted => has_voted), @server_count) { return none }
  @enter(:done(proposal.link))
  :linked(proposal.link)
}

// A link that some server has voted for may be final already, so the latest one has to be carried
// through. Otherwise the segment ends with the longest copy, which has every acknowledged entry.
fn link_to_propose(reports: [Report?], destination: City) -> Link {
  latest_vote(reports)?.link else Link { length: longest_copy(reports), home: destination }
}

fn latest_vote(reports: [Report?]) -> Proposal? {
  claim result is none or any report in reports { report?.vote == result }
  claim every report in reports {
    if report?.vote is some(vote) { is_as_late(result, vote) }
  }

  var latest: Proposal? = none
  for report in reports {
    vote = report?.vote else continue
    if latest is some(best) and not best.ballot.is_before(vote.ballot) { continue }
    latest = vote
  }

  latest
}

fn longest_copy(reports: [Report?]) -> Size {
  claim every report in reports {
    if report is some(given) { given.count <= result }
  }

  var longest: Size = 0
  for report in reports {
    if report is some(given) { longest = max(longest, given.count) }
  }

  longest
}

// What the mover believes is true of the history, and it won't use a ballot for a second link.
pub spec fn Mover.fits(self, past: History) -> Bool {
  @server_count == past.server_count
    and @home == past.home
    and (every proposal: Proposal {
      not (@may_yet_use(proposal.ballot) and past.has(:propose(proposal)))
    })
    and (if @ballot.city != @home and past.was_proposed(@ballot.city) { @has_proposed_own_city })
    and match @phase {
      :watching | :yielding => true
      :sealing(destination, reports) => past.may_go_to(destination)
        and past.may_propose(@ballot.city, destination)
        and past.has_reports(reports, @ballot)
      :proposing(link, votes) => {
        proposal = Proposal { ballot: @ballot, link }
        past.has(:propose(proposal)) and past.has_votes(votes, proposal)
      }
      :done(link) => past.link == link
    }
}

spec fn Mover.may_yet_use(self, ballot: Ballot) -> Bool {
  ballot.city == @ballot.city
    and (ballot.round > @ballot.round or (ballot == @ballot and @phase is :sealing(_, _)))
}

// The rules of a mover, which closes a segment on behalf of one city. Moving and recovering are the
// same job: one round of Paxos among the segment's servers, whose first phase is also the seal.
import ./protocol { Ballot, City, Link, Message, Proposal, Report, Seat, is_majority }

pub type Phase =
  | watching(silent_ticks: Size)
  | sealing(destination: City, reports: List<Report?>)
  | proposing(Link, votes: List<Bool>)
  | done(Link)

pub type Mover {
  pub readonly server_count: Size,
  pub readonly home: City,      // Where the segment is, and so where a recovery keeps the log.
  pub readonly ballot: Ballot,  // This is on disk, so that no ballot is used twice.
  pub readonly phase: Phase = :watching(0),
}

pub fn Mover.new(city: City, home: City, server_count: Size) -> Mover {
  Mover { server_count, home, ballot: Ballot { round: 0, city } }
}

pub fn Mover.crash(edit self) { @phase = :watching(0) }

pub fn Mover.begin(edit self, destination: City) -> Message {
  if @phase is :done(link) { return :linked(link) }
  @ballot.round += 1
  @phase = :sealing(destination, List<Report?>.filled(@server_count, none))
  :seal(@ballot)
}

// How many ticks a city waits for a heartbeat before it recovers. These differ by more than a move
// takes, so that rivals don't keep interrupting each other.
table patience(city: City) -> Size {
  :strasbourg => 6
  :brussels   => 10
  :luxembourg => 14
}

// Repeats the current request, in case it was lost, or gives up on a silent sequencer.
pub fn Mover.tick(edit self) -> Message? {
  match @phase {
    :watching(silent_ticks) if silent_ticks < patience(@ballot.city) => {
      @phase = :watching(silent_ticks + 1)
      none
    }
    :watching(_) => @begin(@home)
    :sealing(_, _) => :seal(@ballot)
    :proposing(link, _) => :propose(Proposal { ballot: @ballot, link })
    :done(link) => :linked(link)
  }
}

pub fn Mover.receive(edit self, message: Message) -> Message? {
  match message {
    :sealed(seat, ballot, report) if ballot == @ballot => return @count_report(seat, report)
    :accepted(seat, proposal) => return @count_vote(seat, proposal)
    :heartbeat(_) if @phase is :watching(_) => @phase = :watching(0)
    :outbid(_, rival) if @ballot.is_before(rival) and @phase is not :done(_) => {
      @ballot.round = rival.round
      @phase = :watching(0)
    }
    :linked(link) => @phase = :done(link)
    else => {}
  }

  none
}

fn Mover.count_report(edit self, seat: Seat, report: Report) -> Message? {
  :sealing(destination, reports) = edit @phase else return none
  reports[seat] = report
  if not is_majority(reports.count(each => each is not none), @server_count) { return none }
  link = link_to_propose(reports, destination)
  @phase = :proposing(link, List.filled(@server_count, false))
  :propose(Proposal { ballot: @ballot, link })
}

fn Mover.count_vote(edit self, seat: Seat, proposal: Proposal) -> Message? {
  :proposing(link, votes) = edit @phase else return none
  if proposal != (Proposal { ballot: @ballot, link }) { return none }
  votes[seat] = true
  if not is_majority(votes.count(has_voted => has_voted), @server_count) { return none }
  @phase = :done(proposal.link)
  :linked(proposal.link)
}

// A link that some server has voted for may be final already, so the latest one has to be carried
// through. Otherwise the segment ends with the longest copy, which has every acknowledged entry.
fn link_to_propose(reports: [Report?], destination: City) -> Link {
  latest_vote(reports)?.link else Link { length: longest_copy(reports), home: destination }
}

fn latest_vote(reports: [Report?]) -> Proposal? {
  var latest: Proposal? = none
  for report in reports {
    vote = report?.vote else continue
    if latest is some(best) and not best.ballot.is_before(vote.ballot) { continue }
    latest = vote
  }

  latest
}

fn longest_copy(reports: [Report?]) -> Size {
  var longest: Size = 0
  for report in reports {
    if report is some(given) { longest = max(longest, given.count) }
  }

  longest
}

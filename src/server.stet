// The rules of a server, which keeps a copy of one segment and votes on the link that closes it.
import ./history { History, is_as_late, may_send }
import ./protocol { Ballot, City, Link, Message, Proposal, Report, Run, Seat, Translation }

pub type Server {
  pub readonly seat: Seat,
  // These are on disk.
  pub readonly entries: List<Translation> = [],
  pub readonly promised: Ballot? = none,
  pub readonly vote: Proposal? = none,
  pub readonly link: Link? = none,
  // These are in memory.
  pub readonly acknowledged: Size = 0,
  pub readonly waiting: Proposal? = none,  // It can't be accepted until its entries arrive.
}

pub fn Server.new(seat: Seat) -> Server { Server { seat } }

pub fn Server.is_sealed(self) -> Bool { @promised is not none or @link is not none }

pub fn Server.crash(edit self) {
  claim self == (old self).restarted()

  @acknowledged = 0
  @waiting = none
}

// A new server that has nothing but this one's disk.
pub spec fn Server.restarted(self) -> Server {
  Server { seat: @seat, entries: @entries, promised: @promised, vote: @vote, link: @link }
}

pub fn Server.receive(edit self, message: Message) -> Message? {
  claim @seat == old @seat and may_send(:server(@seat), result)
  claim every past: History {
    if past.is_lawful() and (old self).fits(past) and past.has(message) {
      past.allows(result) and @fits(past.after(result))
    }
  }

  // Once it has the link and the entries, it gives a reader the rest of them, and then the link.
  claim if message is :linked(link) { @link == link }
  claim if message is :read(city, offset) and @link is some(link) and link.length <= @entries.size {
    result
      == if offset < link.length {
        :page(city, Run { offset, entries: @entries[offset..link.length] })
      } else {
        :linked(link)
      }
  }

  match message {
    :store(_) | :heartbeat(_) if @is_sealed() => :refused
    :store(run) | :fetched(_, run) => @store(run)
    :heartbeat(acknowledged) => @hear_heartbeat(acknowledged)
    :fetch(peer, offset) => @share(peer, offset)
    :read(city, offset) => @read(city, offset)
    :seal(ballot) => @seal(ballot)
    :propose(proposal) => @consider(proposal)
    :linked(link) => @adopt(link)
    else => none
  }
}

// A sealed server still takes entries from its peers, but never confirms them to the sequencer.
fn Server.store(edit self, run: Run) -> Message? {
  if run.offset > @entries.size { return @catch_up() }
  run.add_to(edit @entries)
  if not @is_sealed() { return :stored(@seat, @entries.size) }
  proposal = try @waiting
  if @entries.size < proposal.link.length { return none }
  @consider(proposal)
}

fn Server.hear_heartbeat(edit self, acknowledged: Size) -> Message? {
  @acknowledged = max(@acknowledged, acknowledged)
  if @entries.size < @acknowledged { @catch_up() } else { none }
}

fn Server.catch_up(self) -> Message { :fetch(@seat, @entries.size) }

fn Server.share(self, peer: Seat, offset: Size) -> Message? {
  if offset >= @entries.size { return none }
  :fetched(peer, Run.of(@entries, offset, @entries.size))
}

fn Server.read(self, city: City, offset: Size) -> Message? {
  permanent = @link?.length else @acknowledged
  if offset >= permanent { return :linked(try @link) }
  if @entries.size < permanent { return @catch_up() }
  :page(city, Run.of(@entries, offset, permanent))
}

fn Server.seal(edit self, ballot: Ballot) -> Message {
  if @later_promise(ballot) is some(rival) { return :outbid(ballot.city, rival) }
  @promised = ballot
  :sealed(@seat, ballot, Report { count: @entries.size, vote: @vote })
}

// The segment's last entries may be on just one server. Voting only once they're here means that
// a link can't become final until a majority holds them.
fn Server.consider(edit self, proposal: Proposal) -> Message {
  if @later_promise(proposal.ballot) is some(rival) { return :outbid(proposal.ballot.city, rival) }
  @promised = proposal.ballot
  if @entries.size < proposal.link.length {
    @waiting = proposal
    return @catch_up()
  }

  @waiting = none
  @vote = proposal
  :accepted(@seat, proposal)
}

fn Server.later_promise(self, ballot: Ballot) -> Ballot? {
  promised = try @promised
  if ballot.is_before(promised) { promised } else { none }
}

fn Server.adopt(edit self, link: Link) -> Message? {
  @link = link
  if @entries.size < link.length { @catch_up() } else { none }
}

// What the server believes is true of the history, and it remembers all that it has said.
pub spec fn Server.fits(self, past: History) -> Bool {
  @entries.is_prefix_of(past.order)
    and @acknowledged <= past.permanent_count
    and (@link is none or @link == past.link)
    and (if @waiting is some(proposal) { past.has(:propose(proposal)) })
    and (if @vote is some(vote) { past.has(:propose(vote)) and @has_promised(vote.ballot) })
    and every message: Message { not past.has(message) or @stands_by(message) }
}

pub spec fn Server.stands_by(self, message: Message) -> Bool {
  match message {
    :stored(seat, count) if seat == @seat => count <= @entries.size
    :sealed(seat, ballot, _) if seat == @seat => @has_promised(ballot)
    :accepted(seat, proposal) if seat == @seat =>
      is_as_late(@vote, proposal) and proposal.link.length <= @entries.size
    else => true
  }
}

spec fn Server.has_promised(self, ballot: Ballot) -> Bool {
  @promised is some(promised) and not promised.is_before(ballot)
}

// The messages that nodes exchange. Each is about one segment, and an offset counts entries from
// the start of that segment. Only offices turn offsets into positions in the whole log.

pub table City | title: Str {
  strasbourg   | "Strasbourg"
  brussels     | "Brussels"
  luxembourg   | "Luxembourg"
}

pub table Language | title: Str {
  french           | "French"
  german           | "German"
  italian          | "Italian"
  polish           | "Polish"
}

pub data Translation { document: Size, language: Language }

// A server's number within its segment.
pub type Seat = Size

// Consecutive entries of a segment, of which the first is at `offset`.
pub data Run { offset: Size, entries: List<Translation> }

// Closes a segment: it has `length` entries, and the next segment is in `home`.
pub data Link { length: Size, home: City }

// Names one attempt at a move. Only a city's own mover uses its ballots.
pub data Ballot { round: Size, city: City }

pub data Proposal { ballot: Ballot, link: Link }

// What a sealed server tells a mover: how many entries it holds, and what it last accepted.
pub data Report { count: Size, vote: Proposal? }

pub type Message =
  | submit(Translation)  // An office asks the sequencer to append this.
  | store(Run)  // The sequencer asks the servers to keep these.
  | stored(seat: Seat, count: Size)  // An unsealed server holds this many entries.
  | acknowledged(Run)  // The sequencer tells the offices that a majority holds these.
  | heartbeat(acknowledged: Size)  // The sequencer is alive, and has acknowledged this many.
  | fetch(seat: Seat, offset: Size)  // A server asks its peers for the entries that it lacks.
  | fetched(seat: Seat, Run)  // A peer's answer, which may go beyond what's acknowledged.
  | read(city: City, offset: Size)  // An office asks the servers what comes next.
  | page(city: City, Run)  // A server's answer, which has only permanent entries.
  | seal(Ballot)  // A mover asks the servers to stop, and to turn down earlier ballots.
  | sealed(seat: Seat, Ballot, Report)  // A server has promised both.
  | propose(Proposal)  // A mover asks the servers to accept a link.
  | accepted(seat: Seat, Proposal)  // A server has done so, and holds every entry up to it.
  | outbid(city: City, Ballot)  // A server tells a mover that it has promised this later ballot.
  | linked(Link)  // A majority has accepted this link, so it's final.
  | refused  // A sealed server tells the sequencer to stop.

// Adds the part of a run that `entries` lacks, where the run's segment begins at `start`. A run
// that would leave a gap adds nothing.
pub fn Run.add_to(self, edit entries: List<Translation>, start: Size = 0) {
  known = entries.size - start - @offset
  if 0 <= known < @entries.size { entries.extend(@entries[known..]) }
}

pub fn Run.of(entries: [Translation], from: Size, to: Size) -> Run {
  Run { offset: from, entries: copy entries[from..to] }
}

pub spec fn Run.end(self) -> Int { @offset + @entries.size }

pub spec fn Run.is_part_of(self, entries: [Translation]) -> Bool {
  @end() <= entries.size and entries[@offset..@end()] == @entries
}

pub fn is_majority(count: Size, server_count: Size) -> Bool { 2 * count > server_count }

pub fn Ballot.is_before(self, other: Ballot) -> Bool {
  @round < other.round or (@round == other.round and Int(@city) < Int(other.city))
}

// Where a message about some segment can go. A city's machine runs its office and its movers.
pub type Node = server(Seat) | sequencer | city(City)

pub fn Message.recipients(self, server_count: Size) -> List<Node> {
  servers = List.filled_by(server_count, seat => Node.server(seat))
  cities = City.all.map(city => Node.city(city))
  match self {
    :submit(_) | :stored(_, _) | :refused => [:sequencer]
    :store(_) | :fetch(_, _) | :read(_, _) | :seal(_) | :propose(_) => servers
    :acknowledged(_) => cities
    :heartbeat(_) | :linked(_) => servers + cities
    :fetched(seat, _) => [:server(seat)]
    :page(city, _) | :outbid(city, _) => [:city(city)]
    :sealed(_, ballot, _) => [:city(ballot.city)]
    :accepted(_, proposal) => [:city(proposal.ballot.city)]
  }
}

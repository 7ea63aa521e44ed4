// The rules of a city's office, which follows the chain as a reader and submits the translations
// that are approved there.
import ./protocol { City, Link, Message, Run, Translation }

pub type Office {
  pub readonly city: City,
  pub readonly chain: List<Link> = [],  // The links of the segments that it has read to the end.
  pub readonly start: Size = 0,         // The position at which its current segment starts.
  pub readonly log: List<Translation> = [],
  pub readonly logged: Set<Translation> = Set(),
  pub readonly pending: Deque<Translation> = Deque(),
  // In order, all that it has approved and hadn't already read.
  pub readonly approved: ProofOnly<List<Translation>> = proof_only([]),
}
  claim @start <= @log.size
  claim every entry: Translation { @logged.has(entry) == @log.has(entry) }
  // It never goes back on what it has read.
  claim every method {
    (old @log).is_prefix_of(@log) and (old @chain).is_prefix_of(@chain)
  }
  // A translation waits its turn, and is forgotten only once the office has read it in the log.
  claim @done() >= 0
  claim every i in 0..@pending.size { @pending[i] == @approved[@done() + i] }
  claim every i in 0..@done() { @log.has(@approved[i]) }
  claim if @pending.first() is some(next) { not @log.has(next) }

// How many approvals are no longer pending.
spec fn Office.done(self) -> Int { @approved.size - @pending.size }

pub fn Office.new(city: City) -> Office { Office { city } }

// The number of the segment that the office's messages are about.
pub fn Office.segment(self) -> Size { @chain.size }

pub fn Office.approve(edit self, translation: Translation) {
  claim @approved
    == if @log.has(translation) { old @approved } else { old @approved + [translation] }

  if @logged.has(translation) { return }
  @pending.push_back(translation)
  @approved = proof_only(@approved + [translation])
}

// What the office sends at each tick, and whenever it has made progress. A translation whose
// acknowledgment never came can safely be sent to a new segment, since the office gets there only
// by reading all of the earlier ones.
pub fn Office.requests(self) -> List<Message> {
  claim every request in result {
    request is :read(_, _) or (request is :submit(translation) and not @log.has(translation))
  }

  claim result.has(:read(@city, @log.size - @start))

  // It submits the earliest approval that it hasn't yet read in the log, and no other.
  claim every translation: Translation {
    result.has(:submit(translation))
      == (@approved.first_where(each => not @log.has(each)) == translation)
  }

  var requests: List<Message> = [:read(@city, @log.size - @start)]
  if @pending.first() is some(next) { requests.push(:submit(next)) }
  requests
}

// Returns whether the office made progress.
pub fn Office.receive(edit self, segment: Size, message: Message) -> Bool {
  // It takes the page that it asked for, and adopts the link once it has read that far.
  spec is_current = segment == old @chain.size
  spec offset = old @log.size - old @start
  claim if is_current and message is :page(_, run) and run.offset == offset {
    @log == old @log + run.entries
  }

  claim if is_current and message is :linked(link) and offset >= link.length {
    @chain == old @chain + [link]
  }

  if segment != @segment() { return false }
  match message {
    :acknowledged(run) | :page(_, run) => @learn(run)
    :linked(link) => @follow(link)
    else => false
  }
}

fn Office.learn(edit self, run: Run) -> Bool {
  known = @log.size
  run.add_to(edit @log, @start)
  @logged.extend(@log[known..])
  while @pending.first() is some(next) and @logged.has(next) { _ = @pending.pop_front() }
  @log.size > known
}

fn Office.follow(edit self, link: Link) -> Bool {
  if @log.size - @start < link.length { return false }
  @chain.push(link)
  @start += link.length
  true
}

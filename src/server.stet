// The rules of a server, which keeps a copy of one segment.
import ./protocol { City, Message, Run, Seat, Translation }

pub type Server {
  pub readonly seat: Seat,
  // This is on disk.
  pub readonly entries: List<Translation> = [],
  // This is in memory.
  pub readonly acknowledged: Size = 0,
}

pub fn Server.new(seat: Seat) -> Server { Server { seat } }

pub fn Server.crash(edit self) { @acknowledged = 0 }

pub fn Server.receive(edit self, message: Message) -> Message? {
  match message {
    :store(run) | :fetched(_, run) => @store(run)
    :heartbeat(acknowledged) => @hear_heartbeat(acknowledged)
    :fetch(peer, offset) => @share(peer, offset)
    :read(city, offset) => @read(city, offset)
    else => none
  }
}

fn Server.store(edit self, run: Run) -> Message {
  if run.offset > @entries.size { return @catch_up() }
  run.add_to(edit @entries)
  :stored(@seat, @entries.size)
}

fn Server.hear_heartbeat(edit self, acknowledged: Size) -> Message? {
  @acknowledged = max(@acknowledged, acknowledged)
  if @entries.size < @acknowledged { @catch_up() } else { none }
}

fn Server.catch_up(self) -> Message { :fetch(@seat, @entries.size) }

fn Server.share(self, peer: Seat, offset: Size) -> Message? {
  if offset >= @entries.size { return none }
  :fetched(peer, Run.of(@entries, offset, @entries.size))
}

fn Server.read(self, city: City, offset: Size) -> Message? {
  end = min(@acknowledged, @entries.size)
  if offset < end { :page(city, Run.of(@entries, offset, end)) } else { none }
}

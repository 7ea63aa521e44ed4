// The nodes that take part in one segment. They share nothing: each step gives one node one event,
// and returns the message that it sends.
import ./mover { Mover }
import ./protocol { City, Message, Node }
import ./sequencer { Sequencer }
import ./server { Server }

pub type Segment {
  pub readonly home: City,
  pub readonly servers: List<Server>,
  pub readonly sequencer: Sequencer?,  // This is none once it has stopped.
  pub readonly movers: List<Mover>,    // There's one for each city.
}

pub type Step =
  | receive(Node, Message)
  | tick(Node)
  | crash(Node)
  | begin_move(mover: City, destination: City)

pub fn Segment.new(home: City, server_count: Size) -> Segment {
  Segment {
    home,
    servers: List.filled_by(server_count, seat => Server(seat)),
    sequencer: Sequencer(server_count),
    movers: City.all.map(city => Mover(city, home, server_count)),
  }
}

pub fn Segment.is_open(self) -> Bool {
  @sequencer is not none and @servers.all(server => not server.is_sealed())
}

pub fn Segment.step(edit self, step: Step) -> Message? {
  match step {
    :receive(:server(seat), message) => return @servers[seat].receive(message)
    :tick(:server(_)) => {}
    :crash(:server(seat)) => @servers[seat].crash()
    :receive(:sequencer, :refused) | :crash(:sequencer) => @sequencer = none
    :receive(:sequencer, message) => {
      if edit @sequencer is some(running) { return running.receive(message) }
    }
    :tick(:sequencer) => return @sequencer?.heartbeat()
    :receive(:city(city), message) => return @movers[Int(city)].receive(message)
    :tick(:city(city)) => return @movers[Int(city)].tick()
    :crash(:city(city)) => @movers[Int(city)].crash()
    :begin_move(city, destination) => return @movers[Int(city)].begin(destination)
  }

  none
}

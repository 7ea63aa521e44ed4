import ./samples { ballot_of, proposal_of, run_at }

fn holding(documents: [Size]) -> Server {
  var server = Server(0)
  _ = server.receive(:store(run_at(0, documents)))
  server
}

test "repeated and overlapping runs are stored once" {
  var server = holding([1, 2])
  expect server.receive(:store(run_at(0, [1]))) == :stored(0, 2)
  expect server.receive(:store(run_at(1, [2, 3]))) == :stored(0, 3)
  expect server.entries == run_at(0, [1, 2, 3]).entries
}

test "a server fills a gap from its peers" {
  var server = Server(1), peer = holding([1, 2])
  expect server.receive(:store(run_at(1, [2]))) == :fetch(1, 0)
  expect server.receive(:heartbeat(1)) == :fetch(1, 0)
  expect peer.receive(:fetch(1, 0)) == :fetched(1, run_at(0, [1, 2]))
  expect server.receive(:fetched(1, run_at(0, [1, 2]))) == :stored(1, 2)
  expect peer.receive(:fetch(1, 2)) is none
}

test "readers see only what has been acknowledged" {
  var server = holding([1, 2, 3])
  expect server.receive(:read(:brussels, 0)) is none
  _ = server.receive(:heartbeat(2))
  _ = server.receive(:heartbeat(1))
  expect server.receive(:read(:brussels, 1)) == :page(:brussels, run_at(1, [2]))
}

test "entries survive a crash" {
  var server = holding([1, 2])
  server.crash()
  expect server.entries == run_at(0, [1, 2]).entries
}

test "a sealed server confirms nothing more, even after a crash" {
  var server = holding([1])
  ballot = ballot_of(1, :brussels)
  expect server.receive(:seal(ballot)) == :sealed(0, ballot, Report { count: 1, vote: none })
  server.crash()
  expect server.receive(:store(run_at(1, [2]))) == :refused
  expect server.receive(:heartbeat(1)) == :refused
  expect server.receive(:fetched(0, run_at(1, [2]))) is none
}

test "promises and votes survive a crash" {
  var server = holding([1])
  first = proposal_of(1, :brussels, 1)
  rival = ballot_of(1, :luxembourg)
  expect server.receive(:propose(first)) == :accepted(0, first)
  server.crash()
  expect server.receive(:seal(rival)) == :sealed(0, rival, Report { count: 1, vote: first })
  server.crash()
  expect server.receive(:propose(first)) == :outbid(:brussels, rival)
  expect server.receive(:seal(first.ballot)) == :outbid(:brussels, rival)
}

test "a server votes for a link only once it holds the whole segment" {
  var server = holding([1])
  proposal = proposal_of(1, :brussels, 3)
  expect server.receive(:propose(proposal)) == :fetch(0, 1)
  expect server.receive(:fetched(0, run_at(1, [2]))) is none
  expect server.receive(:fetched(0, run_at(1, [2, 3]))) == :accepted(0, proposal)
}

test "a proposal that's outbid while it waits for entries isn't accepted" {
  var server = holding([1])
  rival = ballot_of(2, :strasbourg)
  _ = server.receive(:propose(proposal_of(1, :brussels, 2)))
  _ = server.receive(:seal(rival))
  expect server.receive(:fetched(0, run_at(1, [2]))) == :outbid(:brussels, rival)
}

test "readers get the entries up to the recorded end, and then the link" {
  var server = holding([1, 2, 3])
  link = Link { length: 2, home: :brussels }
  _ = server.receive(:linked(link))
  expect server.receive(:read(:brussels, 0)) == :page(:brussels, run_at(0, [1, 2]))
  expect server.receive(:read(:brussels, 2)) == :linked(link)
}

import ./samples { run_at }

fn holding(documents: [Size]) -> Server {
  var server = Server(0)
  _ = server.receive(:store(run_at(0, documents)))
  server
}

test "repeated and overlapping runs are stored once" {
  var server = holding([1, 2])
  expect server.receive(:store(run_at(0, [1]))) == :stored(0, 2)
  expect server.receive(:store(run_at(1, [2, 3]))) == :stored(0, 3)
  expect server.entries == run_at(0, [1, 2, 3]).entries
}

test "a server fills a gap from its peers" {
  var server = Server(1), peer = holding([1, 2])
  expect server.receive(:store(run_at(1, [2]))) == :fetch(1, 0)
  expect server.receive(:heartbeat(1)) == :fetch(1, 0)
  expect peer.receive(:fetch(1, 0)) == :fetched(1, run_at(0, [1, 2]))
  expect server.receive(:fetched(1, run_at(0, [1, 2]))) == :stored(1, 2)
  expect peer.receive(:fetch(1, 2)) is none
}

test "readers see only what has been acknowledged" {
  var server = holding([1, 2, 3])
  expect server.receive(:read(:brussels, 0)) is none
  _ = server.receive(:heartbeat(2))
  _ = server.receive(:heartbeat(1))
  expect server.receive(:read(:brussels, 1)) == :page(:brussels, run_at(1, [2]))
}

test "entries survive a crash" {
  var server = holding([1, 2])
  server.crash()
  expect server.entries == run_at(0, [1, 2]).entries
}

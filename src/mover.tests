import ./samples { ballot_of, proposal_of }

// Brussels's mover for a segment in Strasbourg, sealing it in the given round.
fn sealing(round: Size, server_count: Size = 3) -> Mover {
  var mover = Mover(:brussels, :strasbourg, server_count)
  for _ in 0..round { _ = mover.begin(:brussels) }
  mover
}

fn Mover.hear(edit self, seat: Seat, count: Size, vote: Proposal? = none) -> Message? {
  @receive(:sealed(seat, @ballot, Report { count, vote }))
}

test "a move seals a majority, ends the segment at the longest copy, and wins a vote" {
  var mover = sealing(1)
  proposal = proposal_of(1, :brussels, 7)
  expect mover.hear(0, 7) is none
  expect mover.hear(0, 7) is none
  expect mover.tick() == :seal(proposal.ballot)
  expect mover.hear(2, 5) == :propose(proposal)
  expect mover.receive(:accepted(1, proposal)) is none
  expect mover.receive(:accepted(1, proposal)) is none
  expect mover.tick() == :propose(proposal)
  expect mover.receive(:accepted(0, proposal)) == :linked(proposal.link)
  expect mover.begin(:luxembourg) == :linked(proposal.link)
}

test "a mover carries through the latest vote in place of its own wish" {
  var mover = sealing(3, server_count: 5)
  latest = proposal_of(2, :luxembourg, 4)
  _ = mover.hear(0, 9, proposal_of(1, :luxembourg, 9))
  _ = mover.hear(1, 4, latest)
  expect mover.hear(2, 6, proposal_of(2, :strasbourg, 6))
    == :propose(Proposal { ballot: ballot_of(3, :brussels), link: latest.link })
}

test "answers to an earlier attempt don't count" {
  var mover = sealing(2)
  earlier = proposal_of(1, :brussels, 0)
  for seat in 0..3 {
    expect mover.receive(:sealed(seat, earlier.ballot, Report { count: 0, vote: none })) is none
  }

  _ = mover.receive(:outbid(:brussels, ballot_of(1, :luxembourg)))
  for seat in 0..2 { _ = mover.hear(seat, 0) }
  for seat in 0..3 { expect mover.receive(:accepted(seat, earlier)) is none }
  expect mover.tick() == :propose(proposal_of(2, :brussels, 0))
}

test "a mover that's outbid gives way, and bids higher next time, even after a crash" {
  var mover = sealing(1)
  _ = mover.receive(:outbid(:brussels, ballot_of(5, :strasbourg)))
  expect mover.tick() is none
  mover.crash()
  expect mover.begin(:brussels) == :seal(ballot_of(6, :brussels))
}

test "a mover that's outbid recovers the log if no link follows, whatever the sequencer says" {
  var mover = sealing(1, server_count: 1)
  if each(true, false) { expect mover.hear(0, 0) is some(:propose(_)) }
  _ = mover.receive(:outbid(:brussels, ballot_of(1, :luxembourg)))
  for _ in 0..10 {
    expect mover.tick() is none and mover.is_ready_to_bid()
    _ = mover.receive(:heartbeat(0))
  }

  ballot = ballot_of(2, :brussels)
  expect mover.tick() == :seal(ballot)
  expect mover.hear(0, 0)
    == :propose(Proposal { ballot, link: Link { length: 0, home: :strasbourg } })
}

test "a mover that has crashed doesn't take its bid up again when it hears that it was outbid" {
  var mover = sealing(1)
  mover.crash()
  _ = mover.receive(:outbid(:brussels, ballot_of(1, :luxembourg)))
  expect mover.phase is :watching
}

test "a silent sequencer is replaced in the same city" {
  var mover = Mover(:brussels, :strasbourg, 1)
  for _ in 0..3 {
    _ = mover.receive(:heartbeat(0))
    for _ in 0..10 { expect mover.tick() is none }
  }

  ballot = ballot_of(1, :brussels)
  expect mover.tick() == :seal(ballot)
  expect mover.hear(0, 2)
    == :propose(Proposal { ballot, link: Link { length: 2, home: :strasbourg } })
}

test "a mover that gives up on a proposal tries again for the same city" {
  destination = each(City.all)
  var mover = Mover(:brussels, :strasbourg, 1)
  _ = mover.begin(destination)
  first = mover.hear(0, 2)
  for _ in 0..10 { expect mover.tick() == first }

  ballot = ballot_of(2, :brussels)
  expect mover.tick() == :seal(ballot)
  expect mover.hear(0, 1)
    == :propose(Proposal { ballot, link: Link { length: 1, home: destination } })
}

test "a mover that hears of a rival's link adopts it, passes it on, and doesn't try again" {
  var mover = sealing(1)
  link = Link { length: 4, home: :luxembourg }
  expect mover.receive(:linked(link)) is none
  _ = mover.receive(:outbid(:brussels, ballot_of(5, :strasbourg)))
  for _ in 0..30 { expect mover.tick() == :linked(link) }
  expect mover.begin(:brussels) == :linked(link)
}

test "a cancelled bid goes on as a recovery, with the same ballot and reports" {
  var mover = sealing(1)
  ballot = ballot_of(1, :brussels)
  _ = mover.hear(0, 7)
  expect mover.cancel_bid()
  expect not mover.cancel_bid()
  expect mover.tick() == :seal(ballot)
  expect mover.hear(1, 5)
    == :propose(Proposal { ballot, link: Link { length: 7, home: :strasbourg } })
}

fn Mover.expect_cannot_cancel(edit self) {
  before = copy self
  expect not @cancel_bid()
  expect self == before
}

test "only a city's own bid to take the log from another can be cancelled" {
  (home, destination) = each(
    (City.strasbourg, City.strasbourg),
    (City.strasbourg, City.luxembourg),
    (City.brussels, City.brussels),
  )
  var mover = Mover(:brussels, home, 3)
  mover.expect_cannot_cancel()
  _ = mover.begin(destination)
  mover.expect_cannot_cancel()
}

test "a bid is over once its city crashes or hears that it has lost" {
  var mover = sealing(2, server_count: 1)
  rival = proposal_of(1, :luxembourg, 0)
  match each(0..4) {
    0 => mover.crash()
    1 => _ = mover.receive(:outbid(:brussels, ballot_of(2, :luxembourg)))
    2 => _ = mover.receive(:linked(rival.link))
    else => _ = mover.hear(0, 0, rival)
  }

  mover.expect_cannot_cancel()
}

test "a city that has proposed itself can't cancel, even a renewed bid or one after a crash" {
  var mover = sealing(1, server_count: 1)
  expect mover.hear(0, 0) == :propose(proposal_of(1, :brussels, 0))
  mover.expect_cannot_cancel()

  for _ in 0..10 { _ = mover.tick() }
  expect mover.tick() == :seal(ballot_of(2, :brussels))
  mover.expect_cannot_cancel()

  mover.crash()
  _ = mover.begin(:brussels)
  mover.expect_cannot_cancel()
}

test "a city that has only proposed other homes can cancel its next bid" {
  var mover = sealing(2, server_count: 1)
  expect mover.hear(0, 0, proposal_of(1, each(City.strasbourg, City.luxembourg), 0))
    is some(:propose(_))
  _ = mover.begin(:brussels)
  expect mover.cancel_bid()
}

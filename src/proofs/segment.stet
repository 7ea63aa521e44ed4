part of segment

spec fn Step.node(self) -> Node {
  match self {
    :receive(node, _) | :tick(node) | :crash(node) => node
    :begin_move(city, _) => :city(city)
  }
}

// What one node sends can't make another node wrong.
proof fn others_still_fit(segment: Segment, sender: Node, output: Message?) {
  require may_send(sender, output), segment.past.leads_to(segment.past.after(output))
  require segment.past.allows(output)

  spec next = segment.past.after(output)
  claim every server in segment.servers { sender == :server(server.seat) or server.fits(next) }
  claim if segment.sequencer is some(running) { sender == :sequencer or running.fits(next) }
  claim every mover in segment.movers { sender == :city(mover.ballot.city) or mover.fits(next) }
}

proof fn count_at_most<A: Exact, B: Exact>(xs: [A], f: fn(A) -> Bool, ys: [B], g: fn(B) -> Bool) {
  require xs.size == ys.size, every i in 0..xs.size { not f(xs[i]) or g(ys[i]) }
  claim xs.count(f) <= ys.count(g)
  decreases xs.size

  last = xs.size - 1
  if last >= 0 { count_at_most(xs[..last], f, ys[..last], g) }
}

// The servers that voted for the link, or else those that confirmed the entries, still have them.
proof fn majority_is_long_enough(segment: Segment) {
  require segment.past.permanent_count > 0

  spec past = segment.past
  spec servers = segment.servers
  spec goal =
    2 * servers.count(server => server.entries.size >= past.permanent_count) > servers.size
  claim goal

  prove every proposal: Proposal {
    every votes: List<Bool> {
      if past.link == proposal.link and past.shows_chosen(votes, proposal) { goal }
    }
  } by {
    count_at_most(
      votes,
      has_voted => has_voted,
      servers,
      server => server.entries.size >= past.permanent_count,
    )
  }

  prove every stored: List<Size> {
    if past.shows_stored(stored, past.permanent_count) { goal }
  } by {
    count_at_most(
      stored,
      held => held >= past.permanent_count,
      servers,
      server => server.entries.size >= past.permanent_count,
    )
  }
}

pub proof fn a_survivor_holds_permanent_entries(segment: Segment, is_lost: [Bool]) {
  require is_lost.size == segment.servers.size, 2 * is_lost.count(lost => lost) < is_lost.size

  spec permanent = segment.past.permanent()
  claim any seat in 0..is_lost.size {
    not is_lost[seat] and permanent.is_prefix_of(segment.servers[seat].entries)
  }

  if segment.past.permanent_count > 0 { majority_holds_permanent_entries(segment) }
  majorities_meet(
    is_lost,
    lost => not lost,
    segment.servers,
    server => permanent.is_prefix_of(server.entries),
  )
}

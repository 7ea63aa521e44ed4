part of history

// Sending what's allowed keeps a history lawful, and changes nothing that was permanent.
pub proof fn stays_lawful(past: History, output: Message?) {
  require past.is_lawful(), past.allows(output)
  claim past.leads_to(past.after(output)), past.after(output).is_lawful()

  if output is some(message) {
    next = past.after(output)
    nothing_is_undone(past, message)
    prove next.vouches_for(message) by {
      if message is not :store(_) | :acknowledged(_) | :linked(_) {
        still_vouches(past, next, message)
      }
    }
  }
}

proof fn nothing_is_undone(past: History, message: Message) {
  require past.is_lawful(), past.has_grounds_for(message)
  claim past.leads_to(past.after(message))

  if message is :acknowledged(run) and past.link is some(link) {
    final_link_covers(past, link, run.end())
  }

  if message is :linked(link) {
    if past.link is some(first) {
      one_final_link(past, first, link)
    } else {
      final_link_covers(past, link, past.permanent_count)
    }
  }
}

pub proof fn majorities_meet<A: Exact, B: Exact>(
  xs: [A],
  f: fn(A) -> Bool,
  ys: [B],
  g: fn(B) -> Bool,
) {
  require xs.size == ys.size, xs.count(f) + ys.count(g) > xs.size
  claim any seat in 0..xs.size { f(xs[seat]) and g(ys[seat]) }
  decreases xs.size

  last = xs.size - 1
  if not (f(xs[last]) and g(ys[last])) { majorities_meet(xs[..last], f, ys[..last], g) }
}

// Once a proposal is chosen, every later one has the same link. Some server both voted for it and
// reported to the later mover, which so had to carry on a link from between the two.
proof fn later_proposals_agree(past: History, votes: [Bool], chosen: Proposal, later: Proposal) {
  require past.is_lawful(), past.shows_chosen(votes, chosen)
  require past.has(:propose(later)), not later.ballot.is_before(chosen.ballot)
  claim later.link == chosen.link
  decreases (later.ballot.round, Int(later.ballot.city))

  if later.ballot != chosen.ballot {
    prove every reports: List<Report?> {
      every carried: Proposal? {
        if past.shows_safe(reports, carried, later) { later.link == chosen.link }
      }
    } by {
      majorities_meet(votes, has_voted => has_voted, reports, report => report is not none)

      if carried is some(earlier) { later_proposals_agree(past, votes, chosen, earlier) }
    }
  }
}

// No proposal ends the segment short of what a majority has confirmed, whichever came first.
proof fn proposals_cover(past: History, stored: [Size], count: Int, proposal: Proposal) {
  require past.is_lawful(), past.shows_stored(stored, count), past.has(:propose(proposal))
  claim count <= proposal.link.length
  decreases (proposal.ballot.round, Int(proposal.ballot.city))

  prove every reports: List<Report?> {
    every carried: Proposal? {
      if past.shows_safe(reports, carried, proposal) { count <= proposal.link.length }
    }
  } by {
    if carried is some(earlier) {
      proposals_cover(past, stored, count, earlier)
    } else {
      // Some server both confirmed the entries and reported to this mover.
      majorities_meet(stored, held => held >= count, reports, report => report is not none)
    }
  }
}

proof fn final_link_covers(past: History, link: Link, count: Int) {
  require past.is_lawful(), past.is_final(link), past.is_stored(count)
  claim count <= link.length

  prove every proposal: Proposal {
    every stored: List<Size> {
      if past.is_chosen(proposal) and past.shows_stored(stored, count) {
        count <= proposal.link.length
      }
    }
  } by {
    proposals_cover(past, stored, count, proposal)
  }
}

proof fn one_final_link(past: History, first: Link, second: Link) {
  require past.is_lawful(), past.is_final(first), past.is_final(second)
  claim first == second

  prove every a: Proposal {
    every b: Proposal {
      if past.is_chosen(a) and past.is_chosen(b) and not b.ballot.is_before(a.ballot) {
        a.link == b.link
      }
    }
  } by {
    prove every votes: List<Bool> {
      if past.shows_chosen(votes, a) { a.link == b.link }
    } by {
      later_proposals_agree(past, votes, a, b)
    }
  }
}

pub proof fn final_link_was_wanted(past: History, link: Link) {
  require past.is_lawful(), past.is_final(link)
  claim past.may_go_to(link.home)
}

proof fn still_vouches(past: History, next: History, message: Message) {
  require past.leads_to(next), past.vouches_for(message)
  claim next.vouches_for(message)
}

// The events that a run reports, and the terms in which the claims read them.
import ./protocol { City, Link, Seat }

// What's worth telling of a run.
pub type Event =
  | bid_made(City, segment: Size)
  | bid_cancelled(City, segment: Size)
  | timed_out(City, segment: Size)  // The city tired of waiting, and began a recovery.
  | bid_renewed(City, segment: Size, bidder: City)  // It gave up on a proposal to move the log.
  | linked(segment: Size, Link)
  | sequencer_crashed(segment: Size)
  | server_crashed(segment: Size, Seat, downtime: Duration)
  | server_lost(segment: Size, Seat)
  | city_crashed(City, downtime: Duration)
  | cut_off(City, downtime: Duration)
  | skipped(line: Size)

// The events say that the city bid to follow the segment, and not that it cancelled afterwards.
pub spec fn bid_stands(events: [(Duration, Event)], city: City, segment: Int) -> Bool {
  last = events.last() else return false
  match last.1 {
    :bid_made(bidder, number) if bidder == city and number == segment => true
    :bid_cancelled(bidder, number) if bidder == city and number == segment => false
    else => bid_stands(events[..events.size - 1], city, segment)
  }
}

// The events say that the city set out to close the segment, and not that it crashed afterwards.
pub spec fn has_set_out(events: [(Duration, Event)], city: City, segment: Int) -> Bool {
  last = events.last() else return false
  if last.1 is :city_crashed(crashed, _) and crashed == city { return false }
  last.1.is_attempt(city, segment) or has_set_out(events[..events.size - 1], city, segment)
}

pub spec fn Event.is_attempt(self, city: City, segment: Int) -> Bool {
  self is :bid_made(mover, number) | :timed_out(mover, number) | :bid_renewed(mover, number, _)
    and mover == city
    and number == segment
}

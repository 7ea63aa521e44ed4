// Two shortcuts that are only for speed. Each saves the simulator from visiting every segment of a
// long chain, by leaving out those where the visit would do nothing.
import ./parliament { Parliament }
import ./protocol { City }

pub type Shortcuts {
  // The segments whose sequencers were running at the last update.
  pub readonly running_sequencers: List<Size> = [],
  segments_seen: Size,  // The next update looks for new sequencers from here on.
  // The segments that each city has heard of before its office reached them, since it last crashed.
  heard_early: Map<City, Set<Size>> = Map(),
}

// A test that builds a chain by hand can leave out the sequencers before `first_sequencer`.
pub fn Shortcuts.new(first_sequencer: Size = 0) -> Shortcuts {
  Shortcuts { segments_seen: first_sequencer }
}

// A sequencer that has stopped never runs again, so it needn't be looked at again.
pub fn Shortcuts.update_sequencers(edit self, parliament: Parliament) {
  for segment in @segments_seen..parliament.segments.size { @running_sequencers.push(segment) }
  @segments_seen = parliament.segments.size
  @running_sequencers.retain(segment => parliament.segments[segment].sequencer is not none)
}

pub fn Shortcuts.record_delivery(edit self, parliament: Parliament, city: City, segment: Size) {
  if segment > parliament.segment_read_by(city) {
    @heard_early.get_or_insert(city, Set()).add(segment)
  }
}

// Returns the segments ahead of the city's office whose movers a crash has to reach, and forgets
// them. A city may be very far behind, but such a mover has nothing to lose until it hears a
// packet.
pub fn Shortcuts.take_heard_early(edit self, city: City) -> Set<Size> {
  @heard_early.swap_remove(city) else Set()
}

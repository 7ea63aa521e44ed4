// When things that are down for a while come back, whether they're machines or connections.

pub type Downtimes<T: Key + Copy> { ends: Map<T, Duration> = Map() }

pub fn Downtimes.new() -> Downtimes<T> { Downtimes {} }

pub fn Downtimes.is_down(self, thing: T, now: Duration) -> Bool {
  @ends.get(thing) is some(end) and now < end
}

// Downtimes that overlap last until the later one ends.
pub fn Downtimes.take_down(edit self, thing: T, until: Duration) {
  from thing

  edit end = @ends.get_or_insert(thing, until)
  end = max(end, until)
}

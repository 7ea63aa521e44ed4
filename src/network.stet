// Decides how long packets take, and which of them are lost or repeated.
import random
import ./downtimes { Downtimes }
import ./protocol { City }

pub type Percent = Int where 0 <= it <= 100

pub type Network {
  rng: random.Rng,
  loss: Percent,
  lossy_until: Duration,
  connections: Downtimes<City> = Downtimes(),  // Each city has one, to all the others.
}

pub fn Network.new(take rng: random.Rng, loss: Percent, lossy_until: Duration) -> Network {
  Network { rng, loss, lossy_until }
}

// The machines inside the city can still reach each other.
pub fn Network.cut_off(edit self, city: City, until: Duration) {
  @connections.take_down(city, until)
}

// Returns when each copy of a packet arrives: never if it's lost, and twice if it's repeated.
pub fn Network.arrivals(edit self, from: City, to: City, now: Duration) -> List<Duration> {
  if from != to and (@connections.is_down(from, now) or @connections.is_down(to, now)) { return [] }
  if now < @lossy_until and @rng.below(100) < @loss { return [] }
  travel_ms = if from == to { @rng.between(1, 4) } else { @rng.between(5, 20) }
  arrival = now + Duration.from_ms(travel_ms)
  if @rng.chance(0.98) { return [arrival] }
  [arrival, arrival + Duration.from_ms(@rng.between(1, 1000))]
}

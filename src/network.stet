// Decides how long packets take, and which of them are lost or repeated.
import random
import ./protocol { City }

pub type Percent = Int where 0 <= it <= 100

pub type Network {
  rng: random.Rng,
  loss: Percent,
  lossy_until: Duration,
  cut_off_until: Map<City, Duration> = Map(),
}

pub fn Network.new(take rng: random.Rng, loss: Percent, lossy_until: Duration) -> Network {
  Network { rng, loss, lossy_until }
}

// The machines inside the city can still reach each other.
pub fn Network.cut_off(edit self, city: City, until: Duration) {
  edit end = @cut_off_until.get_or_insert(city, until)
  end = max(end, until)
}

fn Network.is_cut_off(self, city: City, now: Duration) -> Bool {
  @cut_off_until.get(city) is some(end) and now < end
}

// Returns when each copy of a packet arrives: never if it's lost, and twice if it's repeated.
pub fn Network.arrivals(edit self, from: City, to: City, now: Duration) -> List<Duration> {
  if from != to and (@is_cut_off(from, now) or @is_cut_off(to, now)) { return [] }
  if now < @lossy_until and @rng.below(100) < @loss { return [] }
  travel_ms = if from == to { @rng.between(1, 4) } else { @rng.between(5, 20) }
  arrival = now + Duration.from_ms(travel_ms)
  if @rng.chance(0.98) { return [arrival] }
  [arrival, arrival + Duration.from_ms(@rng.between(1, 1000))]
}

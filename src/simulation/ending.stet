// Decides when a run is over, because it has either settled or stalled.
part of simulation

const stall_limit = 1m

// Stops once the run has settled or stalled. Reading an entry is progress, and so is adopting a
// link from the time of the trouble. Later links don't count, since a bug could make them for ever.
fn Simulation.run_to_end(edit self, watch: fn(Duration, Packet)) {
  var progress = 0, progress_at = 0s, early_links = 0
  while not @is_settled() and @now < max(progress_at, @calm_at) + stall_limit {
    @run_one_tick(watch)
    if @now <= @calm_at { early_links = @parliament.chain.size }
    reached =
      @parliament.offices.sum(office => office.log.size + min(office.chain.size, early_links))
    if reached > progress { (progress, progress_at) = (reached, @now) }
  }
}

// A run has settled once the trouble is over and there's nothing left to wait for. This is asked at
// every tick, so it mustn't take longer as the log or the chain grows.
fn Simulation.is_settled(self) -> Bool {
  newest = @parliament.chain.size
  @now >= @calm_at
    and (@last_to_sit is none or @last_to_sit == @parliament.segments[newest].home)
    and @parliament.is_writable(seat => @outages.is_lost(newest, seat))
    and @parliament.is_caught_up()
}

// Carries out the plan's lines, and skips those that can't happen.
part of simulation

// The plan's lines stay out of the agenda, which doesn't keep ties in order. They come before
// anything else that's due now, even a tick.
fn Simulation.follow_plan(edit self, watch: fn(Duration, Packet)) {
  while @to_come.first()?.at == @now {
    line = @to_come.pop_front() else panic("the plan isn't over")
    if not @try_action(line.action) { @note(:skipped(line.number)) }
    @post_new_packets(watch)
  }
}

// Returns false if the action can't happen.
fn Simulation.try_action(edit self, action: Action) -> Bool {
  claim before Simulation.bid(_, city) { action == :bid(city) }
  claim before Parliament.cancel_bid(_, city) { action == :cancel(city) }
  claim if action is :sit(city) {
    @sittings.current_city() == city
  } else {
    @sittings.current_city() == (old @sittings).current_city()
  }

  segment = @parliament.chain.size
  if target(action) is some(node) and not @is_up(segment, node) { return false }
  match action {
    :approve(city, translation) => @approve(city, translation)
    :sit(city) => @sittings.begin(city, @now)
    :bid(city) => @bid(city)
    :cancel(city) => return @cancel_bid(city)
    :crash_sequencer => @crash_sequencer(segment)
    :crash_server(seat, downtime) => @crash_server(segment, seat, downtime)
    :lose_server(seat) => return @lose_server(segment, seat)
    :crash_city(city, downtime) => @crash_city(city, downtime)
    :cut(city, downtime) => @cut_off(city, downtime)
  }

  true
}

// The machine that has to be up for the action to happen.
fn target(action: Action) -> Node? {
  match action {
    :approve(_, _) | :sit(_) | :cut(_, _) => none
    :bid(city) | :cancel(city) | :crash_city(city, _) => :city(city)
    :crash_sequencer => :sequencer
    :crash_server(seat, _) | :lose_server(seat) => :server(seat)
  }
}

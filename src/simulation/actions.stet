// Carries out actions, whether the plan's lines, a sitting or a random incident asks for them.
part of simulation

// The plan's lines stay out of the agenda, which doesn't keep ties in order. They come before
// anything else that's due now, even a tick.
fn Simulation.follow_plan(edit self, watch: fn(Duration, Packet)) {
  while @to_come.first()?.at == @now {
    line = @to_come.pop_front() else panic("the plan isn't over")
    if not @try_action(line.action) { @note(:skipped(line.number)) }
    @post_new_packets(watch)
  }
}

// Every action comes through here. Returns false if it can't happen.
fn Simulation.try_action(edit self, action: Action) -> Bool {
  // No city bids while it's down. This avoids `can_act_on`, so that one slip can't change both.
  claim before Parliament.bid(_, city) {
    action == :bid(city) and (old @outages).is_up(:city(city), old @now)
  }

  claim before Parliament.cancel_bid(_, city) { action == :cancel(city) }
  claim if action is :sit(city) {
    @sittings.current_city() == city
  } else {
    @sittings.current_city() == (old @sittings).current_city()
  }

  if target(action) is some(node) and not @can_act_on(node) { return false }
  segment = @parliament.chain.size
  match action {
    :approve(city, translation) => @approve(city, translation)
    :sit(city) => @sittings.begin(city, @now)
    :bid(city) => @bid(city)
    :cancel(city) => return @cancel_bid(city)
    :crash_sequencer => @crash_sequencer(segment)
    :crash_server(seat, downtime) => @crash_server(segment, seat, downtime)
    :lose_server(seat) => return @lose_server(segment, seat)
    :crash_city(city, downtime) => @crash_city(city, downtime)
    :cut(city, downtime) => @cut_off(city, downtime)
  }

  true
}

// The machine that has to be up for the action to happen.
fn target(action: Action) -> Node? {
  match action {
    :approve(_, _) | :sit(_) | :cut(_, _) => none
    :bid(city) | :cancel(city) | :crash_city(city, _) => :city(city)
    :crash_sequencer => :sequencer
    :crash_server(seat, _) | :lose_server(seat) => :server(seat)
  }
}

// Nothing happens to a machine that's down. A server or a sequencer is the newest segment's.
fn Simulation.can_act_on(self, node: Node) -> Bool { @is_up(@parliament.chain.size, node) }

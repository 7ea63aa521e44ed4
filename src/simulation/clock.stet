// Moves time on: the nodes tick at a fixed period, and tasks come due in between.
part of simulation

const tick_period = 50ms

type Task = incident(Incident) | deliver(Ticket, segment: Size, Node) | discard(Ticket)

type Scheduled { at: Duration, task: Task }

fn is_sooner(a: Scheduled, b: Scheduled) -> Bool { a.at < b.at }

fn Simulation.schedule(edit self, at: Duration, task: Task) {
  @agenda.push(Scheduled { at, task }, is_sooner)
}

fn Simulation.run_one_tick(edit self, watch: fn(Duration, Packet)) {
  @follow_plan(watch)
  @shortcuts.update_sequencers(@parliament)
  for segment in @shortcuts.running_sequencers { @parliament.tick_sequencer(segment) }
  for city in City.all { @tick_city(city) }
  @bid_for_sitting()
  @post_new_packets(watch)

  end = @now + tick_period
  while @to_come.first()?.at is some(at) and at < end {
    @advance_to(at, watch)
    @follow_plan(watch)
  }

  @advance_to(end, watch)
}

// Performs the tasks that are due before `end`.
fn Simulation.advance_to(edit self, end: Duration, watch: fn(Duration, Packet)) {
  while @agenda.peek() is some(next) and next.at < end {
    Scheduled { at, task } = @agenda.pop(is_sooner) else panic("the agenda isn't empty")
    @now = at
    @perform(task)
    @post_new_packets(watch)
  }

  @now = end
}

fn Simulation.perform(edit self, task: Task) {
  claim before Simulation.cause(_, incident) { task == :incident(incident) }

  match task {
    :incident(incident) => @cause(incident)
    :deliver(ticket, segment, node) => @deliver(ticket, segment, node)
    :discard(ticket) => @parliament.discard(ticket)
  }
}

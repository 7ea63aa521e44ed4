// Runs a parliament on a simulated clock and network. The same inputs always give the same run.
import random
import ./events { Event, bid_stands, has_set_out }
import ./mover { Mover }
import ./network { Network }
import ./office { Office }
import ./outages { Outages }
import ./parliament { Packet, Parliament, Ticket, moves_only_to_a_bidder }
import ./plan { Action, Line, Plan }
import ./protocol { City, Language, Node, Seat, Translation }
import ./segment { Segment }
import ./settings { Settings }
import ./sittings { Sitting, Sittings }

pub data Outcome {
  parliament: Parliament,
  events: List<(Duration, Event)>,
  sittings: List<Sitting> = [],
  outages: Outages = Outages(),
  is_settled: Bool,  // If not, the run stalled on a sound network, which is a bug.
}

type Task =
  | approve(Translation)
  | race
  | bid(City)
  | crash_something
  | crash_city(City)
  | cut_off_a_city
  | deliver(Ticket, segment: Size, Node)
  | discard(Ticket)

type Scheduled { at: Duration, task: Task }

type Simulation {
  parliament: Parliament,
  network: Network,
  rng: random.Rng,
  calm_at: Duration,     // No trouble starts after this.
  to_come: Deque<Line>,  // The rest of the plan.
  last_to_sit: City?,
  sittings: Sittings = Sittings(),
  now: Duration = 0s,
  outages: Outages = Outages(),
  agenda: Heap<Scheduled> = Heap(),
  next_to_post: Ticket = 0,
  sequencers: List<Size> = [0],  // The segments whose sequencers may still be running.
  // The segments that each city has heard of before its office reached them, since it last crashed.
  heard_early: Map<City, Set<Size>> = Map(),
  events: List<(Duration, Event)> = [],
}
  // The events tell of every bid that can still move the log.
  claim every segment: Int {
    every city: City {
      if @parliament.has_bid(city, segment) { bid_stands(@events, city, segment) }
    }
  }
  // A city sees through whatever the events say that it set out to close.
  claim every segment: Int {
    every city: City {
      if has_set_out(@events, city, segment) { @parliament.is_engaged(city, segment) }
    }
  }

const tick_period = 50ms
const stall_limit = 1m

// Runs until every office has read every translation. `watch` sees each packet as it's sent.
pub fn run(settings: Settings, plan: Plan, watch: fn(Duration, Packet)) -> Outcome {
  claim if result.is_settled { result.parliament.is_caught_up_spec() }
  claim if result.is_settled {
    result.parliament.is_writable_spec(
      seat => result.outages.is_lost(result.parliament.chain.size, seat)
    )
  }

  claim if result.is_settled and plan.last_to_sit() is some(city) {
    result.parliament.segments.last()?.home == city
  }

  // A bid that the events report as cancelled never moves the log.
  claim every number, link in result.parliament.chain {
    link.home == result.parliament.segments[number].home
      or bid_stands(result.events, link.home, number)
  } by {
    moves_only_to_a_bidder(result.parliament, number)
  }

  // A segment that a city sets out to close gets a successor, unless that city crashes.
  claim every segment: Int {
    every city: City {
      if result.is_settled and has_set_out(result.events, city, segment) {
        segment < result.parliament.chain.size
      }
    }
  }

  // No timeout, packet or crash makes a node bid for the log or approve a translation by itself.
  claim never uses Segment.record_bid except [Simulation.bid]
  claim never uses Office.approve except [Simulation.approve]

  // Bids come from a sitting, a line or a task, each of which says below when it may make one.
  claim never uses Simulation.bid except [
    Simulation.bid_for_sitting,
    Simulation.try_action,
    Simulation.perform,
  ]
  claim never uses Mover.cancel_bid except [Simulation.try_action]
  claim never uses Sittings.begin except [Simulation.try_action]

  // There's no other way to submit a translation.
  claim never uses Segment.record_request except [Parliament.send_requests]

  var simulation = Simulation(settings, plan)
  simulation.run_to_end(watch)
  is_settled = simulation.is_settled()
  Outcome {
    parliament: simulation.parliament,
    events: simulation.events,
    sittings: simulation.sittings.begun,
    outages: simulation.outages,
    is_settled,
  }
}

fn Simulation.new(settings: Settings, plan: Plan = Plan.empty()) -> Simulation {
  incidents = settings.moves + settings.crashes + settings.partitions
  span = max(max(40ms * settings.translations, 500ms * incidents), plan.period())
  calm_at = span + 1s
  var simulation = Simulation {
    parliament: Parliament(settings.servers),
    network: Network(random.stream(settings.seed, 0), settings.loss, lossy_until: calm_at),
    rng: random.stream(settings.seed, 1),
    calm_at,
    to_come: Deque.of(plan.lines),
    last_to_sit: plan.last_to_sit(),
  }

  for number, translation in random_translations(settings.translations, plan) {
    simulation.schedule(span / settings.translations * number, :approve(translation))
  }

  for _ in 0..settings.moves { simulation.schedule_within(span, :race) }
  for _ in 0..settings.crashes { simulation.schedule_within(span, :crash_something) }
  for _ in 0..settings.partitions { simulation.schedule_within(span, :cut_off_a_city) }
  simulation
}

// The first translations that the plan doesn't approve.
fn random_translations(count: Size, plan: Plan) -> List<Translation> {
  taken = plan.translations()
  var chosen = List<Translation>(), number: Size = 0
  while chosen.size < count {
    translation = nth_translation(number)
    if not taken.has(translation) { chosen.push(translation) }
    number += 1
  }

  chosen
}

fn nth_translation(number: Size) -> Translation {
  languages = Language.all
  Translation {
    document: number / languages.size + 1,
    language: languages[number % languages.size],
  }
}

fn is_sooner(a: Scheduled, b: Scheduled) -> Bool { a.at < b.at }

fn Simulation.schedule(edit self, at: Duration, task: Task) {
  @agenda.push(Scheduled { at, task }, is_sooner)
}

fn Simulation.schedule_within(edit self, span: Duration, task: Task) {
  delay = Duration.from_ms(@rng.between(0, span.ms()))
  @schedule(@now + delay, task)
}

// A run has settled once the trouble is over and there's nothing left to wait for. This is asked at
// every tick, so it mustn't take longer as the log or the chain grows.
fn Simulation.is_settled(self) -> Bool {
  newest = @parliament.chain.size
  @now >= @calm_at
    and (@last_to_sit is none or @last_to_sit == @parliament.segments[newest].home)
    and @parliament.is_writable(seat => @outages.is_lost(newest, seat))
    and @parliament.is_caught_up()
}

// Stops once the run has settled or stalled. Reading an entry is progress, and so is adopting a
// link from the time of the trouble. Later links don't count, since a bug could make them for ever.
fn Simulation.run_to_end(edit self, watch: fn(Duration, Packet)) {
  var progress = 0, progress_at = 0s, early_links = 0
  while not @is_settled() and @now < max(progress_at, @calm_at) + stall_limit {
    @run_one_tick(watch)
    if @now <= @calm_at { early_links = @parliament.chain.size }
    reached =
      @parliament.offices.sum(office => office.log.size + min(office.chain.size, early_links))
    if reached > progress { (progress, progress_at) = (reached, @now) }
  }
}

fn Simulation.run_one_tick(edit self, watch: fn(Duration, Packet)) {
  @follow_plan(watch)
  @sequencers.retain(segment => @parliament.segments[segment].sequencer is not none)
  for segment in @sequencers { @parliament.tick_sequencer(segment) }
  for city in City.all { @tick_city(city) }
  @bid_for_sitting()
  @post_new_packets(watch)

  end = @now + tick_period
  while @to_come.first()?.at is some(at) and at < end {
    @advance_to(at, watch)
    @follow_plan(watch)
  }

  @advance_to(end, watch)
}

// Performs the tasks that are due before `end`.
fn Simulation.advance_to(edit self, end: Duration, watch: fn(Duration, Packet)) {
  while @agenda.peek() is some(next) and next.at < end {
    Scheduled { at, task } = @agenda.pop(is_sooner) else panic("the agenda isn't empty")
    @now = at
    @perform(task)
    @post_new_packets(watch)
  }

  @now = end
}

// The plan's lines stay out of the agenda, which doesn't keep ties in order. They come before
// anything else that's due now, even a tick.
fn Simulation.follow_plan(edit self, watch: fn(Duration, Packet)) {
  while @to_come.first()?.at == @now {
    line = @to_come.pop_front() else panic("the plan isn't over")
    if not @try_action(line.action) { @note(:skipped(line.number)) }
    @post_new_packets(watch)
  }
}

// Returns false if the action can't happen.
fn Simulation.try_action(edit self, action: Action) -> Bool {
  claim before Simulation.bid(_, city) { action == :bid(city) }
  claim before Parliament.cancel_bid(_, city) { action == :cancel(city) }
  claim if action is :sit(city) {
    @sittings.current_city() == city
  } else {
    @sittings.current_city() == (old @sittings).current_city()
  }

  segment = @parliament.chain.size
  if target(action) is some(node) and not @is_up(segment, node) { return false }
  match action {
    :approve(city, translation) => @approve(city, translation)
    :sit(city) => @sittings.begin(city, @now)
    :bid(city) => @bid(city)
    :cancel(city) => return @cancel_bid(city)
    :crash_sequencer => @crash_sequencer(segment)
    :crash_server(seat, downtime) => @crash_server(segment, seat, downtime)
    :lose_server(seat) => return @lose_server(segment, seat)
    :crash_city(city, downtime) => @crash_city(city, downtime)
    :cut(city, downtime) => @cut_off(city, downtime)
  }

  true
}

// The machine that has to be up for the action to happen.
fn target(action: Action) -> Node? {
  match action {
    :approve(_, _) | :sit(_) | :cut(_, _) => none
    :bid(city) | :cancel(city) | :crash_city(city, _) => :city(city)
    :crash_sequencer => :sequencer
    :crash_server(seat, _) | :lose_server(seat) => :server(seat)
  }
}

fn Simulation.tick_city(edit self, city: City) {
  if not @outages.is_up(:city(city), @now) { return }
  segment = @parliament.segment_read_by(city)
  round = @mover(segment, city).ballot.round
  @parliament.tick_city(city)
  mover = @mover(segment, city)
  if mover.ballot.round == round { return }
  :sealing(destination, _) = mover.phase else panic("a new attempt begins with a seal")
  if destination == mover.home {
    @note(:timed_out(city, segment))
  } else {
    @note(:bid_renewed(city, segment, destination))
  }
}

fn Simulation.bid_for_sitting(edit self) {
  // Only the sitting city bids, and not while its office is reading a segment in that city.
  claim before Simulation.bid(simulation, bidder) {
    parliament = simulation.parliament
    simulation.sittings.current_city() == bidder
      and parliament.segments[parliament.segment_read_by(bidder)].home != bidder
  }

  city = @sittings.current_city() else return
  segment = @parliament.segment_read_by(city)
  if @mover(segment, city).is_ready_to_bid() { @bid(city) }
}

fn Simulation.mover(self, segment: Size, city: City) -> read Mover {
  @parliament.segments[segment].movers[Int(city)]
}

fn Simulation.perform(edit self, task: Task) {
  // Of the tasks, only a race and a random crash bid.
  claim before Simulation.bid(_, city) { task == :bid(city) or task == :crash_something }

  match task {
    :approve(translation) => @approve(@any_city(), translation)
    :race => @start_race()
    :bid(city) => @bid(city)
    :crash_something => @crash_something()
    :crash_city(city) => if @outages.is_up(:city(city), @now) { @crash_city(city, @any_downtime()) }
    :cut_off_a_city => @cut_off(@any_city(), @any_downtime())
    :deliver(ticket, segment, node) => @deliver(ticket, segment, node)
    :discard(ticket) => @parliament.discard(ticket)
  }
}

fn Simulation.any_city(edit self) -> City { City.all[@rng.below(City.all.size)] }

fn Simulation.note(edit self, event: Event) {
  proved require if event is :bid_cancelled(city, segment) {
    not @parliament.has_bid(city, segment)
  }

  proved require every segment: Int {
    every city: City {
      if event.is_attempt(city, segment) { @parliament.is_engaged(city, segment) }
    }
  }

  @events.push((@now, event))
}

fn Simulation.approve(edit self, city: City, translation: Translation) {
  @parliament.approve(city, translation)

  // A long run with no sittings would only waste memory on this.
  if @last_to_sit is not none { @sittings.record_approval(city, translation, @now) }
}

fn Simulation.start_race(edit self) {
  home = @parliament.segments[@parliament.chain.size].home
  for city in City.all {
    if city != home { @schedule_within(60ms, :bid(city)) }
  }
}

fn Simulation.bid(edit self, city: City) {
  claim before Parliament.bid(_, bidder) {
    bidder == city and (old @outages).is_up(:city(city), old @now)
  }

  if not @outages.is_up(:city(city), @now) { return }

  // This can't call `note`, since the claims only hold again once both of these are done.
  @events.push((@now, :bid_made(city, @parliament.segment_read_by(city))))
  @parliament.bid(city)
}

// Returns false if the city has no bid that it can call off.
fn Simulation.cancel_bid(edit self, city: City) -> Bool {
  if not @parliament.cancel_bid(city) { return false }
  @note(:bid_cancelled(city, @parliament.segment_read_by(city)))
  true
}

fn Simulation.any_downtime(edit self) -> Duration { 100ms * @rng.between(1, 9) }

fn Simulation.crash_something(edit self) {
  segment = @parliament.chain.size
  match @rng.below(3) {
    0 => @crash_sequencer(segment)
    1 => @crash_a_server(segment)
    else => {
      // A mover only has something to lose in the middle of a move.
      city = @any_city()
      if not @outages.is_up(:city(city), @now) { return }
      @bid(city)
      @schedule_within(50ms, :crash_city(city))
    }
  }
}

fn Simulation.crash_sequencer(edit self, segment: Size) {
  if @parliament.segments[segment].sequencer is none { return }
  @parliament.crash(segment, :sequencer)
  @note(:sequencer_crashed(segment))
}

fn Simulation.crash_a_server(edit self, segment: Size) {
  seat = @rng.below(@parliament.server_count)
  if not @outages.is_up(:server(segment, seat), @now) { return }
  if @rng.chance(0.5) and @lose_server(segment, seat) { return }
  @crash_server(segment, seat, @any_downtime())
}

fn Simulation.crash_server(edit self, segment: Size, seat: Seat, downtime: Duration) {
  @parliament.crash(segment, :server(seat))
  @outages.take_down(:server(segment, seat), until: @now + downtime)
  @note(:server_crashed(segment, seat, downtime))
}

// Returns false, and leaves the server alone, if its segment would be left without a majority.
fn Simulation.lose_server(edit self, segment: Size, seat: Seat) -> Bool {
  if not @outages.lose_if_spare(segment, seat, @parliament.server_count) { return false }
  @parliament.crash(segment, :server(seat))
  @note(:server_lost(segment, seat))
  true
}

// The office keeps everything on disk, so it's the city's movers that lose their place. A city may
// be very far behind, and a mover ahead of its office has nothing to lose until it hears a packet.
fn Simulation.crash_city(edit self, city: City, downtime: Duration) {
  @note(:city_crashed(city, downtime))
  @parliament.crash(@parliament.segment_read_by(city), :city(city))
  if @heard_early.swap_remove(city) is some(segments) {
    for segment in segments { @parliament.crash(segment, :city(city)) }
  }

  @outages.take_down(:city(city), until: @now + downtime)
}

fn Simulation.cut_off(edit self, city: City, downtime: Duration) {
  @network.cut_off(city, until: @now + downtime)
  @note(:cut_off(city, downtime))
}

fn Simulation.is_up(self, segment: Size, node: Node) -> Bool {
  match node {
    :server(seat) => @outages.is_up(:server(segment, seat), @now)
    :sequencer => @parliament.segments[segment].sequencer is not none
    :city(city) => @outages.is_up(:city(city), @now)
  }
}

fn Simulation.deliver(edit self, ticket: Ticket, segment: Size, node: Node) {
  if not @is_up(segment, node) { return }
  was_last = segment == @parliament.chain.size
  if node is :city(city) {
    if segment > @parliament.segment_read_by(city) {
      @heard_early.get_or_insert(city, Set()).add(segment)
    }

    known = @parliament.offices[Int(city)].log.size
    @parliament.deliver(ticket, node)
    @sittings.record_reading(city, @parliament.offices[Int(city)].log[known..], @now)
  } else {
    @parliament.deliver(ticket, node)
  }

  if was_last and @parliament.chain.get(segment) is some(link) {
    @note(:linked(segment, link))
    @sequencers.push(segment + 1)
  }
}

fn Simulation.post_new_packets(edit self, watch: fn(Duration, Packet)) {
  while @parliament.in_flight.get(@next_to_post) is some(packet) {
    watch(@now, packet)
    recipients = packet.message.recipients(@parliament.server_count)
    @post(@next_to_post, packet.segment, packet.sender, recipients)
    @next_to_post += 1
  }
}

fn Simulation.post(edit self, ticket: Ticket, segment: Size, sender: Node, recipients: [Node]) {
  home = @parliament.segments[segment].home
  var last_arrival = @now
  for node in recipients {
    for at in @network.arrivals(location(sender, home), location(node, home), @now) {
      @schedule(at, :deliver(ticket, segment, node))
      last_arrival = max(last_arrival, at)
    }
  }

  @schedule(last_arrival + 1ms, :discard(ticket))
}

fn location(node: Node, home: City) -> City {
  match node {
    :server(_) | :sequencer => home
    :city(city) => city
  }
}

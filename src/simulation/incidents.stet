// The random translations, races, crashes and cut-offs that the settings ask for.
part of simulation

type Incident =
  | approve(Translation)
  | race
  | bid(City)  // This is one side of a race.
  | crash_something
  | crash_city(City)  // This follows the bid that `crash_something` had the city make.
  | cut_off_a_city

fn Simulation.schedule_incidents(edit self, settings: Settings, plan: Plan, span: Duration) {
  for number, translation in random_translations(settings.translations, plan) {
    @schedule(span / settings.translations * number, :incident(:approve(translation)))
  }

  for _ in 0..settings.moves { @schedule_within(span, :race) }
  for _ in 0..settings.crashes { @schedule_within(span, :crash_something) }
  for _ in 0..settings.partitions { @schedule_within(span, :cut_off_a_city) }
}

// The first translations that the plan doesn't approve.
fn random_translations(count: Size, plan: Plan) -> List<Translation> {
  taken = plan.translations()
  var chosen = List<Translation>(), number: Size = 0
  while chosen.size < count {
    translation = nth_translation(number)
    if not taken.has(translation) { chosen.push(translation) }
    number += 1
  }

  chosen
}

fn nth_translation(number: Size) -> Translation {
  languages = Language.all
  Translation {
    document: number / languages.size + 1,
    language: languages[number % languages.size],
  }
}

fn Simulation.cause(edit self, incident: Incident) {
  // No incident begins a sitting or cancels a bid, and only a race and a random crash bid.
  claim before Simulation.try_action(_, action) {
    action is not :sit(_) | :cancel(_)
      and if action is :bid(city) { incident == :bid(city) or incident == :crash_something }
  }

  match incident {
    :approve(translation) => _ = @try_action(:approve(@any_city(), translation))
    :race => @start_race()
    :bid(city) => _ = @try_action(:bid(city))
    :crash_something => @crash_something()
    :crash_city(city) => @crash_a_bidder(city)
    :cut_off_a_city => _ = @try_action(:cut(@any_city(), @any_downtime()))
  }
}

fn Simulation.start_race(edit self) {
  home = @parliament.segments[@parliament.chain.size].home
  for city in City.all {
    if city != home { @schedule_within(60ms, :bid(city)) }
  }
}

fn Simulation.crash_something(edit self) {
  match @rng.below(3) {
    0 => _ = @try_action(:crash_sequencer)
    1 => @crash_a_server()
    else => {
      // A mover only has something to lose in the middle of a move.
      city = @any_city()
      if @try_action(:bid(city)) { @schedule_within(50ms, :crash_city(city)) }
    }
  }
}

// These two stop early so as to draw no random numbers for a crash that `try_action` would refuse.
// An extra draw would change the rest of the seed's run.

fn Simulation.crash_a_server(edit self) {
  seat = @rng.below(@parliament.server_count)
  if not @can_act_on(:server(seat)) { return }
  if @rng.chance(0.5) and @try_action(:lose_server(seat)) { return }
  _ = @try_action(:crash_server(seat, @any_downtime()))
}

fn Simulation.crash_a_bidder(edit self, city: City) {
  if not @can_act_on(:city(city)) { return }
  _ = @try_action(:crash_city(city, @any_downtime()))
}

fn Simulation.schedule_within(edit self, span: Duration, incident: Incident) {
  delay = Duration.from_ms(@rng.between(0, span.ms()))
  @schedule(@now + delay, :incident(incident))
}

fn Simulation.any_city(edit self) -> City { City.all[@rng.below(City.all.size)] }

fn Simulation.any_downtime(edit self) -> Duration { 100ms * @rng.between(1, 9) }

import ./run_audit { run_and_audit }
import ./samples { french, plan_of }
import ./settings { ServerCount }

const quiet = Settings { moves: 0, crashes: 0, partitions: 0, loss: 0 }

const plan_only = Settings { ..quiet, translations: 0 }

fn troubled(seed: Int) -> Settings {
  Settings { seed, translations: 200, moves: 4, crashes: 20, partitions: 3, servers: 5 }
}

// A second after a move, so that the log is in its second segment, and away from Strasbourg.
fn after_a_move(seed: Int) -> Simulation {
  var simulation = Simulation(Settings { ..quiet, seed, translations: 200 })
  simulation.bid(:brussels)
  while simulation.now < 1s {
    simulation.run_one_tick((_, _) => {})
  }

  expect simulation.parliament.chain.map(link => link.home) == [City.brussels]
  simulation
}

fn planned(text: Str, settings: Settings = plan_only) -> Outcome {
  outcome = run(settings, plan_of(text, settings.servers), (_, _) => {})
  expect outcome.is_settled
  outcome
}

fn Outcome.homes(self) -> List<City> { @parliament.segments.map(segment => segment.home) }

// Audits a run that has no plan, and checks that every office got every translation, in order.
fn audited(settings: Settings) -> Outcome {
  var submitters = Map<Translation, Node>()
  outcome = run_and_audit(settings, Plan.empty(), packet => {
    if packet.message is :submit(translation) { submitters[translation] = packet.sender }
  })

  approved = List.filled_by(settings.translations, number => nth_translation(number))
  for office in outcome.parliament.offices {
    expect Set.of(office.log) == Set.of(approved)

    // Each translation is approved in just one city, so no other can overtake with it.
    for city in City.all {
      expect office.log.filter(entry => submitters[entry] == :city(city))
        == approved.filter(entry => submitters[entry] == :city(city))
    }
  }

  outcome
}

test "an undisturbed log stays in one segment" {
  expect audited(Settings { ..quiet, seed: each(0..20) }).parliament.chain.is_empty()
}

test "every run keeps the rules and settles" {
  servers = each(1..=5)
  loss = each(0, 10, 40, 80, 100)
  for seed in 0..10 {
    _ = audited(Settings {
      seed,
      translations: 60,
      moves: 4,
      crashes: 10,
      partitions: 3,
      servers,
      loss,
    })
  }
}

type Few = Int where 0 <= it <= 4

// With little to translate, there's no backlog to keep a run going until its moves are over.
test "a short run keeps the rules and settles" (seed: Int, moves: Few, crashes: Few, spares: Few) {
  for translations in [0, 2] {
    for loss in [0, 50, 75, 100] {
      _ = audited(Settings { seed, translations, moves, crashes, servers: spares + 1, loss })
    }
  }
}

test "a seed repeats its run" {
  expect audited(Settings { seed: 7 }).events == audited(Settings { seed: 7 }).events
  expect audited(Settings { seed: 7 }).events != audited(Settings { seed: 8 }).events
}

test "a run doesn't hold on to old packets or stopped sequencers" {
  var simulation = Simulation(troubled(1))
  simulation.run_to_end((_, _) => {})
  expect simulation.parliament.next_ticket > 2000 and simulation.parliament.in_flight.size < 100
  expect simulation.parliament.chain.size > 10 and simulation.sequencers.size <= 2
}

type Hundredths = Int where 0 <= it <= 300

// Few values, so that lines often tie, overlap or repeat a translation.
type Step =
  | approve(City, document: Few)
  | sit(City)
  | bid(City)
  | cancel(City)
  | crash_sequencer
  | crash_server(seat: Few, Hundredths)
  | lose_server(seat: Few)
  | crash_city(City, Hundredths)
  | cut(City, Hundredths)

fn seconds(time: Hundredths) -> Text { "{time / 100}.{(time % 100).zero_pad(2)}" }

fn Step.words(self, servers: ServerCount) -> Text {
  match self {
    :approve(city, document) => "approve {city.title} {document + 1} French"
    :sit(city) => "sit {city.title}"
    :bid(city) => "bid {city.title}"
    :cancel(city) => "cancel {city.title}"
    :crash_sequencer => "crash sequencer"
    :crash_server(seat, time) => "crash server {seat % servers} {seconds(time)}"
    :lose_server(seat) => "lose server {seat % servers}"
    :crash_city(city, time) => "crash {city.title} {seconds(time)}"
    :cut(city, time) => "cut {city.title} {seconds(time)}"
  }
}

fn sitting_at(steps: [(Hundredths, Step)], now: Duration) -> City? {
  steps
    .filter_map(((at, step)) => if 10ms * at <= now and step is :sit(city) { city } else { none })
    .last()
}

fn expect_plan_is_kept(unsorted: [(Hundredths, Step)], settings: Settings) {
  text = unsorted.map(((at, step)) => "{seconds(at)} {step.words(settings.servers)}").join("\n")
  outcome = run_and_audit(settings, plan_of(text, settings.servers), _ => {})

  steps = unsorted.sorted_by(timed => timed.0)
  var approved = Set<Translation>(), sittings = List<(City, List<Translation>)>()
  for (_, step) in steps {
    if step is :sit(city) { sittings.push((city, [])) }
    :approve(_, document) = step else continue
    if approved.add(french(document + 1)) and edit sittings.last() is some(sitting) {
      sitting.1.push(french(document + 1))
    }
  }

  expect outcome.sittings.map(sitting => (sitting.city, copy sitting.approved)) == sittings
  expect outcome.sittings.all(
    sitting => sitting.approved.is_empty() == (sitting.longest_wait is none)
  )
  expect outcome.parliament.offices.all(office => Set.of(office.log) == approved)
  homes = outcome.homes()
  if sittings.last() is some(last) { expect homes.last() == last.0 }

  // The log moves only to a city that bid for it, and that didn't cancel afterwards.
  var bids = Set<(City, Size)>()
  for (_, event) in outcome.events {
    if event is :bid_made(city, number) { bids.add((city, number)) }
    :bid_cancelled(city, number) = event else continue
    expect bids.swap_remove((city, number)) and homes[number] != city
  }

  for number, link in outcome.parliament.chain {
    expect link.home == homes[number] or bids.has((link.home, number))
  }

  // Random incidents bid too, and the events don't tell their bids apart.
  if settings.moves + settings.crashes > 0 { return }
  var back_at = Map<City, Duration>()
  for (now, event) in outcome.events {
    if event is :city_crashed(city, downtime) { back_at[city] = now + downtime }
    :bid_made(city, number) = event else continue
    expect now >= (back_at.get(city) else 0s)
    expect steps.any(((at, step)) => 10ms * at == now and step == :bid(city))
      or (sitting_at(steps, now) == city and homes[number] != city)
  }
}

test "any plan keeps the rules and settles" (
  steps: List<(Hundredths, Step)>,
  seed: Int,
  spares: Few,
) {
  for loss in [0, 50] {
    expect_plan_is_kept(steps, Settings { ..plan_only, seed, servers: spares + 1, loss })
  }
}

test "any plan keeps the rules among random incidents" (
  steps: List<(Hundredths, Step)>,
  seed: Int,
  moves: Few,
  crashes: Few,
) {
  expect_plan_is_kept(steps, Settings { seed, translations: 0, moves, crashes, loss: 20 })
}

type Dozen = Int where 0 <= it <= 12

test "random translations add just as many entries as were asked for, to any plan's" (
  approvals: List<(Hundredths, City, Few, Language)>,
  translations: Dozen,
  seed: Int,
) {
  var text = "0 sit Strasbourg\n", named = Set<Translation>()
  for (at, city, document, language) in approvals {
    text += "{seconds(at)} approve {city.title} {document + 1} {language.title}\n"
    named.add(Translation { document: document + 1, language })
  }

  outcome = planned(text, Settings { seed, translations })
  log = outcome.parliament.offices[0].log
  expect log.size == named.size + translations and Set.of(log).has_all(named)

  // They're the first that the plan doesn't name, and are approved in that order.
  var unnamed = List<Translation>()
  for document in 1..=8 {
    for language in Language.all { unnamed.push(Translation { document, language }) }
  }

  unnamed.retain(each => not named.has(each))
  expect outcome.sittings[0].approved.filter(each => not named.has(each)) == unnamed[..translations]
}

// Here the lines fall within 0.3 s, so that cancels and faults land in the middle of the bids.
test "any plan keeps the rules while rivals bid and cancel" (
  steps: List<(Hundredths, Step)>,
  bids: List<(Hundredths, City, Few)>,
  seed: Int,
  spares: Few,
) {
  var crowded = List<(Hundredths, Step)>()
  for (at, step) in steps { crowded.push((at % 30, step)) }
  for (at, city, delay) in bids {
    crowded.push((at % 26, :bid(city)))
    crowded.push((at % 26 + delay, :cancel(city)))
  }

  for loss in [0, 50] {
    expect_plan_is_kept(crowded, Settings { ..plan_only, seed, servers: spares + 1, loss })
  }
}

test "a run settles after the only server that heard a crashed city's bid is lost" {
  steps: List<(Hundredths, Step)> = [
    (0, :crash_server(1, 1)),
    (0, :bid(:luxembourg)),
    (0, :crash_city(:luxembourg, 0)),
    (1, :lose_server(2)),
  ]
  expect_plan_is_kept(steps, Settings { seed: 2, translations: 0, moves: 0, crashes: 1, loss: 20 })
}

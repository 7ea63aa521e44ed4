// Tests of whole runs, and the helpers that the tests in simulation/ share.
import ./run_audit { run_and_audit }
import ./samples { Few, plan_of, plan_only, quiet }

fn troubled(seed: Int) -> Settings {
  Settings { seed, translations: 200, moves: 4, crashes: 20, partitions: 3, servers: 5 }
}

// A second after a move, so that the log is in its second segment, and away from Strasbourg.
fn after_a_move(seed: Int) -> Simulation {
  var simulation = Simulation(Settings { ..quiet, seed, translations: 200 })
  simulation.bid(:brussels)
  while simulation.now < 1s {
    simulation.run_one_tick((_, _) => {})
  }

  expect simulation.parliament.chain.map(link => link.home) == [City.brussels]
  simulation
}

fn planned(text: Str, settings: Settings = plan_only) -> Outcome {
  outcome = run(settings, plan_of(text, settings.servers), (_, _) => {})
  expect outcome.is_settled
  outcome
}

fn Outcome.homes(self) -> List<City> { @parliament.segments.map(segment => segment.home) }

// Audits a run that has no plan, and checks that every office got every translation, in order.
fn audited(settings: Settings) -> Outcome {
  var submitters = Map<Translation, Node>()
  outcome = run_and_audit(settings, Plan.empty(), packet => {
    if packet.message is :submit(translation) { submitters[translation] = packet.sender }
  })

  approved = List.filled_by(settings.translations, number => nth_translation(number))
  for office in outcome.parliament.offices {
    expect Set.of(office.log) == Set.of(approved)

    // Each translation is approved in just one city, so no other can overtake with it.
    for city in City.all {
      expect office.log.filter(entry => submitters[entry] == :city(city))
        == approved.filter(entry => submitters[entry] == :city(city))
    }
  }

  outcome
}

test "an undisturbed log stays in one segment" {
  expect audited(Settings { ..quiet, seed: each(0..20) }).parliament.chain.is_empty()
}

test "every run keeps the rules and settles" {
  servers = each(1..=5)
  loss = each(0, 10, 40, 80, 100)
  for seed in 0..10 {
    _ = audited(Settings {
      seed,
      translations: 60,
      moves: 4,
      crashes: 10,
      partitions: 3,
      servers,
      loss,
    })
  }
}

// With little to translate, there's no backlog to keep a run going until its moves are over.
test "a short run keeps the rules and settles" (seed: Int, moves: Few, crashes: Few, spares: Few) {
  for translations in [0, 2] {
    for loss in [0, 50, 75, 100] {
      _ = audited(Settings { seed, translations, moves, crashes, servers: spares + 1, loss })
    }
  }
}

test "a seed repeats its run" {
  expect audited(Settings { seed: 7 }).events == audited(Settings { seed: 7 }).events
  expect audited(Settings { seed: 7 }).events != audited(Settings { seed: 8 }).events
}

test "a run doesn't hold on to old packets or stopped sequencers" {
  var simulation = Simulation(troubled(1))
  simulation.run_to_end((_, _) => {})
  expect simulation.parliament.next_ticket > 2000 and simulation.parliament.in_flight.size < 100
  expect simulation.parliament.chain.size > 10
  expect simulation.shortcuts.running_sequencers.size <= 2
}

import ./audit { Audit }

// Runs a simulation, and checks that it kept every rule and got every translation to every office.
fn audited(settings: Settings) -> Outcome {
  var audit = Audit()
  outcome = run(settings, (_, packet) => audit.observe(packet))
  audit.check(outcome.parliament)
  expect outcome.is_settled
  approved = List.filled_by(settings.translations, number => nth_translation(number))
  for office in outcome.parliament.offices { expect Set.of(office.log) == Set.of(approved) }
  outcome
}

const quiet = Settings { moves: 0, crashes: 0, partitions: 0, loss: 0 }

test "an undisturbed log stays in one segment" {
  expect audited(Settings { ..quiet, seed: each(0..20) }).parliament.chain.is_empty()
}

test "either rival can win a race" {
  var winners = Set<City>()
  for seed in 0..20 {
    winners.add(audited(Settings { ..quiet, seed, moves: 1 }).parliament.chain[0].home)
  }

  expect winners == Set.of([City.brussels, City.luxembourg])
}

test "every run keeps the rules and settles" {
  servers = each(1..=5)
  loss = each(0, 10, 40, 80, 100)
  for seed in 0..10 {
    _ = audited(Settings {
      seed,
      translations: 60,
      moves: 4,
      crashes: 10,
      partitions: 3,
      servers,
      loss,
    })
  }
}

test "a seed repeats its run" {
  expect audited(Settings { seed: 7 }).events == audited(Settings { seed: 7 }).events
  expect audited(Settings { seed: 7 }).events != audited(Settings { seed: 8 }).events
}

test "the log recovers by itself from each crash of a sequencer" {
  outcome = audited(Settings { ..quiet, seed: each(0..10), crashes: 30 })
  crashed = outcome.events.filter_map(((_, event)) => {
    if event is :sequencer_crashed(segment) { segment } else { none }
  })

  expect not crashed.is_empty()
  expect crashed.all(segment => segment < outcome.parliament.chain.size)
}

test "whoever brought a link about is told before it" {
  events = audited(Settings { seed: each(0..10), crashes: 30 }).events.map(timed => timed.1)
  for index, event in events {
    :linked(segment, _) = event else continue
    expect events[..index].any(earlier => {
      earlier is :move_requested(_, tried) | :timed_out(_, tried) and tried == segment
    })
  }
}

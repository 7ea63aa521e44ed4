import ./audit { Audit }

// Runs a simulation, and checks that it kept every rule and got every translation to every office.
fn audited(settings: Settings) -> Outcome {
  var audit = Audit()
  outcome = run(settings, (_, packet) => audit.observe(packet))
  audit.check(outcome.parliament)
  expect outcome.is_settled
  approved = List.filled_by(settings.translations, number => nth_translation(number))
  for office in outcome.parliament.offices { expect Set.of(office.log) == Set.of(approved) }
  outcome
}

test "an undisturbed log stays in one segment" {
  expect audited(Settings { seed: each(0..20), moves: 0, loss: 0 }).parliament.chain.is_empty()
}

test "either rival can win a race" {
  var winners = Set<City>()
  for seed in 0..20 {
    winners.add(audited(Settings { seed, moves: 1, loss: 0 }).parliament.chain[0].home)
  }

  expect winners == Set.of([City.brussels, City.luxembourg])
}

test "every run keeps the rules and settles" {
  servers = each(1..=5)
  loss = each(0, 10, 40, 80, 100)
  for seed in 0..10 {
    _ = audited(Settings { seed, translations: 60, moves: 4, servers, loss })
  }
}

test "a seed repeats its run" {
  expect audited(Settings { seed: 7 }).events == audited(Settings { seed: 7 }).events
  expect audited(Settings { seed: 7 }).events != audited(Settings { seed: 8 }).events
}

// These tests try generated plans, against what the plan's own words say must come of them.
import ./protocol { City, Language, Translation }
import ./run_audit { run_and_audit }
import ./samples { Few, french, plan_of, plan_only }
import ./settings { ServerCount, Settings }

type Hundredths = Int where 0 <= it <= 300

// Few values, so that lines often tie, overlap or repeat a translation.
type SampleAction =
  | approve(City, document: Few)
  | sit(City)
  | bid(City)
  | cancel(City)
  | crash_sequencer
  | crash_server(seat: Few, Hundredths)
  | lose_server(seat: Few)
  | crash_city(City, Hundredths)
  | cut(City, Hundredths)

fn seconds(time: Hundredths) -> Text { "{time / 100}.{(time % 100).zero_pad(2)}" }

fn SampleAction.words(self, servers: ServerCount) -> Text {
  match self {
    :approve(city, document) => "approve {city.title} {document + 1} French"
    :sit(city) => "sit {city.title}"
    :bid(city) => "bid {city.title}"
    :cancel(city) => "cancel {city.title}"
    :crash_sequencer => "crash sequencer"
    :crash_server(seat, time) => "crash server {seat % servers} {seconds(time)}"
    :lose_server(seat) => "lose server {seat % servers}"
    :crash_city(city, time) => "crash {city.title} {seconds(time)}"
    :cut(city, time) => "cut {city.title} {seconds(time)}"
  }
}

fn sitting_at(lines: [(Hundredths, SampleAction)], now: Duration) -> City? {
  var sitting: City? = none
  for (at, action) in lines {
    if 10ms * at <= now and action is :sit(city) { sitting = city }
  }

  sitting
}

fn expect_plan_is_kept(unsorted: [(Hundredths, SampleAction)], settings: Settings) {
  text = unsorted.map(((at, action)) => "{seconds(at)} {action.words(settings.servers)}").join("\n")
  outcome = run_and_audit(settings, plan_of(text, settings.servers), _ => {})

  lines = unsorted.sorted_by(timed => timed.0)
  var approved = Set<Translation>(), sittings = List<(City, List<Translation>)>()
  for (_, action) in lines {
    if action is :sit(city) { sittings.push((city, [])) }
    :approve(_, document) = action else continue
    if approved.add(french(document + 1)) and edit sittings.last() is some(sitting) {
      sitting.1.push(french(document + 1))
    }
  }

  expect outcome.sittings.map(sitting => (sitting.city, copy sitting.approved)) == sittings
  expect outcome.sittings.all(
    sitting => sitting.approved.is_empty() == (sitting.longest_wait is none)
  )
  expect outcome.parliament.offices.all(office => Set.of(office.log) == approved)
  homes = outcome.parliament.segments.map(segment => segment.home)
  if sittings.last() is some(last) { expect homes.last() == last.0 }

  // Random incidents bid too, and the events don't tell their bids apart.
  if settings.moves + settings.crashes > 0 { return }
  var back_at = Map<City, Duration>()
  for (now, event) in outcome.events {
    if event is :city_crashed(city, downtime) { back_at[city] = now + downtime }
    :bid_made(city, number) = event else continue
    expect now >= (back_at.get(city) else 0s)
    expect lines.any(((at, action)) => 10ms * at == now and action == :bid(city))
      or (sitting_at(lines, now) == city and homes[number] != city)
  }
}

test "any plan keeps the rules and settles" (
  lines: List<(Hundredths, SampleAction)>,
  seed: Int,
  spares: Few,
) {
  for loss in [0, 50] {
    expect_plan_is_kept(lines, Settings { ..plan_only, seed, servers: spares + 1, loss })
  }
}

test "any plan keeps the rules among random incidents" (
  lines: List<(Hundredths, SampleAction)>,
  seed: Int,
  moves: Few,
  crashes: Few,
) {
  expect_plan_is_kept(lines, Settings { seed, translations: 0, moves, crashes, loss: 20 })
}

// Here the lines fall within 0.3 s, so that cancels and faults land in the middle of the bids.
test "any plan keeps the rules while rivals bid and cancel" (
  lines: List<(Hundredths, SampleAction)>,
  bids: List<(Hundredths, City, Few)>,
  seed: Int,
  spares: Few,
) {
  var crowded = List<(Hundredths, SampleAction)>()
  for (at, action) in lines { crowded.push((at % 30, action)) }
  for (at, city, delay) in bids {
    crowded.push((at % 26, :bid(city)))
    crowded.push((at % 26 + delay, :cancel(city)))
  }

  for loss in [0, 50] {
    expect_plan_is_kept(crowded, Settings { ..plan_only, seed, servers: spares + 1, loss })
  }
}

test "a run settles after the only server that heard a crashed city's bid is lost" {
  lines: List<(Hundredths, SampleAction)> = [
    (0, :crash_server(1, 1)),
    (0, :bid(:luxembourg)),
    (0, :crash_city(:luxembourg, 0)),
    (1, :lose_server(2)),
  ]
  expect_plan_is_kept(lines, Settings { seed: 2, translations: 0, moves: 0, crashes: 1, loss: 20 })
}

type Dozen = Int where 0 <= it <= 12

test "random translations add just as many entries as were asked for, to any plan's" (
  approvals: List<(Hundredths, City, Few, Language)>,
  translations: Dozen,
  seed: Int,
) {
  var text = "0 sit Strasbourg\n", named = Set<Translation>()
  for (at, city, document, language) in approvals {
    text += "{seconds(at)} approve {city.title} {document + 1} {language.title}\n"
    named.add(Translation { document: document + 1, language })
  }

  outcome = run_and_audit(Settings { seed, translations }, plan_of(text), _ => {})
  log = outcome.parliament.offices[0].log
  expect log.size == named.size + translations and Set.of(log).has_all(named)

  // They're the first that the plan doesn't name, and are approved in that order.
  var unnamed = List<Translation>()
  for document in 1..=8 {
    for language in Language.all { unnamed.push(Translation { document, language }) }
  }

  unnamed.retain(each => not named.has(each))
  expect outcome.sittings[0].approved.filter(each => not named.has(each)) == unnamed[..translations]
}

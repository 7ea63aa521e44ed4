// These tests play the network by hand, to stage races that chance seldom reaches.
import random
import ./audit { Audit }
import ./samples { french }

// Delivers packets in order until there are none, and loses those that `arrives` turns down.
pub fn flush(edit parliament: Parliament, arrives: fn(Packet, Node) -> Bool) {
  while parliament.in_flight.keys().min() is some(ticket) {
    packet = parliament.in_flight.get(ticket) else panic("it's a key")
    for node in packet.message.recipients(parliament.server_count) {
      if arrives(packet, node) { parliament.deliver(ticket, node) }
    }

    parliament.discard(ticket)
  }
}

// Ticks every node this many times, and flushes the network after each.
fn Parliament.run_ticks(edit self, count: Size, arrives: fn(Packet, Node) -> Bool) {
  for _ in 0..count {
    for segment in 0..@segments.size { @tick_sequencer(segment) }
    for city in City.all { @tick_city(city) }
    flush(edit self, arrives)
  }
}

// Runs on a sound network for a while, without one of the first segment's nodes if it's `lost`.
fn Parliament.settle(edit self, lost: Node? = none) {
  @run_ticks(30, (packet, node) => packet.segment > 0 or node != lost)
}

fn Parliament.expect_everyone_sees(self, chain: [(Size, City)], documents: [Size]) {
  for office in @offices {
    expect office.chain.map(link => (link.length, link.home)) == chain
    expect office.log.map(translation => translation.document) == documents
  }
}

// Strasbourg's first translation has reached server 0 alone, and so isn't acknowledged.
fn with_one_copy() -> Parliament {
  var parliament = Parliament(3)
  parliament.approve(:strasbourg, french(1))
  parliament.tick_city(:strasbourg)
  flush(edit parliament, (_, node) => node is :sequencer | :server(0))
  parliament
}

test "two offices that submit the same translation get one entry" {
  var parliament = Parliament(3)
  for city in City.all { parliament.approve(city, french(1)) }
  parliament.settle()
  parliament.expect_everyone_sees([], [1])
}

test "three moves at once produce one successor" {
  var parliament = Parliament(3)
  parliament.approve(:brussels, french(1))
  parliament.settle()
  for city in City.all { parliament.bid(city) }
  parliament.approve(:brussels, french(2))
  parliament.settle()
  parliament.expect_everyone_sees([(1, :luxembourg)], [1, 2])
}

test "recovery keeps an unacknowledged entry that it finds, and doesn't add it again" {
  var parliament = with_one_copy()
  parliament.crash(0, :sequencer)
  parliament.settle()
  parliament.expect_everyone_sees([(1, :strasbourg)], [1])
}

test "an entry that the seal misses goes to the next segment" {
  var parliament = with_one_copy()
  parliament.bid(:brussels)
  flush(edit parliament, (_, node) => node != :server(0))
  parliament.settle()
  parliament.expect_everyone_sees([(0, :brussels)], [1])
}

test "a sealed segment's last entry outlives the one server that first held it" {
  var parliament = with_one_copy()
  parliament.bid(:brussels)
  flush(edit parliament, (packet, _) => packet.message is not :linked(_))
  parliament.settle(lost: :server(0))
  parliament.expect_everyone_sees([(1, :brussels)], [1])
}

test "a rival completes the move of a city that crashed just as it won" {
  var parliament = with_one_copy()
  parliament.bid(:brussels)
  flush(
    edit parliament,
    (packet, node) => node != :server(0) and packet.message is not :accepted(_, _),
  )
  parliament.crash(0, :city(:brussels))
  parliament.bid(:luxembourg)
  parliament.settle(lost: :server(2))
  parliament.expect_everyone_sees([(0, :brussels)], [1])
}

test "a sequencer that hasn't heard of the move can't acknowledge anything new" {
  var parliament = with_one_copy()
  parliament.bid(:brussels)
  flush(edit parliament, (_, node) => node is not :server(0) | :city(:strasbourg))
  parliament.tick_city(:strasbourg)
  flush(edit parliament, (packet, _) => packet.message is not :refused | :read(_, _))
  expect parliament.segments[0].sequencer?.acknowledged == 0
  expect parliament.offices.all(office => office.log.is_empty())
}

test "a lone mover starts again if the longest copy is lost before anyone has fetched it" {
  var parliament = with_one_copy()
  parliament.bid(:brussels)
  flush(edit parliament, (packet, node) => node != :server(0) or packet.message is :seal(_))
  for _ in 0..15 {
    parliament.tick_city(:brussels)
    flush(edit parliament, (_, node) => node != :server(0))
  }

  expect parliament.chain == [Link { length: 0, home: :brussels }]
}

test "a recovery that has to start again still keeps the log where it is" {
  var parliament = with_one_copy()
  parliament.crash(0, :sequencer)
  for _ in 0..30 {
    parliament.tick_city(:brussels)

    // Server 0 is lost just after it has reported its copy.
    is_lost = parliament.segments[0].servers[0].is_sealed()
    flush(edit parliament, (packet, node) => {
      node != :server(0) or (packet.message is :seal(_) and not is_lost)
    })

    if not parliament.chain.is_empty() { break }
  }

  expect parliament.segments[0].movers[Int(City.brussels)].ballot.round == 2
  expect parliament.chain == [Link { length: 0, home: :strasbourg }]
}

test "an office that has every entry but lacks the last link hasn't caught up" {
  city = each(City.all)
  var parliament = with_one_copy()
  parliament.settle()
  expect parliament.is_caught_up()

  parliament.bid(:brussels)
  flush(edit parliament, (packet, node) => packet.message is not :linked(_) or node != :city(city))
  expect parliament.chain.size == 1 and parliament.offices.all(office => office.log.size == 1)
  expect not parliament.is_caught_up()

  parliament.settle()
  expect parliament.is_caught_up()
  parliament.expect_everyone_sees([(1, :brussels)], [1])
}

test "a cancelled bid recovers the log where it is, with the entry that its seal found" {
  var parliament = with_one_copy()
  parliament.bid(:brussels)
  flush(edit parliament, (_, node) => node is not :server(1) | :server(2))
  expect parliament.cancel_bid(:brussels)
  parliament.settle()
  parliament.expect_everyone_sees([(1, :strasbourg)], [1])
}

test "a bid that one server has accepted can't be cancelled, since a recovery may complete it" {
  var parliament = Parliament(3)
  parliament.bid(:brussels)
  flush(edit parliament, (packet, node) => packet.message is not :propose(_) or node == :server(0))
  expect not parliament.cancel_bid(:brussels)
  parliament.settle(lost: :city(:brussels))
  expect parliament.chain == [Link { length: 0, home: :brussels }]
}

// Takes one step of a hostile network. It mostly delivers a recent packet, but may pick any that
// was ever sent, and may hand it to the wrong node.
fn Parliament.meddle(edit self, edit rng: random.Rng) {
  city = City.all[rng.below(3)]
  segment = rng.between(max(@chain.size - 1, 0), @chain.size)
  anyone = [Node.server(rng.below(@server_count)), :city(city), :sequencer][rng.below(3)]
  match rng.below(200) {
    0 => @crash(segment, anyone)
    1 => @bid(city)
    2..=5 => @approve(city, french(rng.below(20)))
    6..=8 => @tick_sequencer(segment)
    9..=19 => @tick_city(city)
    20..=22 => _ = @cancel_bid(city)
    else => if @next_ticket > 0 {
      reach = if rng.chance(0.1) { @next_ticket } else { min(@next_ticket, 2 * @server_count) }
      ticket = @next_ticket - 1 - rng.below(reach)
      for node in @in_flight[ticket].message.recipients(@server_count) {
        if rng.chance(0.6) {
          @deliver(ticket, if rng.chance(0.05) { anyone } else { node })
        }
      }
    }
  }
}

// Audits the rules all along, since a later step can make up for a copy that was missing.
fn after_meddling(server_count: Size, edit rng: random.Rng, edit audit: Audit) -> Parliament {
  var parliament = Parliament(server_count)
  for _ in 0..150 {
    first_ticket = parliament.next_ticket
    for _ in 0..20 { parliament.meddle(edit rng) }
    for ticket in first_ticket..parliament.next_ticket {
      audit.observe(parliament.in_flight[ticket])
    }

    audit.check(parliament)
  }

  parliament
}

test "a hostile network breaks no rule" {
  server_count = each(1..=5)
  var links = 0, entries = 0
  for seed in 0..40 {
    var rng = random.new(seed), audit = Audit()
    parliament = after_meddling(server_count, edit rng, edit audit)
    links += parliament.chain.size
    entries += parliament.offices[0].log.size
  }

  // The runs have to get somewhere, or they'd show nothing.
  expect links >= 80 and entries >= 80
}

fn expect_recovery_after_meddling(server_count: Size, seed: Int) {
  var rng = random.new(seed), audit = Audit()
  var parliament = after_meddling(server_count, edit rng, edit audit)
  approved =
    Set.of(parliament.offices.flat_map(office => office.log + office.pending.map(each => each)))
  var seats = List.filled_by(server_count, seat => Node.server(seat))
  rng.shuffle(edit seats)
  lost = seats[..(server_count - 1) / 2]

  for ticket in parliament.in_flight.keys() { parliament.discard(ticket) }
  parliament.run_ticks(60, (packet, node) => {
    audit.observe(packet)
    not lost.has(node)
  })

  audit.check(parliament)
  for office in parliament.offices {
    expect office.chain == parliament.chain and Set.of(office.log) == approved
  }
}

test "after a hostile network, everyone catches up without a minority of each segment's servers" {
  server_count = each(1..=5)
  for seed in 40..60 { expect_recovery_after_meddling(server_count, seed) }
}

test "everyone catches up after any hostile network" (seed: Int) {
  for server_count in 1..=5 { expect_recovery_after_meddling(server_count, seed) }
}

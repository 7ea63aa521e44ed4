// These tests check that the network's losses and repeats reach the nodes.
import ../samples { plan_of, quiet }

test "with every packet lost, no server hears anything until a second after the last incident" {
  var first_answer: Duration? = none

  // Three incidents are spread over 1.5 s.
  settings = Settings { moves: 1, crashes: 1, partitions: 1, loss: 100 }
  _ = run(settings, Plan.empty(), (at, packet) => if packet.sender is :server(_) {
    first_answer = first_answer else at
  })

  expect first_answer is some(at) and 2.5s < at < 2.6s
}

test "a run and its losses last until a second after the longer period" {
  (text, translations, calm_at) = each(
    ("1 crash Brussels 99", 5, 101s),
    ("100 approve Brussels 1 French", 5, 101s),
    ("1 crash Brussels 1", 100, 5s),
  )
  var simulation = Simulation(Settings { ..quiet, translations, loss: 100 }, plan_of(text))
  var first_answer: Duration? = none
  simulation.run_to_end((at, packet) => if packet.sender is :server(_) {
    first_answer = first_answer else at
  })

  expect simulation.is_settled() and first_answer is some(at) and calm_at < at < calm_at + 100ms
}

test "a packet that the network repeats is delivered twice" {
  var simulation = after_a_move(1)
  simulation.agenda = Heap()
  for _ in 0..1000 { simulation.post(0, 1, :sequencer, [:server(0)]) }
  deliveries = simulation.agenda.unordered().count(each => each.task is :deliver(_, _, _))
  expect 1005 < deliveries < 1040
}

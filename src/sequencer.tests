import ./samples { french, run_at }

test "a repeated translation is sent again, at the same offset" {
  var sequencer = Sequencer(3)
  expect sequencer.receive(:submit(french(1))) == :store(run_at(0, [1]))
  expect sequencer.receive(:submit(french(2))) == :store(run_at(0, [1, 2]))
  expect sequencer.receive(:submit(french(1))) == :store(run_at(0, [1, 2]))
}

test "an entry is acknowledged once a majority holds it" {
  var sequencer = Sequencer(3)
  for document in 1..=3 { _ = sequencer.receive(:submit(french(document))) }
  expect sequencer.receive(:stored(0, 2)) is none
  expect sequencer.receive(:stored(0, 2)) is none
  expect sequencer.receive(:stored(0, 1)) is none
  expect sequencer.receive(:stored(2, 3)) == :acknowledged(run_at(0, [1, 2]))
  expect sequencer.heartbeat() == :heartbeat(2)
  expect sequencer.receive(:stored(1, 3)) == :acknowledged(run_at(2, [3]))
  expect sequencer.receive(:submit(french(1))) is none
}

test "half of the servers aren't a majority" {
  var sequencer = Sequencer(4)
  _ = sequencer.receive(:submit(french(1)))
  for seat in 0..2 { expect sequencer.receive(:stored(seat, 1)) is none }
  expect sequencer.receive(:stored(2, 1)) == :acknowledged(run_at(0, [1]))
}

import ./samples { french, run_at }

const after_two = Link { length: 2, home: :luxembourg }

test "a reader joins segments into one sequence, and skips nothing" {
  var office = Office(:brussels)
  expect not office.receive(0, :acknowledged(run_at(1, [2])))
  expect office.receive(0, :acknowledged(run_at(0, [1])))
  expect not office.receive(0, :linked(after_two))
  expect not office.receive(1, :acknowledged(run_at(0, [3])))
  expect office.receive(0, :page(:brussels, run_at(0, [1, 2])))
  expect office.receive(0, :linked(after_two))
  expect not office.receive(0, :linked(after_two))
  expect office.receive(1, :acknowledged(run_at(0, [3])))
  expect office.log == run_at(0, [1, 2, 3]).entries
  expect office.requests() == [:read(:brussels, 1)]
}

test "a translation goes to the next segment only if the sealed one lacks it" {
  var office = Office(:brussels)
  for document in [2, 3, 2] { office.approve(french(document)) }
  expect office.requests() == [:read(:brussels, 0), :submit(french(2))]
  _ = office.receive(0, :page(:brussels, run_at(0, [1, 2])))
  _ = office.receive(0, :linked(after_two))
  expect office.requests() == [:read(:brussels, 0), :submit(french(3))]
  _ = office.receive(1, :acknowledged(run_at(0, [3])))
  office.approve(french(1))
  expect office.pending.is_empty()
}

import ./samples { french, run_at }

const after_two = Link { length: 2, home: :luxembourg }

test "a reader joins segments into one sequence, and skips nothing" {
  var office = Office(:brussels)
  expect not office.receive(0, :acknowledged(run_at(1, [2])))
  expect office.receive(0, :acknowledged(run_at(0, [1])))
  expect not office.receive(0, :linked(after_two))
  expect not office.receive(1, :acknowledged(run_at(0, [3])))
  expect office.receive(0, :page(:brussels, run_at(0, [1, 2])))
  expect office.receive(0, :linked(after_two))
  expect not office.receive(0, :linked(after_two))
  expect office.receive(1, :acknowledged(run_at(0, [3])))
  expect office.log == run_at(0, [1, 2, 3]).entries
  expect office.requests() == [:read(:brussels, 1)]
}

test "a translation goes to the next segment only if the sealed one lacks it" {
  var office = Office(:brussels)
  for document in [2, 3, 2] { office.approve(french(document)) }
  expect office.requests() == [:read(:brussels, 0), :submit(french(2))]
  _ = office.receive(0, :page(:brussels, run_at(0, [1, 2])))
  _ = office.receive(0, :linked(after_two))
  expect office.requests() == [:read(:brussels, 0), :submit(french(3))]
  _ = office.receive(1, :acknowledged(run_at(0, [3])))
  office.approve(french(1))
  expect office.pending.is_empty()
}

test "an office submits one translation at a time, in the order that it approved them" {
  var office = Office(:brussels)
  documents: List<Size> = [5, 9, 2, 7]
  for document in documents { office.approve(french(document)) }
  for offset, document in documents {
    expect office.requests() == [:read(:brussels, offset), :submit(french(document))]
    _ = office.receive(0, :acknowledged(run_at(offset, [document])))
  }

  expect office.requests() == [:read(:brussels, 4)]
}

test "a translation that another city got in first is skipped when its turn comes" {
  var office = Office(:brussels)
  for document in [1, 2, 3] { office.approve(french(document)) }
  _ = office.receive(0, :acknowledged(run_at(0, [2])))
  expect office.requests() == [:read(:brussels, 1), :submit(french(1))]
  _ = office.receive(0, :acknowledged(run_at(1, [1])))
  expect office.requests() == [:read(:brussels, 2), :submit(french(3))]
}

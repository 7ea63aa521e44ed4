import ./samples { french }

test "a translation belongs to the sitting in which it was first approved, or to none" {
  var sittings = Sittings()
  sittings.record_approval(:brussels, french(1), 0s)
  sittings.begin(:strasbourg, 0s)
  for document in [1, 2, 2] { sittings.record_approval(:luxembourg, french(document), 1s) }
  sittings.begin(:brussels, 2s)
  for document in [1, 2, 3] { sittings.record_approval(:brussels, french(document), 2s) }
  expect sittings.begun.map(sitting => copy sitting.approved) == [[french(2)], [french(3)]]
}

test "a wait runs from the first approval until that office reads it, even in a later sitting" {
  var sittings = Sittings()
  sittings.begin(:strasbourg, 0s)
  sittings.record_approval(:brussels, french(1), 1s)
  sittings.record_approval(:luxembourg, french(1), 2s)
  sittings.record_approval(:brussels, french(2), 3s)
  sittings.begin(:brussels, 4s)
  sittings.record_reading(:strasbourg, [french(1), french(2)], 5s)
  sittings.record_reading(:brussels, [french(1), french(2)], 7s)
  sittings.record_reading(:luxembourg, [french(1), french(2)], 20s)
  expect sittings.begun.map(sitting => sitting.longest_wait) == [some(6s), none]
}

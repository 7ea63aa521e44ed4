import ./parliament { Parliament }
import ./protocol { Link }
import ./samples { run_at }

test "positions run on across segments, even an empty one" {
  var reader = Office(:brussels)
  _ = reader.receive(0, :acknowledged(run_at(0, [7, 8])))
  _ = reader.receive(0, :linked(Link { length: 2, home: :brussels }))
  _ = reader.receive(1, :linked(Link { length: 0, home: :luxembourg }))
  _ = reader.receive(2, :acknowledged(run_at(0, [9])))
  expect chain_lines(reader) == [
    "segment 0  Strasbourg  sealed  positions 0-1",
    "segment 1  Brussels    sealed  empty",
    "segment 2  Luxembourg  open    position 2",
  ]
  expect entry_lines(reader) == [
    "0  segment 0  Strasbourg  document 7 in French",
    "1  segment 0  Strasbourg  document 8 in French",
    "2  segment 2  Luxembourg  document 9 in French",
  ]
}

test "a stalled run says so" {
  outcome = Outcome { parliament: Parliament(3), events: [], is_settled: false }
  expect describe(outcome).ends_with(
    "\n\nThe run stalled. Strasbourg has read 0 entries in 1 segment. "
      + "Brussels has read 0 entries in 1 segment. Luxembourg has read 0 entries in 1 segment."
  )
}

test "a renewed bid names both the mover and the bidder" {
  expect describe_event(:bid_renewed(:brussels, 4, :luxembourg))
    == "Brussels times out, and renews Luxembourg's bid to follow segment 4"
}

test describe_event {
  :server_crashed(4, 2, 300ms)    => "server 2 of segment 4 crashes, and is down for 300ms"
  :server_lost(4, 2)              => "server 2 of segment 4 is lost for good"
  :city_crashed(:brussels, 300ms) => "Brussels's mover crashes, and is down for 300ms"
  :cut_off(:luxembourg, 300ms)    => "Luxembourg is cut off for 300ms"
}

test "a sitting's line has its longest wait, unless it's brief" {
  var reader = Office(:brussels)
  _ = reader.receive(0, :acknowledged(run_at(0, [1])))
  _ = reader.receive(0, :linked(Link { length: 1, home: :brussels }))
  _ = reader.receive(1, :acknowledged(run_at(0, [2, 3, 4])))
  sitting = Sitting { city: :brussels, start: 2s, approved: reader.log[..3], longest_wait: 412ms }
  line = "Brussels from 2.000s: 3 approved, 2 logged there"
  expect sitting_lines(reader, [sitting], is_brief: false) == ["{line}, longest wait 0.412s"]
  expect sitting_lines(reader, [sitting], is_brief: true) == [line]
}

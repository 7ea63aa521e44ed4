fn Network.count_of_1000(edit self, copies: Int, now: Duration) -> Int {
  var count = 0
  for _ in 0..1000 {
    if @arrivals(:brussels, :strasbourg, now).size == copies { count += 1 }
  }

  count
}

test "packets are lost at the given rate until the network calms, and some are repeated" {
  var network = Network(random.new(1), loss: 30, lossy_until: 1s)
  expect 250 < network.count_of_1000(copies: 0, now: 0s) < 350
  expect network.count_of_1000(copies: 0, now: 1s) == 0
  expect 5 < network.count_of_1000(copies: 2, now: 1s) < 40
}

test "a city that's cut off can only reach itself, until its longest outage ends" {
  var network = Network(random.new(1), loss: 0, lossy_until: 0s)
  network.cut_off(:brussels, until: 1.5s)
  network.cut_off(:brussels, until: 3s)
  network.cut_off(:brussels, until: 1s)
  expect network.arrivals(:brussels, :strasbourg, 2s).is_empty()
  expect network.arrivals(:strasbourg, :brussels, 2s).is_empty()
  expect not network.arrivals(:brussels, :brussels, 2s).is_empty()
  expect not network.arrivals(:brussels, :strasbourg, 3s).is_empty()
}

// Clockwise from Acapulco.
fn chances(wake: Wake) -> List<Int> { Port.all.map(port => Int(chance_bound_for(wake, port))) }

test "before a ship does anything, every port is as likely as any other" {
  expect chances(Wake {}) == List.filled(10, 40)
}

test "a pickup is certain, and makes the far side of the chart unlikely" {
  expect chances(Wake { pickups: [:lima] }) == [50, 38, 100, 38, 50, 29, 25, 19, 25, 29]
}

test "a sailing and a pickup show which way around a ship is going" {
  wake = Wake { calls: [:acapulco], pickups: [:lima] }
  expect chances(wake) == [0, 34, 100, 50, 67, 34, 17, 0, 0, 0]
}

test "after three calls, home is one of the next two ports" {
  wake = Wake { calls: [:lima, :panama, :monterey] }
  expect chances(wake) == [0, 0, 0, 0, 0, 0, 0, 50, 50, 0]
  expect possible_routes(wake).size == 2
}

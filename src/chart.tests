fn ports_of(route: Route) -> List<Port> { List.filled_by(route_length, leg => route.port(leg)) }

// How many ports clockwise it is from each call to the next.
fn steps_of(route: Route) -> List<Int> {
  ports = ports_of(route)
  List.filled_by(route_length - 1, at => (Int(ports[at + 1]) - Int(ports[at])).floor_mod(10))
}

expect Port.all.size == port_count
expect ports_of(Route { number: 0 }) == [:acapulco, :panama, :lima, :chiloe]
expect ports_of(Route { number: 159 }) == [:monterey, :manila, :tahiti, :chiloe]

test "a route keeps going one way around, and skips one port at most" {
  steps = steps_of(each(all_routes()))
  expect steps.all(step => step is 1 | 2) or steps.all(step => step is 8 | 9)
}

test "no two routes are the same" { expect Set.of(all_routes().map(ports_of)).size == 160 }

test "a port that has been called at is no longer ahead" {
  route = Route { number: 0 }
  expect route.is_bound_for(:panama, from: 1) and not route.is_bound_for(:panama, from: 2)
  expect route.leg_to(:chiloe, from: 0) == 3 and route.leg_to(:tahiti, from: 0) is none
}

// Guessing where a ship is bound. A Wake is the only evidence, and every route that fits it counts
// as equally likely.
import ./chart { Port, Route, all_routes }
import ./wake { Wake, is_left_by }

pub type Percent = Int where 0 <= it <= 100

// Returns whether a ship on this route could have left this wake.
pub fn fits(route: Route, wake: Wake) -> Bool {
  claim result == is_left_by(wake, route)

  for leg, port in wake.calls {
    if route.port(leg) != port { return false }
  }

  wake.pickups.all(port => route.is_bound_for(port, from: 0))
}

pub fn possible_routes(wake: Wake) -> List<Route> {
  claim every route: Route { result.has(route) == is_left_by(wake, route) }
  claim result == all_routes().filter(route => is_left_by(wake, route))

  all_routes().filter(route => fits(route, wake))
}

// Returns the chance that the ship has yet to call at `port`. It's rounded up, so that 0 means that
// the port is ruled out.
pub fn chance_bound_for(wake: Wake, port: Port) -> Percent {
  // A port is ruled out exactly when no route that fits the evidence has it ahead.
  claim (result == 0) == every route: Route {
    if is_left_by(wake, route) { not route.is_bound_for(port, from: wake.next_leg()) }
  }

  // It's the share of the routes that fit the evidence that have the port ahead.
  spec fitting = all_routes().filter(route => is_left_by(wake, route))
  spec ahead = fitting.count(route => route.is_bound_for(port, from: wake.calls.size))
  claim if fitting.size > 0 {
    (result - 1) * fitting.size < 100 * ahead <= result * fitting.size
  }

  routes = possible_routes(wake)
  matches = routes.count(route => route.is_bound_for(port, from: wake.next_leg()))
  if matches == 0 { 0 } else { (100 * matches).ceil_div(routes.size) }
}

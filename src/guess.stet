// Guessing where a ship is bound. A Wake is the only evidence, and every route that fits it counts
// as equally likely.
import ./chart { Leg, Port, Route, all_routes, route_length }
import ./outlook { hold_limit }
import ./wake { Wake, is_left_by }

pub type Percent = Int where 0 <= it <= 100

// Returns whether a ship on this route could have left this wake.
pub fn fits(route: Route, wake: Wake) -> Bool {
  claim result == is_left_by(wake, route)

  for leg, port in wake.calls {
    if route.port(leg) != port { return false }
  }

  wake.pickups.all(port => route.is_bound_for(port, from: 0))
}

pub fn possible_routes(wake: Wake) -> List<Route> {
  claim every route: Route { result.has(route) == is_left_by(wake, route) }
  claim result == all_routes().filter(route => is_left_by(wake, route))

  all_routes().filter(route => fits(route, wake))
}

// Returns the chance that the ship has yet to call at `port`. It's rounded up, so that 0 means that
// the port is ruled out.
pub fn chance_bound_for(wake: Wake, port: Port) -> Percent {
  // A port is ruled out exactly when no route that fits the evidence has it ahead.
  claim (result == 0) == every route: Route {
    if is_left_by(wake, route) { not route.is_bound_for(port, from: wake.next_leg()) }
  }

  // It's the share of the routes that fit the evidence that have the port ahead.
  spec fitting = all_routes().filter(route => is_left_by(wake, route))
  spec ahead = fitting.count(route => route.is_bound_for(port, from: wake.calls.size))
  claim if fitting.size > 0 {
    (result - 1) * fitting.size < 100 * ahead <= result * fitting.size
  }

  routes = possible_routes(wake)
  matches = routes.count(route => route.is_bound_for(port, from: wake.next_leg()))
  if matches == 0 { 0 } else { (100 * matches).ceil_div(routes.size) }
}

// Of the `out_of` routes that fit a wake, `routes` end at `port`. A rounded Percent wouldn't do,
// since a wager can turn on exactly 1 in 3.
pub data HomeGuess { port: Port, routes: Size, out_of: Size }

pub spec fn count_fitting(wake: Wake) -> Int {
  all_routes().filter(route => is_left_by(wake, route)).size
}

pub spec fn count_ending_at(wake: Wake, port: Port) -> Int {
  all_routes().filter(route => is_left_by(wake, route)).count(route => route.port(3) == port)
}

// Returns the port where the ship's route is likeliest to end, alphabetically first in a tie.
pub fn likeliest_home(wake: Wake) -> HomeGuess {
  claim result.routes == count_ending_at(wake, result.port) and result.out_of == count_fitting(wake)
  claim every other: Port { count_ending_at(wake, other) <= result.routes }

  fitting = possible_routes(wake)
  var best = Port.all[0]
  for at, port in Port.all {
    invariant every other: Port {
      if Int(other) < at { count_homes(fitting, other) <= count_homes(fitting, best) }
    }

    lead = count_homes(fitting, port) - count_homes(fitting, best)
    if lead > 0 or (lead == 0 and port.title < best.title) { best = port }
  }

  HomeGuess { port: best, routes: count_homes(fitting, best), out_of: fitting.size }
}

fn count_homes(routes: [Route], port: Port) -> Size { routes.count(route => route.home() == port) }

// Returns whether the ship could pick up mail for `port` within this many turns, on any route that
// fits its wake. If its hold is full, it has to spend turns on sailing until it lands something.
pub fn could_take(wake: Wake, port: Port, turns: Size) -> Bool {
  claim if result { turns > 0 }

  for leg in wake.next_leg()..min(wake.next_leg() + turns, route_length) {
    if all_routes().any(route => fits(route, wake) and takes_on(route, leg, wake, port)) {
      return true
    }
  }

  false
}

// Just before it sails `leg`, a ship still holds what it picked up for the ports ahead.
fn takes_on(route: Route, leg: Leg, wake: Wake, port: Port) -> Bool {
  route.is_bound_for(port, from: leg)
    and wake.pickups.count(held => route.is_bound_for(held, from: leg)) < hold_limit
}

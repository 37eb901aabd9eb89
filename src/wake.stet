// What everyone has seen a ship do.
import ./chart { Leg, Port, Route, route_length }

// A ship only reaches its home port when the voyage ends, so that's never among its calls.
pub type Calls = List<Port> where it.size < route_length

pub data Wake {
  // The ports that it has sailed to, in order.
  calls: Calls = [],
  // The ports that it has picked up mail for.
  pickups: List<Port> = [],
}

pub fn Wake.next_leg(self) -> Leg { @calls.size }

pub fn Wake.has_only_home_left(self) -> Bool { @next_leg() == route_length - 1 }

// The ship made these calls in its route's order, and took mail only for ports on that route.
pub spec fn is_left_by(wake: Wake, route: Route) -> Bool {
  (every leg, port in wake.calls { route.port(leg) == port })
    and every port in wake.pickups { route.is_bound_for(port, from: 0) }
}

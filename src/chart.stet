// The ports around the island, and the routes that a ship can be dealt.

// In clockwise order. The last is next to the first.
pub table Port | title: Str {
  acapulco     | "Acapulco"
  panama       | "Panama"
  lima         | "Lima"
  chiloe       | "Chiloe"
  rapa_nui     | "Rapa Nui"
  tahiti       | "Tahiti"
  sydney       | "Sydney"
  manila       | "Manila"
  honolulu     | "Honolulu"
  monterey     | "Monterey"
}

pub const port_count = 10
pub const route_length = 4

// A route can start at any port, go either way around, and skip a port or not on each of 3 steps.
pub const route_count = port_count * 2 * 8

// A position in a route. The last leg ends at the ship's home port.
pub type Leg = Int where 0 <= it < route_length

pub type RouteNumber = Int where 0 <= it < route_count

// Routes are numbered, so that it's easy to deal one and to consider them all.
pub data Route { number: RouteNumber }

pub fn all_routes() -> List<Route> {
  // Each is listed once, so that counting these weighs them all alike.
  claim every route: Route { result.has(route) }
  claim result.size == route_count and every at, route in result { route.number == at }

  routes = List.filled_by(route_count, number => Route { number })
  prove every route: Route { routes[route.number] == route }
  routes
}

pub fn Route.port(self, leg: Leg) -> Port {
  (start, shape) = (@number % port_count, @number / port_count)
  (is_clockwise, skips) = (shape < 8, shape % 8)
  distances = [0, 1 + skips % 2, 2 + skips % 2 + skips / 2 % 2, 3 + Int(u8(skips).count_ones())]
  offset = if is_clockwise { distances[leg] } else { port_count - distances[leg] }
  Port.all[(start + offset) % port_count]
}

pub fn Route.home(self) -> Port { @port(route_length - 1) }

// Returns whether the route calls at `port` on the leg `from` or a later one.
pub fn Route.is_bound_for(self, port: Port, from: Leg) -> Bool {
  claim result == any leg in from..route_length { @port(leg) == port }

  @leg_to(port, from) is not none
}

// Returns the first leg, counting from the leg `from`, that ends at `port`.
pub fn Route.leg_to(self, port: Port, from: Leg) -> Leg? {
  for leg in from..route_length {
    if @port(leg) == port { return leg }
  }

  none
}

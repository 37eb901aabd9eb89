// What everyone has seen a ship do.
import ./chart { Leg, Port, route_length }

// A ship only reaches its home port when the voyage ends, so that's never among its calls.
pub type Calls = List<Port> where it.size < route_length

pub data Wake {
  // The ports that it has sailed to, in order.
  calls: Calls = [],
  // The ports that it has picked up mail for.
  pickups: List<Port> = [],
}

pub fn Wake.next_leg(self) -> Leg { @calls.size }

pub fn Wake.has_only_home_left(self) -> Bool { @next_leg() == route_length - 1 }

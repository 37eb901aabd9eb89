// The captains, their letters, and the places that a letter can be.
import ./chart { Port }

// In the order of their turns.
pub table Captain | title: Str {
  you             | "You"
  ada             | "Ada"
  bo              | "Bo"
  cruz            | "Cruz"
}

pub const captain_count = 4

// Postage is in pence.
pub table Kind | title: Str | postage: Int {
  note         | "note"     | 2
  bill         | "bill"     | 3
  poem         | "poem"     | 4
  diary        | "diary"    | 5
}

pub type Place =
  | hand  // its writer's
  | barrel
  | hold(carrier: Captain)
  | destination(carrier: Captain)

// A letter records its own place, so it's always in exactly one.
pub data Letter { writer: Captain, port: Port, kind: Kind, place: Place }

// A position in the list of all the letters that have been written, which only grows.
pub type LetterId = Size

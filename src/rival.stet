// How a computer captain chooses a move: it puts a value on each one, and makes the best.
//
// Values are in hundredths of a penny. The weights were tuned by playing captains against each
// other.
import ./chart { Port, route_length }
import ./guess { Percent }
import ./mail { Captain, Letter, LetterId }
import ./outlook { Outlook, hand_limit, week_count }
import ./rules { Move }

// A rival who's bound the right way may still pass a letter over.
const percent_collected = 90

// A letter for a later port takes up room in the hold for longer.
const cost_per_leg_carried = 80

// The reasons to sail.
const value_per_new_letter = 30
const value_per_freed_space = 50
const value_per_week_behind = 25

const weeks_per_leg = 4

// It uses no port, so what the captain sees is all that it has to go on.
pub fn choose(seen: Outlook) -> Move uses nothing {
  claim rules.refusal(seen, result) is none

  rules.allowed_moves(seen).max_by(move => value(seen, move))
    else panic("it isn't this captain's turn")
}

fn value(seen: Outlook, move: Move) -> Int {
  match move {
    :drop(id) => value_in_barrel(seen, known_letter(seen, id))
    :swap(dropped, withdrawn) => value_in_barrel(seen, known_letter(seen, dropped))
      - value_in_barrel(seen, known_letter(seen, withdrawn))
    :pick_up(id) => value_in_hold(seen, known_letter(seen, id))
    :sail => value_of_sailing(seen)
    :wait => 0
  }
}

fn known_letter(seen: Outlook, id: LetterId) -> Letter {
  seen.letter(id) else panic("an allowed move names only letters that the captain can see")
}

fn value_in_barrel(seen: Outlook, letter: Letter) -> Int {
  letter.kind.postage * chance_wanted(seen, letter.port) * percent_collected / 100
}

// Returns the chance that at least one other captain is bound for `port`.
pub fn chance_wanted(seen: Outlook, port: Port) -> Percent {
  var unwanted: Percent = 100
  for other in Captain.all {
    if other == seen.captain { continue }
    unwanted = unwanted * (100 - guess.chance_bound_for(seen.wake(other), port)) / 100
  }

  100 - unwanted
}

fn value_in_hold(seen: Outlook, letter: Letter) -> Int {
  postage = letter.kind.postage * 100

  // Near the end, there's no time to use the room for anything else.
  if weeks_left(seen) < 2 { return postage }

  next_leg = seen.wake(seen.captain).next_leg()
  leg = seen.route.leg_to(letter.port, from: next_leg) else panic("a pickup is on the route")
  postage - cost_per_leg_carried * (leg - next_leg)
}

fn value_of_sailing(seen: Outlook) -> Int {
  if weeks_left(seen) == 0 { return 0 }

  new_letters = hand_limit - seen.letters_in(:hand).size
  cargo = seen.letters_in(:hold(seen.captain))
  freed_spaces = cargo.count(((_, letter)) => letter.port == seen.next_port())
  sailings_left = route_length - 1 - seen.wake(seen.captain).next_leg()
  weeks_behind = sailings_left * weeks_per_leg - weeks_left(seen)
  new_letters * value_per_new_letter
    + freed_spaces * value_per_freed_space
    + weeks_behind * value_per_week_behind
}

// Doesn't count this week.
fn weeks_left(seen: Outlook) -> Int { week_count - seen.week() }

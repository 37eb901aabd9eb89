// How a computer captain chooses a move: it puts a value on each one, and makes the best.
//
// Values are in hundredths of a penny. The weights were tuned by playing captains against each
// other.
import ./chart { Port, route_length }
import ./guess { Percent }
import ./mail { Captain, Letter, LetterId, captain_count }
import ./outlook { Outlook, hand_limit, turn_count, week_count }
import ./rules { Move }

// A rival who's bound the right way may still pass a letter over.
const percent_collected = 90

// A letter for a later port takes up room in the hold for longer.
const cost_per_leg_carried = 80

// The reasons to sail.
const value_per_new_letter = 30
const value_per_freed_space = 50
const value_per_week_behind = 25

const weeks_per_leg = 4

// The chance that the guesses give of some rival who could take its mail calling at `port`.
spec fn guessed_demand(seen: Outlook, port: Port) -> Int {
  misses = Captain.all.map(ship => {
    wake = seen.wakes[Int(ship)]
    if ship != seen.captain and guess.could_take(wake, port, seen.turns_left(ship)) {
      100 - guess.chance_bound_for(wake, port)
    } else {
      100
    }
  })

  100 - misses[0] * misses[1] / 100 * misses[2] / 100 * misses[3] / 100
}

// How much the guesses favor leaving the letter `id`. Only the wakes are evidence.
spec fn favor(seen: Outlook, id: LetterId) -> Int {
  opaque
  letter = seen.letter(id) else return 0
  letter.kind.postage * guessed_demand(seen, letter.port) * percent_collected / 100
}

// One of the turns still to come is that of a rival who may be bound for `port`.
spec fn may_be_collected(seen: Outlook, port: Port) -> Bool {
  any turn in seen.turns_taken + 1..turn_count {
    ship = turn % captain_count
    ship != Int(seen.captain) and guess.chance_bound_for(seen.wakes[ship], port) > 0
  }
}

// It uses no port, so what the captain sees is all that it has to go on.
pub fn choose(seen: Outlook) -> Move uses nothing {
  require seen.turn() == seen.captain
  claim never panics
  claim terminates
  claim rules.refusal(seen, result) is none
  claim every move: Move {
    if rules.refusal(seen, move) is none { value(seen, move) <= value(seen, result) }
  }

  // It only leaves mail for a port that some rival with a turn left may be bound for.
  claim if result is :drop(id) | :swap(id, _) {
    seen.letter(id) is some(letter) and may_be_collected(seen, letter.port)
  }

  // It leaves the letter that its guesses favor most, and never one that no rival can want.
  claim if result is :drop(dropped) | :swap(dropped, _) {
    favor(seen, dropped) > 0 and every id in 0..seen.letters.size {
      if seen.letter(id)?.place == :hand { favor(seen, id) <= favor(seen, dropped) }
    }
  }

  // It takes back the one that they favor least, and only for a better one.
  claim if result is :swap(dropped, withdrawn) {
    favor(seen, withdrawn) < favor(seen, dropped) and every id in 0..seen.letters.size {
      if seen.letter(id) is some(letter)
          and letter.place is :barrel
          and letter.writer == seen.captain {
        favor(seen, withdrawn) <= favor(seen, id)
      }
    }
  }

  // It never waits when it could leave better mail.
  claim if result is :wait {
    every move: Move {
      if rules.refusal(seen, move) is none {
        match move {
          :drop(id) => favor(seen, id) == 0
          :swap(dropped, withdrawn) => favor(seen, dropped) <= favor(seen, withdrawn)
          :pick_up(_) | :sail | :wait => true
        }
      }
    }
  }

  // Waiting comes first in the list, so it wins a tie.
  best = rules.allowed_moves(seen).max_by(move => value(seen, move))
    else panic("it isn't this captain's turn")

  prove if best is not :wait { value(seen, best) > value(seen, :wait) }
  proof beats_other_letters(seen, best)
  if best is :drop(id) | :swap(id, _) {
    proof favored_mail_may_be_collected(seen, id)
  }

  best
}

proof fn favored_mail_may_be_collected(seen: Outlook, id: LetterId) {
  require seen.turn() == seen.captain and favor(seen, id) > 0
  claim seen.letter(id) is some(letter) and may_be_collected(seen, letter.port)

  letter = seen.letter(id) else return
  prove every ship in 0..captain_count {
    last_turn = turn_count - captain_count + ship
    if ship != Int(seen.captain)
        and last_turn >= seen.turns_taken
        and guess.chance_bound_for(seen.wakes[ship], letter.port) > 0 {
      last_turn > seen.turns_taken
        and last_turn % captain_count == ship
        and may_be_collected(seen, letter.port)
    }
  }
}

// The best drop or swap has been compared with the same move for each other letter, since that's
// allowed too.
proof fn beats_other_letters(seen: Outlook, best: Move) {
  require rules.refusal(seen, best) is none
  require every move: Move {
    if rules.refusal(seen, move) is none { value(seen, move) <= value(seen, best) }
  }

  claim if best is :drop(_) {
    every id in 0..seen.letters.size {
      if seen.letter(id)?.place == :hand {
        rules.refusal(seen, :drop(id)) is none and favor(seen, id) <= value(seen, best)
      }
    }
  }

  claim if best is :swap(_, withdrawn) {
    every id in 0..seen.letters.size {
      if seen.letter(id)?.place == :hand {
        rules.refusal(seen, :swap(id, withdrawn)) is none
          and favor(seen, id) - favor(seen, withdrawn) <= value(seen, best)
      }
    }
  }

  claim if best is :swap(dropped, _) {
    every id in 0..seen.letters.size {
      if seen.letter(id) is some(letter)
          and letter.place is :barrel
          and letter.writer == seen.captain {
        rules.refusal(seen, :swap(dropped, id)) is none
          and favor(seen, dropped) - favor(seen, id) <= value(seen, best)
      }
    }
  }
}

fn value(seen: Outlook, move: Move) -> Int {
  proved require rules.refusal(seen, move) is none
  claim never panics
  claim if move is :wait { result == 0 }
  claim if move is :drop(id) { result == favor(seen, id) }
  claim if move is :swap(dropped, withdrawn) {
    result == favor(seen, dropped) - favor(seen, withdrawn)
  }

  match move {
    :drop(id) => value_in_barrel(seen, known_letter(seen, id))
    :swap(dropped, withdrawn) => value_in_barrel(seen, known_letter(seen, dropped))
      - value_in_barrel(seen, known_letter(seen, withdrawn))
    :pick_up(id) => value_in_hold(seen, known_letter(seen, id))
    :sail => value_of_sailing(seen)
    :wait => 0
  }
}

// Beyond the pickups in the wakes, rivals' letters make no difference to the value of a move,
// unless it picks that very letter up.
pub proof fn other_mail_is_no_evidence(a: Outlook, b: Outlook, move: Move) {
  require rules.refusal(a, move) is none and rules.refusal(b, move) is none
  require a.captain == b.captain and a.route == b.route
  require a.wakes == b.wakes and a.turns_taken == b.turns_taken
  require a.letters_in(:hand) == b.letters_in(:hand)
  require a.letters_in(:hold(a.captain)) == b.letters_in(:hold(a.captain))
  require match move {
    :drop(id) | :pick_up(id) => a.letter(id) == b.letter(id)
    :swap(dropped, withdrawn) =>
      a.letter(dropped) == b.letter(dropped) and a.letter(withdrawn) == b.letter(withdrawn)
    :sail | :wait => true
  }

  claim value(a, move) == value(b, move)
}

fn known_letter(seen: Outlook, id: LetterId) -> Letter {
  seen.letter(id) else panic("an allowed move names only letters that the captain can see")
}

fn value_in_barrel(seen: Outlook, letter: Letter) -> Int {
  letter.kind.postage * chance_wanted(seen, letter.port) * percent_collected / 100
}

// Returns the chance that at least one other captain is bound for `port`, among those who have the
// turns and the room to pick its mail up.
pub fn chance_wanted(seen: Outlook, port: Port) -> Percent {
  claim result == guessed_demand(seen, port)

  var unwanted: Percent = 100
  for other in Captain.all {
    wake = seen.wake(other)
    if other == seen.captain or not guess.could_take(wake, port, seen.turns_left(other)) {
      continue
    }

    unwanted = unwanted * (100 - guess.chance_bound_for(wake, port)) / 100
  }

  100 - unwanted
}

fn value_in_hold(seen: Outlook, letter: Letter) -> Int {
  postage = letter.kind.postage * 100

  // Near the end, there's no time to use the room for anything else.
  if weeks_left(seen) < 2 { return postage }

  next_leg = seen.wake(seen.captain).next_leg()
  leg = seen.route.leg_to(letter.port, from: next_leg) else panic("a pickup is on the route")
  postage - cost_per_leg_carried * (leg - next_leg)
}

fn value_of_sailing(seen: Outlook) -> Int {
  if weeks_left(seen) == 0 { return 0 }

  new_letters = hand_limit - seen.letters_in(:hand).size
  cargo = seen.letters_in(:hold(seen.captain))
  freed_spaces = cargo.count(((_, letter)) => letter.port == seen.next_port())
  sailings_left = route_length - 1 - seen.wake(seen.captain).next_leg()
  weeks_behind = sailings_left * weeks_per_leg - weeks_left(seen)
  new_letters * value_per_new_letter
    + freed_spaces * value_per_freed_space
    + weeks_behind * value_per_week_behind
}

// Doesn't count this week.
fn weeks_left(seen: Outlook) -> Int { week_count - seen.week() }

// The terms that voyage.stet's claims use. They state the rules a second time, so they're kept
// apart from the code that they check.
part of voyage

spec fn has_room(letters: [Letter], captain: Captain) -> Bool {
  count_written(letters, captain, :hand) <= hand_limit
    and count_written(letters, captain, :barrel) <= barrel_limit
    and count_held(letters, captain) <= hold_limit
}

spec fn count_written(letters: [Letter], writer: Captain, place: Place) -> Int {
  letters.count(letter => letter.place == place and letter.writer == writer)
}

spec fn count_held(letters: [Letter], carrier: Captain) -> Int {
  letters.count(letter => letter.place == :hold(carrier))
}

// The moves that README.md allows. This is said of the game itself, where rules.stet works from
// what the mover sees.
spec fn is_legal(game: Voyage, mover: Captain, move: Move) -> Bool {
  (letters, leg) = (game.letters, game.wakes[Int(mover)].calls.size)
  game.turns_taken < turn_count and game.turns_taken % captain_count == Int(mover) and match move {
    :drop(id) =>
      is_own(letters, id, mover, :hand) and count_written(letters, mover, :barrel) < barrel_limit
    :swap(dropped, withdrawn) => is_own(letters, dropped, mover, :hand)
      and is_own(letters, withdrawn, mover, :barrel)
      and count_written(letters, mover, :barrel) == barrel_limit
    :pick_up(id) => id < letters.size
      and letters[id].place is :barrel
      and letters[id].writer != mover
      and game.routes[Int(mover)].is_bound_for(letters[id].port, from: leg)
      and count_held(letters, mover) < hold_limit
    :sail => leg < route_length - 1
    :wait => true
  }
}

spec fn is_own(letters: [Letter], id: Int, writer: Captain, place: Place) -> Bool {
  0 <= id < letters.size and letters[id].writer == writer and letters[id].place == place
}

// A wake records the ship's own pickups and sailings, and nothing else.
spec fn wakes_record_move(before: Voyage, after: Voyage, mover: Captain, move: Move) -> Bool {
  every ship in 0..captain_count {
    (was, now, has_moved) = (before.wakes[ship], after.wakes[ship], ship == Int(mover))
    next_port = before.routes[ship].port(was.next_leg())
    now.calls == was.calls + (if has_moved and move is :sail { [next_port] } else { [] })
      and if has_moved and move is :pick_up(id) {
        after.letters.get(id) is some(taken) and now.pickups == was.pickups + [taken.port]
      } else {
        now.pickups == was.pickups
      }
  }
}

// A move moves the letters that it names, and leaves the others where they were, except that the
// last move also empties every hold.
spec fn letters_follow_move(before: Voyage, after: Voyage, mover: Captain, move: Move) -> Bool {
  next_port = before.routes[Int(mover)].port(before.wakes[Int(mover)].next_leg())
  after.letters.size >= before.letters.size and every id, was in before.letters {
    place = place_after(was, id, mover, move, next_port)
    after.letters[id].place
      == if after.turns_taken == turn_count and place is :hold(carrier) {
        :destination(carrier)
      } else {
        place
      }
  }
}

// Where a move puts the letter `id`, which is `letter`. `next_port` is the mover's.
spec fn place_after(letter: Letter, id: Int, mover: Captain, move: Move, next_port: Port) -> Place {
  match move {
    :drop(dropped) | :swap(dropped, _) if id == dropped => :barrel
    :swap(_, withdrawn) if id == withdrawn => :hand
    :pick_up(taken) if id == taken => :hold(mover)
    :sail if letter.place == :hold(mover) and letter.port == next_port => :destination(mover)
    else => letter.place
  }
}

// Only a letter's place ever changes.
spec fn keeps_every_letter(before: [Letter], after: [Letter]) -> Bool {
  after.size >= before.size
    and every id, was in before { after[id] == Letter { ..was, place: after[id].place } }
}

// A sailing fills the mover's hand with new letters, and no other move adds any.
spec fn writes_only_in_port(before: [Letter], after: [Letter], mover: Captain, move: Move) -> Bool {
  if move is :sail {
    count_written(after, mover, :hand) == hand_limit and every id in before.size..after.size {
      after[id].writer == mover and after[id].place is :hand
    }
  } else {
    after.size == before.size
  }
}

// What README.md says that a wager wins or costs, without the code's constants.
spec fn worth(wager: Wager, routes: Routes) -> Int {
  if wager.port == routes[Int(wager.rival)].port(3) { 13 - wager.week } else { -2 }
}

spec fn is_secret(letter: Letter, from: Captain) -> Bool {
  letter.place is :hand and letter.writer != from
}

// The terms that voyage.stet's claims use. They state the rules a second time, so they're kept
// apart from the code that they check.
part of voyage

spec fn has_room(letters: [Letter], captain: Captain) -> Bool {
  count_written(letters, captain, :hand) <= hand_limit
    and count_written(letters, captain, :barrel) <= barrel_limit
    and count_held(letters, captain) <= hold_limit
}

spec fn count_written(letters: [Letter], writer: Captain, place: Place) -> Int {
  letters.count(letter => letter.place == place and letter.writer == writer)
}

spec fn count_held(letters: [Letter], carrier: Captain) -> Int {
  letters.count(letter => letter.place == :hold(carrier))
}

// The moves that README.md allows. This is said of the game itself, where rules.stet works from
// what the mover sees.
spec fn is_legal(game: Voyage, mover: Captain, move: Move) -> Bool {
  (letters, leg) = (game.letters, game.wakes[Int(mover)].calls.size)
  game.turns_taken < turn_count and game.turns_taken % captain_count == Int(mover) and match move {
    :drop(id) =>
      is_own(letters, id, mover, :hand) and count_written(letters, mover, :barrel) < barrel_limit
    :swap(dropped, withdrawn) => is_own(letters, dropped, mover, :hand)
      and is_own(letters, withdrawn, mover, :barrel)
      and count_written(letters, mover, :barrel) == barrel_limit
    :pick_up(id) => id < letters.size
      and letters[id].place is :barrel
      and letters[id].writer != mover
      and game.routes[Int(mover)].is_bound_for(letters[id].port, from: leg)
      and count_held(letters, mover) < hold_limit
    :sail => leg < route_length - 1
    :wait => true
  }
}

spec fn is_own(letters: [Letter], id: Int, writer: Captain, place: Place) -> Bool {
  0 <= id < letters.size and letters[id].writer == writer and letters[id].place == place
}

// Where a move puts the letter `id`, which is `letter`. `next_port` is the mover's.
spec fn place_after(letter: Letter, id: Int, mover: Captain, move: Move, next_port: Port) -> Place {
  match move {
    :drop(dropped) | :swap(dropped, _) if id == dropped => :barrel
    :swap(_, withdrawn) if id == withdrawn => :hand
    :pick_up(taken) if id == taken => :hold(mover)
    :sail if letter.place == :hold(mover) and letter.port == next_port => :destination(mover)
    else => letter.place
  }
}

// What README.md says that a wager wins or costs, without the code's constants.
spec fn worth(wager: Wager, routes: Routes) -> Int {
  if wager.port == routes[Int(wager.rival)].port(3) { 13 - wager.week } else { -2 }
}

spec fn is_secret(letter: Letter, from: Captain) -> Bool {
  letter.place is :hand and letter.writer != from
}

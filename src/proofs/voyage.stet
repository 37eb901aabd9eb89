// What follows from a Voyage's claims, about secrets, guesses, totals and standings. Nothing here
// is run. It's only here to be proved.
part of voyage

// Rivals' routes, the letters in their hands, the ports in their wagers and the luck to come make
// no difference to what a captain sees, apart from the wagers that are opened at the end.
pub proof fn secrets_stay_hidden(a: Voyage, b: Voyage, captain: Captain) {
  require a.routes[Int(captain)] == b.routes[Int(captain)]
  require a.wakes == b.wakes and a.turns_taken == b.turns_taken
  require a.letters.size == b.letters.size
  require every id, letter in a.letters {
    letter == b.letters[id] or (is_secret(letter, captain) and is_secret(b.letters[id], captain))
  }

  require a.wagers.size == b.wagers.size
  require every at, made in a.wagers {
    made == Wager { ..b.wagers[at], port: made.port }
      and if made.maker == captain { made.port == b.wagers[at].port }
  }

  claim if a.turns_taken < turn_count { a.outlook(captain) == b.outlook(captain) }
  claim Outlook { ..a.outlook(captain), wagers: [] } == Outlook { ..b.outlook(captain), wagers: [] }
}

// Nobody who watches a ship is ever told that it won't call at a port that's really ahead of it.
pub proof fn guesses_never_mislead(game: Voyage, watcher: Captain, ship: Captain, leg: Leg) {
  require leg >= game.wakes[Int(ship)].calls.size

  claim guess.chance_bound_for(game.outlook(watcher).wake(ship), game.routes[Int(ship)].port(leg))
    > 0
}

// Whoever adds it up, a captain's postage is that on the delivered letters that they wrote or
// carried. Their total adds each of their own wagers once, when the voyage is over and no sooner.
pub proof fn totals_are_true(game: Voyage, viewer: Captain, captain: Captain) {
  spec earned = score.earnings(game.outlook(viewer), captain)
  claim earned.postage() == game.letters.sum(letter => {
    if letter.place is :destination(carrier) and (carrier == captain or letter.writer == captain) {
      letter.kind.postage
    } else {
      0
    }
  })

  claim earned.total()
    == earned.postage() + game.wagers.sum(made => {
      if game.turns_taken == turn_count and made.maker == captain {
        worth(made, game.routes)
      } else {
        0
      }
    })
}

// Whatever others wager, a captain who has made no wrong wager keeps all of their postage.
pub proof fn only_wrong_wagers_cost(game: Voyage, viewer: Captain, captain: Captain) {
  require every made in game.wagers {
    if made.maker == captain { made.port == game.routes[Int(made.rival)].port(3) }
  }

  spec earned = score.earnings(game.outlook(viewer), captain)
  claim earned.total() >= earned.postage()
}

// Whoever adds it up, a standing counts each letter that the captain wrote or carried once, from
// when it's picked up. Wagers are left out until the end, when it's the captain's final total.
pub proof fn standings_are_true(game: Voyage, viewer: Captain, captain: Captain) {
  spec seen = game.outlook(viewer)
  claim if game.turns_taken < turn_count {
    score.standing(seen, captain) == game.letters.sum(letter => credit(letter, captain))
  } else {
    score.standing(seen, captain) == score.earnings(seen, captain).total()
  }
}

spec fn credit(letter: Letter, captain: Captain) -> Int {
  match letter.place {
    :hold(carrier) | :destination(carrier) if carrier == captain or letter.writer == captain =>
      letter.kind.postage
    else => 0
  }
}

// Before the end, a pickup adds the letter's postage to two standings, and no other move changes
// any. So none ever falls, and landing a letter doesn't count it again.
pub fn only_pickups_change_standings(
  edit game: Voyage,
  mover: Captain,
  move: Move,
  captain: Captain,
) {
  claim if succeeds and game.turns_taken < turn_count {
    score.standing(game.outlook(:you), captain)
      == score.standing((old game).outlook(:you), captain)
        + gain((old game).letters, mover, move, captain)
  }

  spec before = game
  game.play(mover, move)
  proof standings_are_true(before, :you, captain)
  proof standings_are_true(game, :you, captain)
  spec gained = gain(before.letters, mover, move, captain)
  spec was = before.letters.map(letter => credit(letter, captain))
  spec now = game.letters.map(letter => credit(letter, captain))
  prove every id in was.size..now.size { now[id] == 0 }
  prove now[was.size..].sum() == 0
  prove now == now[..was.size] + now[was.size..]
  prove if move is :pick_up(id) {
    now == was.with_item_at(id, was[id] + gained)
  } else {
    now[..was.size] == was
  }

  prove now.sum() == was.sum() + gained
  prove game.letters.sum(letter => credit(letter, captain))
    == before.letters.sum(letter => credit(letter, captain)) + gained
}

spec fn gain(letters: [Letter], mover: Captain, move: Move, captain: Captain) -> Int {
  if move is :pick_up(id)
      and letters.get(id) is some(letter)
      and (captain == mover or captain == letter.writer) {
    letter.kind.postage
  } else {
    0
  }
}

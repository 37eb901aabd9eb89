import random
import ./guess { plain_routes }
import ./samples { random_move }
import ./voyage { disguised }
import ./wake { Wake }

// A slow model of the port that a computer captain names, if it's sure enough of one.
fn plain_wager(maker: Captain, wake: Wake) -> Port? {
  fitting = plain_routes().filter(route => {
    route[..wake.calls.size] == wake.calls and wake.pickups.all(port => route.has(port))
  })

  var best: Port? = none, most = 0
  for port in Port.all.sorted_by(port => port.title) {
    ending = fitting.count(route => route[3] == port)
    if ending > most { (best, most) = (port, ending) }
  }

  is_sure_enough = match maker {
    :you => false
    :ada => 3 * most >= fitting.size
    :bo => 2 * most >= fitting.size
    :cruz => most == fitting.size
  }

  if is_sure_enough { best } else { none }
}

test "computer captains wager as the model does, and move as they would with no wagers" (
  seed: u64,
  luck: u64,
) {
  set_time_limit(120s)
  var game = App.new(seed), without = Voyage.new(seed), rng = random.new(luck)
  var expected = List<(Captain, Captain, Int, Port?)>()
  for turn in 0..48 {
    captain = Captain.all[turn % 4]
    seen = without.outlook(captain)
    for ship in Captain.all {
      if ship == captain or expected.any(made => made.0 == captain and made.1 == ship) { continue }

      var port = plain_wager(captain, seen.wake(ship))
      if captain is :you and rng.below(6) == 0 {
        port = rng.choice(Port.all)
        game.draft = :wager(Slip { rival: ship, port })
        game.seal_slip()
      }

      if port is not none { expected.push((captain, ship, turn / 4 + 1, port)) }
    }

    if captain is :you {
      move = random_move(seen, edit rng)
      game.attempt(move)
      without.play(captain, move)
    } else {
      while game.rival_to_move() == captain { game.advance_rival() }
      without.play(captain, rival.choose(seen))
    }

    expect Outlook { ..outlook_of(game, captain), wagers: [] } == without.outlook(captain)
  }

  expect game.seen().wagers.map(made => (made.maker, made.rival, Int(made.week), made.port))
    == expected
}

// The rest lets the tests in view_tests look behind a game, and keep a twin with other secrets.
pub fn outlook_of(app: App, captain: Captain) -> Outlook { app.voyage.outlook(captain) }

// Makes a move that the computer captain may not have chosen.
pub fn force_move(edit app: App, captain: Captain, move: Move) { app.play(captain, move) }

// Gives the twin the real game's voyage, with other secrets that allow the same next move.
pub fn disguise_move(edit twin: App, real: App, mover: Captain, move: Move, edit rng: random.Rng) {
  twin.voyage = disguised(real.voyage, after_move(real.voyage, mover, move), edit rng)
}

// The same, with secrets that lead the computer captain to choose the same move too. If none are
// found, the twin gets the real ones.
pub fn disguise_choice(edit twin: App, real: App, mover: Captain, edit rng: random.Rng) {
  move = rival.choose(outlook_of(real, mover))
  for _ in 0..4 {
    disguise_move(edit twin, real, mover, move, edit rng)
    if rival.choose(outlook_of(twin, mover)) == move { return }
  }

  twin.voyage = real.voyage
}

// The same, for every wager and move that the computer captains choose before your next turn.
pub fn disguise_round(edit twin: App, real: App, edit rng: random.Rng) {
  later = after_rivals(real)
  for _ in 0..20 {
    twin.voyage = disguised(real.voyage, later.voyage, edit rng)
    if after_rivals(twin).log.map(entry => entry.deed) == later.log.map(entry => entry.deed) {
      return
    }
  }

  twin.voyage = real.voyage
}

fn after_rivals(app: App) -> App {
  var next = copy app
  while next.rival_to_move() is not none { next.advance_rival() }
  next
}

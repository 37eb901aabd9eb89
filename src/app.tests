// Lets the tests in view.tests keep a twin of a game, which has other secrets.
import random
import ./voyage { disguised }

pub fn outlook_of(app: App, captain: Captain) -> Outlook { app.voyage.outlook(captain) }

// Makes a move that the computer captain may not have chosen.
pub fn force_move(edit app: App, captain: Captain, move: Move) { app.play(captain, move) }

// Gives the twin the real game's voyage, with other secrets that allow the same next move.
pub fn disguise_move(edit twin: App, real: App, mover: Captain, move: Move, edit rng: random.Rng) {
  twin.voyage = disguised(real.voyage, after_move(real.voyage, mover, move), edit rng)
}

// The same, with secrets that lead the computer captain to choose the same move too. If none are
// found, the twin gets the real ones.
pub fn disguise_choice(edit twin: App, real: App, mover: Captain, edit rng: random.Rng) {
  move = rival.choose(outlook_of(real, mover))
  for _ in 0..4 {
    disguise_move(edit twin, real, mover, move, edit rng)
    if rival.choose(outlook_of(twin, mover)) == move { return }
  }

  twin.voyage = real.voyage
}

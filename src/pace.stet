// When the computer captains take their turns.
import extra/term_ui as ui
import ./app { App }

// Long enough to follow each computer captain's move.
pub const rival_pause = 900ms

// The pause only runs while the view keeps calling this.
pub fn move_rival_after_pause(edit app: App) {
  // A new name starts a new timer. Each move adds to the logbook, as each wager does, so every
  // captain gets a whole pause.
  if ui.after("entry {app.log.size}", rival_pause) { take_rival_turn(edit app) }
}

pub fn hurry_rivals(edit app: App) {
  while app.rival_to_move() is not none { take_rival_turn(edit app) }
}

// A captain's wagers and its move come together.
fn take_rival_turn(edit app: App) {
  captain = app.rival_to_move() else return
  while app.rival_to_move() == captain { app.advance_rival() }
}

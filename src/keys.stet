// What each key does.
import extra/term_ui as ui
import extra/tui { Key }
import ./app { App }
import ./chart { Port }
import ./pace
import ./screen/cards
import ./screen/panel
import ./screen/slip

// q is next to keys that make moves, so it asks before it ends a voyage that's under way.
pub fn handle_quit_keys(edit app: App) {
  if app.mode is :confirming_quit {
    if ui.is_pressed(:char('y')) { ui.quit() }
    if ui.is_pressed(:char('n')) or ui.is_pressed(:escape) { app.mode = :board }
  } else if ui.is_pressed(:char('q')) {
    is_under_way = not app.log.is_empty() and not app.seen().is_over()
    if is_under_way { app.mode = :confirming_quit } else { ui.quit() }
  }
}

pub fn handle_keys(edit app: App) {
  was_asking = app.mode is :confirming_quit
  handle_quit_keys(edit app)
  if was_asking { return }

  if app.mode is :rules {
    closing_keys: List<Key> = [:enter, :escape, :char(' '), :char('?')]
    if closing_keys.any(key => ui.is_pressed(key)) { app.mode = :board }
    return
  }

  if ui.is_pressed(:up) { scroll_log(edit app, -1) }
  if ui.is_pressed(:down) { scroll_log(edit app, 1) }
  if app.seen().is_over() {
    if ui.is_pressed(:char('n')) { app.start_next_voyage() }
    if ui.is_pressed(:char('p')) { app.shows_wagers = not app.shows_wagers }
  } else {
    handle_voyage_keys(edit app)
    if app.rival_to_move() is not none {
      pace.move_rival_after_pause(edit app)
      if ui.is_pressed(:char(' ')) { pace.hurry_rivals(edit app) }
    }
  }
}

fn scroll_log(edit app: App, rows_down: Int) {
  if app.is_lookout_shown() { app.shows_lookout = false }
  app.log_top = panel.scroll_log(app.log, app.log_top, rows_down)
}

fn handle_voyage_keys(edit app: App) {
  if app.draft is :wager(_) { handle_slip_keys(edit app) } else { handle_move_keys(edit app) }
  if ui.is_pressed(:escape) { app.cancel() }
  if ui.is_pressed(:char('l')) { app.shows_lookout = not app.shows_lookout }
  if ui.is_pressed(:char('?')) { app.mode = :rules }
}

fn handle_slip_keys(edit app: App) {
  for (key, rival) in slip.rival_keys {
    if ui.is_pressed(:char(key)) { app.pick_rival(rival) }
  }

  for port in Port.all {
    if ui.is_pressed(:char(slip.port_key(port))) { app.pick_port(port) }
  }

  if ui.is_pressed(:enter) { app.seal_slip() }
}

fn handle_move_keys(edit app: App) {
  seen = app.seen()
  for slot in cards.hand_slots(seen) {
    if slot.card is some((id, _)) and ui.is_pressed(:char(slot.key)) { app.choose_from_hand(id) }
  }

  for slot in cards.barrel_slots(seen) {
    if slot.card is some((id, _)) and ui.is_pressed(:char(slot.key)) { app.choose_from_barrel(id) }
  }

  if ui.is_pressed(:char('s')) { app.attempt(:sail) }
  if ui.is_pressed(:char('w')) { app.attempt(:wait) }
  if ui.is_pressed(:char('p')) { begin_wager(edit app) }
}

// The slip opens even if p comes early, or the keys that were meant for it would make a move.
fn begin_wager(edit app: App) {
  if app.seen().turns_left(:you) > 0 { pace.hurry_rivals(edit app) }
  app.open_slip()
}

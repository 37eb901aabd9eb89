// What the screen shows, and what each key does.
import extra/term_ui as ui
import extra/tui { Frame, Key, Run, Style }
import ./app { App, look_alike }
import ./chart { Port, route_length }
import ./mail { Captain }
import ./outlook { Outlook }
import ./rules
import ./screen/cards
import ./screen/ink { board_columns, board_rows }
import ./screen/panel
import ./screen/reckoning
import ./screen/rules_page
import ./screen/sea
import ./screen/slip

// Long enough to follow each computer captain's move.
pub const rival_pause = 900ms

pub const prompt_row = 22
const keys_row = 23

// This runs again after every key or timer, so the state changes only inside a handler.
pub fn show(edit app: App) {
  ui.with_size((columns, rows) => {
    if columns < board_columns or rows < board_rows {
      ui.text(small_window_prompt(app))
      handle_quit_keys(edit app)
    } else {
      ui.canvas((edit frame) => draw_centered(edit frame, app))
      handle_keys(edit app)
    }
  })
}

fn small_window_prompt(app: App) -> Text {
  if app.mode is :confirming_quit { return "Abandon this voyage? Press y or n." }
  "Please enlarge the window to {board_columns} by {board_rows}, or press q to quit."
}

// q is next to keys that make moves, so it asks before it ends a voyage that's under way.
fn handle_quit_keys(edit app: App) {
  if app.mode is :confirming_quit {
    if ui.is_pressed(:char('y')) { ui.quit() }
    if ui.is_pressed(:char('n')) or ui.is_pressed(:escape) { app.mode = :board }
  } else if ui.is_pressed(:char('q')) {
    is_under_way = not app.log.is_empty() and not app.seen().is_over()
    if is_under_way { app.mode = :confirming_quit } else { ui.quit() }
  }
}

fn handle_keys(edit app: App) {
  was_asking = app.mode is :confirming_quit
  handle_quit_keys(edit app)
  if was_asking { return }

  if app.mode is :rules {
    closing_keys: List<Key> = [:enter, :escape, :char(' '), :char('?')]
    if closing_keys.any(key => ui.is_pressed(key)) { app.mode = :board }
    return
  }

  if ui.is_pressed(:up) { scroll_log(edit app, -1) }
  if ui.is_pressed(:down) { scroll_log(edit app, 1) }
  if app.seen().is_over() {
    if ui.is_pressed(:char('n')) { app.start_next_voyage() }
    if ui.is_pressed(:char('p')) { app.shows_wagers = not app.shows_wagers }
  } else {
    handle_voyage_keys(edit app)
    if app.rival_to_move() is not none { pace_rivals(edit app) }
  }
}

fn scroll_log(edit app: App, rows_down: Int) {
  if is_lookout_shown(app) { app.shows_lookout = false }
  app.log_top = panel.scroll_log(app.log, app.log_top, rows_down)
}

fn is_lookout_shown(app: App) -> Bool { app.shows_lookout and not app.seen().is_over() }

fn handle_voyage_keys(edit app: App) {
  if app.draft is :wager(_) { handle_slip_keys(edit app) } else { handle_move_keys(edit app) }
  if ui.is_pressed(:escape) { app.cancel() }
  if ui.is_pressed(:char('l')) { app.shows_lookout = not app.shows_lookout }
  if ui.is_pressed(:char('?')) { app.mode = :rules }
}

fn handle_slip_keys(edit app: App) {
  for (key, rival) in slip.rival_keys {
    if ui.is_pressed(:char(key)) { app.pick_rival(rival) }
  }

  for port in Port.all {
    if ui.is_pressed(:char(slip.port_key(port))) { app.pick_port(port) }
  }

  if ui.is_pressed(:enter) { app.seal_slip() }
}

fn handle_move_keys(edit app: App) {
  seen = app.seen()
  for slot in cards.hand_slots(seen) {
    if slot.card is some((id, _)) and ui.is_pressed(:char(slot.key)) { app.choose_from_hand(id) }
  }

  for slot in cards.barrel_slots(seen) {
    if slot.card is some((id, _)) and ui.is_pressed(:char(slot.key)) { app.choose_from_barrel(id) }
  }

  if ui.is_pressed(:char('s')) { app.attempt(:sail) }
  if ui.is_pressed(:char('w')) { app.attempt(:wait) }
  if ui.is_pressed(:char('p')) { begin_wager(edit app) }
}

// The slip opens even if p comes early, or the keys that were meant for it would make a move.
fn begin_wager(edit app: App) {
  if app.seen().turns_left(:you) > 0 { hurry_rivals(edit app) }
  app.open_slip()
}

fn pace_rivals(edit app: App) {
  // A new name starts a new timer. Each move adds to the logbook, as each wager does, so every
  // captain gets a whole pause.
  if ui.after("entry {app.log.size}", rival_pause) { take_rival_turn(edit app) }
  if ui.is_pressed(:char(' ')) { hurry_rivals(edit app) }
}

fn hurry_rivals(edit app: App) {
  while app.rival_to_move() is not none { take_rival_turn(edit app) }
}

fn take_rival_turn(edit app: App) {
  captain = app.rival_to_move() else return
  while app.rival_to_move() == captain { app.advance_rival() }
}

fn draw_centered(edit frame: Frame, app: App) {
  var board = Frame.new((board_columns, board_rows))
  if app.mode is :rules { rules_page.draw(edit board) } else { draw_board(edit board, app) }
  (left, top) = ((frame.columns - board_columns) / 2, (frame.rows - board_rows) / 2)
  frame.put_frame(max(left, 0), max(top, 0), board)
}

// While a voyage lasts, what's hidden from the player makes no difference to any cell of the
// screen.
pub proof fn screen_keeps_secrets(frame: Frame, a: App, b: App) {
  require look_alike(a, b) and not a.seen().is_over()

  claim identical(drawn(frame, a), drawn(frame, b))
  claim small_window_prompt(a) == small_window_prompt(b)
}

// Returns the frame after drawing on it. This is only for the claim above, which can't edit.
fn drawn(take frame: Frame, app: App) -> Frame {
  var drawing = frame
  draw_centered(edit drawing, app)
  drawing
}

fn draw_board(edit frame: Frame, app: App) {
  seen = app.seen()
  draw_title(edit frame, seen)
  if is_lookout_shown(app) {
    panel.draw_lookout(edit frame, seen)
  } else {
    panel.draw_captains(edit frame, seen)
    panel.draw_log(edit frame, app.log, app.log_top)
  }

  if seen.is_over() {
    routes = app.revealed_routes() else panic("the routes are revealed when a voyage ends")
    sea.draw_revealed(edit frame, routes)
    if app.shows_wagers {
      reckoning.draw_wagers(edit frame, seen)
    } else {
      reckoning.draw(edit frame, seen, routes)
    }
  } else {
    sea.draw(edit frame, seen, app.ships_away())
    match app.draft {
      :nothing => cards.draw(edit frame, seen, swapping_in: none)
      :swap(dropped) => cards.draw(edit frame, seen, swapping_in: dropped)
      :wager(picks) => slip.draw(edit frame, seen, picks)
    }

    slip.draw_own_wagers(edit frame, seen)
  }

  frame.put_row(1, prompt_row, [prompt(app)])
  frame.put_row(1, keys_row, key_hints(app).flat_map(((key, action)) => [
    Run { text: key, style: ink.strong },
    Run { text: " {action}  ", style: ink.faint },
  ]))
}

fn draw_title(edit frame: Frame, seen: Outlook) {
  bar = Style { reverse: true }
  ports = List.filled_by(route_length, leg => seen.route.port(leg).title)
  frame.put(0, 0, "Your route: {ports.join(" > ")} ".pad_start(board_columns), bar)
  frame.put(1, 0, "THE ISLAND MAIL BARREL", Style { ..bar, bold: true })
}

fn prompt(app: App) -> Run {
  if app.mode is :confirming_quit {
    return Run { text: "Abandon this voyage?", style: ink.strong }
  }

  if app.shown_refusal() is some(reason) {
    return Run { text: reason.message, style: Style { color: :red, bold: true } }
  }

  seen = app.seen()
  if seen.is_over() {
    return Run { text: "Voyage {app.seed} is over. {reckoning.verdict(seen)}", style: ink.strong }
  }

  captain = app.rival_to_move() else :you
  text: Text = match app.draft {
    :swap(_) => "You have two letters in the barrel already. Which will you take back?"
    :wager(picks) => slip.prompt(picks)
    :nothing if captain is not :you => "{captain.title} is looking through the barrel..."
    :nothing if Captain.all.any(rival => rules.wager_refusal(seen, rival) is none) =>
      "Your turn. Drop a letter, pick one up, or sail. To wager first, press p."
    :nothing => "Your turn. Drop a letter, pick one up, or sail."
  }

  Run { text, style: ink.strong_tint(captain) }
}

// Returns the keys that matter now, and what they do.
fn key_hints(app: App) -> List<(Text, Text)> {
  if app.mode is :confirming_quit { return [("y", "quit"), ("n", "keep playing")] }

  seen = app.seen()
  if seen.is_over() {
    return [
      ("p", if app.shows_wagers { "totals" } else { "wagers" }),
      ("n", "new voyage"),
      ("q", "quit"),
    ]
  }

  var hints = List<(Text, Text)>()
  match app.draft {
    :swap(_) => return [("a b", "take back"), ("Esc", "cancel")]
    :wager(_) => hints += [("a-c", "rival"), ("1-0", "port"), ("Enter", "seal"), ("Esc", "leave")]
    :nothing if seen.turn() != :you => hints.push(("Space", "hurry"))
    :nothing => {
      hints += [("1-5", "drop"), ("c-h", "take")]
      if rules.refusal(seen, :sail) is none {
        hints.push(("s", "sail to {seen.next_port().title}"))
      }

      hints.push(("w", "wait"))
    }
  }

  hints
    + [("l", if app.shows_lookout { "logbook" } else { "lookout" }), ("?", "rules"), ("q", "quit")]
}

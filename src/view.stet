// What the screen shows.
import extra/term_ui as ui
import extra/tui { Frame, Run, Style }
import ./app { App, look_alike }
import ./chart { route_length }
import ./keys
import ./mail { Captain }
import ./outlook { Outlook }
import ./rules
import ./screen/cards
import ./screen/ink { board_columns, board_rows }
import ./screen/panel
import ./screen/reckoning
import ./screen/rules_page
import ./screen/sea
import ./screen/slip

pub const prompt_row = 22
const keys_row = 23

// This runs again after every key or timer, so the state changes only inside a handler.
pub fn show(edit app: App) {
  ui.with_size((columns, rows) => {
    if columns < board_columns or rows < board_rows {
      ui.text(small_window_prompt(app))
      keys.handle_quit_keys(edit app)
    } else {
      ui.canvas((edit frame) => draw_centered(edit frame, app))
      keys.handle_keys(edit app)
    }
  })
}

fn small_window_prompt(app: App) -> Text {
  if app.mode is :confirming_quit { return "Abandon this voyage? Press y or n." }
  "Please enlarge the window to {board_columns} by {board_rows}, or press q to quit."
}

fn draw_centered(edit frame: Frame, app: App) {
  var board = Frame.new((board_columns, board_rows))
  if app.mode is :rules { rules_page.draw(edit board) } else { draw_board(edit board, app) }
  (left, top) = ((frame.columns - board_columns) / 2, (frame.rows - board_rows) / 2)
  frame.put_frame(max(left, 0), max(top, 0), board)
}

// While a voyage lasts, what's hidden from the player makes no difference to any cell of the
// screen.
pub proof fn screen_keeps_secrets(frame: Frame, a: App, b: App) {
  require look_alike(a, b) and not a.seen().is_over()

  claim identical(drawn(frame, a), drawn(frame, b))
  claim small_window_prompt(a) == small_window_prompt(b)
}

// Returns the frame after drawing on it. This is only for the claim above, which can't edit.
fn drawn(take frame: Frame, app: App) -> Frame {
  var drawing = frame
  draw_centered(edit drawing, app)
  drawing
}

fn draw_board(edit frame: Frame, app: App) {
  seen = app.seen()
  draw_title(edit frame, seen)
  if app.is_lookout_shown() {
    panel.draw_lookout(edit frame, seen)
  } else {
    panel.draw_captains(edit frame, seen)
    panel.draw_log(edit frame, app.log, app.log_top)
  }

  if seen.is_over() {
    routes = app.revealed_routes() else panic("the routes are revealed when a voyage ends")
    sea.draw_revealed(edit frame, routes)
    if app.shows_wagers {
      reckoning.draw_wagers(edit frame, seen)
    } else {
      reckoning.draw(edit frame, seen, routes)
    }
  } else {
    sea.draw(edit frame, seen, app.ships_away())
    match app.draft {
      :nothing => cards.draw(edit frame, seen, swapping_in: none)
      :swap(dropped) => cards.draw(edit frame, seen, swapping_in: dropped)
      :wager(picks) => slip.draw(edit frame, seen, picks)
    }

    slip.draw_own_wagers(edit frame, seen)
  }

  frame.put_row(1, prompt_row, [prompt(app)])
  frame.put_row(1, keys_row, key_hints(app).flat_map(((key, action)) => [
    Run { text: key, style: ink.strong },
    Run { text: " {action}  ", style: ink.faint },
  ]))
}

fn draw_title(edit frame: Frame, seen: Outlook) {
  bar = Style { reverse: true }
  ports = List.filled_by(route_length, leg => seen.route.port(leg).title)
  frame.put(0, 0, "Your route: {ports.join(" > ")} ".pad_start(board_columns), bar)
  frame.put(1, 0, "THE ISLAND MAIL BARREL", Style { ..bar, bold: true })
}

fn prompt(app: App) -> Run {
  if app.mode is :confirming_quit {
    return Run { text: "Abandon this voyage?", style: ink.strong }
  }

  if app.shown_refusal() is some(reason) {
    return Run { text: reason.message, style: Style { color: :red, bold: true } }
  }

  seen = app.seen()
  if seen.is_over() {
    return Run { text: "Voyage {app.seed} is over. {reckoning.verdict(seen)}", style: ink.strong }
  }

  captain = app.rival_to_move() else :you
  text: Text = match app.draft {
    :swap(_) => "You have two letters in the barrel already. Which will you take back?"
    :wager(picks) => slip.prompt(picks)
    :nothing if captain is not :you => "{captain.title} is looking through the barrel..."
    :nothing if Captain.all.any(rival => rules.wager_refusal(seen, rival) is none) =>
      "Your turn. Drop a letter, pick one up, or sail. To wager first, press p."
    :nothing => "Your turn. Drop a letter, pick one up, or sail."
  }

  Run { text, style: ink.strong_tint(captain) }
}

// Returns the keys that matter now, and what they do.
fn key_hints(app: App) -> List<(Text, Text)> {
  if app.mode is :confirming_quit { return [("y", "quit"), ("n", "keep playing")] }

  seen = app.seen()
  if seen.is_over() {
    return [
      ("p", if app.shows_wagers { "totals" } else { "wagers" }),
      ("n", "new voyage"),
      ("q", "quit"),
    ]
  }

  var hints = List<(Text, Text)>()
  match app.draft {
    :swap(_) => return [("a b", "take back"), ("Esc", "cancel")]
    :wager(_) => hints += [("a-c", "rival"), ("1-0", "port"), ("Enter", "seal"), ("Esc", "leave")]
    :nothing if seen.turn() != :you => hints.push(("Space", "hurry"))
    :nothing => {
      hints += [("1-5", "drop"), ("c-h", "take")]
      if rules.refusal(seen, :sail) is none {
        hints.push(("s", "sail to {seen.next_port().title}"))
      }

      hints.push(("w", "wait"))
    }
  }

  hints
    + [("l", if app.shows_lookout { "logbook" } else { "lookout" }), ("?", "rules"), ("q", "quit")]
}

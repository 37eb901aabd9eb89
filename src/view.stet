// What the screen shows.
import extra/term_ui as ui
import extra/tui { Frame, Style }
import ./app { App, look_alike }
import ./chart { route_length }
import ./keys
import ./outlook { Outlook }
import ./screen/cards
import ./screen/footer
import ./screen/ink { board_columns, board_rows }
import ./screen/panel
import ./screen/reckoning
import ./screen/rules_page
import ./screen/sea
import ./screen/slip

// This runs again after every key or timer, so the state changes only inside a handler.
pub fn show(edit app: App) {
  ui.with_size((columns, rows) => {
    if columns < board_columns or rows < board_rows {
      ui.text(small_window_prompt(app))
      keys.handle_quit_keys(edit app)
    } else {
      ui.canvas((edit frame) => draw_centered(edit frame, app))
      keys.handle_keys(edit app)
    }
  })
}

fn small_window_prompt(app: App) -> Text {
  if app.mode is :confirming_quit { return "Abandon this voyage? Press y or n." }
  "Please enlarge the window to {board_columns} by {board_rows}, or press q to quit."
}

fn draw_centered(edit frame: Frame, app: App) {
  var board = Frame.new((board_columns, board_rows))
  if app.mode is :rules { rules_page.draw(edit board) } else { draw_board(edit board, app) }
  (left, top) = ((frame.columns - board_columns) / 2, (frame.rows - board_rows) / 2)
  frame.put_frame(max(left, 0), max(top, 0), board)
}

// While a voyage lasts, what's hidden from the player makes no difference to any cell of the
// screen.
pub proof fn screen_keeps_secrets(frame: Frame, a: App, b: App) {
  require look_alike(a, b) and not a.seen().is_over()

  claim identical(drawn(frame, a), drawn(frame, b))
  claim small_window_prompt(a) == small_window_prompt(b)
}

// Returns the frame after drawing on it. This is only for the claim above, which can't edit.
fn drawn(take frame: Frame, app: App) -> Frame {
  var drawing = frame
  draw_centered(edit drawing, app)
  drawing
}

fn draw_board(edit frame: Frame, app: App) {
  seen = app.seen()
  draw_title(edit frame, seen)
  if app.is_lookout_shown() {
    panel.draw_lookout(edit frame, seen)
  } else {
    panel.draw_captains(edit frame, seen)
    panel.draw_log(edit frame, app.log, app.log_top)
  }

  if seen.is_over() {
    routes = app.revealed_routes() else panic("the routes are revealed when a voyage ends")
    sea.draw_revealed(edit frame, routes)
    if app.shows_wagers {
      reckoning.draw_wagers(edit frame, seen)
    } else {
      reckoning.draw(edit frame, seen, routes)
    }
  } else {
    sea.draw(edit frame, seen, app.ships_away())
    match app.draft {
      :nothing => cards.draw(edit frame, seen, swapping_in: none)
      :swap(dropped) => cards.draw(edit frame, seen, swapping_in: dropped)
      :wager(picks) => slip.draw(edit frame, seen, picks)
    }

    slip.draw_own_wagers(edit frame, seen)
  }

  footer.draw(edit frame, app, seen)
}

fn draw_title(edit frame: Frame, seen: Outlook) {
  bar = Style { reverse: true }
  ports = List.filled_by(route_length, leg => seen.route.port(leg).title)
  frame.put(0, 0, "Your route: {ports.join(" > ")} ".pad_start(board_columns), bar)
  frame.put(1, 0, "THE ISLAND MAIL BARREL", Style { ..bar, bold: true })
}

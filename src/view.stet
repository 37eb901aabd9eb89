// Joins the screen to the keys, for a window of any size.
part proofs/view

import extra/term_ui as ui
import extra/tui { Frame }
import ./app { App, look_alike }
import ./keys
import ./screen/board
import ./screen/layout { board_columns, board_rows }
import ./screen/rules_page

// This runs again after every key or timer, so the state changes only inside a handler.
pub fn show(edit app: App) {
  ui.with_size((columns, rows) => {
    if columns < board_columns or rows < board_rows {
      ui.text(small_window_prompt(app))
      keys.handle_quit_keys(edit app)
    } else {
      ui.canvas((edit frame) => draw_centered(edit frame, app))
      keys.handle_keys(edit app)
    }
  })
}

fn small_window_prompt(app: App) -> Text {
  if app.mode is :confirming_quit { return "Abandon this voyage? Press y or n." }
  "Please enlarge the window to {board_columns} by {board_rows}, or press q to quit."
}

fn draw_centered(edit frame: Frame, app: App) {
  var page = Frame.new((board_columns, board_rows))
  if app.mode is :rules { rules_page.draw(edit page) } else { board.draw(edit page, app) }
  (left, top) = ((frame.columns - board_columns) / 2, (frame.rows - board_rows) / 2)
  frame.put_frame(max(left, 0), max(top, 0), page)
}

// Puts the parts of the board together.
import extra/tui { Frame }
import ../app { App }
import ../chart { route_length }
import ../outlook { Outlook }
import ./cards
import ./footer
import ./ink
import ./layout { lower_row }
import ./panel
import ./reckoning
import ./sea
import ./slip

pub fn draw(edit frame: Frame, app: App) {
  seen = app.seen()
  draw_title(edit frame, seen)
  if app.is_lookout_shown() {
    panel.draw_lookout(edit frame, seen)
  } else {
    panel.draw_captains(edit frame, seen)
    panel.draw_log(edit frame, app.log, app.log_top)
  }

  if seen.is_over() {
    draw_last_page(edit frame, app, seen)
  } else {
    draw_voyage(edit frame, app, seen)
  }

  footer.draw(edit frame, app, seen)
}

fn draw_title(edit frame: Frame, seen: Outlook) {
  ports = List.filled_by(route_length, leg => seen.route.port(leg).title)
  ink.title_bar(edit frame, "Your route: {ports.join(" > ")}", ink.plain)
}

fn draw_voyage(edit frame: Frame, app: App, seen: Outlook) {
  sea.draw(edit frame, seen, app.ships_away())
  match app.draft {
    :nothing => cards.draw(edit frame, seen, swapping_in: none)
    :swap(dropped) => cards.draw(edit frame, seen, swapping_in: dropped)
    :wager(picks) => slip.draw(edit frame, seen, picks)
  }

  draw_own_wagers(edit frame, seen)
}

// Lists the player's wagers on the line above the slip or the barrel, so they're always in view.
fn draw_own_wagers(edit frame: Frame, seen: Outlook) {
  own = seen.wagers
    .filter(made => made.maker == seen.captain)
    .filter_map(made => made.port.map(port => "{made.rival.title} {port.title}"))
  if own.is_empty() { return }

  text = " Your wagers: {own.join(", ")} "
  ink.heading_note(edit frame, lower_row, text, ink.tint(:you), :inset)
}

fn draw_last_page(edit frame: Frame, app: App, seen: Outlook) {
  routes = app.revealed_routes() else panic("the routes are revealed when a voyage ends")
  sea.draw_revealed(edit frame, routes)
  if app.shows_wagers {
    reckoning.draw_wagers(edit frame, seen)
  } else {
    reckoning.draw(edit frame, seen, routes)
  }
}

// The lower half of the board once the voyage is over: every route and total, or every wager.
import extra/tui { Frame }
import ../chart { Port, route_length }
import ../mail { Captain }
import ../outlook { Outlook }
import ../score
import ../voyage { Routes }
import ./ink
import ./layout { board_columns, lower_row }

const route_column = 10
const leg_width = 11
const totals_column = 52

// Two columns of these hold the twelve wagers that a voyage can have.
const wager_rows = 6
const wager_width = 40

pub fn draw(edit frame: Frame, seen: Outlook, routes: Routes) {
  ink.heading(edit frame, 0, lower_row, board_columns, "Every route revealed")
  frame.put(totals_column, lower_row, " wrote carried wagers total ", ink.strong)

  winners = score.winners(seen)
  for place, captain in score.ranking(seen) {
    row = lower_row + 1 + 2 * place
    style = ink.strong_tint(captain)
    frame.put(1, row, "{if winners.has(captain) { "*" } else { " " }} {captain.title}", style)
    for leg in 0..route_length {
      port = routes[Int(captain)].port(leg)
      column = route_column + leg * leg_width
      frame.put(column, row, port.title, ink.tint(captain))
      if leg > 0 { frame.put(column - 2, row, ">", ink.faint) }
      frame.put(column, row + 1, landed_at(seen, captain, port), ink.faint)
    }

    earned = score.earnings(seen, captain)
    figures = "{earned.as_writer}d".pad_start(6)
      + "{earned.as_carrier}d".pad_start(8)
      + signed(earned.from_wagers).pad_start(7)
      + "{earned.total()}d".pad_start(6)
    frame.put(totals_column, row, figures, style)
  }

  stranded = seen.letters_in(:barrel).size
  frame.put(
    3,
    lower_row + 9,
    "{stranded.with_noun("letter", "letters")} left in the barrel, for the next ship.",
    ink.faint,
  )
}

// Lists the wagers in the order that they were made.
pub fn draw_wagers(edit frame: Frame, seen: Outlook) {
  ink.heading(edit frame, 0, lower_row, board_columns, "Every wager settled")
  if seen.wagers.is_empty() {
    frame.put(3, lower_row + 2, "Nobody made a wager.", ink.plain)
  }

  for at, made in seen.wagers {
    (some(port), some(pence)) = (made.port, made.payout) else panic("the voyage is over")
    (column, row) = (2 + at / wager_rows * wager_width, at % wager_rows)
    if row == 0 {
      frame.put(column, lower_row + 1, "week  maker  rival  port      result", ink.strong)
    }

    captains = "{made.maker.title.pad_end(7)}{made.rival.title.pad_end(7)}"
    outcome = "{port.title.pad_end(10)}{signed(pence).pad_start(6)}"
    line = "{"{made.week}".pad_start(4)}  {captains}{outcome}"
    frame.put(column, lower_row + 2 + row, line, ink.tint(made.maker))
  }
}

fn signed(pence: Int) -> Text {
  if pence > 0 { "+{pence}d" } else { "{pence}d" }
}

// Lists the postage of each letter that the carrier delivered to this port.
fn landed_at(seen: Outlook, carrier: Captain, port: Port) -> Text {
  landed = seen.letters_in(:destination(carrier)).filter(((_, letter)) => letter.port == port)
  if landed.is_empty() { return "-" }
  "{landed.map(((_, letter)) => "{letter.kind.postage}").join("+")}d"
}

pub fn verdict(seen: Outlook) -> Text {
  winners = score.winners(seen)
  pence = score.earnings(seen, winners[0]).total()
  match winners[..] {
    [:you] => "You win, with {pence}d!"
    [winner] => "{winner.title} wins, with {pence}d."
    else => "It's a tie at {pence}d: {winners.map(captain => captain.title).join(", ")}."
  }
}

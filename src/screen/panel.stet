// The panel beside the chart.
import extra/tui { Frame, Run }
import ../chart { Port }
import ../guess
import ../logbook
import ../mail { Captain }
import ../outlook { Outlook, week_count }
import ../postage
import ./ink

const left = 42
const width = ink.board_columns - left
const log_lines = 5

// Shows each captain's postage so far, and the ports that their cargo is for.
pub fn draw_captains(edit frame: Frame, seen: Outlook) {
  ink.heading(edit frame, left, 1, width, "Week {seen.week()} of {week_count}")
  frame.put(left + 18, 1, " postage and cargo ", ink.faint)
  for captain in Captain.all {
    row = 2 + Int(captain)
    if seen.turn() == captain { frame.put(left, row, ">", ink.strong_tint(captain)) }
    total = "{postage.earnings(seen, captain).total()}d"
    frame.put(
      left + 1,
      row,
      "{captain.title.pad_end(5)}{total.pad_start(4)}",
      ink.strong_tint(captain),
    )

    cargo = seen.letters_in(:hold(captain)).map(((_, letter)) => letter.port.title)
    frame.put(left + 12, row, cargo.join(" "), ink.tint(captain))
  }
}

pub fn draw_log(edit frame: Frame, log: [logbook.Entry]) {
  ink.heading(edit frame, left, 6, width, "Logbook")
  rows = log_rows(log)
  for at, row in rows.last_items(log_lines) { frame.put(left + 1, 7 + at, row.text, row.style) }
}

fn log_rows(log: [logbook.Entry]) -> List<Run> {
  var rows = List<Run>()
  for entry in log {
    for at, line in entry.text.lines() {
      indent = if at == 0 { "" } else { "  " }
      rows.push(Run { text: "{indent}{line}", style: ink.tint(entry.captain) })
    }
  }

  rows
}

// Shows the guesses that the computer captains make, for a player who wants the help.
pub fn draw_guesses(edit frame: Frame, seen: Outlook) {
  ink.heading(edit frame, left, 1, width, "Week {seen.week()}")
  for port in Port.all { frame.put(left + 1, 2 + Int(port), port.title, ink.plain) }
  for at, captain in Captain.all.filter(captain => captain != seen.captain) {
    column = left + 11 + 9 * at
    frame.put(column, 1, " {captain.title} ", ink.strong_tint(captain))
    for port in Port.all {
      chance = guess.chance_bound_for(seen.wake(captain), port)
      text = if chance == 0 {
        "   -"
      } else {
        "{"{chance}%".pad_start(4)} {"■".repeat(chance / 33)}"
      }

      style = if chance > 50 { ink.strong_tint(captain) } else { ink.tint(captain) }
      frame.put(column, 2 + Int(port), text, style)
    }
  }
}

// The panel beside the chart.
import extra/tui { Frame, Style }
import ../chart { Port }
import ../guess
import ../logbook
import ../mail { Captain, captain_count }
import ../outlook { Outlook, Week, week_count }
import ../score
import ./ink
import ./layout { board_columns, lower_row, panel_column, upper_row }

const left = panel_column
const width = board_columns - left
const first_row = upper_row + 1

// The logbook is below the four captains, and fills the rest of the panel.
const log_heading_row = first_row + captain_count
const log_lines = lower_row - log_heading_row - 1

// Shows each captain's standing, and the ports that their cargo is for.
pub fn draw_captains(edit frame: Frame, seen: Outlook) {
  ink.heading(edit frame, left, upper_row, width, "Week {seen.week()} of {week_count}")
  if seen.is_over() {
    ink.heading_note(edit frame, upper_row, " standing and cargo ", ink.faint, :inset)
  } else {
    ink.heading_note(edit frame, upper_row, " standing before wagers", ink.faint, :flush)
  }

  front_runners = score.front_runners(seen)
  for captain in Captain.all {
    row = first_row + Int(captain)
    if seen.turn() == captain { frame.put(left, row, ">", ink.strong_tint(captain)) }
    if front_runners.has(captain) { frame.put(left + 1, row, "*", ink.strong_tint(captain)) }
    pence = "{score.standing(seen, captain)}d"
    frame.put(
      left + 2,
      row,
      "{captain.title.pad_end(5)}{pence.pad_start(4)}",
      ink.strong_tint(captain),
    )

    cargo = seen.letters_in(:hold(captain)).map(((_, letter)) => letter.port.title)
    frame.put(left + 12, row, cargo.join(" "), ink.tint(captain))
  }
}

// `top` is the first row to show, or none for the newest rows.
pub fn draw_log(edit frame: Frame, log: [logbook.Entry], top: Size?) {
  rows = log_rows(log)
  bottom = (top else newest_top(rows)) + log_lines

  // With `rows[top..]` here, screen_keeps_secrets isn't proved.
  shown = rows.first_items(bottom).last_items(log_lines)
  for at, row in shown {
    frame.put(left + 1, log_heading_row + 1 + at, row.text, row.style)
  }

  // The first row's own week mark may be out of sight.
  detail: Text = if shown.first() is some(first) { "from week {first.week}" } else { "" }
  ink.heading(edit frame, left, log_heading_row, width, "Logbook", detail)
  if shown.is_empty() { return }

  if top is none {
    ink.heading_note(edit frame, log_heading_row, " ↑↓ scroll ", ink.plain, :inset)
  } else {
    ink.heading_note(edit frame, log_heading_row, " ↓ for more ", ink.plain, :flush)
  }
}

// Returns the new `top` for `draw_log`. Scrolling stops at both ends.
pub fn scroll_log(log: [logbook.Entry], top: Size?, rows_down: Int) -> Size? {
  newest = newest_top(log_rows(log))
  wanted = max((top else newest) + rows_down, 0)
  if wanted < newest { wanted } else { none }
}

data LogRow { week: Week, text: Text, style: Style }

fn newest_top(rows: [LogRow]) -> Size { max(rows.size - log_lines, 0) }

fn log_rows(log: [logbook.Entry]) -> List<LogRow> {
  var rows = List<LogRow>()
  for entry in log {
    week = entry.week
    if rows.last()?.week != week {
      rows.push(LogRow { week, text: "── Week {week} ──", style: ink.plain })
    }

    for at, line in entry.text.lines() {
      indent = if at == 0 { "" } else { "  " }
      rows.push(LogRow { week, text: "{indent}{line}", style: ink.tint(entry.captain) })
    }
  }

  rows
}

// The lookout gives the odds that the computer captains go by, for a player who wants the help.
pub fn draw_lookout(edit frame: Frame, seen: Outlook) {
  ink.heading(edit frame, left, upper_row, width, "Week {seen.week()}")
  for port in Port.all {
    frame.put(left + 1, first_row + Int(port), port.title, ink.plain)
  }

  for at, captain in Captain.all.filter(captain => captain != seen.captain) {
    column = left + 11 + 9 * at
    frame.put(column, upper_row, " {captain.title} ", ink.strong_tint(captain))
    for port in Port.all {
      chance = guess.chance_bound_for(seen.wake(captain), port)
      text = if chance == 0 {
        "   -"
      } else {
        "{"{chance}%".pad_start(4)} {"■".repeat(chance / 33)}"
      }

      style = if chance > 50 { ink.strong_tint(captain) } else { ink.tint(captain) }
      frame.put(column, first_row + Int(port), text, style)
    }
  }
}

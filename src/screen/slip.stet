// The wager slip, which covers the lower half of the board while it's open.
import extra/tui { Frame, Style }
import ../app { Slip }
import ../chart { Port }
import ../mail { Captain }
import ../outlook { Outlook }
import ../wager
import ./ink
import ./layout { board_columns, lower_row }

const first_column = 9
const rival_width = 24
const port_width = 14
const ports_per_row = 5

pub const rival_keys: List<(Char, Captain)> = [('a', :ada), ('b', :bo), ('c', :cruz)]

pub fn port_key(port: Port) -> Char { Char("1234567890"[Int(port)]) }

pub fn draw(edit frame: Frame, seen: Outlook, slip: Slip) {
  ink.heading(edit frame, 0, lower_row, board_columns, "Wager slip")
  frame.put(2, lower_row + 2, "Rival", ink.strong)
  for at, (key, rival) in rival_keys {
    label = "[{key}] {rival.title}{if seen.has_wagered_on(rival) { " (sealed)" } else { "" }}"
    column = first_column + at * rival_width
    draw_choice(edit frame, column, lower_row + 2, label, ink.tint(rival), slip.rival == rival)
  }

  frame.put(2, lower_row + 4, "Home", ink.strong)
  for at, port in Port.all {
    (column, row) =
      (first_column + at % ports_per_row * port_width, lower_row + 4 + at / ports_per_row)
    label = "[{port_key(port)}] {port.title}"
    draw_choice(edit frame, column, row, label, ink.plain, slip.port == port)
  }

  stakes = "wins {wager.winnings(seen.week())}d if it's right, and costs {wager.forfeit}d"
  terms = "A wager made in week {seen.week()} {stakes} if it's wrong."
  frame.put(2, lower_row + 7, terms, ink.plain)
  frame.put(2, lower_row + 8, "It's final, and it doesn't use your turn.", ink.plain)
}

// A pick has an arrow too, so that it doesn't depend on styles.
fn draw_choice(
  edit frame: Frame,
  column: Int,
  row: Int,
  label: Str,
  style: Style,
  is_picked: Bool,
) {
  if is_picked { frame.put(column - 1, row, ">", ink.strong) }
  frame.put(column, row, label, Style { ..style, reverse: is_picked })
}

pub fn prompt(slip: Slip) -> Text {
  rival = slip.rival else return "Whose home will you name? Pick a rival."
  port = slip.port else return "Where does {rival.title}'s route end? Pick a port."
  "Press Enter to wager that {rival.title}'s home is {port.title}."
}

// The styles and small drawing jobs that the parts of the screen share.
import extra/tui { Color, Frame, Style }
import ../mail { Captain }
import ./layout { board_columns, title_row }

pub const plain = Style {}
pub const faint = Style { dim: true }
pub const strong = Style { bold: true }

table color_of(captain: Captain) -> Color {
  :you  => :yellow
  :ada  => :cyan
  :bo   => :green
  :cruz => :magenta
}

pub fn tint(captain: Captain) -> Style { Style { color: color_of(captain) } }

pub fn strong_tint(captain: Captain) -> Style { Style { ..tint(captain), bold: true } }

// `note` goes at the right, and `style` applies to all of the bar but the game's name.
pub fn title_bar(edit frame: Frame, note: Str, style: Style) {
  frame.put(0, title_row, "{note} ".pad_start(board_columns), Style { ..style, reverse: true })
  frame.put(1, title_row, "THE ISLAND MAIL BARREL", Style { ..strong, reverse: true })
}

// Draws a line with a title on it.
pub fn heading(edit frame: Frame, column: Int, row: Int, width: Size, title: Str) {
  frame.put(column, row, "─".repeat(width), faint)
  frame.put(column + 1, row, " {title} ", strong)
}

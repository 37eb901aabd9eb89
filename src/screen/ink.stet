// The styles and small drawing jobs that the parts of the screen share.
import extra/tui { Color, Frame, Style }
import ../mail { Captain }

// The whole board is drawn at this size, in the middle of the terminal.
pub const board_columns = 80
pub const board_rows = 24

pub const plain = Style {}
pub const faint = Style { dim: true }
pub const strong = Style { bold: true }

table color_of(captain: Captain) -> Color {
  :you  => :yellow
  :ada  => :cyan
  :bo   => :green
  :cruz => :magenta
}

pub fn tint(captain: Captain) -> Style { Style { color: color_of(captain) } }

pub fn strong_tint(captain: Captain) -> Style { Style { ..tint(captain), bold: true } }

// Draws a line with a title on it.
pub fn heading(edit frame: Frame, column: Int, row: Int, width: Size, title: Str) {
  frame.put(column, row, "─".repeat(width), faint)
  frame.put(column + 1, row, " {title} ", strong)
}

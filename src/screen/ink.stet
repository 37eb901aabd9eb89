// The styles and small drawing jobs that the parts of the screen share.
import extra/tui { Color, Frame, Style }
import ../mail { Captain }
import ./layout { board_columns, title_row }

pub const plain = Style {}
pub const faint = Style { dim: true }
pub const strong = Style { bold: true }

table color_of(captain: Captain) -> Color {
  :you  => :yellow
  :ada  => :cyan
  :bo   => :green
  :cruz => :magenta
}

pub fn tint(captain: Captain) -> Style { Style { color: color_of(captain) } }

pub fn strong_tint(captain: Captain) -> Style { Style { ..tint(captain), bold: true } }

// `note` goes at the right, and `style` applies to all of the bar but the game's name.
pub fn title_bar(edit frame: Frame, note: Str, style: Style) {
  frame.put(0, title_row, "{note} ".pad_start(board_columns), Style { ..style, reverse: true })
  frame.put(1, title_row, "THE ISLAND MAIL BARREL", Style { ..strong, reverse: true })
}

// Draws a line with a title on it, and any `detail` just after that.
pub fn heading(
  edit frame: Frame,
  column: Int,
  row: Int,
  width: Size,
  title: Str,
  detail: Str = "",
) {
  frame.put(column, row, "─".repeat(width), faint)
  label = " {title} "
  frame.put(column + 1, row, label, strong)
  if not detail.is_empty() {
    frame.put(column + 1 + label.char_count(), row, "{detail} ", plain)
  }
}

// Where a note on a heading ends: one cell short of the board's right edge, or against it.
pub type Margin = inset | flush

// Writes at the right end of a heading that reaches the board's edge.
pub fn heading_note(edit frame: Frame, row: Int, note: Str, style: Style, margin: Margin) {
  end = if margin is :inset { board_columns - 1 } else { board_columns }
  frame.put(end - note.char_count(), row, note, style)
}

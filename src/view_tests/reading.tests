// Reads the parts of the board back from the text on the screen.
import ../chart { Port }

// Returns the characters of a row from `column` on, with spaces beyond the row's end.
pub fn cells(screen: Str, column: Int, row: Int, width: Size) -> Text {
  screen.lines()[row].pad_end(80).char_list()[column..column + width].map(c => "{c}").join("")
}

// Returns the five rows of the logbook that are in view.
pub fn log_window(screen: Str) -> List<Text> {
  List.filled_by(5, row => "{cells(screen, 43, 7 + row, 37).trim()}")
}

// Returns the letters and digits below a port's name on the chart.
pub fn marks_at(screen: Str, port: Port) -> Text {
  for row in 1..10 {
    (before, some(_)) = cells(screen, 0, row, 42).cut_text(port.title) else continue
    below = cells(screen, before.char_count() + port.title.size / 2 - 6, row + 1, 12)
    return below.bytes.filter(c => c.is_letter() or c.is_digit()).map(c => "{Char(c)}").join("")
  }

  panic("every port is on the chart")
}

// Reads the four standings, with their marks, from beside the chart.
pub fn standings(screen: Str) -> Text {
  List.filled_by(4, row => cells(screen, 42, 2 + row, 11).words().list().join(" ")).join(", ")
}

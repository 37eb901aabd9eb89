// Windows that are smaller or larger than the board.
import extra/tui { Frame }
import ./sitting { Sitting }

test "a window that's too small says so" {
  var game = Sitting.new(size: each((79, 24), (80, 23)))
  expect game.screen().contains("Please enlarge the window")
}

test "a window of any size can be drawn" (columns: u8, rows: u8) {
  var game = Sitting.new(size: (Int(columns), Int(rows)))
  _ = game.press("q")
  expect game.session.has_quit()
}

test "no move is made while the window is too small to show it" {
  var game = Sitting.new()
  game.session.resize((60, 20))
  expect game.press("s").contains("enlarge") and game.app.log.is_empty()
}

test "a larger window has the same board in its middle, and is otherwise blank" {
  var game = Sitting.new(size: (101, 31)), smallest = Sitting.new()
  var expected = Frame.new((101, 31))
  expected.put_frame(10, 3, smallest.frame())
  expect game.frame().runs() == expected.runs()
  expect game.screen().lines()[3].starts_with(" ".repeat(10) + " THE ISLAND MAIL BARREL")
}

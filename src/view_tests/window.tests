// Windows that are smaller or larger than the board.
import ./sitting { Sitting }

test "a window that's too small says so" {
  var game = Sitting.new(size: each((79, 24), (80, 23)))
  expect game.screen().contains("Please enlarge the window")
}

test "a window of any size can be drawn" (columns: u8, rows: u8) {
  var game = Sitting.new(size: (Int(columns), Int(rows)))
  _ = game.press("q")
  expect game.session.has_quit()
}

test "no move is made while the window is too small to show it" {
  var game = Sitting.new()
  game.session.resize((60, 20))
  expect game.press("s").contains("enlarge") and game.app.log.is_empty()
}

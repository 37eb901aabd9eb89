// Quitting, and being asked first.
import ./sitting { Sitting }

test "q asks first, but only during a voyage" {
  var game = Sitting.new()
  expect game.press("w q").contains("Abandon this voyage?") and not game.session.has_quit()
  expect game.press("sn").contains("Your turn.") and game.app.log.size == 4
  _ = game.press("qy")
  expect game.session.has_quit()

  game = Sitting.new()
  _ = game.play_to_the_end()
  _ = game.press("q")
  expect game.session.has_quit()
}

test "q asks first once you've made a wager" {
  var game = Sitting.new()
  expect game.press("pa1\rq").contains("Abandon this voyage?")
}

test "q asks first even if the window is too small" {
  var game = Sitting.new()
  _ = game.press("w")
  game.session.resize((60, 20))
  expect game.press("q").contains("Abandon this voyage?") and not game.session.has_quit()
  expect game.press("n").contains("enlarge") and not game.session.has_quit()
  _ = game.press("qy")
  expect game.session.has_quit()
}

test "declining to quit from the rules goes back to the board" {
  var game = Sitting.new()
  board = game.press("w ")
  expect game.press("?").contains("Press Enter to play.")
  expect game.press("q").contains("Abandon this voyage?")
  expect game.press("n") == board and not game.session.has_quit()
}

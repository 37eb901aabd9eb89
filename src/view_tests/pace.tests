// When the computer captains move, and what makes them wait.
import extra/term_ui as ui
import ../app { App }
import ./sitting { Sitting }

test "rivals move one at a time, or all at once after Space" {
  var game = Sitting.new()
  _ = game.press("s")
  expect game.last_entry() == "You sailed to Lima"

  // Ada wagers as well as moving.
  expect game.watch_rivals(1).contains("Bo is looking") and game.app.log.size == 3
  expect game.press(" ").contains("Your turn.") and game.app.log.size == 5
  expect game.pass_time(1h).contains("Your turn.") and game.app.log.size == 5
}

test "the rules come first, and the voyage waits while they're open" {
  var game = Sitting { app: App.new(7), session: ui.Session.new((80, 24)) }
  expect game.press("w").contains("Press Enter to play.") and game.app.log.is_empty()
  expect game.press("\rw?").contains("Press Enter to play.")
  _ = game.pass_time(1h)
  expect game.press("?").contains("Ada is looking") and game.app.log.size == 1
}

test "rivals wait while the window is too small, or q is asking" {
  var game = Sitting.new()
  _ = game.press("w")
  if each(true, false) { game.session.resize((60, 20)) } else { game.session.send_keys("q") }
  _ = game.screen()
  _ = game.pass_time(1h)
  _ = game.press(" ")
  expect game.app.log.size == 1
}

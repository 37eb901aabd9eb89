// Dropping a third letter, which asks which one to take back.
import ./sitting { Sitting, escape }

test "dropping a third letter asks which to take back" {
  var game = Sitting.new()
  expect game.press("3").contains("Which will you take back?")
  expect game.press(escape).contains("Your turn.") and game.app.log.is_empty()
  expect game.press("3c").contains("only take back a letter that you wrote")
  _ = game.press("3b")
  expect game.last_entry() == "You swapped in a poem for Panama\nand took back a diary for Monterey"
  expect game.app.seen().left_by(:you).map(((_, letter)) => letter.port) == [:lima, :panama]
}

test "a key that's refused during a swap keeps the swap waiting" {
  var game = Sitting.new()
  _ = game.press("1")
  waiting = game.all_but_the_message()
  for key in ["c", "g"] {
    screen = game.press(key)
    expect screen.contains("You can only take back a letter that you wrote.")
    expect screen.contains("╔[1]═════╗") and screen.ends_with(" a b take back  Esc cancel")
    expect game.all_but_the_message() == waiting and game.app.log.is_empty()
  }

  expect game.press("a").contains("Ada is looking")
  expect game.last_entry() == "You swapped in a note for Honolulu\nand took back a diary for Lima"
}

test "a sailing that's refused keeps the swap waiting too" {
  var game = Sitting.new(0)
  _ = game.press("s s s 1")
  waiting = game.all_but_the_message()
  expect game.press("s").contains("Only your home port is left. You'll sail there when the last")
  expect game.all_but_the_message() == waiting
  _ = game.press("a")
  expect game.last_entry() == "You swapped in a bill for Monterey\nand took back a note for Manila"
}

test "after a refusal, the other keys do what they'd have done to the swap" {
  (keys, entry) = each(
    (["4", "a"], "You swapped in a diary for Manila\nand took back a diary for Lima"),
    (["1", "b"], "You swapped in a note for Honolulu\nand took back a diary for Monterey"),
    ([escape, "c"], "You took Ada's bill for Lima"),
    (["p", "b3\r"], "You wagered on Bo's home: Lima"),
    (["s", "a"], "You sailed to Lima"),
    (["w", "a"], "You waited"),
  )
  var game = Sitting.new(), unrefused = Sitting.new()
  _ = (game.press("1c"), unrefused.press("1"))
  for key in keys { expect game.press(key) == unrefused.press(key) }
  expect game.last_entry() == entry and game.app.draft is :nothing
}

test "p abandons a half-chosen swap" {
  var game = Sitting.new()
  board = game.screen()
  expect game.press("3p").contains("Wager slip") and game.press(escape) == board
}

// Making a move by its key, and having a key refused.
import random
import ./sitting { Sitting, escape }

test "a barrel key picks a letter up" {
  var game = Sitting.new()
  expect game.press("c").contains("Ada is looking through the barrel")
  expect game.last_entry() == "You took Ada's bill for Lima"
}

test "a move that's refused says why, and doesn't use the turn" {
  var game = Sitting.new()
  expect game.press("a").contains("You can't carry your own letter.")
  expect game.press("d").contains("That port isn't ahead on your route.")
  expect game.app.log.is_empty() and game.press(escape).contains("Your turn.")
  expect game.press("ws").contains("It isn't your turn.") and game.app.log.size == 1
}

test "whatever key is refused, and whenever, it changes nothing but the message" (
  seed: u64,
  luck: u64,
) {
  set_time_limit(120s)
  var game = Sitting.new(seed), rng = random.new(luck)
  game.play_turns(rng.below(48), edit rng)

  // Try each key as things stand, and then with a swap or a second wager begun, if one can be.
  (first, second) = (Char("abc"[rng.below(3)]), Char("abc"[rng.below(3)]))
  for begun in ["", " {rng.below(5) + 1}", " p{first}1\rp{second}"] {
    _ = game.press(begun)
    (rest, pause) = (game.all_but_the_message(), game.session.next_timeout())
    for key in "12345abcdefghswp\r".chars {
      var after = copy game
      _ = after.press("{key}")
      refusal = after.app.shown_refusal()
      if refusal is not none and refusal != game.app.shown_refusal() {
        expect after.all_but_the_message() == rest and after.session.next_timeout() == pause
      }
    }
  }
}

import ../samples { letter_by, seeing }
import ../voyage { Voyage }

// Returns the verdict if each of these writers had one note delivered by its carrier.
fn verdict_after(deliveries: [(Captain, Captain)]) -> Text {
  letters = deliveries.map(((writer, carrier)) => {
    some(letter_by(writer, :note, :lima, :destination(carrier)))
  })

  verdict(seeing(letters))
}

expect verdict_after([(:you, :ada), (:bo, :you)]) == "You win, with 4d!"
expect verdict_after([(:you, :ada), (:bo, :ada)]) == "Ada wins, with 4d."
expect verdict_after([(:you, :cruz)]) == "It's a tie at 2d: You, Cruz."

test "there's room to show a wager by every captain on every rival" {
  var game = Voyage.new(7), frame = Frame.new((80, 24))
  for week in 1..=12 {
    for maker in Captain.all {
      for rival in Captain.all {
        if rival != maker and week == [12, 10, 1, 5][Int(rival)] {
          game.wager(maker, rival, :honolulu)
        }
      }

      game.play(maker, :wait)
    }
  }

  draw_wagers(edit frame, game.outlook(:you))
  expect frame.text().lines()[13..20] == [
    "  week  maker  rival  port      result    week  maker  rival  port      result",
    "     1  You    Bo     Honolulu    +12d      10  You    Ada    Honolulu     -2d",
    "     1  Ada    Bo     Honolulu    +12d      10  Bo     Ada    Honolulu     -2d",
    "     1  Cruz   Bo     Honolulu    +12d      10  Cruz   Ada    Honolulu     -2d",
    "     5  You    Cruz   Honolulu     -2d      12  Ada    You    Honolulu     -2d",
    "     5  Ada    Cruz   Honolulu     -2d      12  Bo     You    Honolulu     -2d",
    "     5  Bo     Cruz   Honolulu     -2d      12  Cruz   You    Honolulu     -2d",
  ]
}

import ./mail { Place }
import ./samples { letter_by, seeing }
import ./wake { Wake }

// Your poem for Lima is in `place`, and Ada has sailed to Lima.
fn with_poem_in(place: Place) -> Outlook {
  Outlook {
    ..seeing([letter_by(:you, :poem, :lima, place)]),
    wakes: [Wake {}, Wake { calls: [:lima] }, Wake {}, Wake {}],
  }
}

fn told(captain: Captain, move: Move, before: Place, after: Place) -> Text {
  entry(captain, move, with_poem_in(before), with_poem_in(after)).text
}

expect told(:you, :drop(0), :hand, :barrel) == "You left a poem for Lima"
expect told(:ada, :pick_up(0), :barrel, :hold(:ada)) == "Ada took your poem for Lima"
expect told(:ada, :sail, :hold(:ada), :destination(:ada)) == "Ada sailed to Lima, landing 4d"
expect told(:ada, :sail, :hold(:bo), :hold(:bo)) == "Ada sailed to Lima"
expect told(:bo, :wait, :hand, :hand) == "Bo waited"

test "a swap names the letter taken back, though that's now hidden in a rival's hand" {
  before = seeing([none, letter_by(:ada, :note, :tahiti, :barrel)])
  after = seeing([letter_by(:ada, :poem, :lima, :barrel), none])
  expect entry(:ada, :swap(0, 1), before, after).text
    == "Ada swapped in a poem for Lima\nand took back a note for Tahiti"
}

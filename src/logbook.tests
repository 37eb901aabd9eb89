import ./mail { Place }
import ./voyage { Voyage }
import ./wake { Wake }

// Your poem for Lima is in `place`, and Ada has sailed to Lima.
fn seeing(place: Place) -> Outlook {
  Outlook {
    ..Voyage.new(0).outlook(:you),
    letters: [Letter { writer: :you, port: :lima, kind: :poem, place }],
    wakes: [Wake {}, Wake { calls: [:lima] }, Wake {}, Wake {}],
  }
}

fn told(captain: Captain, move: Move, before: Place, after: Place) -> Text {
  entry(captain, move, seeing(before), seeing(after)).text
}

expect told(:you, :drop(0), :hand, :barrel) == "You left a poem for Lima"
expect told(:ada, :pick_up(0), :barrel, :hold(:ada)) == "Ada took your poem for Lima"
expect told(:ada, :sail, :hold(:ada), :destination(:ada)) == "Ada sailed to Lima, landing 4d"
expect told(:ada, :sail, :hold(:bo), :hold(:bo)) == "Ada sailed to Lima"
expect told(:bo, :wait, :hand, :hand) == "Bo waited"

test "a swap names the letter taken back, though that's now hidden in a rival's hand" {
  note = Letter { writer: :ada, port: :tahiti, kind: :note, place: :barrel }
  poem = Letter { writer: :ada, port: :lima, kind: :poem, place: :barrel }
  before = Outlook { ..seeing(:hand), letters: [none, note] }
  after = Outlook { ..before, letters: [poem, none] }
  expect entry(:ada, :swap(0, 1), before, after).text
    == "Ada swapped in a poem for Lima\nand took back a note for Tahiti"
}

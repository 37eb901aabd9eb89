import ./mail { Place }
import ./voyage { Voyage }
import ./wake { Wake }

// Your poem for Lima is in `place`, and Ada has sailed to Lima.
fn seeing(place: Place) -> Outlook {
  Outlook {
    ..Voyage.new(0).outlook(:you),
    letters: [Letter { writer: :you, port: :lima, kind: :poem, place }],
    wakes: [Wake {}, Wake { calls: [:lima] }, Wake {}, Wake {}],
  }
}

fn told(captain: Captain, move: Move, before: Place, after: Place) -> Text {
  entry(captain, move, seeing(before), seeing(after)).text
}

expect told(:you, :drop(0), :hand, :barrel) == "You left a poem for Lima"
expect told(:you, :swap(0, 1), :hand, :barrel) == "You swapped in a poem for Lima"
expect told(:ada, :pick_up(0), :barrel, :hold(:ada)) == "Ada took your poem for Lima"
expect told(:ada, :sail, :hold(:ada), :destination(:ada)) == "Ada sailed to Lima, landing 4d"
expect told(:ada, :sail, :hold(:bo), :hold(:bo)) == "Ada sailed to Lima"
expect told(:bo, :wait, :hand, :hand) == "Bo waited"

import ../mail { Letter }
import ../voyage { Voyage }

// Returns the verdict if each of these writers had one note delivered by its carrier.
fn verdict_after(deliveries: [(Captain, Captain)]) -> Text {
  letters = deliveries.map(((writer, carrier)) => {
    some(Letter { writer, port: :lima, kind: :note, place: :destination(carrier) })
  })

  verdict(Outlook { ..Voyage.new(0).outlook(:you), letters })
}

expect verdict_after([(:you, :ada), (:bo, :you)]) == "You win, with 4d!"
expect verdict_after([(:you, :ada), (:bo, :ada)]) == "Ada wins, with 4d."
expect verdict_after([(:you, :cruz)]) == "It's a tie at 2d: You, Cruz."

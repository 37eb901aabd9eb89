// Letters, views and random moves, for any module's tests.
import random
import ./chart { Port }
import ./mail { Captain, Kind, Letter, Place }
import ./outlook { Outlook }
import ./rules { Move }
import ./voyage { Voyage }

pub fn letter_by(writer: Captain, kind: Kind, port: Port, place: Place) -> Letter {
  Letter { writer, port, kind, place }
}

// Returns your view of a voyage that has just begun, and has only these letters.
pub fn seeing(letters: [Letter?]) -> Outlook { Outlook { ..Voyage.new(0).outlook(:you), letters } }

// Every move that's allowed is as likely as any other.
pub fn random_move(seen: Outlook, edit rng: random.Rng) -> Move {
  rng.choice(rules.allowed_moves(seen)) else panic("the captain whose turn it is has a move")
}

// What one captain knows. The screen and the computer captains are given nothing else.
import ./chart { Route }
import ./mail { Captain, Letter, LetterId, Place }

pub const hand_limit = 5

// How many letters each captain may have waiting in the barrel.
pub const barrel_limit = 2

pub data Outlook {
  captain: Captain,
  route: Route,
  // Indexed by LetterId. A letter in another captain's hand is none.
  letters: List<Letter?>,
}

// Returns the letters in a place, oldest first.
pub fn Outlook.letters_in(self, place: Place) -> List<(LetterId, Letter)> {
  var found = List<(LetterId, Letter)>()
  for id, seen in @letters {
    if seen is some(letter) and letter.place == place { found.push((id, letter)) }
  }

  found
}

// Returns the letters that `writer` has waiting in the barrel, oldest first.
pub fn Outlook.left_by(self, writer: Captain) -> List<(LetterId, Letter)> {
  @letters_in(:barrel).filter(((_, letter)) => letter.writer == writer)
}

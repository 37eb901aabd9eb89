// What one captain knows. The screen and the computer captains are given nothing else.
import ./chart { Port, Route }
import ./mail { Captain, Letter, LetterId, Place, captain_count }
import ./wager { SeenWager }
import ./wake { Wake }

pub const hand_limit = 5
pub const hold_limit = 3

// How many letters each captain may have waiting in the barrel.
pub const barrel_limit = 2

// Each captain has one turn a week.
pub const week_count = 12
pub const turn_count = week_count * captain_count

pub type Week = Int where 1 <= it <= week_count
pub type TurnsTaken = Int where 0 <= it <= turn_count

pub data Outlook {
  captain: Captain,
  route: Route,
  // Indexed by LetterId. A letter in another captain's hand is none.
  letters: List<Letter?>,
  // Indexed by Captain.
  wakes: [Wake; captain_count],
  turns_taken: TurnsTaken,
  // In the order that they were made.
  wagers: List<SeenWager> = [],
}

// Returns whose turn it is, or none once the voyage is over.
pub fn Outlook.turn(self) -> Captain? {
  if @turns_taken < turn_count { Captain.all[@turns_taken % captain_count] } else { none }
}

pub fn Outlook.is_over(self) -> Bool { @turn() is none }

// Counts the turn that's about to be taken.
pub fn Outlook.turns_left(self, captain: Captain) -> Size {
  (turn_count - @turns_taken + Int(captain)) / captain_count
}

// Counts from 1, and stays at the last week once the voyage is over.
pub fn Outlook.week(self) -> Week { min(@turns_taken / captain_count + 1, week_count) }

pub fn Outlook.wake(self, captain: Captain) -> read Wake { @wakes[Int(captain)] }

pub fn Outlook.next_port(self) -> Port { @route.port(@wake(@captain).next_leg()) }

pub fn Outlook.is_bound_for(self, port: Port) -> Bool {
  @route.is_bound_for(port, from: @wake(@captain).next_leg())
}

pub fn Outlook.letter(self, id: LetterId) -> Letter? {
  if id < @letters.size { @letters[id] } else { none }
}

// Returns how many letters this captain has waiting in the barrel.
pub fn Outlook.barrel_count(self) -> Size {
  @letters.count(
    seen => seen is some(letter) and letter.place is :barrel and letter.writer == @captain
  )
}

pub fn Outlook.hold_count(self, carrier: Captain) -> Size {
  @letters.count(seen => seen is some(letter) and letter.place == :hold(carrier))
}

// Returns the letters in a place, oldest first.
pub fn Outlook.letters_in(self, place: Place) -> List<(LetterId, Letter)> {
  claim every (id, letter) in result { @letter(id) == letter and letter.place == place }
  claim every id, seen in @letters {
    if seen is some(letter) and letter.place == place { result.has((id, letter)) }
  }

  var found = List<(LetterId, Letter)>()
  for id, seen in @letters {
    if seen is some(letter) and letter.place == place { found.push((id, letter)) }
  }

  found
}

// Returns the letters that `writer` has waiting in the barrel, oldest first.
pub fn Outlook.left_by(self, writer: Captain) -> List<(LetterId, Letter)> {
  claim every id, seen in @letters {
    if seen is some(letter) and letter.place is :barrel and letter.writer == writer {
      result.has((id, letter))
    }
  }

  @letters_in(:barrel).filter(((_, letter)) => letter.writer == writer)
}

pub fn Outlook.has_wagered_on(self, rival: Captain) -> Bool {
  @wagers.any(wager => wager.maker == @captain and wager.rival == rival)
}

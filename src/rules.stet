// The moves, and when a move or a wager is allowed. That depends only on what the mover knows, so a
// refusal can't give a secret away.
import ./mail { Captain, LetterId }
import ./outlook { Outlook, barrel_limit, hold_limit }

pub type Move =
  | drop(LetterId)
  // Drops one letter, and makes room for it by taking another of the same writer's back.
  | swap(dropped: LetterId, withdrawn: LetterId)
  | pick_up(LetterId)
  | sail
  | wait

pub table Refusal | message: Str {
  voyage_over     | "The voyage is over."
  not_your_turn   | "It isn't your turn."
  not_in_hand     | "That letter isn't in your hand."
  not_in_barrel   | "That letter isn't in the barrel."
  not_yours       | "You can only take back a letter that you wrote."
  barrel_full     | "You already have two letters in the barrel."
  barrel_has_room | "You can only take a letter back to make room for another."
  own_letter      | "You can't carry your own letter."
  off_route       | "That port isn't ahead on your route."
  hold_full       | "Your hold is full."
  only_home_left  | "Only your home port is left. You'll sail there when the last week ends."
  own_home        | "You can't wager on your own home."
  already_wagered | "You've already wagered on that rival. You get one on each, and it's final."
}

// Returns why the captain can't make this move now, or none if it's allowed.
pub fn refusal(seen: Outlook, move: Move) -> Refusal? {
  // The captain whose turn it is always has a move, so a voyage can't get stuck.
  claim if move is :wait and seen.turn() == seen.captain { result is none }

  if turn_refusal(seen) is some(reason) { return reason }

  match move {
    :drop(id) | :swap(id, _) if seen.letter(id)?.place != :hand => :not_in_hand
    :drop(_) => if seen.barrel_count() >= barrel_limit { :barrel_full } else { none }
    :swap(_, withdrawn) => withdrawal_refusal(seen, withdrawn)
    :pick_up(id) => pickup_refusal(seen, id)
    :sail => if seen.wake(seen.captain).has_only_home_left() { :only_home_left } else { none }
    :wait => none
  }
}

pub fn turn_refusal(seen: Outlook) -> Refusal? {
  turn = seen.turn() else return :voyage_over
  if turn != seen.captain { :not_your_turn } else { none }
}

fn withdrawal_refusal(seen: Outlook, id: LetterId) -> Refusal? {
  letter = seen.letter(id) else return :not_in_barrel
  if letter.place is not :barrel { return :not_in_barrel }
  if letter.writer != seen.captain { return :not_yours }
  if seen.barrel_count() < barrel_limit { return :barrel_has_room }
  none
}

// Returns why the captain couldn't pick this letter up, even on their turn.
pub fn pickup_refusal(seen: Outlook, id: LetterId) -> Refusal? {
  letter = seen.letter(id) else return :not_in_barrel
  if letter.place is not :barrel { return :not_in_barrel }
  if letter.writer == seen.captain { return :own_letter }
  if not seen.is_bound_for(letter.port) { return :off_route }
  if seen.hold_count(seen.captain) >= hold_limit { return :hold_full }
  none
}

// Returns why the captain can't wager on `rival` now, or none if they can. Any port may be named.
pub fn wager_refusal(seen: Outlook, rival: Captain) -> Refusal? {
  if turn_refusal(seen) is some(reason) { return reason }
  if rival == seen.captain { return :own_home }
  if seen.has_wagered_on(rival) { return :already_wagered }
  none
}

pub fn allowed_moves(seen: Outlook) -> List<Move> {
  claim every move: Move { result.has(move) == (refusal(seen, move) is none) }
  claim if not result.is_empty() { result[0] is :wait }

  var moves: List<Move> = [:wait, :sail]
  (barrel, hand, left) =
    (seen.letters_in(:barrel), seen.letters_in(:hand), seen.left_by(seen.captain))
  for (id, _) in barrel { moves.push(:pick_up(id)) }
  prove every (id, _) in barrel { moves.has(:pick_up(id)) }
  for at, (id, _) in hand {
    invariant every (dropped, _) in hand[..at] { moves.has(:drop(dropped)) }
    invariant every (dropped, _) in hand[..at] {
      every (withdrawn, _) in left { moves.has(:swap(dropped, withdrawn)) }
    }

    moves.push(:drop(id))
    for (withdrawn, _) in left { moves.push(:swap(id, withdrawn)) }
  }

  prove every move: Move {
    if refusal(seen, move) is none { moves.has(move) }
  }

  moves.filter(move => refusal(seen, move) is none)
}

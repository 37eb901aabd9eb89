// Puts moves and wagers into words. It works from what the player can see, so it can't tell them
// too much.
import ./mail { Captain, Letter, LetterId }
import ./outlook { Outlook, Week }
import ./rules { Move }

pub type Deed = move(Move) | wager(rival: Captain)

// A swap's text has two lines.
pub data Entry { captain: Captain, week: Week, deed: Deed, text: Text }

// `before` and `after` are what the player saw on each side of the move.
pub fn entry(captain: Captain, move: Move, before: Outlook, after: Outlook) -> Entry {
  words = match move {
    :drop(id) => "left a {describe(moved(after, id))}"
    :swap(dropped, withdrawn) => "swapped in a {describe(moved(after, dropped))}\n"
      + "and took back a {describe(moved(before, withdrawn))}"
    :pick_up(id) => "took {possessive(moved(after, id).writer)} {describe(moved(after, id))}"
    :sail => describe_sailing(captain, before, after)
    :wait => "waited"
  }

  Entry { captain, week: before.week(), deed: :move(move), text: "{captain.title} {words}" }
}

// `after` is what the player saw just after the wager was made.
pub fn wager_entry(after: Outlook) -> Entry {
  made = after.wagers.last() else panic("a wager has just been made")
  named = if made.port is some(port) { ": {port.title}" } else { "" }
  text = "{made.maker.title} wagered on {possessive(made.rival)} home{named}"
  Entry { captain: made.maker, week: made.week, deed: :wager(made.rival), text }
}

fn moved(seen: Outlook, id: LetterId) -> Letter {
  seen.letter(id) else panic("everyone sees a letter that's in the barrel or was picked up")
}

fn describe(letter: Letter) -> Text { "{letter.kind.title} for {letter.port.title}" }

fn possessive(captain: Captain) -> Text {
  if captain is :you { "your" } else { "{captain.title}'s" }
}

fn describe_sailing(captain: Captain, before: Outlook, after: Outlook) -> Text {
  port = after.wake(captain).calls.last() else panic("a ship that has sailed has made a call")
  cargo = before.letters_in(:hold(captain))
  landed = cargo.sum(((_, letter)) => if letter.port == port { letter.kind.postage } else { 0 })
  if landed == 0 { "sailed to {port.title}" } else { "sailed to {port.title}, landing {landed}d" }
}

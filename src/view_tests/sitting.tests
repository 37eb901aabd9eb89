// Plays the game by its keys, and looks at its screen. A Session runs the view with no terminal.
import random
import extra/term_ui as ui
import extra/tui { Frame, Run }
import ../app { App }
import ../outlook { Outlook }
import ../pace { rival_pause }
import ../rival
import ../rules { Move }
import ../samples { random_move }
import ../screen/cards
import ../screen/layout { prompt_row }
import ../view
import ./reading { cells, log_window }

pub data Sitting { app: App, session: ui.Session }

pub const escape = "\x1b"
pub const up = "\x1b[A"
pub const down = "\x1b[B"

// In voyage 7 you're bound first for Lima, and later for Manila. The barrel starts with mail for
// Lima and Monterey (yours), Lima and Panama, Panama and Monterey, and Manila twice.
pub fn Sitting.new(seed: u64 = 7, size: (Int, Int) = (80, 24)) -> Sitting {
  var game = Sitting { app: App.new(seed), session: ui.Session.new(size) }
  _ = game.press("\r")
  game
}

pub fn Sitting.frame(edit self) -> Frame {
  @session.render((edit provider) => with ui.View = edit provider { view.show(edit @app) })
}

pub fn Sitting.screen(edit self) -> Text { @frame().text() }

// Returns the text on the screen after these keys are typed. As in main, Alt with a letter arrives
// as Esc and then the letter.
pub fn Sitting.press(edit self, keys: Str) -> Text {
  @session.send_keys(keys, uses_alt: false)
  @screen()
}

// Returns the text on the screen after this long.
pub fn Sitting.pass_time(edit self, time: Duration) -> Text {
  @session.advance(time)
  @screen()
}

// Lets this many rivals take their turns, each after its usual pause.
pub fn Sitting.watch_rivals(edit self, count: Size) -> Text {
  var screen: Text? = none
  for _ in 0..count { screen = @pass_time(rival_pause) }
  screen else @screen()
}

// Plays by the keyboard, as a computer captain would in your seat.
pub fn Sitting.play_to_the_end(edit self) -> Text {
  for _ in 0..12 {
    expect not @screen().contains("revealed")
    seen = @app.seen()
    _ = @press(keys_for(seen, rival.choose(seen)) + " ")
  }

  @screen()
}

// Plays any moves in your seat until this many turns have been taken, one at a time.
pub fn Sitting.play_turns(edit self, count: Size, edit rng: random.Rng) {
  for _ in 0..count {
    seen = @app.seen()
    _ = if seen.turn() == :you {
      @press(keys_for(seen, random_move(seen, edit rng)))
    } else {
      @watch_rivals(1)
    }
  }
}

pub fn Sitting.last_entry(self) -> Text { (@app.log.last() else panic("nobody has moved")).text }

// Returns the whole screen with its styles, apart from the message.
pub fn Sitting.all_but_the_message(edit self) -> List<List<Run>> {
  var rows = @frame().runs()
  _ = rows.remove(prompt_row)
  rows
}

// Reads the logbook off the screen, by pressing Up until it stops.
pub fn Sitting.read_log(edit self) -> List<Text> {
  var rows = log_window(@screen())
  loop {
    window = log_window(@press(up))
    if window == rows[..5] { return rows }
    expect window[1..] == rows[..4]
    rows.insert(0, window[0])
  }
}

// Reads the settled wagers off their page, in order, and turns back to the totals.
pub fn Sitting.read_wagers(edit self) -> List<Text> {
  (totals, page) = (@screen(), @press("p"))
  expect page.contains("Every wager settled") and @press("p") == totals
  List
    .filled_by(12, at => cells(page, 40 * (at / 6), 14 + at % 6, 40).words().list().join(" "))
    .filter(line => not line.is_empty())
}

// Reads each captain's name, net from wagers and total off the end, from first place to last.
pub fn Sitting.read_totals(edit self) -> List<Text> {
  screen = @screen()
  List.filled_by(4, place => {
    row = cells(screen, 0, 13 + 2 * place, 10) + cells(screen, 66, 13 + 2 * place, 14)
    row.words().list().join(" ")
  })
}

// Returns the keys that make this move.
pub fn keys_for(seen: Outlook, move: Move) -> Text {
  match move {
    :drop(id) | :pick_up(id) => key_for(seen, id)
    :swap(dropped, withdrawn) => key_for(seen, dropped) + key_for(seen, withdrawn)
    :sail => "s"
    :wait => "w"
  }
}

fn key_for(seen: Outlook, id: Int) -> Text {
  slots = cards.hand_slots(seen) + cards.barrel_slots(seen)
  slot = slots.first_where(slot => slot.card?.0 == id) else panic("that letter isn't on the board")
  "{slot.key}"
}

// Returns the keys that try a wager on any rival and port, and leave the slip if that's refused.
pub fn random_wager_keys(edit rng: random.Rng) -> Text {
  "p{Char("abc"[rng.below(3)])}{rng.below(10)}\r{escape}"
}

// Half of these are what a computer captain would choose, since random moves seldom fill a hold.
pub fn random_or_chosen_move(seen: Outlook, edit rng: random.Rng) -> Move {
  move = random_move(seen, edit rng)
  if rng.below(2) == 0 { move } else { rival.choose(seen) }
}

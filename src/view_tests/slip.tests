// Opening the wager slip, filling it in, and sealing or leaving it.
import random
import ../app { App }
import ../chart { Port }
import ../mail { Captain }
import ../pace { rival_pause }
import ../wager { SeenWager }
import ./reading { log_window }
import ./sitting { Sitting, down, escape, up }

// Presses a key, or lets time pass, or both. Esc isn't among the keys.
fn Sitting.fumble(edit self, edit rng: random.Rng) -> Text {
  keys = "1234567890abcdefghswpnl?\r\r ".char_list().map(key => "{key}") + [up, down, ""]
  _ = @pass_time(rival_pause * rng.below(3) / 2)
  @press(keys[rng.below(keys.size)])
}

test "the slip shows the choices and the stakes, and leaves the chart in view" {
  var game = Sitting.new()
  board = game.press("pb8\r" + "w ".repeat(5))
  screen = game.press("pa7")
  expect screen.lines()[..12] == board.lines()[..12]
  expect screen.lines()[12..] == [
    "─ Wager slip ────────────────────────────────────────── Your wagers: Bo Manila ─",
    "",
    "  Rival >[a] Ada                 [b] Bo (sealed)         [c] Cruz",
    "",
    "  Home   [1] Acapulco  [2] Panama    [3] Lima      [4] Chiloe    [5] Rapa Nui",
    "         [6] Tahiti   >[7] Sydney    [8] Manila    [9] Honolulu  [0] Monterey",
    "",
    "  A wager made in week 6 wins 7d if it's right, and costs 2d if it's wrong.",
    "  It's final, and it doesn't use your turn.",
    "",
    " Press Enter to wager that Ada's home is Sydney.",
    " a-c rival  1-0 port  Enter seal  Esc leave  l lookout  ? rules  q quit",
  ]
}

test "any wager can be typed, in either order and after a change of mind" {
  (ship, at) = (each(0..3), each(0..10))
  (letter, digit) = (Char("abc"[ship]), (at + 1) % 10)
  (named, port) = (Captain.all[ship + 1], Port.all[at])
  var game = Sitting.new()
  screen = game.press(each("p{letter}{digit}\r", "pb4{digit}{letter}\r"))
  expect game.app.seen().wagers == [SeenWager { maker: :you, rival: named, week: 1, port }]
  expect log_window(screen)[1] == "You wagered on {named.title}'s home: {port.title}"
  expect screen.contains("Your turn.") and screen.contains("In the barrel")
}

test "a slip that's unfinished or abandoned seals nothing, and no key makes a move" {
  var game = Sitting.new()
  board = game.screen()
  expect game.press("pc\r").contains("Pick a port.")
  expect game.press("3sw{escape}") == board
  expect game.press("p3\r").contains("Pick a rival.")
  expect game.press("12345abcdefghswpn {escape}") == board
  expect game.app.log.is_empty() and game.app.seen() == App.new(7).seen()
}

test "the slip keeps its choices while you look at the evidence or the rules, or nearly quit" {
  var game = Sitting.new()
  screen = game.press("w w pa7")
  (away, back) = each((up, down), ("l", "l"), ("?", "\r"), ("?", escape), ("q", "n"), ("q", escape))
  expect game.press(away) != screen and game.press(back) == screen
}

test "a port that's ruled out is accepted, and a second wager on that rival is refused" {
  var game = Sitting.new()
  _ = game.press("w ".repeat(4))
  expect game.app.seen().wake(:ada).calls.has(:monterey)
  expect game.press("pa0\r").contains("Your wagers: Ada Monterey")
  _ = game.press("w pb")
  wagers = game.app.seen().wagers
  for key in ["a", "7", "\r"] {
    expect game.press(key).contains("already wagered on that rival")
  }

  expect game.press(escape).contains("Your turn.") and game.app.seen().wagers == wagers
  expect game.press("w ".repeat(7)).lines()[19].ends_with("5d      0d    -2d    3d")
}

test "a rival who's refused leaves the slip as it was, and Enter waits for another pick" {
  var game = Sitting.new()
  _ = game.press("pa7\rpb3")
  picked = game.all_but_the_message()
  for key in ["a", "\r"] {
    expect game.press(key).contains("already wagered on that rival")
    expect game.all_but_the_message() == picked
  }

  expect game.press("b\r").contains("Your wagers: Ada Sydney, Bo Lima")
}

test "a port can be picked after a rival is refused, but the refusal stays and Enter still waits" {
  var game = Sitting.new()
  screen = game.press("pa7\rpb3a5")
  expect screen.contains(">[b] Bo") and screen.contains(">[5] Rapa Nui") and screen.count(">[") == 2
  expect screen.contains(
    "You've already wagered on that rival. You get one on each, and it's final."
  )
  expect game.press("\r") == screen and game.app.log.size == 1
  expect log_window(game.press("b\r"))[2] == "You wagered on Bo's home: Rapa Nui"
}

test "Alt with a letter leaves the slip, and then acts as that letter" {
  var game = Sitting.new()
  expect game.press("p").contains("Wager slip")
  screen = game.press("{escape}c")
  expect not screen.contains("Wager slip") and game.app.seen().wagers.is_empty()
  expect log_window(screen)[1] == "You took Ada's bill for Lima"
}

test "p on a rival's turn hurries the rivals, and opens the slip on your turn" {
  (moved, looking) = each((0, "Ada"), (1, "Bo"), (2, "Cruz"))
  var game = Sitting.new(), in_turn = Sitting.new(), burst = Sitting.new()
  _ = game.press("w")
  expect game.watch_rivals(moved).contains("{looking} is looking")
  screen = game.press("p")
  expect screen.contains("A wager made in week 2 wins 11d") and game.app.seen().turn() == :you
  expect game.watch_rivals(3) == screen

  sealed = game.press("b3\r")
  expect game.last_entry() == "You wagered on Bo's home: Lima"
  expect sealed.contains("Your turn.") and game.app.seen().letters_in(:hand).size == 5
  expect sealed == in_turn.press("w pb3\r") and sealed == burst.press("wpb3\r")
}

test "leaving a slip that you opened early is the same as hurrying the rivals" {
  var game = Sitting.new(), hurried = Sitting.new()
  expect game.press("wp{escape}") == hurried.press("w ")
  expect game.app.draft is :nothing and game.app.seen().wagers.is_empty()
}

test "p does nothing while the voyage is paused" {
  var game = Sitting.new()
  _ = game.press("w")
  pause = each("?", "q", "")
  if pause.is_empty() { game.session.resize((60, 20)) }
  paused = game.press(pause)
  expect game.press("p") == paused and game.app.log.size == 1 and game.app.draft is :nothing
}

test "p is refused once you have no turn to come, and hurries nobody" {
  var game = Sitting.new()
  expect game.press("w ".repeat(11) + "wp").contains("It isn't your turn.")
  expect game.app.draft is :nothing and game.app.seen().turn() == :ada
  expect game.watch_rivals(3).contains("Every route revealed")
  expect game.read_totals() == ["* Cruz +7d 42d", "Bo +2d 34d", "Ada +3d 31d", "You 0d 5d"]
}

test "whenever you press p with a turn to come, that turn is kept until you seal or leave" (
  seed: u64,
  luck: u64,
) {
  set_time_limit(120s)
  var game = Sitting.new(seed), rng = random.new(luck)
  turns = rng.below(45)
  game.play_turns(turns, edit rng)
  var hurried = copy game
  expect game.press("p") == hurried.press(" p")

  next_turn = turns.round_up(4)
  expect game.screen().contains("A wager made in week {next_turn / 4 + 1} ")
  entries = game.app.log.size
  for _ in 0..30 {
    _ = game.fumble(edit rng)
    expect game.app.seen().turns_taken == next_turn
    has_sealed = game.app.log.size > entries
    expect (game.app.draft is :wager(_)) == not has_sealed
    if has_sealed { break }
  }
}

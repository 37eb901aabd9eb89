// Wagers once they're sealed, both yours and the computer captains'.
import ./ledger { purse }
import ./reading { standings }
import ./sitting { Sitting, escape, up }

fn Sitting.moves(self) -> List<Text> {
  @app.log.filter(entry => entry.deed is :move(_)).map(entry => entry.text)
}

test "your wagers stay in view, whoever's turn it is" {
  var game = Sitting.new()
  expect game.screen().contains("press p")
  expect not game.press("pa9\rpb5\rpc1\r").contains("press p")
  for key in ("lp{escape}" + "w ".repeat(11) + "w").chars {
    expect game.press("{key}").contains("─ Your wagers: Ada Honolulu, Bo Rapa Nui, Cruz Acapulco ─")
  }
}

test "your wagers pay nothing until the end, and change nothing that rivals do" {
  var game = Sitting.new(), without = Sitting.new()
  for week in 1..=12 {
    keys = match week {
      6 => "pa7\r"
      8 => "pb8\r"
      12 => "pc1\r"
      else => ""
    }

    screen = game.press(keys)
    expect screen.contains("Your turn.") and screen.lines()[..6] == without.screen().lines()[..6]
    _ = (game.press("w "), without.press("w "))
  }

  wagers = game.read_wagers()
  expect wagers.filter(line => line.contains("You"))
    == ["6 You Ada Sydney +7d", "8 You Bo Manila -2d", "12 You Cruz Acapulco +1d"]
  expect wagers.filter(line => not line.contains("You")) == without.read_wagers()
  expect game.read_totals() == ["* Cruz +7d 42d", "Bo +2d 34d", "Ada +3d 31d", "You +6d 11d"]
  expect game.moves() == without.moves()
}

test "a total can be negative, and the next voyage starts with no wagers" {
  var game = Sitting.new(2)
  screen = game.press("pa3\rpb3\rpc3\r" + "w ".repeat(12))
  expect screen.lines()[19].starts_with("   You") and screen.lines()[19].ends_with("-6d   -6d")
  expect game.read_wagers()[..3]
    == ["1 You Ada Lima -2d", "1 You Bo Lima -2d", "1 You Cruz Lima -2d"]

  expect not game.press("p{up}n").contains("Your wagers") and game.app.seen().wagers.is_empty()
  expect game.press("pa1\rpb2\rpc3\r").contains("Your wagers: Ada Acapulco, Bo Panama, Cruz Lima")
  expect game.press("w ".repeat(12)).contains("Every route revealed")
}

test "wagers can earn a share of the win, or all of it" {
  var game = Sitting.new(3)
  expect game.press("pa2\rpb5\rw w pc7\r" + "w ".repeat(10))
    .contains("It's a tie at 36d: You, Cruz.")
  totals = game.read_totals()
  expect totals[..2] == ["* You +34d 36d", "* Cruz +6d 36d"]
  expect totals[2].starts_with("Bo") and totals[2].ends_with(" 16d")
  expect totals[3].starts_with("Ada") and totals[3].ends_with(" 14d")

  game = Sitting.new(3)
  expect game.press("pa2\rpb5\rpc7\r" + "w ".repeat(12)).contains("You win, with 38d!")
}

test "each computer captain wagers as soon as it's sure enough" {
  var game = Sitting.new()
  screen = game.press("w ".repeat(12))
  expect game.read_wagers() == [
    "4 Bo Ada Tahiti -2d",
    "6 Ada Cruz Lima -2d",
    "6 Cruz Ada Sydney +7d",
    "8 Ada Bo Honolulu +5d",
    "9 Bo Cruz Acapulco +4d",
  ]
  expect game.read_totals() == ["* Cruz +7d 42d", "Bo +2d 34d", "Ada +3d 31d", "You 0d 5d"]
  expect standings(screen) == "You 5d, Ada 31d, Bo 34d, *Cruz 42d"
}

test "rivals wager on you too, within their usual pause, and at no cost to you" {
  var game = Sitting.new()
  _ = game.press("s")
  screen = game.watch_rivals(1)
  expect screen.contains("Ada wagered on your home") and screen.contains("Bo is looking")

  _ = game.press(" s s " + "w ".repeat(9))
  expect game.read_wagers().filter(line => line.contains("You"))
    == ["1 Ada You Manila +12d", "2 Bo You Manila +11d"]
  expect game.read_totals().has("You 0d {purse(game.app, :you).0}d")
}

// The last page of a voyage, and starting the next.
import random
import ../mail { Captain }
import ../samples { random_move }
import ../screen/layout { prompt_row }
import ./ledger { net, purse }
import ./reading { standings }
import ./sitting { Sitting, keys_for, random_wager_keys }

test "the voyage ends with every route revealed and the postage totaled" {
  var game = Sitting.new()
  screen = game.play_to_the_end()
  expect screen.contains("Y3 A2 B4 C2")
  expect screen.lines()[12..] == [
    "─ Every route revealed ───────────────────────────── wrote carried wagers total",
    " * Ada    Monterey > Honolulu > Manila   > Sydney      15d     24d   +11d   50d",
    "          5+5d       -          5+4d       5d",
    " * Cruz   Manila   > Honolulu > Monterey > Acapulco    33d     10d    +7d   50d",
    "          -          -          5+5d       -",
    "   You    Lima     > Acapulco > Honolulu > Manila      10d     28d     0d   38d",
    "          3+4+5d     4d         5d         4+3d",
    "   Bo     Rapa Nui > Sydney   > Manila   > Honolulu    19d     15d    +4d   38d",
    "          -          5+5d       5d         -",
    "   6 letters left in the barrel, for the next ship.",
    " Voyage 7 is over. It's a tie at 50d: Ada, Cruz.",
    " p wagers  n new voyage  q quit",
  ]
}

test "a tie between all four has every * in the table of totals, and none beside the chart" {
  var game = Sitting.new(4389)
  screen = game.press("pa6\rpb8\r" + "w ".repeat(10) + "pc6\rw w ")
  expect screen.lines()[prompt_row]
    == " Voyage 4389 is over. It's a tie at 30d: You, Ada, Bo, Cruz."
  expect game.read_totals().all(row => row.starts_with("* ") and row.ends_with(" 30d"))
  expect standings(screen) == "You 30d, Ada 30d, Bo 30d, Cruz 30d"
}

test "any moves can be typed, and end with the right ranking, totals and winners" (
  seed: u64,
  luck: u64,
) {
  var game = Sitting.new(seed), rng = random.new(luck)
  for _ in 0..12 {
    if rng.below(4) == 0 { _ = game.press(random_wager_keys(edit rng)) }

    (seen, entries) = (game.app.seen(), game.app.log.size)
    move = random_move(seen, edit rng)
    _ = game.press(keys_for(seen, move) + " ")
    expect game.app.log[entries].deed == :move(move)
  }

  lines = game.screen().lines().map(line => "{line}")
  routes = game.app.revealed_routes() else panic("it isn't over")
  totals = Captain.all.map(
    captain => purse(game.app, captain).0 + purse(game.app, captain).1 + net(game.app, captain)
  )
  best = totals.max() else 0
  for place, captain in Captain.all.sorted_by(captain => -totals[Int(captain)]) {
    (wrote, carried) = purse(game.app, captain)
    (won, total) = (net(game.app, captain), totals[Int(captain)])
    is_winner = total == best
    ports = List.filled_by(4, leg => routes[Int(captain)].port(leg).title).join(" > ")
    row =
      "{captain.title} {ports} {wrote}d {carried}d {if won > 0 { "+" } else { "" }}{won}d {total}d"
    expect lines[13 + 2 * place].words().list().join(" ") == if is_winner { "* {row}" } else { row }
    expect lines[2 + Int(captain)].contains("{captain.title.pad_end(5)}{"{total}d".pad_start(4)}")
    expect lines[prompt_row].contains(captain.title) == is_winner
  }

  expect lines[prompt_row].contains(" {best}d")
}

test "n starts the next voyage, but only once this one is over" {
  var game = Sitting.new()
  _ = game.press("n")
  expect game.app.seed == 7
  _ = game.play_to_the_end()
  expect game.press("n").contains("Week 1 of 12") and game.app.seed == 8
}

test "the voyage after the largest seed is voyage 0" {
  var game = Sitting.new(18446744073709551615), first = Sitting.new(0)
  expect game.press("w ".repeat(12))
    .contains("Voyage 18446744073709551615 is over. Cruz wins, with 44d.")
  expect game.press("n").contains("Your route: Sydney > Rapa Nui > Chiloe > Lima")
  expect game.frame().runs() == first.frame().runs()
  expect game.press("w ".repeat(12)).contains("Voyage 0 is over. Bo wins, with 48d.")
}

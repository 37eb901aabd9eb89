// The standings beside the chart, and their marks.
import random
import ../mail { Captain }
import ./ledger { net, purse }
import ./reading { cells, standings }
import ./sitting { Sitting, keys_for, random_or_chosen_move, random_wager_keys }

// Returns what `standings` should read, going by the logbook's pickups and the real routes.
fn Sitting.true_standings(self) -> Text {
  turn = @app.seen().turn()
  pence = Captain.all.map(captain => {
    (wrote, carried) = purse(@app, captain)
    wrote + carried + if turn is none { net(@app, captain) } else { 0 }
  })

  rows = Captain.all.map(captain => {
    own = pence[Int(captain)]
    is_in_front = pence.max() == own and pence.min() != own
    (arrow, star) = (if turn == captain { ">" } else { " " }, if is_in_front { "*" } else { " " })
    "{"{arrow}{star}{captain.title} {own}d".trim()}"
  })

  rows.join(", ")
}

test "a letter counts as soon as it's in a hold, and nobody has the * while all are level" {
  var game = Sitting.new()
  expect standings(game.screen()) == "> You 0d, Ada 0d, Bo 0d, Cruz 0d"
  expect standings(game.press("w ")) == "> You 5d, Ada 5d, Bo 5d, Cruz 5d"
}

test "the * marks the highest standing, or each in a tie, and leaves room for a full hold" {
  var game = Sitting.new()
  expect standings(game.press("w w ")) == "> You 5d, Ada 10d, *Bo 15d, Cruz 10d"
  screen = game.press("w ")
  expect standings(screen) == "> You 5d, *Ada 15d, *Bo 15d, *Cruz 15d"
  expect cells(screen, 42, 3, 38) == " *Ada   15d Monterey Monterey Honolulu"
}

test "your pickup counts before Ada moves, and your row can have both marks" {
  var game = Sitting.new()
  expect standings(game.press("g")) == "*You 5d, > Ada 0d, Bo 0d, *Cruz 5d"
  expect standings(game.press(" ")) == ">*You 10d, Ada 5d, Bo 4d, Cruz 9d"
}

test "landing a letter adds nothing to a standing" {
  var game = Sitting.new()
  expect standings(game.press("c ")) == ">*You 8d, *Ada 8d, Bo 5d, Cruz 5d"
  screen = game.press("s")
  expect screen.contains("You sailed to Lima, landing 3d")
  expect standings(screen) == "*You 8d, >*Ada 8d, Bo 5d, Cruz 5d"
}

test "a letter that you leave counts for nothing until it's taken" {
  var game = Sitting.new()
  expect standings(game.press("4a")) == "You 0d, > Ada 0d, Bo 0d, Cruz 0d"
  expect standings(game.press(" ")) == ">*You 10d, Ada 5d, *Bo 10d, Cruz 5d"
}

test "both last pages have the totals as standings, and the next voyage starts level" {
  var game = Sitting.new()
  for keys in ["w ".repeat(12), "p"] {
    expect standings(game.press(keys)) == "You 5d, Ada 31d, Bo 34d, *Cruz 42d"
  }

  expect standings(game.press("n")) == "> You 0d, Ada 0d, Bo 0d, Cruz 0d"
}

test "the heading says that standings are before wagers, until the voyage is over" {
  var game = Sitting.new(4)
  expect game.screen().contains("Week 1 of 12  standing before wagers")
  screen = game.press("w ".repeat(11))
  expect screen.contains("Week 12 of 12 standing before wagers")
  expect standings(screen) == "> You 3d, Ada 11d, *Bo 23d, *Cruz 23d"
  for keys in ["w ", "p"] {
    last_page = game.press(keys)
    expect standings(last_page) == "You 3d, Ada 9d, Bo 21d, *Cruz 30d"
    expect not last_page.contains("before wagers")
  }

  expect game.press("n").contains("Week 1 of 12  standing before wagers")
}

// In voyage 3 the first three wagers are right, and the other three are wrong.
test "the standings don't say whether a wager is right until the voyage is over" {
  (wagers, at_the_end) = each(
    ("pa2\rpb5\rpc7\r", "*You 38d, Ada 14d, Bo 16d, Cruz 36d"),
    ("pa3\rpb3\rpc3\r", "You -4d, Ada 14d, Bo 16d, *Cruz 36d"),
  )
  var game = Sitting.new(3), without = Sitting.new(3)
  _ = game.press(wagers)
  for _ in 0..12 {
    expect standings(game.screen()) == standings(without.screen())
    _ = (game.press("w "), without.press("w "))
  }

  expect standings(game.screen()) == at_the_end
}

test "the standings and their marks are true after every captain's turn" (seed: u64, luck: u64) {
  set_time_limit(120s)
  var game = Sitting.new(seed), rng = random.new(luck)
  for _ in 0..12 {
    if rng.below(4) == 0 { _ = game.press(random_wager_keys(edit rng)) }

    seen = game.app.seen()
    _ = game.press(keys_for(seen, random_or_chosen_move(seen, edit rng)))
    expect standings(game.screen()) == game.true_standings()
    for _ in 0..3 {
      expect standings(game.watch_rivals(1)) == game.true_standings()
    }
  }

  expect game.app.seen().turn() is none
}

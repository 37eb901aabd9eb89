// The lookout's odds, which l shows in place of the logbook.
import ../chart { Port }
import ../guess
import ../mail { Captain }
import ../rival
import ./reading { marks_at }
import ./sitting { Sitting, keys_for }

test "l swaps the logbook for the lookout" {
  var game = Sitting.new()
  screen = game.press("c l")
  expect screen.contains("Monterey  100% ■■■  50% ■    40% ■")
  expect not screen.contains("Logbook") and game.press("l").contains("Logbook")
}

test "the lookout gives each rival's own odds, every week" {
  var game = Sitting.new(each(1, 2, 3))
  _ = game.press("l")
  for _ in 0..12 {
    (screen, seen) = (game.screen(), game.app.seen())
    for port in Port.all {
      odds = Captain.all[1..].map(ship => guess.chance_bound_for(seen.wake(ship), port))
      expected = odds.map(chance => if chance == 0 { "-" } else { "{chance}%" }).join(" ")
      shown = screen.lines()[2 + Int(port)].replace("■", "").words().list().join(" ")
      expect shown.ends_with("{port.title} {expected}")
    }

    _ = game.press(keys_for(seen, rival.choose(seen)) + " ")
  }
}

test "low odds, and the marks for ports that ships have been to, aren't dim" {
  var game = Sitting.new()
  screen = game.press("s w l")
  expect marks_at(screen, :lima) == "y" and screen.contains("19%")

  // These are all in their captains' colors.
  for row in game.frame().runs() {
    expect row.all(run => run.style.color is :usual or not run.style.dim)
  }
}

test "the lookout doesn't hide the last moves of the voyage" {
  var game = Sitting.new()
  _ = game.press("l")
  expect game.play_to_the_end().contains("Logbook")
}

test "? and l do nothing on the last page, and the next voyage has the lookout as you left it" {
  is_left_on = each(true, false)
  var game = Sitting.new()
  if is_left_on { _ = game.press("l") }
  last_page = game.press("w ".repeat(12))
  expect last_page.contains("Logbook") and not last_page.contains("%")
  expect game.press("?") == last_page and game.press("l") == last_page

  screen = game.press("n")
  expect screen.contains("40%") == is_left_on and screen.contains("Logbook") == not is_left_on
}

// The logbook as it's shown and scrolled.
import ./reading { log_window }
import ./sitting { Sitting, down, up }

test "the logbook shows both letters of a rival's swap" {
  var game = Sitting.new()
  screen = game.press("w ".repeat(7))
  expect screen.lines()[8].ends_with("Ada swapped in a poem for Panama")
  expect screen.lines()[9].ends_with("  and took back a note for Panama")
}

test "the logbook has a rival's wager just before its move, and without its port" {
  var game = Sitting.new()
  _ = game.press("w ".repeat(7))
  rows = game.read_log()
  at = rows.find("Bo wagered on Ada's home") else panic("it isn't in the logbook")
  expect rows[at + 1] == "Bo took Cruz's diary for Sydney"
  expect rows[..at].count(row => row.contains("Week")) == 4
}

test "Up and Down scroll through the whole logbook, during the voyage and after it" {
  var game = Sitting.new(), expected = List<Text>()
  _ = game.press("w ".repeat(each(1, 7, 12)))
  var week = 0
  for entry in game.app.log {
    if entry.captain is :you {
      week += 1
      expected.push("── Week {week} ──")
    }

    for line in entry.text.lines() { expected.push(line) }
  }

  expect game.read_log() == expected and expected[1] == "You waited"
  for top in 1..=expected.size - 5 {
    screen = game.press(down)
    weeks_begun = expected[..top + 1].count(row => row.contains("Week"))
    expect log_window(screen) == expected[top..top + 5]
    expect screen.contains("Logbook from week {weeks_begun} ")
  }

  expect log_window(game.press(down)) == expected.last_items(5)
}

test "a logbook that fits doesn't scroll" {
  var game = Sitting.new()
  screen = game.press(each("", "w"))
  expect game.press(each(up, down)) == screen
}

test "the logbook stays where it's scrolled to, until your next move" {
  var game = Sitting.new()
  scrolled = log_window(game.press("w w w" + up.repeat(3)))
  expect log_window(game.press(" ")) == scrolled
  expect game.press("a").contains("You can't carry") and log_window(game.screen()) == scrolled
  expect log_window(game.press("s"))[3..] == ["── Week 4 ──", "You sailed to Lima"]
}

test "a wager returns the logbook to its newest entry" {
  var game = Sitting.new()
  scrolled = log_window(game.press("w w " + up.repeat(3)))
  expect log_window(game.press("pa\r7")) == scrolled
  expect log_window(game.press("\r"))[3..] == ["── Week 3 ──", "You wagered on Ada's home: Sydney"]
}

test "a logbook that's scrolled down to its end follows new entries again" {
  var game = Sitting.new(), unscrolled = Sitting.new()
  expect game.press("w w w{up}{down} ") == unscrolled.press("w w w ")
}

test "Up and Down bring the logbook back from behind the lookout" {
  var game = Sitting.new()
  expect game.press("w w l{each(up, down)}").contains("Logbook")
}

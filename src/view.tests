import random
import ./app { disguise_choice, disguise_move, disguise_round, force_move, outlook_of }
import ./mail { Captain }
import ./samples { random_move }
import ./view_tests/ledger { net, purse }
import ./view_tests/sitting { Sitting, escape, keys_for, random_wager_keys }

test "rivals move one at a time, or all at once after Space" {
  var game = Sitting.new()
  _ = game.press("s")
  expect game.last_entry() == "You sailed to Lima"

  // Ada wagers as well as moving.
  expect game.watch_rivals(1).contains("Bo is looking") and game.app.log.size == 3
  expect game.press(" ").contains("Your turn.") and game.app.log.size == 5
  expect game.pass_time(1h).contains("Your turn.") and game.app.log.size == 5
}

test "a window that's too small says so" {
  var game = Sitting.new(size: each((79, 24), (80, 23)))
  expect game.screen().contains("Please enlarge the window")
}

test "a window of any size can be drawn" (columns: u8, rows: u8) {
  var game = Sitting.new(size: (Int(columns), Int(rows)))
  _ = game.press("q")
  expect game.session.has_quit()
}

test "the voyage ends with every route revealed and the postage totaled" {
  var game = Sitting.new()
  screen = game.play_to_the_end()
  expect screen.contains("Y3 A2 B4 C2")
  expect screen.lines()[12..] == [
    "─ Every route revealed ───────────────────────────── wrote carried wagers total",
    " * Ada    Monterey > Honolulu > Manila   > Sydney      15d     24d   +11d   50d",
    "          5+5d       -          5+4d       5d",
    " * Cruz   Manila   > Honolulu > Monterey > Acapulco    33d     10d    +7d   50d",
    "          -          -          5+5d       -",
    "   You    Lima     > Acapulco > Honolulu > Manila      10d     28d     0d   38d",
    "          3+4+5d     4d         5d         4+3d",
    "   Bo     Rapa Nui > Sydney   > Manila   > Honolulu    19d     15d    +4d   38d",
    "          -          5+5d       5d         -",
    "   6 letters left in the barrel, for the next ship.",
    " Voyage 7 is over. It's a tie at 50d: Ada, Cruz.",
    " p wagers  n new voyage  q quit",
  ]
}

test "any moves can be typed, and end with the right ranking, totals and winners" (
  seed: u64,
  luck: u64,
) {
  var game = Sitting.new(seed), rng = random.new(luck)
  for _ in 0..12 {
    if rng.below(4) == 0 { _ = game.press(random_wager_keys(edit rng)) }

    (seen, entries) = (game.app.seen(), game.app.log.size)
    move = random_move(seen, edit rng)
    _ = game.press(keys_for(seen, move) + " ")
    expect game.app.log[entries].deed == :move(move)
  }

  lines = game.screen().lines().map(line => "{line}")
  routes = game.app.revealed_routes() else panic("it isn't over")
  totals = Captain.all.map(
    captain => purse(game.app, captain).0 + purse(game.app, captain).1 + net(game.app, captain)
  )
  best = totals.max() else 0
  for place, captain in Captain.all.sorted_by(captain => -totals[Int(captain)]) {
    (wrote, carried) = purse(game.app, captain)
    (won, total) = (net(game.app, captain), totals[Int(captain)])
    is_winner = total == best
    ports = List.filled_by(4, leg => routes[Int(captain)].port(leg).title).join(" > ")
    row =
      "{captain.title} {ports} {wrote}d {carried}d {if won > 0 { "+" } else { "" }}{won}d {total}d"
    expect lines[13 + 2 * place].words().list().join(" ") == if is_winner { "* {row}" } else { row }
    expect lines[2 + Int(captain)].contains("{captain.title.pad_end(5)}{"{total}d".pad_start(4)}")
    expect lines[prompt_row].contains(captain.title) == is_winner
  }

  expect lines[prompt_row].contains(" {best}d")
}

test "n starts the next voyage, but only once this one is over" {
  var game = Sitting.new()
  _ = game.press("n")
  expect game.app.seed == 7
  _ = game.play_to_the_end()
  expect game.press("n").contains("Week 1 of 12") and game.app.seed == 8
}

test "the rules come first, and the voyage waits while they're open" {
  var game = Sitting { app: App.new(7), session: ui.Session.new((80, 24)) }
  expect game.press("w").contains("Press Enter to play.") and game.app.log.is_empty()
  expect game.press("\rw?").contains("Press Enter to play.")
  _ = game.pass_time(1h)
  expect game.press("?").contains("Ada is looking") and game.app.log.size == 1
}

test "q asks first, but only during a voyage" {
  var game = Sitting.new()
  expect game.press("w q").contains("Abandon this voyage?") and not game.session.has_quit()
  expect game.press("sn").contains("Your turn.") and game.app.log.size == 4
  _ = game.press("qy")
  expect game.session.has_quit()

  game = Sitting.new()
  _ = game.play_to_the_end()
  _ = game.press("q")
  expect game.session.has_quit()
}

test "no move is made while the window is too small to show it" {
  var game = Sitting.new()
  game.session.resize((60, 20))
  expect game.press("s").contains("enlarge") and game.app.log.is_empty()
}

test "rivals wait while the window is too small, or q is asking" {
  var game = Sitting.new()
  _ = game.press("w")
  if each(true, false) { game.session.resize((60, 20)) } else { game.session.send_keys("q") }
  _ = game.screen()
  _ = game.pass_time(1h)
  _ = game.press(" ")
  expect game.app.log.size == 1
}

test "q asks first even if the window is too small" {
  var game = Sitting.new()
  _ = game.press("w")
  game.session.resize((60, 20))
  expect game.press("q").contains("Abandon this voyage?") and not game.session.has_quit()
  expect game.press("n").contains("enlarge") and not game.session.has_quit()
  _ = game.press("qy")
  expect game.session.has_quit()
}

test "the opening board gives nothing away about rivals' routes" (seed: u64) {
  var game = Sitting.new(seed)
  screen = game.press("l")
  expect screen.count("40%") == 30

  // Without the names of the ports and the anchored ships, the chart has no rival's initial.
  var map =
    screen.lines()[1..11].map(line => line.char_list()[..42].map(c => "{c}").join("")).join("")
  for name in Port.all.map(port => port.title) + [`\A/~\B/~\C/`] { map = map.replace(name, "") }
  expect not map.bytes.any(byte => byte.is_letter() and byte != 'Y')
}

test "q asks first once you've made a wager" {
  var game = Sitting.new()
  expect game.press("pa1\rq").contains("Abandon this voyage?")
}

// Two games that differ only in the seed, and in rivals' routes, hands and sealed ports.
type Twins { real: Sitting, twin: Sitting }

// Styles count too, and so do the keys that work and the length of a pause.
fn Twins.expect_alike(edit self) {
  (real, twin) = (@real.frame(), @twin.frame())
  expect real.text() == twin.text()
  expect real.runs() == twin.runs()
  expect @real.session.active_events() == @twin.session.active_events()
  expect @real.session.next_timeout() == @twin.session.next_timeout()
}

fn Twins.press(edit self, keys: Str) {
  for key in keys.chars {
    @real.session.send_keys("{key}")
    @twin.session.send_keys("{key}")
    @expect_alike()
  }
}

// The twin's secrets are dealt again before every move, so this tries many pairs of voyages. Forced
// moves reach what a computer captain seldom does, such as waiting.
test "the whole screen is the same all through two voyages with different secrets" (
  seed: u64,
  luck: u64,
) {
  set_time_limit(120s)
  var games = Twins { real: Sitting.new(seed), twin: Sitting.new(seed +% 1) }
  var rng = random.new(luck), disguised_turns = 0

  // The 48th move reveals the routes.
  while games.real.app.seen().turns_taken < 47 {
    disguise_move(edit games.twin.app, games.real.app, :you, :wait, edit rng)
    stray_keys = if games.real.app.log.is_empty() { "1alp?" } else { "12345abcdefghswlp?q" }
    stray_key = Char(stray_keys[rng.below(stray_keys.size)])
    if stray_key == 'p' and games.real.app.seen().turns_left(:you) > 0 {
      disguise_round(edit games.twin.app, games.real.app, edit rng)
    }

    games.press("{stray_key}{escape}")

    mover = games.real.app.seen().turn() else panic("it isn't over")
    seen = outlook_of(games.real.app, mover)
    move = random_move(seen, edit rng)
    if mover is :you {
      if rng.below(3) == 0 { games.press(random_wager_keys(edit rng)) }

      games.press(keys_for(seen, move))
    } else if rng.below(2) == 0 {
      disguise_move(edit games.twin.app, games.real.app, mover, move, edit rng)
      force_move(edit games.real.app, mover, move)
      force_move(edit games.twin.app, mover, move)
    } else {
      disguise_choice(edit games.twin.app, games.real.app, mover, edit rng)
      expect games.real.watch_rivals(1) == games.twin.watch_rivals(1)
    }

    games.expect_alike()
    if outlook_of(games.twin.app, mover) != outlook_of(games.real.app, mover) {
      disguised_turns += 1
    }
  }

  // Otherwise this could pass by comparing a voyage with itself.
  expect disguised_turns >= 10
}

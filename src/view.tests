import random
import ./app { disguise_choice, disguise_move, disguise_round, force_move, outlook_of }
import ./guess
import ./mail { Captain, Letter, Place }
import ./rival
import ./samples { random_move }
import ./view_tests/ledger { net, purse }
import ./view_tests/reading { cells, log_window, marks_at, standings }
import ./view_tests/sitting {
  Sitting, down, escape, keys_for, random_or_chosen_move, random_wager_keys, up,
}

test "the letters that you can take stand out" {
  var game = Sitting.new()
  expect game.screen().contains("╭[b]─────╮╔[c]═════╗╭[d]─────╮")
  expect game.screen().contains("│diary 5d│║bill  3d║│note  2d│")
}

test "the logbook shows both letters of a rival's swap" {
  var game = Sitting.new()
  screen = game.press("w ".repeat(7))
  expect screen.lines()[8].ends_with("Ada swapped in a poem for Panama")
  expect screen.lines()[9].ends_with("  and took back a note for Panama")
}

test "rivals move one at a time, or all at once after Space" {
  var game = Sitting.new()
  _ = game.press("s")
  expect game.last_entry() == "You sailed to Lima"

  // Ada wagers as well as moving.
  expect game.watch_rivals(1).contains("Bo is looking") and game.app.log.size == 3
  expect game.press(" ").contains("Your turn.") and game.app.log.size == 5
  expect game.pass_time(1h).contains("Your turn.") and game.app.log.size == 5
}

test "a window that's too small says so" {
  var game = Sitting.new(size: each((79, 24), (80, 23)))
  expect game.screen().contains("Please enlarge the window")
}

test "a window of any size can be drawn" (columns: u8, rows: u8) {
  var game = Sitting.new(size: (Int(columns), Int(rows)))
  _ = game.press("q")
  expect game.session.has_quit()
}

test "the board shows your route, and what each ship has been seen to do" {
  var game = Sitting.new()
  expect game.press("c g s").lines()[..12] == [
    ` THE ISLAND MAIL BARREL         Your route: Lima > Acapulco > Honolulu > Manila`,
    `      ╭── Monterey ──── Acapulco ──╮      ─ Week 3 of 12  standing before wagers`,
    `      │     A C            2       │        You   12d Manila`,
    `  Honolulu      _\|/_  ┌──┐     Panama    > Ada   13d Monterey Monterey`,
    `     3           /|\   ╞══╡        │       *Bo    15d Manila`,
    `   Manila         |    ╞══╡      Lima       Cruz  14d Monterey`,
    `    4 B       ▄▄█████▄▄████▄▄    \Y/      ─ Logbook from week 2 ──── ↑↓ scroll ─`,
    `   Sydney    ~~~~~\A/~\B/~\C/~  Chiloe     Bo wagered on your home`,
    `      │                            │       Bo left a diary for Monterey`,
    `      ╰─── Tahiti ───── Rapa Nui ──╯       Cruz took Bo's diary for Monterey`,
    `                                           ── Week 3 ──`,
    ` 1-4 your route  A bound for  a been to    You sailed to Lima, landing 3d`,
  ]
}

test "the voyage ends with every route revealed and the postage totaled" {
  var game = Sitting.new()
  screen = game.play_to_the_end()
  expect screen.contains("Y3 A2 B4 C2")
  expect screen.lines()[12..] == [
    "─ Every route revealed ───────────────────────────── wrote carried wagers total",
    " * Ada    Monterey > Honolulu > Manila   > Sydney      15d     24d   +11d   50d",
    "          5+5d       -          5+4d       5d",
    " * Cruz   Manila   > Honolulu > Monterey > Acapulco    33d     10d    +7d   50d",
    "          -          -          5+5d       -",
    "   You    Lima     > Acapulco > Honolulu > Manila      10d     28d     0d   38d",
    "          3+4+5d     4d         5d         4+3d",
    "   Bo     Rapa Nui > Sydney   > Manila   > Honolulu    19d     15d    +4d   38d",
    "          -          5+5d       5d         -",
    "   6 letters left in the barrel, for the next ship.",
    " Voyage 7 is over. It's a tie at 50d: Ada, Cruz.",
    " p wagers  n new voyage  q quit",
  ]
}

test "any moves can be typed, and end with the right ranking, totals and winners" (
  seed: u64,
  luck: u64,
) {
  var game = Sitting.new(seed), rng = random.new(luck)
  for _ in 0..12 {
    if rng.below(4) == 0 { _ = game.press(random_wager_keys(edit rng)) }

    (seen, entries) = (game.app.seen(), game.app.log.size)
    move = random_move(seen, edit rng)
    _ = game.press(keys_for(seen, move) + " ")
    expect game.app.log[entries].deed == :move(move)
  }

  lines = game.screen().lines().map(line => "{line}")
  routes = game.app.revealed_routes() else panic("it isn't over")
  totals = Captain.all.map(
    captain => purse(game.app, captain).0 + purse(game.app, captain).1 + net(game.app, captain)
  )
  best = totals.max() else 0
  for place, captain in Captain.all.sorted_by(captain => -totals[Int(captain)]) {
    (wrote, carried) = purse(game.app, captain)
    (won, total) = (net(game.app, captain), totals[Int(captain)])
    is_winner = total == best
    ports = List.filled_by(4, leg => routes[Int(captain)].port(leg).title).join(" > ")
    row =
      "{captain.title} {ports} {wrote}d {carried}d {if won > 0 { "+" } else { "" }}{won}d {total}d"
    expect lines[13 + 2 * place].words().list().join(" ") == if is_winner { "* {row}" } else { row }
    expect lines[2 + Int(captain)].contains("{captain.title.pad_end(5)}{"{total}d".pad_start(4)}")
    expect lines[prompt_row].contains(captain.title) == is_winner
  }

  expect lines[prompt_row].contains(" {best}d")
}

test "n starts the next voyage, but only once this one is over" {
  var game = Sitting.new()
  _ = game.press("n")
  expect game.app.seed == 7
  _ = game.play_to_the_end()
  expect game.press("n").contains("Week 1 of 12") and game.app.seed == 8
}

test "l swaps the logbook for the lookout's guesses" {
  var game = Sitting.new()
  screen = game.press("c l")
  expect screen.contains("Monterey  100% ■■■  50% ■    40% ■")
  expect not screen.contains("Logbook") and game.press("l").contains("Logbook")
}

test "the lookout gives each rival's own odds, every week" {
  var game = Sitting.new(each(1, 2, 3))
  _ = game.press("l")
  for _ in 0..12 {
    (screen, seen) = (game.screen(), game.app.seen())
    for port in Port.all {
      odds = Captain.all[1..].map(ship => guess.chance_bound_for(seen.wake(ship), port))
      expected = odds.map(chance => if chance == 0 { "-" } else { "{chance}%" }).join(" ")
      shown = screen.lines()[2 + Int(port)].replace("■", "").words().list().join(" ")
      expect shown.ends_with("{port.title} {expected}")
    }

    _ = game.press(keys_for(seen, rival.choose(seen)) + " ")
  }
}

test "low odds, and the marks for ports that ships have been to, aren't dim" {
  var game = Sitting.new()
  screen = game.press("s w l")
  expect marks_at(screen, :lima) == "y" and screen.contains("19%")

  // These are all in their captains' colors.
  for row in game.frame().runs() {
    expect row.all(run => run.style.color is :usual or not run.style.dim)
  }
}

test "the lookout doesn't hide the last moves of the voyage" {
  var game = Sitting.new()
  _ = game.press("l")
  expect game.play_to_the_end().contains("Logbook")
}

test "the rules come first, and the voyage waits while they're open" {
  var game = Sitting { app: App.new(7), session: ui.Session.new((80, 24)) }
  expect game.press("w").contains("Press Enter to play.") and game.app.log.is_empty()
  expect game.press("\rw?").contains("Press Enter to play.")
  _ = game.pass_time(1h)
  expect game.press("?").contains("Ada is looking") and game.app.log.size == 1
}

test "q asks first, but only during a voyage" {
  var game = Sitting.new()
  expect game.press("w q").contains("Abandon this voyage?") and not game.session.has_quit()
  expect game.press("sn").contains("Your turn.") and game.app.log.size == 4
  _ = game.press("qy")
  expect game.session.has_quit()

  game = Sitting.new()
  _ = game.play_to_the_end()
  _ = game.press("q")
  expect game.session.has_quit()
}

test "no move is made while the window is too small to show it" {
  var game = Sitting.new()
  game.session.resize((60, 20))
  expect game.press("s").contains("enlarge") and game.app.log.is_empty()
}

test "rivals wait while the window is too small, or q is asking" {
  var game = Sitting.new()
  _ = game.press("w")
  if each(true, false) { game.session.resize((60, 20)) } else { game.session.send_keys("q") }
  _ = game.screen()
  _ = game.pass_time(1h)
  _ = game.press(" ")
  expect game.app.log.size == 1
}

test "q asks first even if the window is too small" {
  var game = Sitting.new()
  _ = game.press("w")
  game.session.resize((60, 20))
  expect game.press("q").contains("Abandon this voyage?") and not game.session.has_quit()
  expect game.press("n").contains("enlarge") and not game.session.has_quit()
  _ = game.press("qy")
  expect game.session.has_quit()
}

test "whatever is pressed, the board shows each of your letters and all of the barrel" (
  seed: u64,
  choices: List<u8>,
) {
  var game = Sitting.new(seed)
  for choice in choices.first_items(60) {
    events = game.session.active_events()
    game.session.send_event(events[choice % events.size])
    screen = game.watch_rivals(1)
    if game.session.has_quit() { break }

    seen = game.app.seen()
    expect screen.contains("revealed") == (seen.turn() is none and not game.app.shows_wagers)
    expect screen.contains("settled") == (seen.turn() is none and game.app.shows_wagers)
    if game.app.mode is :rules or seen.turn() is none { continue }

    expect screen.contains("standing before wagers") == not game.app.shows_guesses
    expect screen.contains("Wager slip") == (game.app.slip is not none)
    if game.app.slip is not none { continue }

    cards_drawn = screen.count("d│") + screen.count("d║")
    expect cards_drawn
      == [Place.hand, :barrel, :hold(:you)].sum(place => seen.letters_in(place).size)
  }
}

test "Up and Down scroll through the whole logbook, during the voyage and after it" {
  var game = Sitting.new(), expected = List<Text>()
  _ = game.press("w ".repeat(each(1, 7, 12)))
  var week = 0
  for entry in game.app.log {
    if entry.captain is :you {
      week += 1
      expected.push("── Week {week} ──")
    }

    for line in entry.text.lines() { expected.push(line) }
  }

  expect game.read_log() == expected and expected[1] == "You waited"
  for top in 1..=expected.size - 5 {
    screen = game.press(down)
    weeks_begun = expected[..top + 1].count(row => row.contains("Week"))
    expect log_window(screen) == expected[top..top + 5]
    expect screen.contains("Logbook from week {weeks_begun} ")
  }

  expect log_window(game.press(down)) == expected.last_items(5)
}

test "a logbook that fits doesn't scroll" {
  var game = Sitting.new()
  screen = game.press(each("", "w"))
  expect game.press(each(up, down)) == screen
}

test "the logbook stays where it's scrolled to, until your next move" {
  var game = Sitting.new()
  scrolled = log_window(game.press("w w w" + up.repeat(3)))
  expect log_window(game.press(" ")) == scrolled
  expect game.press("a").contains("You can't carry") and log_window(game.screen()) == scrolled
  expect log_window(game.press("s"))[3..] == ["── Week 4 ──", "You sailed to Lima"]
}

test "a logbook that's scrolled down to its end follows new entries again" {
  var game = Sitting.new(), unscrolled = Sitting.new()
  expect game.press("w w w{up}{down} ") == unscrolled.press("w w w ")
}

test "Up and Down bring the logbook back from behind the lookout" {
  var game = Sitting.new()
  expect game.press("w w l{each(up, down)}").contains("Logbook")
}

// Checks a card's face. `key` is empty for one that can't be chosen.
fn expect_card(screen: Str, column: Int, row: Int, key: Str, letter: Letter?) {
  face = List.filled_by(2, line => cells(screen, column + 1, row + 1 + line, 8)).join(" ")
  shown = letter else {
    expect face.is_blank()
    return
  }

  expect face.words().list().join(" ")
    == "{shown.port.title} {shown.kind.title} {shown.kind.postage}d"
  expect cells(screen, column + 1, row, 3) == if key.is_empty() { "───" } else { "[{key}]" }
  expect cells(screen, column, row + 3, 10).contains(shown.writer.title)
    == (shown.place is not :hand)
}

fn Sitting.expect_true_cards(edit self) {
  (screen, seen) = (@screen(), @app.seen())
  for at, slot in cards.barrel_slots(seen) {
    expect_card(screen, 10 * at, 13, "{slot.key}", slot.card?.1)
    can_take = slot.card is some((id, _)) and rules.refusal(seen, :pick_up(id)) is none
    expect (cells(screen, 10 * at, 13, 1) == "╔") == can_take
  }

  for at, slot in cards.hand_slots(seen) {
    expect_card(screen, 10 * at, 18, "{slot.key}", slot.card?.1)
  }

  for at in 0..3 {
    expect_card(screen, 50 + 10 * at, 18, "", seen.letters_in(:hold(:you)).get(at)?.1)
  }
}

// Returns a ship's mark at a port on your turn, going by the logbook and its real route.
fn Sitting.true_mark(self, ship: Captain, port: Port) -> Text {
  moves = @app.log
    .filter(entry => entry.captain == ship)
    .filter_map(entry => if entry.deed is :move(move) { some(move) } else { none })
  sailings = moves.count(move => move is :sail)
  leg = outlook_of(@app, ship).route.leg_to(port, from: 0) else return ""
  initial = ship.title[..1]
  if ship is not :you and leg == sailings - 1 and moves.last() == :sail { return initial }
  if leg < sailings { return initial.lower_ascii() }
  if ship is :you { return "{leg + 1}" }

  took_its_mail = moves.any(move => move is :pick_up(id) and @app.seen().letter(id)?.port == port)
  if took_its_mail { initial } else { "" }
}

test "every week, the cards, the chart and the next port are shown as they are" (
  seed: u64,
  luck: u64,
) {
  set_time_limit(120s)
  var game = Sitting.new(seed), rng = random.new(luck)
  for _ in 0..12 {
    game.expect_true_cards()
    (screen, seen) = (game.screen(), game.app.seen())
    for port in Port.all {
      expect marks_at(screen, port) == Captain.all.map(ship => game.true_mark(ship, port)).join("")
    }

    leg = seen.wake(:you).calls.size
    expect screen.contains("s sail to {seen.route.port(leg).title}") == (leg < 3)
    _ = game.press(keys_for(seen, random_or_chosen_move(seen, edit rng)) + " ")
  }
}

test "the opening board gives nothing away about rivals' routes" (seed: u64) {
  var game = Sitting.new(seed)
  screen = game.press("l")
  expect screen.count("40%") == 30

  // Without the names of the ports and the anchored ships, the chart has no rival's initial.
  var map =
    screen.lines()[1..11].map(line => line.char_list()[..42].map(c => "{c}").join("")).join("")
  for name in Port.all.map(port => port.title) + [`\A/~\B/~\C/`] { map = map.replace(name, "") }
  expect not map.bytes.any(byte => byte.is_letter() and byte != 'Y')
}

test "a wager returns the logbook to its newest entry" {
  var game = Sitting.new()
  scrolled = log_window(game.press("w w " + up.repeat(3)))
  expect log_window(game.press("pa\r7")) == scrolled
  expect log_window(game.press("\r"))[3..] == ["── Week 3 ──", "You wagered on Ada's home: Sydney"]
}

test "wagers don't bring a ship back from its port" {
  var game = Sitting.new()
  expect marks_at(game.press("w ".repeat(7)), :rapa_nui) == "B"
  expect marks_at(game.press("pa1\rpb1\rpc1\r"), :rapa_nui) == "B"
}

test "q asks first once you've made a wager" {
  var game = Sitting.new()
  expect game.press("pa1\rq").contains("Abandon this voyage?")
}

test "the logbook has a rival's wager just before its move, and without its port" {
  var game = Sitting.new()
  _ = game.press("w ".repeat(7))
  rows = game.read_log()
  at = rows.find("Bo wagered on Ada's home") else panic("it isn't in the logbook")
  expect rows[at + 1] == "Bo took Cruz's diary for Sydney"
  expect rows[..at].count(row => row.contains("Week")) == 4
}

test "a letter counts as soon as it's in a hold, and nobody has the * while all are level" {
  var game = Sitting.new()
  expect standings(game.screen()) == "> You 0d, Ada 0d, Bo 0d, Cruz 0d"
  expect standings(game.press("w ")) == "> You 5d, Ada 5d, Bo 5d, Cruz 5d"
}

test "the * marks the highest standing, or each in a tie, and leaves room for a full hold" {
  var game = Sitting.new()
  expect standings(game.press("w w ")) == "> You 5d, Ada 10d, *Bo 15d, Cruz 10d"
  screen = game.press("w ")
  expect standings(screen) == "> You 5d, *Ada 15d, *Bo 15d, *Cruz 15d"
  expect cells(screen, 42, 3, 38) == " *Ada   15d Monterey Monterey Honolulu"
}

test "your pickup counts before Ada moves, and your row can have both marks" {
  var game = Sitting.new()
  expect standings(game.press("g")) == "*You 5d, > Ada 0d, Bo 0d, *Cruz 5d"
  expect standings(game.press(" ")) == ">*You 10d, Ada 5d, Bo 4d, Cruz 9d"
}

test "landing a letter adds nothing to a standing" {
  var game = Sitting.new()
  expect standings(game.press("c ")) == ">*You 8d, *Ada 8d, Bo 5d, Cruz 5d"
  screen = game.press("s")
  expect screen.contains("You sailed to Lima, landing 3d")
  expect standings(screen) == "*You 8d, >*Ada 8d, Bo 5d, Cruz 5d"
}

test "a letter that you leave counts for nothing until it's taken" {
  var game = Sitting.new()
  expect standings(game.press("4a")) == "You 0d, > Ada 0d, Bo 0d, Cruz 0d"
  expect standings(game.press(" ")) == ">*You 10d, Ada 5d, *Bo 10d, Cruz 5d"
}

test "both last pages have the totals as standings, and the next voyage starts level" {
  var game = Sitting.new()
  for keys in ["w ".repeat(12), "p"] {
    expect standings(game.press(keys)) == "You 5d, Ada 31d, Bo 34d, *Cruz 42d"
  }

  expect standings(game.press("n")) == "> You 0d, Ada 0d, Bo 0d, Cruz 0d"
}

test "the heading says that standings are before wagers, until the voyage is over" {
  var game = Sitting.new(4)
  expect game.screen().contains("Week 1 of 12  standing before wagers")
  screen = game.press("w ".repeat(11))
  expect screen.contains("Week 12 of 12 standing before wagers")
  expect standings(screen) == "> You 3d, Ada 11d, *Bo 23d, *Cruz 23d"
  for keys in ["w ", "p"] {
    last_page = game.press(keys)
    expect standings(last_page) == "You 3d, Ada 9d, Bo 21d, *Cruz 30d"
    expect not last_page.contains("before wagers")
  }

  expect game.press("n").contains("Week 1 of 12  standing before wagers")
}

// In voyage 3 the first three wagers are right, and the other three are wrong.
test "the standings don't say whether a wager is right until the voyage is over" {
  (wagers, at_the_end) = each(
    ("pa2\rpb5\rpc7\r", "*You 38d, Ada 14d, Bo 16d, Cruz 36d"),
    ("pa3\rpb3\rpc3\r", "You -4d, Ada 14d, Bo 16d, *Cruz 36d"),
  )
  var game = Sitting.new(3), without = Sitting.new(3)
  _ = game.press(wagers)
  for _ in 0..12 {
    expect standings(game.screen()) == standings(without.screen())
    _ = (game.press("w "), without.press("w "))
  }

  expect standings(game.screen()) == at_the_end
}

// Returns what `standings` should read, going by the logbook's pickups and the real routes.
fn Sitting.true_standings(self) -> Text {
  turn = @app.seen().turn()
  pence = Captain.all.map(captain => {
    (wrote, carried) = purse(@app, captain)
    wrote + carried + if turn is none { net(@app, captain) } else { 0 }
  })

  rows = Captain.all.map(captain => {
    own = pence[Int(captain)]
    is_in_front = pence.max() == own and pence.min() != own
    (arrow, star) = (if turn == captain { ">" } else { " " }, if is_in_front { "*" } else { " " })
    "{"{arrow}{star}{captain.title} {own}d".trim()}"
  })

  rows.join(", ")
}

test "the standings and their marks are true after every captain's turn" (seed: u64, luck: u64) {
  set_time_limit(120s)
  var game = Sitting.new(seed), rng = random.new(luck)
  for _ in 0..12 {
    if rng.below(4) == 0 { _ = game.press(random_wager_keys(edit rng)) }

    seen = game.app.seen()
    _ = game.press(keys_for(seen, random_or_chosen_move(seen, edit rng)))
    expect standings(game.screen()) == game.true_standings()
    for _ in 0..3 {
      expect standings(game.watch_rivals(1)) == game.true_standings()
    }
  }

  expect game.app.seen().turn() is none
}

// Two games that differ only in the seed, and in rivals' routes, hands and sealed ports.
type Twins { real: Sitting, twin: Sitting }

// Styles count too, and so do the keys that work and the length of a pause.
fn Twins.expect_alike(edit self) {
  (real, twin) = (@real.frame(), @twin.frame())
  expect real.text() == twin.text()
  expect real.runs() == twin.runs()
  expect @real.session.active_events() == @twin.session.active_events()
  expect @real.session.next_timeout() == @twin.session.next_timeout()
}

fn Twins.press(edit self, keys: Str) {
  for key in keys.chars {
    @real.session.send_keys("{key}")
    @twin.session.send_keys("{key}")
    @expect_alike()
  }
}

// The twin's secrets are dealt again before every move, so this tries many pairs of voyages. Forced
// moves reach what a computer captain seldom does, such as waiting.
test "the whole screen is the same all through two voyages with different secrets" (
  seed: u64,
  luck: u64,
) {
  set_time_limit(120s)
  var games = Twins { real: Sitting.new(seed), twin: Sitting.new(seed +% 1) }
  var rng = random.new(luck), disguised_turns = 0

  // The 48th move reveals the routes.
  while games.real.app.seen().turns_taken < 47 {
    disguise_move(edit games.twin.app, games.real.app, :you, :wait, edit rng)
    stray_keys = if games.real.app.log.is_empty() { "1alp?" } else { "12345abcdefghswlp?q" }
    stray_key = Char(stray_keys[rng.below(stray_keys.size)])
    if stray_key == 'p' and games.real.app.seen().turns_left(:you) > 0 {
      disguise_round(edit games.twin.app, games.real.app, edit rng)
    }

    games.press("{stray_key}{escape}")

    mover = games.real.app.seen().turn() else panic("it isn't over")
    seen = outlook_of(games.real.app, mover)
    move = random_move(seen, edit rng)
    if mover is :you {
      if rng.below(3) == 0 { games.press(random_wager_keys(edit rng)) }

      games.press(keys_for(seen, move))
    } else if rng.below(2) == 0 {
      disguise_move(edit games.twin.app, games.real.app, mover, move, edit rng)
      force_move(edit games.real.app, mover, move)
      force_move(edit games.twin.app, mover, move)
    } else {
      disguise_choice(edit games.twin.app, games.real.app, mover, edit rng)
      expect games.real.watch_rivals(1) == games.twin.watch_rivals(1)
    }

    games.expect_alike()
    if outlook_of(games.twin.app, mover) != outlook_of(games.real.app, mover) {
      disguised_turns += 1
    }
  }

  // Otherwise this could pass by comparing a voyage with itself.
  expect disguised_turns >= 10
}

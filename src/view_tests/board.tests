// The cards and the chart.
import random
import ../app { outlook_of }
import ../chart { Port }
import ../mail { Captain, Letter, Place }
import ../rules
import ../screen/cards
import ./reading { cells, marks_at }
import ./sitting { Sitting, keys_for, random_or_chosen_move }

// Checks a card's face. `key` is empty for one that can't be chosen.
fn expect_card(screen: Str, column: Int, row: Int, key: Str, letter: Letter?) {
  face = List.filled_by(2, line => cells(screen, column + 1, row + 1 + line, 8)).join(" ")
  shown = letter else {
    expect face.is_blank()
    return
  }

  expect face.words().list().join(" ")
    == "{shown.port.title} {shown.kind.title} {shown.kind.postage}d"
  expect cells(screen, column + 1, row, 3) == if key.is_empty() { "───" } else { "[{key}]" }
  expect cells(screen, column, row + 3, 10).contains(shown.writer.title)
    == (shown.place is not :hand)
}

fn Sitting.expect_true_cards(edit self) {
  (screen, seen) = (@screen(), @app.seen())
  for at, slot in cards.barrel_slots(seen) {
    expect_card(screen, 10 * at, 13, "{slot.key}", slot.card?.1)
    can_take = slot.card is some((id, _)) and rules.refusal(seen, :pick_up(id)) is none
    expect (cells(screen, 10 * at, 13, 1) == "╔") == can_take
  }

  for at, slot in cards.hand_slots(seen) {
    expect_card(screen, 10 * at, 18, "{slot.key}", slot.card?.1)
  }

  for at in 0..3 {
    expect_card(screen, 50 + 10 * at, 18, "", seen.letters_in(:hold(:you)).get(at)?.1)
  }
}

// Returns a ship's mark at a port on your turn, going by the logbook and its real route.
fn Sitting.true_mark(self, ship: Captain, port: Port) -> Text {
  moves = @app.log
    .filter(entry => entry.captain == ship)
    .filter_map(entry => if entry.deed is :move(move) { some(move) } else { none })
  sailings = moves.count(move => move is :sail)
  leg = outlook_of(@app, ship).route.leg_to(port, from: 0) else return ""
  initial = ship.title[..1]
  if ship is not :you and leg == sailings - 1 and moves.last() == :sail { return initial }
  if leg < sailings { return initial.lower_ascii() }
  if ship is :you { return "{leg + 1}" }

  took_its_mail = moves.any(move => move is :pick_up(id) and @app.seen().letter(id)?.port == port)
  if took_its_mail { initial } else { "" }
}

test "the letters that you can take stand out" {
  var game = Sitting.new()
  expect game.screen().contains("╭[b]─────╮╔[c]═════╗╭[d]─────╮")
  expect game.screen().contains("│diary 5d│║bill  3d║│note  2d│")
}

test "the board shows your route, and what each ship has been seen to do" {
  var game = Sitting.new()
  expect game.press("c g s").lines()[..12] == [
    ` THE ISLAND MAIL BARREL         Your route: Lima > Acapulco > Honolulu > Manila`,
    `      ╭── Monterey ──── Acapulco ──╮      ─ Week 3 of 12  standing before wagers`,
    `      │     A C            2       │        You   12d Manila`,
    `  Honolulu      _\|/_  ┌──┐     Panama    > Ada   13d Monterey Monterey`,
    `     3           /|\   ╞══╡        │       *Bo    15d Manila`,
    `   Manila         |    ╞══╡      Lima       Cruz  14d Monterey`,
    `    4 B       ▄▄█████▄▄████▄▄    \Y/      ─ Logbook from week 2 ──── ↑↓ scroll ─`,
    `   Sydney    ~~~~~\A/~\B/~\C/~  Chiloe     Bo wagered on your home`,
    `      │                            │       Bo left a diary for Monterey`,
    `      ╰─── Tahiti ───── Rapa Nui ──╯       Cruz took Bo's diary for Monterey`,
    `                                           ── Week 3 ──`,
    ` 1-4 your route  A bound for  a been to    You sailed to Lima, landing 3d`,
  ]
}

test "README.md's example draws its picture" {
  var game = Sitting.new(7)
  expect game.press("c g s pb9\r").lines() == [
    ` THE ISLAND MAIL BARREL         Your route: Lima > Acapulco > Honolulu > Manila`,
    `      ╭── Monterey ──── Acapulco ──╮      ─ Week 4 of 12  standing before wagers`,
    `      │     A C            2       │      > You   12d Manila`,
    `  Honolulu      _\|/_  ┌──┐     Panama      Ada   13d Monterey Monterey`,
    `     3           /|\   ╞══╡        │       *Bo    15d Manila`,
    `   Manila         |    ╞══╡      Lima       Cruz  14d Monterey`,
    `    4 B       ▄▄█████▄▄████▄▄     y       ─ Logbook from week 3 ──── ↑↓ scroll ─`,
    `   Sydney    ~\Y/~\A/~\B/~\C/~  Chiloe     Bo left a poem for Panama`,
    `      │                            │       Cruz wagered on your home`,
    `      ╰─── Tahiti ───── Rapa Nui ──╯       Cruz left a diary for Honolulu`,
    `                                           ── Week 4 ──`,
    ` 1-4 your route  A bound for  a been to    You wagered on Bo's home: Honolulu`,
    `─ In the barrel ───────────────────────────────────── Your wagers: Bo Honolulu ─`,
    `╭[a]─────╮╭        ╮╭[c]─────╮╔[d]═════╗╭[e]─────╮╭[f]─────╮╭[g]─────╮╔[h]═════╗`,
    `│Lima    │          │Panama  │║Acapulco║│Panama  ││Panama  ││Lima    │║Honolulu║`,
    `│diary 5d│          │note  2d│║poem  4d║│diary 5d││poem  4d││diary 5d│║diary 5d║`,
    `╰─You────╯╰        ╯╰─Ada────╯╚═Ada════╝╰─Bo─────╯╰─Bo─────╯╰─Cruz───╯╚═Cruz═══╝`,
    `─ Your hand ───────────────────────────────────── ─ Your hold ──────────────────`,
    `╭[1]─────╮╭[2]─────╮╭[3]─────╮╭[4]─────╮╭[5]─────╮╭────────╮╭        ╮╭        ╮`,
    `│Honolulu││Panama  ││Panama  ││Manila  ││Honolulu││Manila  │`,
    `│note  2d││bill  3d││poem  4d││diary 5d││bill  3d││poem  4d│`,
    `╰────────╯╰────────╯╰────────╯╰────────╯╰────────╯╰─Cruz───╯╰        ╯╰        ╯`,
    ` Your turn. Drop a letter, pick one up, or sail. To wager first, press p.`,
    ` 1-5 drop  c-h take  s sail to Acapulco  w wait  l lookout  ? rules  q quit`,
  ]
}

test "wagers don't bring a ship back from its port" {
  var game = Sitting.new()
  expect marks_at(game.press("w ".repeat(7)), :rapa_nui) == "B"
  expect marks_at(game.press("pa1\rpb1\rpc1\r"), :rapa_nui) == "B"
}

test "every week, the cards, the chart and the next port are shown as they are" (
  seed: u64,
  luck: u64,
) {
  set_time_limit(120s)
  var game = Sitting.new(seed), rng = random.new(luck)
  for _ in 0..12 {
    game.expect_true_cards()
    (screen, seen) = (game.screen(), game.app.seen())
    for port in Port.all {
      expect marks_at(screen, port) == Captain.all.map(ship => game.true_mark(ship, port)).join("")
    }

    leg = seen.wake(:you).calls.size
    expect screen.contains("s sail to {seen.route.port(leg).title}") == (leg < 3)
    _ = game.press(keys_for(seen, random_or_chosen_move(seen, edit rng)) + " ")
  }
}

test "whatever is pressed, the board shows each of your letters and all of the barrel" (
  seed: u64,
  choices: List<u8>,
) {
  var game = Sitting.new(seed)
  for choice in choices.first_items(60) {
    events = game.session.active_events()
    game.session.send_event(events[choice % events.size])
    screen = game.watch_rivals(1)
    if game.session.has_quit() { break }

    seen = game.app.seen()
    expect screen.contains("revealed") == (seen.turn() is none and not game.app.shows_wagers)
    expect screen.contains("settled") == (seen.turn() is none and game.app.shows_wagers)
    if game.app.mode is :rules or seen.turn() is none { continue }

    expect screen.contains("standing before wagers") == not game.app.shows_lookout
    expect screen.contains("Wager slip") == (game.app.draft is :wager(_))
    if game.app.draft is :wager(_) { continue }

    cards_drawn = screen.count("d│") + screen.count("d║")
    expect cards_drawn
      == [Place.hand, :barrel, :hold(:you)].sum(place => seen.letters_in(place).size)
  }
}

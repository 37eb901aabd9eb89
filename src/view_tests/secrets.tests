// The screen gives no secret away.
import random
import ../app { disguise_choice, disguise_move, disguise_round, force_move, outlook_of }
import ../chart { Port }
import ../samples { random_move }
import ./sitting { Sitting, escape, keys_for, random_wager_keys }

// Two games that differ only in the seed, and in rivals' routes, hands and sealed ports.
type Twins { real: Sitting, twin: Sitting }

// Styles count too, and so do the keys that work and the length of a pause.
fn Twins.expect_alike(edit self) {
  (real, twin) = (@real.frame(), @twin.frame())
  expect real.text() == twin.text()
  expect real.runs() == twin.runs()
  expect @real.session.active_events() == @twin.session.active_events()
  expect @real.session.next_timeout() == @twin.session.next_timeout()
}

fn Twins.press(edit self, keys: Str) {
  for key in keys.chars {
    @real.session.send_keys("{key}")
    @twin.session.send_keys("{key}")
    @expect_alike()
  }
}

test "the opening board gives nothing away about rivals' routes" (seed: u64) {
  var game = Sitting.new(seed)
  screen = game.press("l")
  expect screen.count("40%") == 30

  // Without the names of the ports and the anchored ships, the chart has no rival's initial.
  var map =
    screen.lines()[1..11].map(line => line.char_list()[..42].map(c => "{c}").join("")).join("")
  for name in Port.all.map(port => port.title) + [`\A/~\B/~\C/`] { map = map.replace(name, "") }
  expect not map.bytes.any(byte => byte.is_letter() and byte != 'Y')
}

// The twin's secrets are dealt again before every move, so this tries many pairs of voyages. Forced
// moves reach what a computer captain seldom does, such as waiting.
test "the whole screen is the same all through two voyages with different secrets" (
  seed: u64,
  luck: u64,
) {
  set_time_limit(120s)
  var games = Twins { real: Sitting.new(seed), twin: Sitting.new(seed +% 1) }
  var rng = random.new(luck), disguised_turns = 0

  // The 48th move reveals the routes.
  while games.real.app.seen().turns_taken < 47 {
    disguise_move(edit games.twin.app, games.real.app, :you, :wait, edit rng)
    stray_keys = if games.real.app.log.is_empty() { "1alp?" } else { "12345abcdefghswlp?q" }
    stray_key = Char(stray_keys[rng.below(stray_keys.size)])
    if stray_key == 'p' and games.real.app.seen().turns_left(:you) > 0 {
      disguise_round(edit games.twin.app, games.real.app, edit rng)
    }

    games.press("{stray_key}{escape}")

    mover = games.real.app.seen().turn() else panic("it isn't over")
    seen = outlook_of(games.real.app, mover)
    move = random_move(seen, edit rng)
    if mover is :you {
      if rng.below(3) == 0 { games.press(random_wager_keys(edit rng)) }

      games.press(keys_for(seen, move))
    } else if rng.below(2) == 0 {
      disguise_move(edit games.twin.app, games.real.app, mover, move, edit rng)
      force_move(edit games.real.app, mover, move)
      force_move(edit games.twin.app, mover, move)
    } else {
      disguise_choice(edit games.twin.app, games.real.app, mover, edit rng)
      expect games.real.watch_rivals(1) == games.twin.watch_rivals(1)
    }

    games.expect_alike()
    if outlook_of(games.twin.app, mover) != outlook_of(games.real.app, mover) {
      disguised_turns += 1
    }
  }

  // Otherwise this could pass by comparing a voyage with itself.
  expect disguised_turns >= 10
}

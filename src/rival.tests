import random
import ./chart { Route }
import ./mail { Kind, Place }
import ./score
import ./samples { letter_by, random_move }
import ./voyage { Voyage, can_be_picked_up }
import ./wake { Wake }

// It's Ada's first turn. She's bound for Acapulco, Panama, Lima and Chiloe, in that order.
fn ada_sees(letters: [Letter?], your_wake: Wake = Wake {}) -> Outlook {
  Outlook {
    captain: :ada,
    route: Route { number: 0 },
    letters,
    wakes: [your_wake, Wake {}, Wake {}, Wake {}],
    turns_taken: 1,
  }
}

fn bills(ports: [Port], place: Place) -> List<Letter?> {
  ports.map(port => some(letter_by(:ada, :bill, port, place)))
}

test "a captain leaves mail for the port that you were seen to want" {
  hand = bills([:lima, :sydney, :monterey], :hand)
  expect choose(ada_sees(hand, Wake { pickups: [:lima] })) == :drop(0)
  expect choose(ada_sees(hand, Wake { pickups: [:sydney] })) == :drop(1)
}

test "a captain leaves mail for a port that's ahead of you, though you took none for it" {
  hand = bills([:lima, :sydney, :manila], :hand)
  expect choose(ada_sees(hand, Wake { calls: [:lima, :rapa_nui] })) == :drop(1)
}

test "a captain takes back the letter that's least likely to be carried" {
  letters = bills([:sydney, :lima], :barrel) + bills(List.filled(5, Port.tahiti), :hand)
  wake = Wake { calls: [:lima], pickups: [:tahiti, :sydney] }
  expect choose(ada_sees(letters, wake)) is :swap(_, 1)
}

test "a captain takes the best-paying letter that's on the way" {
  letters: List<Letter?> = [
    letter_by(:you, :note, :acapulco, :barrel),
    letter_by(:bo, :poem, :acapulco, :barrel),
    letter_by(:bo, :diary, :sydney, :barrel),
  ]
  expect choose(ada_sees(letters)) == :pick_up(1)
}

test "a captain with a full hold and nothing to drop sails" {
  cargo = List.filled(3, some(letter_by(:bo, :note, :acapulco, :hold(:ada))))
  expect choose(ada_sees(cargo)) == :sail
}

test "on the last move, a captain takes sure postage, and leaves no mail for nobody" {
  hand = letter_by(:cruz, :diary, :sydney, :hand)
  seen = Outlook { ..ada_sees([hand]), captain: :cruz, turns_taken: 47 }
  expect choose(Outlook { ..seen, letters: [hand, letter_by(:bo, :note, :lima, :barrel)] })
    == :pick_up(1)
  expect choose(seen) == :wait
}

// You want Lima, but you've made your last move. Bo and Cruz are both bound for Sydney or Manila.
test "in the last week, a captain leaves mail only for those who have yet to move" {
  homeward = Wake { calls: [:chiloe, :rapa_nui, :tahiti] }
  seen = Outlook {
    ..ada_sees([letter_by(:ada, :diary, :lima, :hand), letter_by(:ada, :note, :sydney, :hand)]),
    wakes: [Wake { calls: [:acapulco], pickups: [:lima] }, Wake {}, homeward, homeward],
  }

  expect choose(Outlook { ..seen, turns_taken: 41 }) == :drop(0)
  expect choose(Outlook { ..seen, turns_taken: 45 }) == :drop(1)
}

// Bo and Cruz have each taken three letters for Sydney, and haven't been there yet.
test "a captain takes sure postage, and leaves no mail for holds that stay full" {
  // They have a turn each to come, and no time to sail first.
  laden = Wake { calls: [:tahiti], pickups: [:sydney, :sydney, :sydney] }
  seen = Outlook {
    ..ada_sees([letter_by(:ada, :diary, :sydney, :hand), letter_by(:bo, :note, :lima, :barrel)]),
    wakes: [Wake {}, Wake {}, laden, laden],
    turns_taken: 45,
  }

  expect choose(seen) == :pick_up(1)
}

// In week 7, you want Lima. Bo and Cruz can only make room by sailing to Sydney.
test "a captain leaves no mail for the port where a rival's full hold will be emptied" {
  laden = Wake { calls: [:tahiti], pickups: [:sydney, :sydney, :sydney] }
  seen = Outlook {
    ..ada_sees([letter_by(:ada, :diary, :sydney, :hand), letter_by(:ada, :note, :lima, :hand)]),
    wakes: [
      Wake { calls: [:acapulco, :panama], pickups: [:lima, :chiloe] },
      Wake { calls: [:acapulco, :panama, :lima] },
      laden,
      laden,
    ],
    turns_taken: 25,
  }

  expect choose(seen) == :drop(1)
}

// The game itself is the judge of what can be picked up. Most moves are chosen, which fills holds.
test "a captain sees a use in leaving a letter just when a rival could pick it up" (
  seed: u64,
  luck: u64,
) {
  set_time_limit(120s)
  var game = Voyage.new(seed), rng = random.new(luck)
  while game.outlook(:you).turn() is some(captain) {
    seen = game.outlook(captain)
    chosen = choose(seen)
    other = random_move(seen, edit rng)
    for move in [chosen, other] {
      :drop(id) | :swap(id, _) = move else continue
      var after = copy game
      after.play(captain, move)
      is_wanted = chance_wanted(seen, known_letter(seen, id).port) > 0
      expect is_wanted == can_be_picked_up(after, id)
      expect is_wanted or move != chosen
    }

    game.play(captain, if rng.below(4) == 0 { other } else { chosen })
  }
}

// Redraws every letter that isn't the captain's to drop, take back, pick up or deliver.
fn with_other_mail_redrawn(seen: Outlook, edit rng: random.Rng) -> Outlook {
  useless_ports = Port.all.filter(port => not seen.is_bound_for(port))
  var other = copy seen
  for id, slot in seen.letters {
    letter = slot else continue
    is_own = letter.writer == seen.captain and letter.place is :hand | :barrel
    is_cargo = letter.place == :hold(seen.captain)
    if is_own or is_cargo or rules.pickup_refusal(seen, id) is none { continue }

    port = rng.choice(useless_ports) else panic("a route has only four ports")
    other.letters[id] = Letter { ..letter, port, kind: Kind.all[rng.below(Kind.all.size)] }
  }

  other
}

test "in any week, the mail that rivals left makes no difference unless it can be taken" (
  seed: u64,
  luck: u64,
) {
  var game = Voyage.new(seed), rng = random.new(luck)
  while game.outlook(:you).turn() is some(captain) {
    seen = game.outlook(captain)
    expect choose(with_other_mail_redrawn(seen, edit rng)) == choose(seen)
    game.play(captain, random_move(seen, edit rng))
  }
}

// Returns your postage over many voyages against three computer captains.
fn your_postage(strategy: fn(Outlook) -> Move) -> Int {
  var total = 0
  for seed in 0..60 {
    var game = Voyage.new(u64(seed))
    while game.outlook(:you).turn() is some(captain) {
      seen = game.outlook(captain)
      move = if captain is :you { strategy(seen) } else { choose(seen) }
      game.play(captain, move) catch reason { panic("{reason.message}") }
    }

    total += score.earnings(game.outlook(:you), :you).total()
  }

  total
}

fn ignoring_rivals(seen: Outlook) -> Outlook {
  var blind = copy seen
  for other in Captain.all {
    if other != seen.captain { blind.wakes[Int(other)] = Wake {} }
  }

  blind
}

test "watching rivals pays better than ignoring them, and that pays better than luck" {
  set_time_limit(120s)
  var rng = random.new(1)
  watching = your_postage(choose)
  ignoring = your_postage(seen => choose(ignoring_rivals(seen)))
  lucky = your_postage(seen => random_move(seen, edit rng))
  expect watching > ignoring and ignoring > lucky
}

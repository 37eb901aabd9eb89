import ./samples { letter_by, random_move }

test "each captain starts with five letters in hand and two in the barrel" (seed: u64) {
  captain = each(Captain.all)
  seen = Voyage.new(seed).outlook(captain)
  expect seen.letters.size == 28 and seen.letters_in(:barrel).size == 8
  expect seen.letters_in(:hand).map(((_, letter)) => letter.writer) == List.filled(5, captain)
  expect seen.left_by(captain).size == 2
}

test "a seed always deals the same voyage, and another seed deals another" {
  expect Voyage.new(1).letters == Voyage.new(1).letters
  expect Voyage.new(1).routes == Voyage.new(1).routes
  expect Voyage.new(1).letters != Voyage.new(2).letters
  expect Voyage.new(1).routes != Voyage.new(2).routes
}

test "every port and every kind of letter is dealt about as often" {
  letters = List.filled_by(500, seed => Voyage.new(u64(seed)).letters).flat_map(dealt => dealt)
  expect Kind.all.all(kind => 3300 < letters.count(letter => letter.kind == kind) < 3700)
  expect Port.all.all(port => 1270 < letters.count(letter => letter.port == port) < 1530)
}

test "every route is dealt to every captain about as often, whatever the others have" {
  deals = List.filled_by(16_000, seed => Voyage.new(u64(seed)).routes)
  for ship in 0..4 {
    for number in 0..160 {
      expect 55 < deals.count(routes => routes[ship].number == number) < 145
    }

    for other in 0..ship {
      expect 55 < deals.count(routes => routes[ship] == routes[other]) < 145
    }
  }
}

// Every ship is bound for Acapulco, Panama, Lima and Chiloe, in that order.
fn voyage_with(letters: [Letter]) -> Voyage {
  require is_reachable(letters)

  Voyage { letters, routes: [Route { number: 0 }; 4], rng: random.new(0) }
}

// A position that's set up by hand has to obey the rules too.
fn is_reachable(letters: [Letter]) -> Bool {
  is_carried_fairly = letters.all(letter => match letter.place {
    :hold(carrier) | :destination(carrier) => carrier != letter.writer and Int(letter.port) < 4
    :hand | :barrel => true
  })

  is_carried_fairly and Captain.all.all(captain => {
    written = letters.filter(letter => letter.writer == captain)
    written.count(letter => letter.place is :hand) <= 5
      and written.count(letter => letter.place is :barrel) <= 2
      and letters.count(letter => letter.place == :hold(captain)) <= 3
  })
}

fn Voyage.places(self) -> List<Place> { @letters.map(letter => letter.place) }

test "a letter goes from its writer's hand to the barrel, and on to a rival's hold" {
  var game = voyage_with([letter_by(:you, :note, :lima, :hand)])
  game.play(:you, :drop(0))
  expect game.places() == [:barrel]
  game.play(:ada, :pick_up(0))
  expect game.places() == [:hold(:ada)]
  expect game.play(:bo, :pick_up(0)) fails :not_in_barrel
}

test "a pickup has to be a rival's letter, from the barrel, for a port on the route" {
  var game = voyage_with([
    letter_by(:you, :note, :lima, :barrel),
    letter_by(:ada, :note, :sydney, :barrel),
    letter_by(:ada, :note, :lima, :hand),
  ])
  expect game.play(:you, :pick_up(0)) fails :own_letter
  expect game.play(:you, :pick_up(1)) fails :off_route
  expect game.play(:you, :pick_up(each(2, 3))) fails :not_in_barrel
  expect game.turns_taken == 0
}

test "a hold takes three letters" {
  cargo = List.filled(2, letter_by(:bo, :note, :lima, :hold(:you)))
  var game = voyage_with(List.filled(2, letter_by(:ada, :note, :lima, :barrel)) + cargo)
  game.play(:you, :pick_up(0))
  for rival in Captain.all[1..] { game.play(rival, :wait) }
  expect game.play(:you, :pick_up(1)) fails :hold_full
}

test "a third letter can only be left by taking one of your own back" {
  mine = letter_by(:you, :note, :lima, :barrel)
  var game = voyage_with([
    mine,
    mine,
    letter_by(:you, :note, :sydney, :hand),
    letter_by(:ada, :note, :lima, :barrel),
  ])
  expect game.play(:you, :drop(2)) fails :barrel_full
  expect game.play(:you, :swap(2, 3)) fails :not_yours
  expect game.play(:you, :swap(2, 2)) fails :not_in_barrel
  expect game.play(:you, :swap(0, 1)) fails :not_in_hand
  expect rules.allowed_moves(game.outlook(:you))
    == [:wait, :sail, :pick_up(3), :swap(2, 0), :swap(2, 1)]
  game.play(:you, :swap(2, 1))
  expect game.places() == [:barrel, :hand, :barrel, :barrel]
}

test "no letter can be taken back while there's room for another" {
  var game =
    voyage_with([letter_by(:you, :note, :lima, :barrel), letter_by(:you, :note, :sydney, :hand)])
  expect game.play(:you, :swap(1, 0)) fails :barrel_has_room
  expect rules.allowed_moves(game.outlook(:you)) == [:wait, :sail, :drop(1)]
}

test "nobody can drop a rival's letter" {
  var game = voyage_with([letter_by(:ada, :note, :lima, :hand)])
  expect game.play(:you, :drop(0)) fails :not_in_hand
}

test "captains move in turn, for twelve weeks" {
  var game = voyage_with([])
  expect game.play(:ada, :wait) fails :not_your_turn
  for _ in 0..12 {
    for captain in Captain.all { game.play(captain, :wait) }
  }

  expect game.play(:you, :wait) fails :voyage_over
}

// Makes your move, and then has the rivals wait.
fn Voyage.play_week(edit self, move: Move) {
  @play(:you, move)
  for rival in Captain.all[1..] { @play(rival, :wait) }
}

test "sailing delivers only this ship's mail for the next port" {
  var game = voyage_with([
    letter_by(:ada, :note, :acapulco, :hold(:you)),
    letter_by(:ada, :note, :panama, :hold(:you)),
    letter_by(:ada, :note, :acapulco, :hold(:bo)),
    letter_by(:ada, :note, :acapulco, :barrel),
  ])
  game.play_week(:sail)
  expect game.places()[..4] == [:destination(:you), :hold(:you), :hold(:bo), :barrel]
  expect game.play(:you, :pick_up(3)) fails :off_route
}

test "the crew writes letters in port until the hand is full" {
  var game = voyage_with(List.filled(3, letter_by(:you, :note, :lima, :hand)))
  game.play_week(:sail)
  expect game.outlook(:you).letters_in(:hand).size == 5 and game.letters.size == 5
  game.play_week(:sail)
  expect game.letters.size == 5
}

test "everyone sees pickups and sailings, and a drop leaves no wake" {
  var game =
    voyage_with([letter_by(:ada, :note, :lima, :barrel), letter_by(:you, :note, :tahiti, :hand)])
  for move in [Move.pick_up(0), :drop(1), :sail] { game.play_week(move) }
  expect game.outlook(:cruz).wake(:you) == Wake { calls: [:acapulco], pickups: [:lima] }
}

test "ships go home, and routes are revealed, only when the last week ends" {
  var game = voyage_with([
    letter_by(:ada, :note, :chiloe, :hold(:you)),
    letter_by(:ada, :note, :lima, :barrel),
  ])
  for _ in 0..3 { game.play_week(:sail) }
  expect game.play(:you, :sail) fails :only_home_left
  for _ in 3..11 { game.play_week(:wait) }
  expect game.revealed_routes() is none and game.places()[0] == :hold(:you)
  game.play_week(:wait)
  expect game.revealed_routes() == game.routes
  expect game.places()[..2] == [:destination(:you), :barrel]
}

test "a captain gets one wager on each rival, on their own turn, and can still move" {
  var game = voyage_with([])
  expect game.wager(:ada, :bo, :lima) fails :not_your_turn
  expect game.wager(:you, :you, :chiloe) fails :own_home
  for rival in Captain.all[1..] { game.wager(:you, rival, :lima) }
  game.play(:you, :wait)
  game.wager(:ada, :bo, :lima)
  for rival in Captain.all[1..] { game.play(rival, :wait) }
  expect game.wager(:you, :ada, each(:lima, :chiloe)) fails :already_wagered
  for _ in 1..12 { game.play_week(:wait) }
  expect game.wager(:cruz, :ada, :chiloe) fails :voyage_over
  expect game.wagers.size == 4
}

test "everyone sees who wagered on whom and when, but only the maker sees the port" {
  var game = voyage_with([])
  game.play_week(:wait)
  game.play(:you, :wait)
  game.wager(:ada, :bo, :chiloe)
  sealed = SeenWager { maker: :ada, rival: :bo, week: 2 }
  expect game.outlook(each(:you, :bo, :cruz)).wagers == [sealed]
  expect game.outlook(:ada).wagers == [SeenWager { ..sealed, port: :chiloe }]
}

test "at the end, a right wager wins 13d less its week, and a wrong one costs 2d" {
  (week, port, pence) = each((1, Port.chiloe, 12), (12, Port.chiloe, 1), (5, Port.lima, -2))
  var game = voyage_with([])
  for now in 1..=12 {
    if now == week { game.wager(:you, :bo, port) }
    expect score.earnings(game.outlook(:you), :you).total() == 0
    game.play_week(:wait)
  }

  seen = game.outlook(each(Captain.all))
  expect seen.wagers == [SeenWager { maker: :you, rival: :bo, week, port, payout: pence }]
  expect Captain.all.map(captain => score.earnings(seen, captain).total()) == [pence, 0, 0, 0]
}

// Every pickup ends in a delivery, so a purser who pays at each pickup and wager should reach the
// same totals. Until the end, the standings are what's been paid for pickups.
test "any voyage ends with the totals that a purser would have paid" (seed: u64, luck: u64) {
  var game = Voyage.new(seed), rng = random.new(luck), purses = [0; 4], for_pickups = [0; 4]
  for turn in 0..48 {
    captain = Captain.all[turn % 4]
    rival = Captain.all[rng.below(4)]
    if rules.wager_refusal(game.outlook(captain), rival) is none {
      leg = rng.below(4)
      game.wager(captain, rival, game.routes[Int(rival)].port(leg))
      purses[Int(captain)] += if leg == 3 { 12 - turn / 4 } else { -2 }
    }

    expect Captain.all.map(other => score.standing(game.outlook(captain), other)) == for_pickups

    move = random_move(game.outlook(captain), edit rng)
    if move is :pick_up(id) {
      letter = game.letters[id]
      for payee in [captain, letter.writer] {
        purses[Int(payee)] += letter.kind.postage
        for_pickups[Int(payee)] += letter.kind.postage
      }
    }

    expect game.revealed_routes() is none
    game.play(captain, move)
  }

  expect game.revealed_routes() is not none
  for viewer in Captain.all {
    seen = game.outlook(viewer)
    expect Captain.all.map(captain => score.earnings(seen, captain).total()) == purses
    expect Captain.all.map(captain => score.standing(seen, captain)) == purses
  }
}

// Returns the voyage with rivals' routes, hands and sealed ports dealt again, in a way that you
// can't tell now, or once it has become `later`. The luck to come is kept, so that you're dealt the
// same letters.
pub fn disguised(game: Voyage, later: Voyage, edit rng: random.Rng) -> Voyage {
  var routes = game.routes, letters = copy game.letters
  for ship in 1..captain_count {
    fitting = guess.possible_routes(later.wakes[ship])
    routes[ship] = rng.choice(fitting) else panic("the real route fits")
  }

  for id, letter in game.letters {
    if as_seen_by(:you, letter) is none and as_seen_by(:you, later.letters[id]) is none {
      letters[id] = write_letter(letter.writer, :hand, edit rng)
    }
  }

  wagers = game.wagers.map(made => {
    Wager {
      ..made,
      port: if made.maker is :you { made.port } else { Port.all[rng.below(port_count)] },
    }
  })

  Voyage { ..game, routes, letters, wagers }
}

// Returns whether a rival could ever pick up the letter `id`, which has just been left. It plays
// the voyage out on each route that fits their wake.
pub fn can_be_picked_up(game: Voyage, id: Int) -> Bool {
  Captain.all.any(ship => guess.possible_routes(game.wakes[Int(ship)]).any(route => {
    var routes = game.routes
    routes[Int(ship)] = route
    route.is_bound_for(game.letters[id].port, from: 0)
      and ship != game.letters[id].writer
      and sails_until_it_can_take(Voyage { ..game, routes }, ship, id)
  }))
}

// Only sailing makes room in a hold, so no other move could help.
fn sails_until_it_can_take(take start: Voyage, ship: Captain, id: Int) -> Bool {
  var game = start
  while game.outlook(ship).turn() is some(captain) {
    if captain == ship {
      if rules.refusal(game.outlook(ship), :pick_up(id)) is none { return true }
      game.play(ship, :sail) catch _ { return false }
    } else {
      game.play(captain, :wait)
    }
  }

  false
}

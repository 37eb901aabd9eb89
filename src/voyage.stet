// The whole game, including its secrets. Other modules see it only through an Outlook.
part proofs/voyage, proofs/voyage_terms

import random
import ./chart { Leg, Port, Route, port_count, route_count, route_length }
import ./guess
import ./mail { Captain, Kind, Letter, Place, captain_count }
import ./outlook { Outlook, TurnsTaken, barrel_limit, hand_limit, hold_limit, turn_count }
import ./score
import ./rules { Move }
import ./wager { SeenWager, Wager }
import ./wake { Wake, is_left_by }

// Indexed by Captain.
pub type Routes = [Route; captain_count]

pub type Voyage {
  // Indexed by LetterId.
  letters: List<Letter>,
  routes: Routes,
  // Indexed by Captain.
  wakes: [Wake; captain_count] = [Wake {}, Wake {}, Wake {}, Wake {}],
  turns_taken: TurnsTaken = 0,
  // In the order that they were made.
  wagers: List<Wager> = [],
  rng: random.Rng,
}
  // Nobody carries their own letter.
  claim every letter in @letters {
    if letter.place is :hold(carrier) | :destination(carrier) { carrier != letter.writer }
  }
  // No letter is stuck on a ship that's going elsewhere, or delivered by one that never goes there.
  claim every letter in @letters {
    match letter.place {
      :hold(carrier) =>
        @routes[Int(carrier)].is_bound_for(letter.port, from: @wakes[Int(carrier)].next_leg())
      :destination(carrier) => @routes[Int(carrier)].is_bound_for(letter.port, from: 0)
      :hand | :barrel => true
    }
  }
  // The evidence never lies.
  claim every ship in 0..captain_count { is_left_by(@wakes[ship], @routes[ship]) }
  // No hand, hold or share of the barrel is overfull, so the board has room for every letter.
  claim every captain: Captain { has_room(@letters, captain) }
  // The holds are empty at the end.
  claim if @turns_taken == turn_count {
    every letter in @letters { letter.place is not :hold(_) }
  }
  // A captain has at most one wager on each rival, and none on their own home.
  claim every at, wager in @wagers {
    wager.maker != wager.rival and every earlier in 0..at {
      @wagers[earlier].maker != wager.maker or @wagers[earlier].rival != wager.rival
    }
  }

// The barrel starts full, so that there's something to take, and to learn from, on the first turn.
pub fn Voyage.new(seed: u64) -> Voyage {
  // Nothing has been carried, paid, seen or wagered before the first turn.
  claim result.turns_taken == 0 and result.wagers.is_empty()
  claim every letter in result.letters { letter.place is :hand | :barrel }
  claim every wake in result.wakes { wake.calls.is_empty() and wake.pickups.is_empty() }

  var rng = random.new(seed), letters = List<Letter>()
  var routes = [Route { number: 0 }; captain_count]
  for writer in Captain.all {
    routes[Int(writer)] = Route { number: rng.below(route_count) }
    for _ in 0..barrel_limit { letters.push(write_letter(writer, :barrel, edit rng)) }
    for _ in 0..hand_limit { letters.push(write_letter(writer, :hand, edit rng)) }
  }

  Voyage { letters, routes, rng }
}

fn write_letter(writer: Captain, place: Place, edit rng: random.Rng) -> Letter {
  port = Port.all[rng.below(port_count)]
  Letter { writer, port, kind: Kind.all[rng.below(Kind.all.size)], place }
}

pub fn Voyage.outlook(self, captain: Captain) -> Outlook {
  // A captain sees every letter as it is, except those in rivals' hands.
  claim result.letters.size == @letters.size
  claim every id, letter in @letters {
    result.letters[id] == if is_secret(letter, captain) { none } else { some(letter) }
  }

  claim result.captain == captain and result.turns_taken == @turns_taken
  claim result.route == @routes[Int(captain)] and result.wakes == @wakes
  claim result.barrel_count() == count_written(@letters, captain, :barrel)
  claim result.hold_count(captain) == count_held(@letters, captain)

  // Everyone sees who made each wager, on whom and when. Until the end, only its maker sees the
  // port, and it pays nothing. Then it's settled against the fourth port of the real route.
  claim result.wagers.size == @wagers.size
  claim every at, made in @wagers {
    (shown, is_over) = (result.wagers[at], @turns_taken == turn_count)
    (shown.maker, shown.rival, shown.week) == (made.maker, made.rival, made.week)
      and shown.port == (if is_over or made.maker == captain { some(made.port) } else { none })
      and if is_over {
        shown.payout is some(pence) and pence == worth(made, @routes)
      } else {
        shown.payout is none
      }
  }

  Outlook {
    captain,
    route: @routes[Int(captain)],
    letters: @letters.map(letter => as_seen_by(captain, letter)),
    wakes: @wakes,
    turns_taken: @turns_taken,
    wagers: @wagers.map(wager => if @turns_taken == turn_count {
      wager.settled(@routes[Int(wager.rival)].home())
    } else {
      wager.sealed(captain)
    }),
  }
}

fn as_seen_by(captain: Captain, letter: Letter) -> Letter? {
  if letter.place is :hand and letter.writer != captain { none } else { letter }
}

// Fails with a Refusal if the rules don't allow the move.
pub fn Voyage.play(edit self, captain: Captain, move: Move) {
  // Every legal move is accepted, and no other.
  claim succeeds == is_legal(old self, captain, move)
  claim fails == (rules.refusal((old self).outlook(captain), move) is not none)
  claim if fails { identical(self, old self) }

  // Captains move in turn, and each move brings the end closer.
  claim if succeeds {
    Int(captain) == old @turns_taken % captain_count and @turns_taken == old @turns_taken + 1
  }

  claim @routes == old @routes and @wagers == old @wagers

  // Everyone sees a pickup or a sailing, and each letter goes where the move sends it.
  claim if succeeds { wakes_record_move(old self, self, captain, move) }
  claim if succeeds { letters_follow_move(old self, self, captain, move) }

  // No letter is lost or rewritten, and new ones are only written in port.
  claim keeps_every_letter(old @letters, @letters)
  claim if succeeds { writes_only_in_port(old @letters, @letters, captain, move) }

  if rules.refusal(@outlook(captain), move) is some(reason) { fail reason }

  match move {
    :drop(id) => @letters[id].place = :barrel
    :swap(dropped, withdrawn) => {
      @letters[dropped].place = :barrel
      @letters[withdrawn].place = :hand
    }
    :pick_up(id) => {
      @letters[id].place = :hold(captain)
      @wakes[Int(captain)].pickups.push(@letters[id].port)
    }
    :sail => {
      edit wake = @wakes[Int(captain)]
      port = @routes[Int(captain)].port(wake.next_leg())
      wake.calls.push(port)
      deliver(edit @letters, captain, port)
      refill_hand(edit @letters, captain, edit @rng)
    }
    :wait => {}
  }

  // Proving this before the holds are emptied keeps the proof quick.
  prove every other: Captain { has_room(@letters, other) }

  @turns_taken += 1
  if @turns_taken == turn_count { deliver_the_rest(edit @letters) }
}

fn deliver(edit letters: List<Letter>, carrier: Captain, port: Port) {
  claim every captain: Captain {
    if has_room(old letters, captain) { has_room(letters, captain) }
  }

  claim letters.size == (old letters).size
  claim every id, was in old letters {
    has_arrived = was.place == :hold(carrier) and was.port == port
    letters[id] == if has_arrived { Letter { ..was, place: :destination(carrier) } } else { was }
  }

  for edit letter in letters {
    if letter.place == :hold(carrier) and letter.port == port {
      letter.place = :destination(carrier)
    }
  }
}

// When the voyage ends, each ship sails the rest of its route, which covers all that it holds.
fn deliver_the_rest(edit letters: List<Letter>) {
  claim every captain: Captain {
    if has_room(old letters, captain) { has_room(letters, captain) }
  }

  claim every writer: Captain {
    count_written(letters, writer, :hand) == count_written(old letters, writer, :hand)
  }

  claim letters.size == (old letters).size
  claim every id, was in old letters {
    letters[id]
      == if was.place is :hold(carrier) {
        Letter { ..was, place: :destination(carrier) }
      } else {
        was
      }
  }

  for edit letter in letters {
    if letter.place is :hold(carrier) { letter.place = :destination(carrier) }
  }
}

fn refill_hand(edit letters: List<Letter>, writer: Captain, edit rng: random.Rng) {
  claim every captain: Captain {
    if has_room(old letters, captain) { has_room(letters, captain) }
  }

  claim if has_room(old letters, writer) { count_written(letters, writer, :hand) == hand_limit }
  claim letters.size >= (old letters).size
  claim every id, was in old letters { letters[id] == was }
  claim every id in (old letters).size..letters.size {
    letters[id].writer == writer and letters[id].place is :hand
  }

  in_hand = letters.count(letter => letter.place is :hand and letter.writer == writer)
  for count in in_hand..hand_limit {
    invariant count_written(letters, writer, :hand) == count

    letters.push(write_letter(writer, :hand, edit rng))
  }
}

// Seals a wager that `rival`'s home is `port`. Fails with a Refusal if the rules don't allow it.
pub fn Voyage.wager(edit self, maker: Captain, rival: Captain, port: Port) {
  // On their own turn, a captain may name any port for a rival that they haven't yet wagered on.
  claim succeeds
    == (old @turns_taken < turn_count
      and old @turns_taken % captain_count == Int(maker)
      and rival != maker
      and every made in old @wagers { made.maker != maker or made.rival != rival })
  claim fails == (rules.wager_refusal((old self).outlook(maker), rival) is not none)
  claim if fails { identical(self, old self) }

  // It's recorded as it was made, and those before it are final.
  claim if succeeds {
    @wagers == old @wagers + [Wager { maker, rival, week: @turns_taken / captain_count + 1, port }]
  }

  // It doesn't use the turn, move a letter, leave a wake or change the luck to come.
  claim identical(self, Voyage { ..old self, wagers: @wagers })

  seen = @outlook(maker)
  if rules.wager_refusal(seen, rival) is some(reason) { fail reason }
  @wagers.push(Wager { maker, rival, week: seen.week(), port })
}

// Returns every captain's route once the voyage is over, and none before.
pub fn Voyage.revealed_routes(self) -> Routes? {
  claim (result is none) == (@outlook(:you).turn() is not none)
  claim if result is some(routes) { routes == @routes }

  if @turns_taken == turn_count { @routes } else { none }
}

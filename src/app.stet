// A voyage as the player takes part in it. This module knows nothing about the screen.
part proofs/app

import ./boldness
import ./chart { Port }
import ./logbook
import ./mail { Captain, LetterId, captain_count }
import ./outlook { Outlook }
import ./rival
import ./rules { Move }
import ./voyage { Routes, Voyage }

// What has the keyboard. The voyage only moves on at the board.
pub type Mode = rules | board | confirming_quit

// What the player has begun on their turn, and has yet to finish or cancel.
pub type Draft =
  | nothing
  // They've chosen a letter to drop, and have yet to say which one to take back.
  | swap(dropped: LetterId)
  | wager(Slip)

// A wager that the player is still filling in.
pub data Slip {
  rival: Captain? = none,
  port: Port? = none,
  // The rival that the player last named, if they can't be wagered on. The earlier pick stays
  // marked, but a wager is final, so it can't be sealed until they pick again.
  refused_rival: Captain? = none,
}

pub type App {
  pub readonly seed: u64,
  voyage: Voyage,
  pub readonly log: List<logbook.Entry> = [],
  pub readonly draft: Draft = :nothing,
  // Why the player's last key was refused, if it was. It's only a message, and decides nothing.
  pub readonly refusal: rules.Refusal? = none,
  pub mode: Mode = :rules,
  pub shows_lookout: Bool = false,
  // Once the voyage is over, whether the settled wagers are shown in place of the totals.
  pub shows_wagers: Bool = false,
  // The row that the logbook is scrolled back to, or none if it follows the newest entry.
  pub log_top: Size? = none,
}
  // The voyage changes only by a move or a wager, and each gets one entry in the logbook. That's
  // made from the move and what the player saw, and nothing else.
  claim every method except [start_next_voyage] {
    (was, now) = ((old @voyage).outlook(:you), @voyage.outlook(:you))
    if @log.size == (old @log).size {
      @log == old @log and identical(@voyage, old @voyage)
    } else {
      @log.last() is some(last) and match last.deed {
        :move(move) => @log == old @log + [logbook.entry(last.captain, move, was, now)]
          and identical(@voyage, after_move(old @voyage, last.captain, move))
          and now.turns_taken == was.turns_taken + 1
        :wager(ship) => @log == old @log + [logbook.wager_entry(now)]
          and now.wagers.size == was.wagers.size + 1
          and @voyage.outlook(last.captain).wagers[was.wagers.size].port is some(port)
          and identical(@voyage, after_wager(old @voyage, last.captain, ship, port))
      }
    }
  }
  // A refusal leaves the voyage, the logbook and the draft as they were.
  claim every method {
    if @refusal is not none {
      identical(@voyage, old @voyage) and @log == old @log and @draft == old @draft
    }
  }
  // No draft outlasts the player's turn.
  claim @draft is :nothing or @voyage.outlook(:you).turn() == :you

pub fn App.new(seed: u64) -> App {
  claim result.seed == seed and identical(result.voyage, Voyage.new(seed)) and result.log.is_empty()

  App { seed, voyage: Voyage.new(seed) }
}

pub fn App.seen(self) -> Outlook { @voyage.outlook(:you) }

pub fn App.revealed_routes(self) -> Routes? {
  claim (result is none) == (@seen().turn() is not none)
  claim if result is some(routes) {
    every captain: Captain { routes[Int(captain)] == @voyage.outlook(captain).route }
  }

  @voyage.revealed_routes()
}

pub fn App.start_next_voyage(edit self) {
  // It's the deal that the new seed names, and not the one whose routes were just revealed.
  claim @seed == old @seed +% 1 and identical(@voyage, Voyage.new(@seed)) and @log.is_empty()

  self = App { ..App.new(@seed +% 1), mode: :board, shows_lookout: @shows_lookout }
}

// The last pages have the logbook, even if the lookout was left on.
pub fn App.is_lookout_shown(self) -> Bool { @shows_lookout and not @seen().is_over() }

// A ship that sails is away until its next turn.
pub fn App.ships_away(self) -> List<Captain> {
  moves = @log.filter(entry => entry.deed is :move(_))
  moves.last_items(captain_count - 1)
    .filter(entry => entry.deed is :move(:sail))
    .map(entry => entry.captain)
}

pub fn App.attempt(edit self, move: Move) {
  claim identical(@voyage, after_move(old @voyage, :you, move))
  claim @refusal == rules.refusal((old self).seen(), move)
  claim @log
    == old @log
      + if @refusal is none { [logbook.entry(:you, move, (old self).seen(), @seen())] } else { [] }
  claim identical(self, App {
    ..old self,
    voyage: @voyage,
    log: @log,
    refusal: @refusal,
    draft: if @refusal is none { :nothing } else { old @draft },
    log_top: if @refusal is none { none } else { old @log_top },
  })

  @play(:you, move) catch reason { @refusal = reason }
}

// Drops the letter, or begins a swap if there's no room for it in the barrel.
pub fn App.choose_from_hand(edit self, id: LetterId) {
  needs_swap = rules.refusal(@seen(), :drop(id)) == :barrel_full
  if needs_swap { (@draft, @refusal) = (:swap(id), none) } else { @attempt(:drop(id)) }
}

pub fn App.choose_from_barrel(edit self, id: LetterId) {
  @attempt(if @draft is :swap(dropped) { :swap(dropped, id) } else { :pick_up(id) })
}

// Abandons a swap or a slip, and dismisses a refusal.
pub fn App.cancel(edit self) { (@draft, @refusal) = (:nothing, none) }

// The slip takes the place of any half-chosen swap.
pub fn App.open_slip(edit self) {
  reason = rules.turn_refusal(@seen())
  @refusal = reason
  if reason is none { @draft = :wager(Slip {}) }
}

pub fn App.pick_rival(edit self, ship: Captain) {
  // A rival who can't be wagered on is refused at once, and both picks stay as they were.
  claim identical(self, App { ..old self, draft: @draft, refusal: @refusal })
  claim if old @draft is :wager(was) and rules.wager_refusal(@seen(), ship) is not none {
    @draft == :wager(Slip { ..was, refused_rival: ship })
  }

  :wager(slip) = @draft else return
  picked = if rules.wager_refusal(@seen(), ship) is none {
    Slip { rival: ship, port: slip.port }
  } else {
    Slip { ..slip, refused_rival: ship }
  }

  (@draft, @refusal) = (:wager(picked), none)
}

pub fn App.pick_port(edit self, port: Port) {
  :wager(slip) = @draft else return
  (@draft, @refusal) = (:wager(Slip { ..slip, port }), none)
}

// Makes the wager that's on the slip, if that's ready.
pub fn App.seal_slip(edit self) {
  claim if old @draft is :wager(Slip { rival: some(ship), port: some(port), refused_rival: none }) {
    identical(@voyage, after_wager(old @voyage, :you, ship, port))
  } else {
    identical(self, old self)
  }

  :wager(Slip { rival: some(ship), port: some(port), refused_rival: none }) = @draft else return
  @wager(:you, ship, port) catch reason { @refusal = reason }
}

// Returns the refusal to show. A slip gives its own for as long as it's waiting for another rival.
pub fn App.shown_refusal(self) -> rules.Refusal? {
  :wager(Slip { refused_rival: some(ship), .. }) = @draft else return @refusal
  rules.wager_refusal(@seen(), ship)
}

// Returns the computer captain whose turn it is, if it's one of theirs.
pub fn App.rival_to_move(self) -> Captain? {
  // Every rival gets their turn, and none moves for the player.
  claim every captain: Captain {
    (result == captain)
      == (captain is not :you and rules.refusal(@voyage.outlook(captain), :wait) is none)
  }

  captain = try @seen().turn()
  if captain is :you { none } else { captain }
}

// The computer captain makes one wager, or its move once it has no more to make.
pub fn App.advance_rival(edit self) {
  // The captain makes the wager or the move that it chooses from its own view.
  claim if (old self).rival_to_move() is some(captain) {
    view = (old @voyage).outlook(captain)
    is_as_chosen = if boldness.next_wager(view) is some((ship, port)) {
      identical(@voyage, after_wager(old @voyage, captain, ship, port))
        and @log == old @log + [logbook.wager_entry(@seen())]
    } else {
      move = rival.choose(view)
      identical(@voyage, after_move(old @voyage, captain, move))
        and @log == old @log + [logbook.entry(captain, move, (old self).seen(), @seen())]
    }

    is_as_chosen and identical(self, App { ..old self, voyage: @voyage, log: @log, refusal: none })
  } else {
    identical(self, old self)
  }

  captain = @rival_to_move() else return
  seen = @voyage.outlook(captain)
  if boldness.next_wager(seen) is some((ship, port)) {
    @wager(captain, ship, port) catch _ { panic("a computer captain makes only allowed wagers") }
  } else {
    @play(captain, rival.choose(seen)) catch _ {
      panic("a computer captain chooses only allowed moves")
    }
  }
}

fn App.play(edit self, captain: Captain, move: Move) {
  before = @seen()
  @voyage.play(captain, move)
  (@draft, @refusal) = (:nothing, none)
  @log.push(logbook.entry(captain, move, before, @seen()))
  if captain is :you { @log_top = none }
}

fn App.wager(edit self, maker: Captain, ship: Captain, port: Port) {
  @voyage.wager(maker, ship, port)
  (@draft, @refusal) = (:nothing, none)
  @log.push(logbook.wager_entry(@seen()))
  if maker is :you { @log_top = none }
}

// Returns the voyage after a move, which is the same one if that's refused. It's for claims, which
// can't edit.
fn after_move(voyage: Voyage, captain: Captain, move: Move) -> Voyage {
  var next = copy voyage
  next.play(captain, move) catch _ {}
  next
}

// The same, for a wager.
fn after_wager(voyage: Voyage, maker: Captain, ship: Captain, port: Port) -> Voyage {
  var next = copy voyage
  next.wager(maker, ship, port) catch _ {}
  next
}

// Two games differ only in what's hidden from the player. That includes the seed, which decides the
// deal. Any other field has to match, even one that's added later.
pub spec fn look_alike(a: App, b: App) -> Bool {
  a.seen() == b.seen() and identical(App { ..a, seed: b.seed, voyage: b.voyage }, b)
}

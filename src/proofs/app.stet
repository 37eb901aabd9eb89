// Two games that deal the player the same view look alike. They go on doing so for as long as the
// same moves are made in them, and turn up the same letters and ports, and the same captains wager
// on the same rivals. These functions are only here to be proved, and there's one for each of App's
// methods that makes or changes it.
part of app

pub fn new_keeps_secrets(seed: u64, other_seed: u64) -> ProofOnly<Bool> {
  claim result

  (a, b) = (App.new(seed), App.new(other_seed))
  proof_only(if a.seen() == b.seen() { look_alike(a, b) })
}

pub fn start_next_voyage_keeps_secrets(edit a: App, edit b: App) -> ProofOnly<Bool> {
  claim result

  spec were_alike = look_alike(a, b)
  a.start_next_voyage()
  b.start_next_voyage()
  proof_only(if were_alike and a.seen() == b.seen() { look_alike(a, b) })
}

pub fn attempt_keeps_secrets(edit a: App, edit b: App, move: Move) -> ProofOnly<Bool> {
  claim result

  spec were_alike = look_alike(a, b)
  a.attempt(move)
  b.attempt(move)
  proof_only(if were_alike and a.seen() == b.seen() { look_alike(a, b) })
}

pub fn choose_from_hand_keeps_secrets(edit a: App, edit b: App, id: LetterId) -> ProofOnly<Bool> {
  claim result

  spec were_alike = look_alike(a, b)
  a.choose_from_hand(id)
  b.choose_from_hand(id)
  proof_only(if were_alike and a.seen() == b.seen() { look_alike(a, b) })
}

pub fn choose_from_barrel_keeps_secrets(edit a: App, edit b: App, id: LetterId) -> ProofOnly<Bool> {
  claim result

  spec were_alike = look_alike(a, b)
  a.choose_from_barrel(id)
  b.choose_from_barrel(id)
  proof_only(if were_alike and a.seen() == b.seen() { look_alike(a, b) })
}

pub fn cancel_keeps_secrets(edit a: App, edit b: App) -> ProofOnly<Bool> {
  claim result

  spec were_alike = look_alike(a, b)
  a.cancel()
  b.cancel()
  proof_only(if were_alike { look_alike(a, b) })
}

pub fn open_slip_keeps_secrets(edit a: App, edit b: App) -> ProofOnly<Bool> {
  claim result

  spec were_alike = look_alike(a, b)
  a.open_slip()
  b.open_slip()
  proof_only(if were_alike { look_alike(a, b) })
}

pub fn pick_rival_keeps_secrets(edit a: App, edit b: App, ship: Captain) -> ProofOnly<Bool> {
  claim result

  spec were_alike = look_alike(a, b)
  a.pick_rival(ship)
  b.pick_rival(ship)
  proof_only(if were_alike { look_alike(a, b) })
}

pub fn pick_port_keeps_secrets(edit a: App, edit b: App, port: Port) -> ProofOnly<Bool> {
  claim result

  spec were_alike = look_alike(a, b)
  a.pick_port(port)
  b.pick_port(port)
  proof_only(if were_alike { look_alike(a, b) })
}

// This holds even if the wager is right in one game and wrong in the other.
pub fn seal_slip_keeps_secrets(edit a: App, edit b: App) -> ProofOnly<Bool> {
  claim result

  spec were_alike = look_alike(a, b)
  a.seal_slip()
  b.seal_slip()
  proof_only(if were_alike { look_alike(a, b) })
}

pub fn advance_rival_keeps_secrets(edit a: App, edit b: App) -> ProofOnly<Bool> {
  claim result

  spec were_alike = look_alike(a, b)
  a.advance_rival()
  b.advance_rival()
  is_same_deed = a.log.last()?.deed == b.log.last()?.deed
  proof_only(if were_alike and is_same_deed and a.seen() == b.seen() { look_alike(a, b) })
}

// The score: what each captain has earned, who wins, and how they stand until then. It's all worked
// out from the letters and the wagers, so there's no account to go wrong.
import ./mail { Captain, Letter, captain_count }
import ./outlook { Outlook }

// In pence.
pub data Earnings { as_writer: Int, as_carrier: Int, from_wagers: Int = 0 }

pub fn Earnings.postage(self) -> Int { @as_writer + @as_carrier }

pub fn Earnings.total(self) -> Int { @postage() + @from_wagers }

pub fn earnings(seen: Outlook, captain: Captain) -> Earnings {
  // Each delivered letter pays its writer once and its carrier once, and nothing else pays postage.
  claim result.as_writer == seen.letters.sum(it => {
    if it is some(letter) and letter.place is :destination(_) and letter.writer == captain {
      letter.kind.postage
    } else {
      0
    }
  })

  claim result.as_carrier == seen.letters.sum(it => {
    if it is some(letter) and letter.place == :destination(captain) {
      letter.kind.postage
    } else {
      0
    }
  })

  // Each settled wager counts once, and only for its maker.
  claim result.from_wagers == seen.wagers.sum(wager => {
    if wager.maker == captain and wager.payout is some(pence) { pence } else { 0 }
  })

  var as_writer = 0, as_carrier = 0
  for known in seen.letters {
    letter = known else continue
    :destination(carrier) = letter.place else continue
    if letter.writer == captain { as_writer += letter.kind.postage }
    if carrier == captain { as_carrier += letter.kind.postage }
  }

  from_wagers = seen.wagers.sum(wager => {
    if wager.maker == captain and wager.payout is some(pence) { pence } else { 0 }
  })

  Earnings { as_writer, as_carrier, from_wagers }
}

spec fn total_of(seen: Outlook, captain: Captain) -> Int {
  earned = earnings(seen, captain)
  earned.as_writer + earned.as_carrier + earned.from_wagers
}

// Returns all the captains, from the highest total to the lowest.
pub fn ranking(seen: Outlook) -> List<Captain> {
  claim is_permutation(result, Captain.all)
  claim every place in 1..result.size {
    total_of(seen, result[place - 1]) >= total_of(seen, result[place])
  }

  Captain.all.sorted_by(captain => -earnings(seen, captain).total())
}

// Returns the captains with the highest total. There are several after a tie.
pub fn winners(seen: Outlook) -> List<Captain> {
  claim every captain: Captain {
    result.has(captain) == every other: Captain { total_of(seen, other) <= total_of(seen, captain) }
  }

  // Somebody always wins, and nobody is named twice.
  claim not result.is_empty()
  claim every captain: Captain { result.count_of(captain) <= 1 }

  Captain.all.filter(captain => {
    total = earnings(seen, captain).total()
    Captain.all.all(other => earnings(seen, other).total() <= total)
  })
}

// Returns the total that a captain would finish with if every hold were landed now. A wager only
// counts once it's settled, since any sooner would show whether it's right.
pub fn standing(seen: Outlook, captain: Captain) -> Int {
  earnings(with_holds_landed(seen), captain).total()
}

// Returns the captains who get the `*` beside the chart. They have the highest standing, unless all
// four are level. Wagers may yet make someone else the winner.
pub fn front_runners(seen: Outlook) -> List<Captain> {
  claim every captain: Captain {
    result.has(captain)
      == ((every other: Captain { standing(seen, other) <= standing(seen, captain) })
        and any other: Captain { standing(seen, other) < standing(seen, captain) })
  }

  highest = winners(with_holds_landed(seen))
  if highest.size == captain_count { [] } else { highest }
}

fn with_holds_landed(seen: Outlook) -> Outlook {
  letters = seen.letters.map(it => {
    if it is some(letter) and letter.place is :hold(carrier) {
      some(Letter { ..letter, place: :destination(carrier) })
    } else {
      it
    }
  })

  Outlook { ..seen, letters }
}

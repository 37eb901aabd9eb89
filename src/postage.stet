// What deliveries pay. Totals are worked out from the letters, so there's no account to go wrong.
import ./mail { Captain, Letter }
import ./outlook { Outlook }

// In pence.
pub data Earnings { as_writer: Int, as_carrier: Int }

pub fn Earnings.total(self) -> Int { @as_writer + @as_carrier }

// Returns what one letter has paid a captain.
fn paid(letter: Letter, captain: Captain) -> Earnings {
  :destination(carrier) = letter.place else return Earnings { as_writer: 0, as_carrier: 0 }
  Earnings {
    as_writer: if letter.writer == captain { letter.kind.postage } else { 0 },
    as_carrier: if carrier == captain { letter.kind.postage } else { 0 },
  }
}

pub fn earnings(seen: Outlook, captain: Captain) -> Earnings {
  // Each delivered letter pays its writer once and its carrier once, and nothing else pays.
  claim result.as_writer == seen.letters.sum(it => {
    if it is some(letter) and letter.place is :destination(_) and letter.writer == captain {
      letter.kind.postage
    } else {
      0
    }
  })

  claim result.as_carrier == seen.letters.sum(it => {
    if it is some(letter) and letter.place == :destination(captain) {
      letter.kind.postage
    } else {
      0
    }
  })

  Earnings {
    as_writer: seen.letters.sum(it => if it is some(letter) {
      paid(letter, captain).as_writer
    } else {
      0
    }),
    as_carrier: seen.letters.sum(it => if it is some(letter) {
      paid(letter, captain).as_carrier
    } else {
      0
    }),
  }
}

// Returns the captains with the most postage. There are several after a tie.
pub fn leaders(seen: Outlook) -> List<Captain> {
  Captain.all.filter(captain => {
    total = earnings(seen, captain).total()
    Captain.all.all(other => earnings(seen, other).total() <= total)
  })
}

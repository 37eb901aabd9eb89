// The lower half of the board: the letters in the barrel, and in the player's hand and hold.
import extra/tui { Frame, Style }
import ../mail { Captain, Letter, LetterId, captain_count }
import ../outlook { Outlook, barrel_limit, hand_limit, hold_limit }
import ../rules
import ./ink
import ./layout { board_columns, lower_row }

const card_width = 10
const card_height = 4

// Each of these has a heading, with a row of cards below it.
const barrel_row = lower_row
const hand_row = barrel_row + 1 + card_height

// A place on the board for one card, and the key that chooses it.
pub data Slot { key: Char, card: (LetterId, Letter)? }

// Each captain's letters have their own two slots.
pub fn barrel_slots(seen: Outlook) -> List<Slot> {
  List.filled_by(captain_count * barrel_limit, at => Slot {
    key: Char("abcdefgh"[at]),
    card: seen.left_by(Captain.all[at / barrel_limit]).get(at % barrel_limit),
  })
}

pub fn hand_slots(seen: Outlook) -> List<Slot> {
  hand = seen.letters_in(:hand)
  List.filled_by(hand_limit, at => Slot { key: Char("12345"[at]), card: hand.get(at) })
}

// Emphasis shows in the border too, so that it doesn't depend on color.
table Look | top: (Str, Str) | bottom: (Str, Str) | across: Str | side: Str {
  inviting | ("╔", "╗")      | ("╚", "╝")         | "═"         | "║"
  ordinary | ("╭", "╮")      | ("╰", "╯")         | "─"         | "│"
}

pub fn draw(edit frame: Frame, seen: Outlook, swapping_in: LetterId?) {
  ink.heading(edit frame, 0, barrel_row, board_columns, "In the barrel")
  for at, slot in barrel_slots(seen) {
    is_inviting = slot.card is some((id, letter))
      and if swapping_in is none {
        rules.pickup_refusal(seen, id) is none
      } else {
        letter.writer == seen.captain
      }

    draw_slot(edit frame, at * card_width, barrel_row + 1, slot, is_inviting)
  }

  hold_column = hand_limit * card_width
  ink.heading(edit frame, 0, hand_row, hold_column - 1, "Your hand")
  for at, slot in hand_slots(seen) {
    is_chosen = slot.card is some((id, _)) and swapping_in == id
    draw_slot(edit frame, at * card_width, hand_row + 1, slot, is_chosen)
  }

  ink.heading(edit frame, hold_column, hand_row, hold_limit * card_width, "Your hold")
  cargo = seen.letters_in(:hold(seen.captain))
  for at in 0..hold_limit {
    slot = Slot { key: '─', card: cargo.get(at) }
    draw_slot(edit frame, hold_column + at * card_width, hand_row + 1, slot, false)
  }
}

fn draw_slot(edit frame: Frame, column: Int, row: Int, slot: Slot, is_inviting: Bool) {
  last_row = row + card_height - 1
  (_, letter) = slot.card else {
    frame.put(column, row, "╭        ╮", ink.faint)
    frame.put(column, last_row, "╰        ╯", ink.faint)
    return
  }

  look: Look = if is_inviting { :inviting } else { :ordinary }
  border = Style { ..ink.tint(letter.writer), bold: is_inviting }
  text = Style { bold: is_inviting, dim: letter.place is :barrel and not is_inviting }
  edge = look.across.repeat(card_width - 2)
  frame.put(column, row, "{look.top.0}{edge}{look.top.1}", border)
  frame.put(column, last_row, "{look.bottom.0}{edge}{look.bottom.1}", border)
  for at, line in ["{letter.port.title}", "{letter.kind.title.pad_end(6)}{letter.kind.postage}d"] {
    frame.put(column, row + 1 + at, "{look.side}        {look.side}", border)
    frame.put(column + 1, row + 1 + at, line, text)
  }

  if letter.place is :hand | :barrel { frame.put(column + 1, row, "[{slot.key}]", text) }
  if letter.place is not :hand { frame.put(column + 2, last_row, letter.writer.title, border) }
}

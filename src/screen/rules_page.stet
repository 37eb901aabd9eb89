// How to play.
import extra/tui { Frame }
import ../outlook { barrel_limit, hand_limit, hold_limit, week_count }
import ../wager
import ./ink
import ./layout { board_columns, keys_row, upper_row }

const text_column = 11

// A line that continues a topic has no label.
const lines: List<(Text, Text)> = [
  ("", "Sailors leave letters in this barrel for any passing ship to carry."),
  ("", "You can't carry your own. A delivery pays its postage to both the"),
  ("", "writer and the carrier, and the highest total after {week_count} weeks wins."),
  ("", ""),
  ("Routes", "Each ship has a secret route of four ports. It keeps going one way"),
  ("", "around the ring of ten, and never skips more than one at a time."),
  ("", "Watch what rivals take and where they sail, and leave mail to suit."),
  ("", "Press l, and the lookout gives the odds on each rival's ports."),
  ("", ""),
  ("Each week", "you do one of these:"),
  (" 1-5", "Drop a letter. If you have {barrel_limit} in the barrel, you take one back."),
  (" c-h", "Take a rival's letter for a port ahead of you. A hold has room for {hold_limit}."),
  (" s", "Sail to your next port and back. You deliver its mail and refill"),
  ("", "your hand to {hand_limit}, but you'll never call there again."),
  (" w", "Wait."),
  ("The end", "Your fourth port is home, and you only go there after the last week."),
  ("", "Every ship then finishes its route, and delivers all that it holds."),
  ("", ""),
  ("Wagers", "Before you move, p lets you name a rival's home, once for each rival."),
  ("", "It's final, and sealed until the end. Then a right one adds {wager.prize}d less"),
  ("", "its week to your total, and a wrong one costs {wager.forfeit}d. Rivals wager too:"),
  ("", "Ada on a chance of 1 in 3, Bo on 1 in 2, and Cruz only when certain."),
]

pub fn draw(edit frame: Frame) {
  ink.title_bar(edit frame, "", ink.strong)
  for at, (label, text) in lines {
    frame.put(1, upper_row + at, label, ink.strong_tint(:you))
    frame.put(text_column, upper_row + at, text, ink.plain)
  }

  frame.put(text_column, keys_row, "Press Enter to play.", ink.strong_tint(:you))
}

expect lines.all(((_, text)) => text_column + text.size <= board_columns)
expect upper_row + lines.size <= keys_row

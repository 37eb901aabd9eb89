// The chart: the island, the ports around it, and what's known of each ship at each port.
import extra/tui { Frame, Run, Style }
import ../chart { Port }
import ../mail { Captain }
import ../outlook { Outlook }
import ../voyage { Routes }
import ./ink
import ./layout { upper_row }

// The column and row of the middle of each port's name. Its marks go just below.
table position(port: Port) -> (Int, Int) {
  :acapulco => (28, 0)
  :panama   => (35, 2)
  :lima     => (35, 4)
  :chiloe   => (35, 6)
  :rapa_nui => (28, 8)
  :tahiti   => (14, 8)
  :sydney   => (6, 6)
  :manila   => (6, 4)
  :honolulu => (6, 2)
  :monterey => (14, 0)
}

// The ring that joins the ports, and the sea inside it.
const water = [
  "      ╭────────────────────────────╮",
  "      │                            │",
  "      │                            │",
  "      │                            │",
  "      │                            │",
  "      │                            │",
  "      │      ~~~~~~~~~~~~~~~~~     │",
  "      │                            │",
  "      ╰────────────────────────────╯",
]

const island_column = 14
const island = [`  _\|/_`, `   /|\`, `    |`, `▄▄█████▄▄████▄▄`]

const barrel = ["┌──┐", "╞══╡", "╞══╡"]

const anchorage_row = 6

// `away` lists the ships that have just sailed. They're drawn at their ports, and the others at the
// island.
pub fn draw(edit frame: Frame, seen: Outlook, away: [Captain]) {
  draw_scenery(edit frame)
  for captain in Captain.all {
    if away.has(captain) { continue }
    frame.put_row(island_column + 4 * Int(captain), upper_row + anchorage_row, [ship(captain)])
  }

  for port in Port.all {
    marks = Captain.all.filter_map(captain => mark(seen, captain, port, away.has(captain)))
    draw_port(edit frame, port, seen.is_bound_for(port), marks)
  }

  frame.put_row(1, upper_row + 10, [
    Run { text: "1-4", style: ink.strong_tint(:you) },
    Run { text: " your route  ", style: ink.faint },
    Run { text: "A", style: ink.strong_tint(:ada) },
    Run { text: " bound for  ", style: ink.faint },
    Run { text: "a", style: ink.tint(:ada) },
    Run { text: " been to", style: ink.faint },
  ])
}

// Numbers each ship's calls, now that they're no secret.
pub fn draw_revealed(edit frame: Frame, routes: Routes) {
  draw_scenery(edit frame)
  for port in Port.all {
    marks = Captain.all.filter_map(captain => {
      leg = try routes[Int(captain)].leg_to(port, from: 0)
      Run { text: "{initial(captain)}{leg + 1}", style: ink.strong_tint(captain) }
    })

    draw_port(edit frame, port, false, marks)
  }
}

fn draw_scenery(edit frame: Frame) {
  for row, line in water { frame.put(0, upper_row + row, line, Style { color: :blue }) }
  for row, line in island {
    frame.put(island_column, upper_row + 2 + row, line, Style { color: :green })
  }

  for row, line in barrel {
    frame.put(island_column + 9, upper_row + 2 + row, line, Style { color: :red, bold: true })
  }
}

fn draw_port(edit frame: Frame, port: Port, is_highlighted: Bool, marks: [Run]) {
  (middle, row) = position(port)
  style = if is_highlighted { ink.strong_tint(:you) } else { ink.plain }
  frame.put(middle - port.title.size / 2 - 1, upper_row + row, " {port.title} ", style)

  // Four ships in one port have to crowd together.
  gap = if marks.sum(mark => mark.text.size + 1) > 12 { 0 } else { 1 }
  var column = middle - marks.sum(mark => mark.text.size + gap) / 2
  for mark in marks {
    frame.put(column, upper_row + row + 1, mark.text + " ".repeat(gap), mark.style)
    column += mark.text.size + gap
  }
}

fn initial(captain: Captain) -> Str { captain.title[..1] }

fn ship(captain: Captain) -> Run {
  Run { text: "\\{initial(captain)}/", style: ink.strong_tint(captain) }
}

// Shows only what's been seen. Working out the rest is the player's job.
fn mark(seen: Outlook, captain: Captain, port: Port, is_away: Bool) -> Run? {
  wake = seen.wake(captain)
  if is_away and wake.calls.last() == port { return ship(captain) }
  if wake.calls.has(port) {
    return Run { text: initial(captain).lower_ascii(), style: ink.tint(captain) }
  }

  style = ink.strong_tint(captain)
  if captain == seen.captain {
    leg = try seen.route.leg_to(port, from: 0)
    return Run { text: "{leg + 1}", style }
  }

  if wake.pickups.has(port) { Run { text: initial(captain), style } } else { none }
}

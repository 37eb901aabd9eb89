// The two rows below the board: a prompt, and the keys that matter now.
import extra/tui { Frame, Run, Style }
import ../app { App }
import ../mail { Captain }
import ../outlook { Outlook }
import ../rules
import ./ink
import ./layout { keys_row, prompt_row }
import ./reckoning
import ./slip

// A key, and what it does.
type Hint = (Text, Text)

// A prompt and its hints are chosen together, so that they can't disagree.
data Footer { prompt: Text, style: Style, hints: List<Hint> }

// `seen` is the app's.
pub fn draw(edit frame: Frame, app: App, seen: Outlook) {
  footer = if app.mode is :confirming_quit {
    asking_to_quit()
  } else {
    with_refusal(for_voyage(app, seen), app.shown_refusal())
  }

  frame.put(1, prompt_row, footer.prompt, footer.style)
  frame.put_row(1, keys_row, footer.hints.flat_map(((key, action)) => [
    Run { text: key, style: ink.strong },
    Run { text: " {action}  ", style: ink.faint },
  ]))
}

fn asking_to_quit() -> Footer {
  hints: List<Hint> = [("y", "quit"), ("n", "keep playing")]
  Footer { prompt: "Abandon this voyage?", style: ink.strong, hints }
}

// A refusal takes the prompt's place, and leaves the hints.
fn with_refusal(take footer: Footer, refusal: rules.Refusal?) -> Footer {
  reason = refusal else return footer
  Footer { ..footer, prompt: reason.message, style: Style { color: :red, bold: true } }
}

fn for_voyage(app: App, seen: Outlook) -> Footer {
  if seen.is_over() { return for_last_pages(app, seen) }

  side_hints: List<Hint> = [
    ("l", if app.shows_lookout { "logbook" } else { "lookout" }),
    ("?", "rules"),
    ("q", "quit"),
  ]
  if app.rival_to_move() is some(rival) {
    return Footer {
      prompt: "{rival.title} is looking through the barrel...",
      style: ink.strong_tint(rival),
      hints: [("Space", "hurry")] + side_hints,
    }
  }

  style = ink.strong_tint(:you)
  match app.draft {
    :nothing => Footer { prompt: turn_prompt(seen), style, hints: move_hints(seen) + side_hints }
    :swap(_) => Footer {
      prompt: "You have two letters in the barrel already. Which will you take back?",
      style,
      hints: [("a b", "take back"), ("Esc", "cancel")],
    }
    :wager(picks) => Footer {
      prompt: slip.prompt(picks),
      style,
      hints: [("a-c", "rival"), ("1-0", "port"), ("Enter", "seal"), ("Esc", "leave")] + side_hints,
    }
  }
}

fn for_last_pages(app: App, seen: Outlook) -> Footer {
  other_page = if app.shows_wagers { "totals" } else { "wagers" }
  Footer {
    prompt: "Voyage {app.seed} is over. {reckoning.verdict(seen)}",
    style: ink.strong,
    hints: [("p", other_page), ("n", "new voyage"), ("q", "quit")],
  }
}

fn turn_prompt(seen: Outlook) -> Text {
  can_wager = Captain.all.any(rival => rules.wager_refusal(seen, rival) is none)
  reminder = if can_wager { " To wager first, press p." } else { "" }
  "Your turn. Drop a letter, pick one up, or sail.{reminder}"
}

fn move_hints(seen: Outlook) -> List<Hint> {
  var hints: List<Hint> = [("1-5", "drop"), ("c-h", "take")]
  if rules.refusal(seen, :sail) is none { hints.push(("s", "sail to {seen.next_port().title}")) }
  hints.push(("w", "wait"))
  hints
}

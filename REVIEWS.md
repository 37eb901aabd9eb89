# Reviews

## 2027-01-07, at d28c42c
**No bug found.**

### What I tried
All of it was on the built program, through a terminal.
- 400 voyages of random moves and wagers, one after another by `n`, including the wrap from the largest seed to 0. A separate model, written from README.md, replayed each logbook. It agreed on every week's standings, `*`, cargo, barrel and lookout odds, on every computer captain's wagers, and on both last pages. 23 voyages ended in a tie, and 21 had all twelve wagers.
- About 40,000 random keys in bursts, with pastes, stray keys, and resizes down to 1 by 1. Nothing panicked or hung.
- A second wager on the same rival, a whole voyage typed ahead, Space against waiting for the rivals, and `n` against `--seed`.
- Pausing by `?`, `q` and a small window, a window of 1000 by 400, NO_COLOR, Ctrl-C, signals, a closed terminal, no terminal, and bad seeds.
- README.md's picture, which is exactly seed 7 after `c`, `g`, `s` and that wager.

### For the owner to decide
NOTES.md names each of these, so none counts as a bug.
1. **The `*` often leaves out what decides the game.** Standings omit wagers until the end (NOTES.md's open question). In 100 of the 400 voyages, no captain with the most postage won. Seed 4, waiting every week: before the last move Bo has the `*` with 25d to Cruz's 23d, and Cruz then wins by 30d to 21d.
2. **Rule 6 promises more than the game keeps.** It says that nothing gives away a sealed port, or whether a wager is right. But the model named every computer captain's sealed port from public moves alone, and Cruz is never wrong. Seed 7, `c`, `g`, `s`: "Cruz wagered on your home" in week 3 can only mean Manila, for 10d. You've settled that the captains keep to their published rule, so it's rule 6's wording that's left. It bears on 1 too, since counting Cruz's wagers at once would tell nobody anything new.
3. **The next deal can be looked up.** The last page shows the seed, and `n` deals the one after. After "Voyage 7 is over", I ran `--seed 8` to its end in another window, and three week-1 wagers in the first then won 36d. This only matters if scores are ever compared between players.

## 2027-01-07, a second look, at 1ad37f1
**No bug found.**

### What I tried
All of it was on the built program, through a terminal, and where the review above didn't look.
- 600 voyages in five styles of play, against a separate model of the board. It agreed on the hand and the hold, the double borders, the chart's marks (up to three ships in a port, and four routes at the end), 5,500 refused pickups, and what each ship landed at each port. In 120 of them I scrolled the whole logbook, a row at a time.
- The computer captains' moves in those voyages. Each of about 7,900 letters was left while some rival might still take it, and no captain waited when it could have picked one up.
- "Every seed plays out as before." The same 600 gave the same logbook, totals and wagers as b32eb8c, from before standings, and the same cards and chart each week as df3e6f6, from before wagers.
- A four-way tie, which comes out as NOTES.md says: seed 4389, waiting every week, with Tahiti for Ada and Manila for Bo in week 1, and Tahiti for Cruz in week 11.
- A half-chosen swap or wager, interrupted by other moves, the lookout, the rules and Esc.
- Ctrl-Z, `bg` and `fg` in tmux, during a rival's turn and with the slip open. Also a pipe at either end, other values of TERM, and function, keypad, control and non-Latin keys, mouse reports and terminals' replies. Only Alt and a letter made a move, which you've settled.
- The rivals' pauses with a key held down, and after `n`. Each stayed at 0.9 s.
- 1,500 voyages in one sitting, in under 4 MB. The player's routes were dealt evenly, and one voyage's home didn't predict the next.

### For the owner to decide
The three points above still stand. These two are small, and you could fairly have wanted either.
1. **A wager begun a moment early can spend the turn.** `p` on a rival's turn is refused, and the refusal goes when that rival moves, so the keys meant for the slip are then moves. Seed 7: `w`, then `p` while Cruz is looking through the barrel, then `b`, `3` and Enter once Cruz has moved. That makes no wager on Bo, and leaves your poem for Panama in the barrel. The screen does show that no slip is open.
2. **A wrong key abandons a swap without saying so.** Seed 7: `1`, `c` says "You can only take back a letter that you wrote." Doing as it says, by `a`, then gets "You can't carry your own letter." Nothing is lost, but you have to start again from `1`.

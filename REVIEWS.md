# Reviews

## 2027-01-07, at d28c42c
**No bug found.**

### What I tried
All of it was on the built program, through a terminal.
- 400 voyages of random moves and wagers, one after another by `n`, including the wrap from the largest seed to 0. A separate model, written from README.md, replayed each logbook. It agreed on every week's standings, `*`, cargo, barrel and lookout odds, on every computer captain's wagers, and on both last pages. 23 voyages ended in a tie, and 21 had all twelve wagers.
- About 40,000 random keys in bursts, with pastes, stray keys, and resizes down to 1 by 1. Nothing panicked or hung.
- A second wager on the same rival, a whole voyage typed ahead, Space against waiting for the rivals, and `n` against `--seed`.
- Pausing by `?`, `q` and a small window, a window of 1000 by 400, NO_COLOR, Ctrl-C, signals, a closed terminal, no terminal, and bad seeds.
- README.md's picture, which is exactly seed 7 after `c`, `g`, `s` and that wager.

### For the owner to decide
NOTES.md names each of these, so none counts as a bug.
1. **The `*` often leaves out what decides the game.** Standings omit wagers until the end (NOTES.md's open question). In 100 of the 400 voyages, no captain with the most postage won. Seed 4, waiting every week: before the last move Bo has the `*` with 25d to Cruz's 23d, and Cruz then wins by 30d to 21d.
2. **Rule 6 promises more than the game keeps.** It says that nothing gives away a sealed port, or whether a wager is right. But the model named every computer captain's sealed port from public moves alone, and Cruz is never wrong. Seed 7, `c`, `g`, `s`: "Cruz wagered on your home" in week 3 can only mean Manila, for 10d. You've settled that the captains keep to their published rule, so it's rule 6's wording that's left. It bears on 1 too, since counting Cruz's wagers at once would tell nobody anything new.
3. **The next deal can be looked up.** The last page shows the seed, and `n` deals the one after. After "Voyage 7 is over", I ran `--seed 8` to its end in another window, and three week-1 wagers in the first then won 36d. This only matters if scores are ever compared between players.

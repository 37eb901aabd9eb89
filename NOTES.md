# Notes

## Open questions
- **Is it all right that Alt with a letter also leaves the slip, or abandons a swap?** A terminal sends it as Esc and then the letter, and the game reads both. So with the slip open, Alt-c leaves it and picks up a letter, which spends the turn. Alt is settled as built, so this stays. Ignoring that Esc would also lose a real one that's typed just before a letter.
- **After the slip refuses a rival, should Enter seal the pick that's still marked?** Rule 13 keeps that pick. But a wager is final, and that isn't the rival you last named, so Enter does nothing until you pick again.

## Rules that must always hold
1. Every letter is in exactly one hand, barrel, hold or destination. None is lost, copied or rewritten, and none moves unless it's dropped, taken back, picked up or delivered.
2. Nobody carries their own letter.
3. A delivery pays its postage to both the writer and the carrier, once, and nothing else pays postage. A total is postage plus wagers, and may be negative.
4. Computer captains don't peek. They guess routes only from the pickups and sailings that everyone saw, and choose what to leave and what to wager by those guesses. Wagers are never evidence.
5. The evidence never lies: nothing that a ship is seen to do rules out its real route.
6. While the voyage lasts, neither I nor a computer captain is ever shown a secret: another's route, hand or sealed port, or whether a wager is right. Secrets make no difference to what anyone sees, except through the moves and wagers that captains make in the open. Working them out from those is the game.
7. Captains move in turn, and every voyage ends, with every route revealed and the postage totaled.
8. A captain wagers only on their own turn, before moving, and at most once on each rival in a voyage. A wager is final, and doesn't use the turn.
9. Each wager is settled exactly once, when the voyage ends, as it was made and against the real route. A right one wins 13d less its week, and a wrong one costs 2d. It moves no letter and changes nobody's postage, and the rival neither pays nor gains.
10. No letter counts twice toward one captain's standing. It counts for its writer and its carrier from when it's picked up, and landing it adds nothing.
11. Once the voyage is over, each standing is that captain's final total.
12. Once `p` has opened the slip, on my turn or just before it, no key makes a move until I seal it or leave it.
13. A refused key changes nothing but the message.

## Other rules
- There's one barrel. A ship sails from it to the next port on its route, and is back for its next turn.
- The player moves first in every week, which is worth about a penny a voyage.
- The barrel starts with two letters from each captain. Every port, postage and route is equally likely in the deal, so two ships may share a route.
- Letters in the barrel and in holds are face up. One that's taken back into a hand is hidden again, though the logbook says what everyone saw taken back.
- A letter that's still in a hand or the barrel at the end pays nothing and costs nothing.
- Captains who tie for the highest total share the win.
- A guess doesn't use the letters that a captain dropped or passed over.
- A computer captain leaves mail only for rivals who could still take it. They need a turn to do it in, and room in the hold, or time to make some by sailing to an earlier port.
- `n` deals the voyage whose seed is one higher. The seed is shown when a voyage ends. Seeds are short enough to note down, so they're no defense against a player who looks a deal up.
- Alt with a letter acts as that letter, so Alt-w waits. It arrives as Esc and then the letter, so it first does whatever Esc would.
- `?` and `l` do nothing once a voyage is over.
- While you're asked which letter to take back, a refused key leaves the swap waiting. An allowed `s` or `w` still makes its move, `1` to `5` choose another letter to drop, and Esc or `p` abandons the swap. Each of those clears the refusal.
- The wager slip covers the cards. Up, Down, `l`, `?` and `q` still work while it's open, and leave its choices as they were. Sealing a wager closes it.
- Picking a rival you've already wagered on shows the refusal at once, and leaves your last pick marked. Enter seals nothing until you pick an allowed rival, which may be that one again.
- Computer captains wager by their published rule, with no chance added, so a player who does the same sums can work out their sealed ports.
- A computer captain's wagers and its move come together, after one pause.
- A logbook that's scrolled back stays put while rivals move, and after a move that's refused. Up and Down bring it back if the lookout is covering it.
- If a voyage ends with all four level, nobody has the `*` beside the chart, though all four have it in the table of totals.
- `q` asks first if a voyage is under way, which it is from the first move or wager. Declining goes back to the board, even from the rules. Ctrl-C doesn't, and exits with 130. Nothing is saved.
- The voyage is paused while the rules are open, `q` is asking, or the window is too small.

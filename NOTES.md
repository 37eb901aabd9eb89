# Notes

## Rules that must always hold
1. Every letter is in exactly one hand, barrel, hold or destination. None is lost, copied or rewritten, and none moves unless it's dropped, taken back, picked up or delivered.
2. Nobody carries their own letter.
3. Captains move in turn, and every voyage ends, with every route revealed and the postage totaled.
4. A captain wagers only on their own turn, before moving, and at most once on each rival in a voyage. A wager is final. It doesn't use the turn, move a letter or change anyone's postage.
5. A total counts each letter and each wager once, counts nothing else, and may be negative. A delivered letter pays its postage to both its writer and its carrier. A wager is settled when the voyage ends, as it was made and against the real route: its maker wins 13d less its week or loses 2d, and the rival neither pays nor gains. A standing is the same sum, except that a letter counts from its pickup, so it ends as the final total.
6. While the voyage lasts, neither I nor a computer captain is ever shown a secret: another's route, hand or sealed port, or whether a wager is right. Secrets make no difference to what anyone sees, except through the moves and wagers that captains make in the open. Working them out from those is the game.
7. Computer captains guess routes only from the pickups and sailings that everyone saw, and choose what to leave and what to wager by those guesses. Wagers, drops and letters passed over are never evidence.
8. The evidence never lies: nothing that a ship is seen to do rules out its real route.
9. Once `p` has opened the slip, on my turn or just before it, no key makes a move until I seal it or leave it.
10. A refused key changes nothing but the message. So a swap stays waiting, the slip's picks stay marked, and the logbook stays where it's scrolled to.

## Other rules
### The voyage
- There's one barrel. A ship sails from it to the next port on its route, and is back for its next turn.
- The player moves first in every week, which is worth about a penny a voyage.
- The barrel starts with two letters from each captain. Every port, postage and route is equally likely in the deal, so two ships may share a route.
- Letters in the barrel and in holds are face up. One that's taken back into a hand is hidden again, though the logbook says what everyone saw taken back.
- Captains who tie for the highest total share the win, and each has a `*` in the table of totals. That holds even if all four are level, when nobody has one beside the chart.
- A computer captain leaves mail only for rivals who could still take it. They need a turn to do it in, and room in the hold, or time to make some by sailing to an earlier port.
- After the largest seed, `n` deals seed 0.

### The keys and the screen
- Alt with a letter first does what Esc would, and then acts as that letter. So Alt-w waits, and with the slip open, Alt-c leaves it and picks up a letter.
- While you're asked which letter to take back, an allowed `s` or `w` still makes its move, `1` to `5` choose another letter to drop, and `p` abandons the swap as Esc does. Each of those clears a refusal.
- The wager slip covers the cards. Up, Down, `l`, `?` and `q` still work while it's open, and leave its picks as they were. Sealing a wager closes it.
- The slip refuses a rival you've already wagered on at once. The refusal then stays, even if you pick a port, and Enter seals nothing until you pick an allowed rival, which may be the one that's still marked.
- A computer captain's wagers and its move come together, after one pause.
- A logbook that's scrolled back stays put until your next move or wager. Up and Down bring it back if the lookout is covering it.
- Once a voyage is over, the logbook is shown in place of the lookout, and `?` and `l` do nothing. The next voyage has the lookout showing if you'd left it on.
- `q` asks first if a voyage is under way, which it is from the first move or wager. Declining goes back to the board, even from the rules. Ctrl-C doesn't ask, and exits with 130. Nothing is saved.
- The voyage is paused while the rules are open, `q` is asking, or the window is too small. In a larger window, the board is centered.

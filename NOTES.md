# Notes

## Open questions
SPEC.md is a short brief, so these were decided here. The owner may want them otherwise.

- **Is there one barrel, or one on every island?** There's one. A ship sails from it to the next port on its route, and is back for its next turn.
- **May a captain bluff, by taking mail for a port that isn't on the route?** No. Every pickup is then honest evidence, and no letter can be taken just to spoil it.
- **Are "a few letters" all that a captain ever gets?** No. The crew writes more at each port, and a letter exists from the moment that it's written, so there's no draw pile or discard pile.
- **Should the next voyage's seed be a secret?** It isn't. The seed is shown at the end and `n` deals the next one, so a player who wants to cheat could look that deal up with `--seed`. The first voyage's seed is one of a million, so a program can also find it from the opening board in seconds. Drawing each seed at random from all 64 bits would stop both, but a seed would be too long to note down.

## Rules that must always hold
1. Every letter is in exactly one hand, barrel, hold or destination. None is lost, copied or rewritten, and none moves unless it's dropped, taken back, picked up or delivered.
2. Nobody carries their own letter.
3. A delivery pays its postage to both the writer and the carrier, once, and nothing else pays.
4. Computer captains don't peek. They guess routes only from the pickups and sailings that everyone saw, and choose what to leave by those guesses.
5. The evidence never lies: nothing that a ship is seen to do rules out its real route.
6. My screen gives away no rival's route or hand while the voyage lasts.
7. Captains move in turn, and every voyage ends, with every route revealed and the postage totaled.

## Other rules
- The player moves first in every week, which is worth about a penny a voyage.
- The barrel starts with two letters from each captain. Every port, postage and route is equally likely in the deal, so two ships may share a route.
- Letters in the barrel and in holds are face up. One that's taken back into a hand is hidden again.
- A letter that's still in a hand or the barrel at the end pays nothing and costs nothing.
- Captains who tie for the most postage share the win.
- A guess doesn't use the letters that a captain dropped or passed over.
- A computer captain leaves mail only for rivals who could still take it. They need a turn to do it in, and room in the hold, or time to make some by sailing to an earlier port.
- `n` deals the voyage whose seed is one higher. The seed is shown when a voyage ends.
- `?` and `l` do nothing once a voyage is over.
- While you're asked which letter to take back, `s` and `w` still make their moves, and `1` to `5` choose another letter to drop.
- `q` asks first if a voyage is under way, and declining goes back to the board, even from the rules. Ctrl-C doesn't, and exits with 130. Nothing is saved.
- The voyage is paused while the rules are open, `q` is asking, or the window is too small.

# Notes

## Open questions
SPEC.md is a short brief, so these were decided here. The owner may want them otherwise.

- **Is there one barrel, or one on every island?** There's one. A ship sails from it to the next port on its route, and is back for its next turn.
- **May a captain bluff, by taking mail for a port that isn't on the route?** No. Every pickup is then honest evidence, and no letter can be taken just to spoil it.
- **Are "a few letters" all that a captain ever gets?** No. The crew writes more at each port, and a letter exists from the moment that it's written, so there's no draw pile or discard pile.

## Rules that must always hold
1. Every letter is in exactly one hand, barrel, hold or destination. None is lost, copied or rewritten.
2. Nobody carries their own letter.
3. A delivery pays its postage to both the writer and the carrier, once, and nothing else pays.
4. Computer captains don't peek. They guess routes only from the pickups and sailings that everyone saw, and choose what to leave by those guesses.
5. The evidence never lies: nothing that a ship is seen to do rules out its real route.
6. My screen gives away no rival's route or hand while the voyage lasts.
7. Captains move in turn, and every voyage ends, with every route revealed and the postage totaled.

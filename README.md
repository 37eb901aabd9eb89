# The Island Mail Barrel

A card game for the terminal. You can't carry your own letters, so you work out where three computer captains are bound from the mail that they take, leave letters that they'll want, and wager on where they'll end. A voyage takes about five minutes.

```
 THE ISLAND MAIL BARREL         Your route: Lima > Acapulco > Honolulu > Manila
      ╭── Monterey ──── Acapulco ──╮      ─ Week 4 of 12  standing before wagers
      │     A C            2       │      > You   12d Manila
  Honolulu      _\|/_  ┌──┐     Panama      Ada   13d Monterey Monterey
     3           /|\   ╞══╡        │       *Bo    15d Manila
   Manila         |    ╞══╡      Lima       Cruz  14d Monterey
    4 B       ▄▄█████▄▄████▄▄     y       ─ Logbook from week 3 ──── ↑↓ scroll ─
   Sydney    ~\Y/~\A/~\B/~\C/~  Chiloe     Bo left a poem for Panama
      │                            │       Cruz wagered on your home
      ╰─── Tahiti ───── Rapa Nui ──╯       Cruz left a diary for Honolulu
                                           ── Week 4 ──
 1-4 your route  A bound for  a been to    You wagered on Bo's home: Honolulu
─ In the barrel ───────────────────────────────────── Your wagers: Bo Honolulu ─
╭[a]─────╮╭        ╮╭[c]─────╮╔[d]═════╗╭[e]─────╮╭[f]─────╮╭[g]─────╮╔[h]═════╗
│Lima    │          │Panama  │║Acapulco║│Panama  ││Panama  ││Lima    │║Honolulu║
│diary 5d│          │note  2d│║poem  4d║│diary 5d││poem  4d││diary 5d│║diary 5d║
╰─You────╯╰        ╯╰─Ada────╯╚═Ada════╝╰─Bo─────╯╰─Bo─────╯╰─Cruz───╯╚═Cruz═══╝
─ Your hand ───────────────────────────────────── ─ Your hold ──────────────────
╭[1]─────╮╭[2]─────╮╭[3]─────╮╭[4]─────╮╭[5]─────╮╭────────╮╭        ╮╭        ╮
│Honolulu││Panama  ││Panama  ││Manila  ││Honolulu││Manila  │
│note  2d││bill  3d││poem  4d││diary 5d││bill  3d││poem  4d│
╰────────╯╰────────╯╰────────╯╰────────╯╰────────╯╰─Cruz───╯╰        ╯╰        ╯
 Your turn. Drop a letter, pick one up, or sail. To wager first, press p.
 1-5 drop  c-h take  s sail to Acapulco  w wait  l lookout  ? rules  q quit
```

## Running it

    stet build
    tmp/main              # a new voyage
    tmp/main --seed 7     # the same deal every time

It needs a window of at least 80 by 24.

## Playing
Ten ports lie in a ring around the island. Each ship has a secret route of four, which keeps going one way around and never skips more than one port at a time. So a pickup or a sailing tells you something about the ports nearby, too.

A delivery pays the letter's postage, 2d to 5d, to both its writer and its carrier. Your total is your postage plus your wagers, and the highest after twelve weeks wins. Each week you make one move:

| Key | Move |
|-|-|
| `1` to `5` | Drop a letter in the barrel. If you have two there already, `a` or `b` then takes one back, or Esc cancels. |
| `c` to `h` | Take a rival's letter for a port that's ahead on your route. Those have a double border. A hold has room for three. |
| `s` | Sail to your next port and back. That delivers its mail and refills your hand to five, but you won't call there again. |
| `w` | Wait. |

Your fourth port is home, and you only go there after the last week, when every ship finishes its route and delivers all that it holds.

`l` shows the lookout's odds, which are the guesses that the computer captains leave mail by. Up and Down scroll the logbook, during the voyage and after it. Space hurries the rivals' turns, `?` shows the rules, `q` quits, and `n` starts another voyage once this one is over.

### Standings
Beside the chart is each captain's standing, and the ports that their cargo is for. A standing is the total they'd finish with if the voyage ended now, leaving out wagers that are still sealed. Every letter in a hold is sure to be delivered, so it counts for its writer and its carrier as soon as it's picked up, and landing it adds nothing more. Letters in hands and in the barrel count for nothing.

Wagers only count once the voyage is over, since a standing would otherwise give away whether one is right. Until then the heading says "before wagers", whether or not anyone has made one. At the end each standing is that captain's final total, so the lead can change at the very end.

`*` marks the highest standing, or each of them in a tie, and nobody has it while all four are level. `>` marks whose turn it is.

### Wagers
On your turn, before you move, you may name a rival's home. Press `p` for a wager slip, `a`, `b` or `c` for the rival, and a digit for the port, from `1` for Acapulco clockwise to `0` for Monterey. Enter seals it, and Esc leaves without it. A wager doesn't use your turn. You get one on each rival in a voyage, and it's final. Yours are listed just above the barrel.

On a rival's turn, `p` hurries the rivals as Space does, and opens the slip on your turn, so the wager counts for that turn's week. After your move in week 12 it's refused, since you have no turn to come.

Everyone sees who wagered on whom and when, but only its maker sees the port. When the voyage ends, a right wager wins 13d less its week, from 12d for week 1 down to 1d for week 12. A wrong one costs 2d, so a total may be negative. The rival neither pays nor gains. `p` then shows every wager and its result.

Computer captains wager too, on you and on each other. A port's chance is the share of the routes fitting that ship's pickups and sailings which end there. Each captain names the likeliest port, alphabetically first in a tie, on its first turn when the chance is good enough:

| Captain | Wagers on |
|-|-|
| Ada | a chance of at least 1 in 3 |
| Bo | a chance of at least 1 in 2 |
| Cruz | a certainty |

## What's proved
**Letters and moves**
- Every letter is in exactly one hand, barrel, hold or destination. No move loses or rewrites one, and a delivery is final.
- A drop, a swap or a pickup moves only the letters that were chosen. Sailing delivers just that ship's mail for its next port, the last move of the voyage delivers what's left in the holds, and nothing else delivers. New letters are only written in port, where they fill the hand.
- Nobody carries their own letter, and no hand, hold or share of the barrel goes over its limit. A letter in a hold is for a port that's ahead of that ship.
- Every legal move is accepted, and no other. A refused move changes nothing in the voyage or the logbook, and leaves a half-chosen swap waiting.
- Captains move in turn, the one whose turn it is always has a move, and each move brings the end one turn closer. A voyage changes only by moves and wagers, and each gets one entry in the logbook. The next voyage is the deal of the next seed, with an empty logbook and no wagers.

**Wagers**
- A wager is accepted just when it's its maker's turn, and it's their first on that rival. It's recorded as it was made, and never changes. A refusal leaves the slip as it was.
- It doesn't use the turn, and it changes no letter, postage, guess or later deal of letters.
- It pays nothing until the voyage ends. Then it's settled against the real route, for 13d less its week or a loss of 2d.

**Totals**
- A captain's total is exactly the postage on the delivered letters that they wrote or carried, plus each of their own settled wagers, once. Nothing starts out delivered.
- A captain who has made no wrong wager keeps all their postage, whatever the others wager.
- The ranking has each captain once, in order of their totals, and the winners are exactly those with the most.

**Standings**
- While the voyage lasts, a captain's standing is exactly the postage on the letters that they wrote or carried, in holds or delivered, each counted once. Wagers don't affect it.
- Until the voyage's last move, a pickup adds its postage to the standings of its writer and its carrier, and no other move changes any.
- Once the voyage is over, each standing is that captain's final total.
- The captains who get the `*` are exactly those with the highest standing, unless all four are level, when nobody does. Drawing it is only tested.

**Guesses and computer captains**
- The evidence about a ship is exactly its pickups and sailings. Of the routes that fit those, a guess is the share that have the port still ahead, rounded up. It's never 0 for a port that's really ahead.
- Computer captains don't peek. Each chooses its wagers and then its move from its own view, which leaves out rivals' routes, hands and sealed ports, and letters that are yet to be dealt.
- A computer captain always makes an allowed move, and one that it values most. Rivals' letters affect that value only through the pickups that it saw, or when it would pick one up itself. Wagers don't affect it.
- It rates each of its letters by the postage and its guesses about the rivals who could take it in time. It leaves only its best, takes back only its worst, and doesn't wait when it could leave better mail. Finding those rivals is only tested.
- It only leaves mail for a port that some rival with a turn left may be bound for.
- It wagers on a likeliest port, just when the exact chance is good enough for that captain, and in seating order. That chance comes from pickups and sailings alone, and never from anyone's wagers.

**Secrets**
- The real routes are revealed when the voyage ends, and no sooner.
- Until then, the screen doesn't show the seed, rivals' routes, hands or sealed ports, or whether any wager is right. Two games that differ only in those draw the same screen, cell for cell.
- The logbook and refusals give nothing more away. Two deals that show you the same route and letters look the same for as long as you see the same moves, letters, ports and wagers in both.

## Where the proofs stop
- A secret that isn't shown can still be worked out. Computer captains wager by the rule above, so the same sums give you their sealed ports, and Cruz's wagers are always right. And `n` deals the seed after the one that you've just been shown, so you could look that deal up with `--seed`.
- The proofs take the limits, the twelve weeks, the postage rates and the ports of each route from the same definitions as the game does. Tests check those against this page.
- They stop short of the keyboard and the timers, and they don't say that the screen is right, only that it keeps secrets.
- They're about calls that return. Choosing a computer captain's move is proved not to crash. Elsewhere, indexes and assumptions such as "everyone sees a dropped letter" are checked as the game runs.

## What's only tested
- That the deal is even, and the shape of all 160 routes.
- That 100% means certain.
- That a tie between homes goes to the alphabetically first, and that computer captains break ties between moves as they would with no wagers. Whole voyages are compared with a slow model of their wagers.
- That a computer captain sees a use in leaving a letter just when a rival could pick it up, going by their turns and the room in their hold. That's compared with playing the voyage out.
- How computer captains weigh pickups and sailings against drops, that rivals' other mail doesn't break their ties, and that they earn more by watching.
- That keys, pauses and the letters that you're dealt in port give no secret away. Two voyages with different secrets are played side by side, and their whole screens are compared after every key and move.
- The rest of the interface: that each legal move and wager can be typed, that `p` opens the slip whenever you have a turn to come, that no key makes a move while it's open, that a refused key changes nothing on the screen but the message, that rivals take their turns, the cards and the chart's marks, the logbook's words and scrolling, the odds, standings, wagers, revealed routes, totals and winners as they're shown, quitting, choosing a seed, and that `n` only works once a voyage is over.

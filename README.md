# The Island Mail Barrel

The Island Mail Barrel is a card game that you play in a terminal, against three computer captains. You can't carry your own letters, so you work out where your rivals are bound from the mail that they take, leave letters that they'll want, and wager on where they'll end. A voyage takes about five minutes.

## Running it
You need Stet to build the game, and a window of at least 80 by 24 to play it.

    stet build
    tmp/main --seed 7

A seed always deals the same voyage. If you leave `--seed` out, the deal is random.

The game opens on its rules. To try it with seed 7:
1. Press Enter to start.
2. Press `c` to take Ada's bill for Lima, and Space to hurry your rivals through their turns.
3. Press `g` to take Cruz's poem for Manila, and Space.
4. Press `s` to sail to Lima and deliver the bill, and Space.
5. Press `p`, `b`, `9` and Enter to wager that Bo's home is Honolulu.

You'll then see this:

```
 THE ISLAND MAIL BARREL         Your route: Lima > Acapulco > Honolulu > Manila
      ╭── Monterey ──── Acapulco ──╮      ─ Week 4 of 12  standing before wagers
      │     A C            2       │      > You   12d Manila
  Honolulu      _\|/_  ┌──┐     Panama      Ada   13d Monterey Monterey
     3           /|\   ╞══╡        │       *Bo    15d Manila
   Manila         |    ╞══╡      Lima       Cruz  14d Monterey
    4 B       ▄▄█████▄▄████▄▄     y       ─ Logbook from week 3 ──── ↑↓ scroll ─
   Sydney    ~\Y/~\A/~\B/~\C/~  Chiloe     Bo left a poem for Panama
      │                            │       Cruz wagered on your home
      ╰─── Tahiti ───── Rapa Nui ──╯       Cruz left a diary for Honolulu
                                           ── Week 4 ──
 1-4 your route  A bound for  a been to    You wagered on Bo's home: Honolulu
─ In the barrel ───────────────────────────────────── Your wagers: Bo Honolulu ─
╭[a]─────╮╭        ╮╭[c]─────╮╔[d]═════╗╭[e]─────╮╭[f]─────╮╭[g]─────╮╔[h]═════╗
│Lima    │          │Panama  │║Acapulco║│Panama  ││Panama  ││Lima    │║Honolulu║
│diary 5d│          │note  2d│║poem  4d║│diary 5d││poem  4d││diary 5d│║diary 5d║
╰─You────╯╰        ╯╰─Ada────╯╚═Ada════╝╰─Bo─────╯╰─Bo─────╯╰─Cruz───╯╚═Cruz═══╝
─ Your hand ───────────────────────────────────── ─ Your hold ──────────────────
╭[1]─────╮╭[2]─────╮╭[3]─────╮╭[4]─────╮╭[5]─────╮╭────────╮╭        ╮╭        ╮
│Honolulu││Panama  ││Panama  ││Manila  ││Honolulu││Manila  │
│note  2d││bill  3d││poem  4d││diary 5d││bill  3d││poem  4d│
╰────────╯╰────────╯╰────────╯╰────────╯╰────────╯╰─Cruz───╯╰        ╯╰        ╯
 Your turn. Drop a letter, pick one up, or sail. To wager first, press p.
 1-5 drop  c-h take  s sail to Acapulco  w wait  l lookout  ? rules  q quit
```

## Playing
Ten ports lie in a ring around the island. Each ship has a secret route of four, which keeps going one way around and never skips more than one port at a time. So a pickup or a sailing tells you something about the ports nearby, too.

A delivery pays the letter's postage, 2d to 5d, to both its writer and its carrier. Your total is your postage plus your wagers, and the highest after twelve weeks wins. Each week you make one move:

| Key | Move |
|-|-|
| `1` to `5` | Drop a letter in the barrel. If you have two there already, `a` or `b` then takes one back, or Esc cancels. |
| `c` to `h` | Take a rival's letter for a port that's ahead on your route. Those have a double border. A hold has room for three. |
| `s` | Sail to your next port and back. That delivers its mail and refills your hand to five, but you won't call there again. |
| `w` | Wait. |

Your fourth port is home, and you only go there after the last week, when every ship finishes its route and delivers all that it holds.

`l` shows the lookout's odds, which are the guesses that the computer captains leave mail by. Up and Down scroll the logbook, during the voyage and after it. Space hurries the rivals' turns, `?` shows the rules, and `q` quits. Once a voyage is over, `n` starts the one whose seed is one higher.

### Standings
Beside the chart is each captain's standing, and the ports that their cargo is for. A standing is the total they'd finish with if the voyage ended now, leaving out wagers that are still sealed. Every letter in a hold is sure to be delivered, so it counts for its writer and its carrier as soon as it's picked up, and landing it adds nothing more. Letters in hands and in the barrel count for nothing.

Wagers only count once the voyage is over, since a standing would otherwise give away whether one is right. Until then the heading says "before wagers", whether or not anyone has made one. At the end each standing is that captain's final total, so the lead can change at the very end.

`*` marks the highest standing, or each of them in a tie, and nobody has it while all four are level. `>` marks whose turn it is.

### Wagers
On your turn, before you move, you may name a rival's home. Press `p` for a wager slip, `a`, `b` or `c` for the rival, and a digit for the port, from `1` for Acapulco clockwise to `0` for Monterey. Enter seals it, and Esc leaves without it. A wager doesn't use your turn. You get one on each rival in a voyage, and it's final. Yours are listed just above the barrel.

On a rival's turn, `p` hurries the rivals as Space does, and opens the slip on your turn, so the wager counts for that turn's week. After your move in week 12 it's refused, since you have no turn to come.

Everyone sees who wagered on whom and when, but only its maker sees the port. When the voyage ends, a right wager wins 13d less its week, from 12d for week 1 down to 1d for week 12. A wrong one costs 2d, so a total may be negative. The rival neither pays nor gains. `p` then shows every wager and its result.

Computer captains wager too, on you and on each other. A port's chance is the share of the routes fitting that ship's pickups and sailings which end there. Each captain names the likeliest port, alphabetically first in a tie, on its first turn when the chance is good enough:

| Captain | Wagers on |
|-|-|
| Ada | a chance of at least 1 in 3 |
| Bo | a chance of at least 1 in 2 |
| Cruz | a certainty |

## What's proved
`stet prove` proves these for every deal and every way of playing it.

- **Letters.** Every letter is in exactly one hand, barrel, hold or destination, and none is lost or rewritten. Each goes just where the rules above send it, so nobody carries their own, and no hand, hold or share of the barrel goes over its limit.
- **Turns.** Every legal move or wager is accepted, and no other. Each gets one entry in the logbook. Captains move in turn, always have a move, and bring the end closer with each one. A refusal changes nothing in the voyage or the logbook, and leaves a half-chosen swap or the slip's picks as they were.
- **Wagers.** A wager is final, and changes no letter, postage, guess or turn. It pays nothing until the end, when it's settled against the real route.
- **Scores.** Totals and standings are exactly the sums described above, with each letter and wager counted once. The ranking, the winners and who gets the `*` follow from them.
- **Guesses.** The lookout's odds are the share of the routes fitting a ship's pickups and sailings that have the port still ahead, rounded up. They're never 0 for a port that's really ahead.
- **Computer captains.** They don't peek, since each chooses from its own view. Each makes an allowed move that it values most, leaves only the letter that its guesses favor most, and wagers on a likeliest port just when the table above says to.
- **Secrets.** Until the voyage ends, the screen doesn't show the seed, rivals' routes, hands or sealed ports, or whether any wager is right. Two games that differ only in those draw the same screen, cell for cell, and the logbook and refusals give nothing more away.

### Where the proofs stop
- A secret that isn't shown can still be worked out. Computer captains wager by the table above, so the same sums give you their sealed ports, and Cruz's wagers are always right. The last page shows the seed, so you could look up the next deal with `--seed`.
- The proofs take the limits, the twelve weeks, the postage rates and the ports of each route from the same definitions as the game does. Tests check those against this page.
- They stop short of the keyboard and the timers, and they don't say that the screen is right, only that it keeps secrets.
- They're about calls that return. Choosing a computer captain's move is proved not to crash. Elsewhere, indexes and assumptions such as "everyone sees a dropped letter" are checked as the game runs.

## What's only tested
`stet test --scripts` checks the rest, by examples and by random voyages.

- **The deal and the odds.** Tests check that the deal is even, that all 160 routes have the right shape, and that 100% means certain.
- **Computer captains' judgment.** Tests cover how they find the rivals who could take a letter in time, how they weigh one kind of move against another, and how they break ties between moves or homes. They also check that watching rivals earns more.
- **The keys and the screen.** Tests type moves and wagers, and read back the cards, chart, logbook, odds, standings and last pages. They check that no key makes a move while the slip is open, that a refused key changes only the message, and that pausing, quitting, seeds and `n` work as described.
- **Secrets in play.** Two voyages with different secrets are played side by side, to check that keys, pauses and the letters that you're dealt in port give none away.

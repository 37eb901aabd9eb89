# The Island Mail Barrel

A card game for the terminal. You can't carry your own letters, so you work out where three computer captains are bound from the mail that they take, and leave letters that they'll want. A voyage takes about five minutes.

```
 THE ISLAND MAIL BARREL         Your route: Lima > Acapulco > Honolulu > Manila
      ╭── Monterey ──── Acapulco ──╮      ─ Week 4 of 12 ─── postage and cargo ─
      │     A C            2       │      >You    3d  Manila
  Honolulu      _\|/_  ┌──┐     Panama     Ada    3d  Monterey Monterey
     3           /|\   ╞══╡        │       Bo     0d  Manila
   Manila         |    ╞══╡      Lima      Cruz   0d  Monterey
    4 B       ▄▄█████▄▄████▄▄     y       ─ Logbook ────────────────────────────
   Sydney    ~\Y/~\A/~\B/~\C/~  Chiloe     Cruz took Bo's diary for Monterey
      │                            │       You sailed to Lima, landing 3d
      ╰─── Tahiti ───── Rapa Nui ──╯       Ada left a poem for Acapulco
                                           Bo left a poem for Panama
 1-4 your route  A bound for  a been to    Cruz left a diary for Honolulu
─ In the barrel ────────────────────────────────────────────────────────────────
╭[a]─────╮╭        ╮╭[c]─────╮╔[d]═════╗╭[e]─────╮╭[f]─────╮╭[g]─────╮╔[h]═════╗
│Lima    │          │Panama  │║Acapulco║│Panama  ││Panama  ││Lima    │║Honolulu║
│diary 5d│          │note  2d│║poem  4d║│diary 5d││poem  4d││diary 5d│║diary 5d║
╰─You────╯╰        ╯╰─Ada────╯╚═Ada════╝╰─Bo─────╯╰─Bo─────╯╰─Cruz───╯╚═Cruz═══╝
─ Your hand ───────────────────────────────────── ─ Your hold ──────────────────
╭[1]─────╮╭[2]─────╮╭[3]─────╮╭[4]─────╮╭[5]─────╮╭────────╮╭        ╮╭        ╮
│Honolulu││Panama  ││Panama  ││Manila  ││Honolulu││Manila  │
│note  2d││bill  3d││poem  4d││diary 5d││bill  3d││poem  4d│
╰────────╯╰────────╯╰────────╯╰────────╯╰────────╯╰─Cruz───╯╰        ╯╰        ╯
 Your turn. Drop a letter, pick one up, or sail.
 1-5 drop  c-h take  s sail to Acapulco  w wait  l lookout  ? rules  q quit
```

## Running it

    stet build
    tmp/main              # a new voyage
    tmp/main --seed 7     # the same deal every time

It needs a window of at least 80 by 24.

## Playing
Ten ports lie in a ring around the island. Each ship has a secret route of four, which keeps going one way around and never skips more than one port at a time. So a pickup or a sailing tells you something about the ports nearby, too.

A delivery pays the letter's postage, 2d to 5d, to both its writer and its carrier. The most postage after twelve weeks wins. Each week you make one move:

| Key | Move |
|-|-|
| `1` to `5` | Drop a letter in the barrel. If you have two there already, `a` or `b` then takes one back. |
| `c` to `h` | Take a rival's letter for a port that's ahead on your route. Those have a double border. A hold has room for three. |
| `s` | Sail to your next port and back. That delivers its mail and refills your hand to five, but you won't call there again. |
| `w` | Wait. |

Your fourth port is home, and you only go there after the last week, when every ship finishes its route and delivers all that it holds.

`l` shows the lookout's odds, which are the guesses that the computer captains make. Space hurries their turns, `?` shows the rules, `q` quits, and `n` starts another voyage once this one is over.

## What's proved
**Letters and moves**
- Every letter is in exactly one hand, barrel, hold or destination. No move loses or rewrites one, and a delivery is final.
- A move moves just the letters that it names. Sailing delivers just that ship's mail for its next port, the last move of the voyage delivers what's left in the holds, and nothing else delivers. New letters are only written in port, where they fill the hand.
- Nobody carries their own letter, and no hand, hold or share of the barrel goes over its limit. A letter in a hold is for a port that's ahead of that ship.
- Every legal move is accepted, and no other. A refused move changes nothing.
- Captains move in turn, the one whose turn it is always has a move, and each move brings the end one turn closer. A voyage changes only by moves, and each gets one entry in the logbook. The next voyage is the deal of the next seed, with an empty logbook.

**Postage**
- A captain's total is exactly the postage on the delivered letters that they wrote or carried. Nothing starts out delivered.
- The ranking has each captain once, in order of their totals, and the winners are exactly those with the most.

**Guesses and computer captains**
- The evidence about a ship is exactly its pickups and sailings. A guess is the share of the routes that fit them which have the port ahead, rounded up. It's never 0 for a port that's really ahead.
- What a captain knows doesn't depend on rivals' routes, the letters in their hands or the luck to come. A computer captain is handed its own view, and the move that it chooses from that is the one that's played.
- On its turn, it always finds an allowed move, and none that it values more. Beyond the pickups that it saw, rivals' letters don't affect a move's value, unless the move picks that very letter up.
- When it leaves a letter, that's the one that its guesses and the postage favor most, and for a port that some rival with a turn left may be bound for. It takes back the one that they favor least, and doesn't wait when it could leave better mail. Only rivals who could take a letter in time count toward that, and finding them is only tested.

**Secrets**
- The real routes are revealed when the voyage ends, and no sooner.
- Until then, two games that differ only in what's hidden from you draw the same screen, cell for cell. That covers the seed, and rivals' routes and hands.
- Two deals that show you the same route and letters start as such games. They stay alike, logbook and refusals included, for as long as the same moves are made in both and turn up the same letters and ports.

## Where the proofs stop
- They take the limits, the twelve weeks, the postage rates and the ports of each route from the same definitions as the game does. Tests check those against this page.
- They stop short of the keyboard and the timers, and they don't say that the screen is right, only that it keeps secrets.
- They're about calls that return. Choosing a computer captain's move is proved not to crash. Elsewhere, indexes and assumptions such as "everyone sees a dropped letter" are checked as the game runs.

## What's only tested
- That the deal is even, and the shape of all 160 routes.
- That 100% means certain.
- That a computer captain sees a use in leaving a letter just when a rival could pick it up, going by their turns and the room in their hold. That's compared with playing the voyage out.
- How computer captains weigh pickups and sailings against drops, that rivals' other mail doesn't break their ties, and that they earn more by watching.
- That keys, pauses and the letters that you're dealt in port give no secret away. Two voyages with different secrets are played side by side, and their whole screens are compared after every key and move.
- The rest of the interface: that each legal move can be typed, that rivals take their turns, the cards and the chart's marks, the logbook's words, the odds, totals and winners as they're shown, quitting, choosing a seed, and that `n` only works once a voyage is over.

# The Island Mail Barrel

A card game for the terminal. You can't carry your own letters, so you work out where three computer captains are bound from the mail that they take, and leave letters that they'll want. A voyage takes about five minutes.

```
 THE ISLAND MAIL BARREL         Your route: Lima > Acapulco > Honolulu > Manila
      ╭── Monterey ──── Acapulco ──╮      ─ Week 4 of 12 ─── postage and cargo ─
      │     A C            2       │      >You    3d  Manila
  Honolulu      _\|/_  ┌──┐     Panama     Ada    3d  Monterey Monterey
     3           /|\   ╞══╡        │       Bo     0d  Manila
   Manila         |    ╞══╡      Lima      Cruz   0d  Monterey
    4 B       ▄▄█████▄▄████▄▄     y       ─ Logbook ────────────────────────────
   Sydney    ~\Y/~\A/~\B/~\C/~  Chiloe     Cruz took Bo's diary for Monterey
      │                            │       You sailed to Lima, landing 3d
      ╰─── Tahiti ───── Rapa Nui ──╯       Ada left a poem for Acapulco
                                           Bo left a poem for Panama
 1-4 your route  A bound for  a been to    Cruz left a diary for Honolulu
─ In the barrel ────────────────────────────────────────────────────────────────
╭[a]─────╮╭        ╮╭[c]─────╮╔[d]═════╗╭[e]─────╮╭[f]─────╮╭[g]─────╮╔[h]═════╗
│Lima    │          │Panama  │║Acapulco║│Panama  ││Panama  ││Lima    │║Honolulu║
│diary 5d│          │note  2d│║poem  4d║│diary 5d││poem  4d││diary 5d│║diary 5d║
╰─You────╯╰        ╯╰─Ada────╯╚═Ada════╝╰─Bo─────╯╰─Bo─────╯╰─Cruz───╯╚═Cruz═══╝
─ Your hand ───────────────────────────────────── ─ Your hold ──────────────────
╭[1]─────╮╭[2]─────╮╭[3]─────╮╭[4]─────╮╭[5]─────╮╭────────╮╭        ╮╭        ╮
│Honolulu││Panama  ││Panama  ││Manila  ││Honolulu││Manila  │
│note  2d││bill  3d││poem  4d││diary 5d││bill  3d││poem  4d│
╰────────╯╰────────╯╰────────╯╰────────╯╰────────╯╰─Cruz───╯╰        ╯╰        ╯
 Your turn. Drop a letter, pick one up, or sail.
 1-5 drop  c-h take  s sail to Acapulco  w wait  l lookout  ? rules  q quit
```

## Running it

    stet build
    tmp/main              # a new voyage
    tmp/main --seed 7     # the same deal every time

It needs a window of at least 80 by 24.

## Playing
Ten ports lie in a ring around the island. Each ship has a secret route of four, which keeps going one way around and never skips more than one port at a time. So a pickup or a sailing tells you something about the ports nearby, too.

A delivery pays the letter's postage, 2d to 5d, to both its writer and its carrier. The most postage after twelve weeks wins. Each week you make one move:

| Key | Move |
|-|-|
| `1` to `5` | Drop a letter in the barrel. If you have two there already, `a` or `b` then takes one back. |
| `c` to `h` | Take a rival's letter for a port that's ahead on your route. Those have a double border. A hold has room for three. |
| `s` | Sail to your next port and back. That delivers its mail and refills your hand to five, but you won't call there again. |
| `w` | Wait. |

Your fourth port is home, and you only go there after the last week, when every ship finishes its route and delivers all that it holds.

`l` shows the lookout's odds, which are the guesses that the computer captains make. Space hurries their turns, `?` shows the rules, `q` quits, and `n` starts another voyage once this one is over.

## What's proved
- Every letter is in exactly one hand, barrel, hold or destination. No move loses or rewrites one, and a delivery is final.
- Nobody carries their own letter, and no hand, hold or share of the barrel goes over its limit.
- A letter in a hold is for a port that's ahead of that ship. It's delivered when the ship sails there or the voyage ends, and no sooner.
- What a captain earns as a writer and as a carrier is exactly the postage on the letters that were delivered.
- What a captain knows doesn't depend on rivals' routes, the letters in their hands or the luck to come. A computer captain chooses from that alone, and any move that it chooses is allowed.
- The evidence about a ship is exactly its pickups and sailings. A guess considers just the routes that fit them, and the real route always does.
- Captains move in turn, the one whose turn it is always has a move, and a refused move changes nothing.

## What's only tested
The deal and the shape of the routes; that legal drops, pickups and sailings are accepted and that a drop or a pickup moves the chosen letter; the percentages in a guess; that computer captains leave mail to suit their guesses, and earn more by it; adding up the totals and naming the winner; and the whole interface. That includes handing each computer captain its own view, and keeping rivals' routes off the screen until the end.

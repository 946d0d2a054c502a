# Notes

## Open questions about the spec
None.

## Rules that must always hold
1. The crash odds that I'm shown are exactly the odds that I roll.
2. A computer rider knows no hazard that hasn't been exposed.
3. A computer rider never chooses a line that can't beat the best time while it has one that can,
   even when it rides for the title.
4. My finishing time is the sum of my stretches.
5. Every line that's ridden is exposed and rutted for those who follow, and a hazard that's been
   exposed stays as it is for the rest of the heat.
6. A higher bid always starts later, and nobody pays more than they bid or more than they have.
7. A faster finish always scores more than a slower one, and a crash scores nothing.
8. The title line and the `no title` mark are true. A rider who gets a result called sure is a
   champion. One who does worse than all that the line offers, is out of reach, or takes a move
   marked `no title`, never is. A shared title counts as a title, and one lost on wins doesn't.
9. In the last heat, a computer rider never makes a move that ends its title hopes while it has one
   that doesn't.
10. A rider's wins are exactly the number of heats in which they took the 30 points.
11. Wins never put a rider above one who has more points.
12. Only typing `quit` in full, or ending my input, abandons my contest.
13. A computer rider never bids away its last hope. If winning the last heat while the others crash
    would make it a champion had it bid 0, it still would.
14. A computer rider never takes an outclassed move.

## Other rules that a player would notice
These are the ones that neither SPEC.md nor README.md gives.

### Typing and exit codes
- Words may be in either case, and all but `quit` may be cut short.
- A line that isn't a choice, a `quit` that's cut short, or a bid that the player can't afford, is
  asked for again. It costs nothing and doesn't change the dice.
- An abandoned contest exits with 0, input that can't be read with 1, and a wrong option with 2.

### A heat
- Braking at speed 1 and gathering at speed 5 are allowed, and keep the speed as it is.
- A crash ends the run, with no time. If everyone crashes, nobody scores or wins in that heat, and
  the bids stay paid.
- The odds on ground that nobody has seen count all 216 rolls of three dice.
- The title line is worked out once, at the top of the run, and the `no title` marks follow it. So a
  player who starts out of reach sees none, and one who can no longer make the time that their line
  ends with sees it on every move.

### What's printed
- A win counts from the end of its heat, as the prize does, so `standings` doesn't show it before.
- Riders who share a rank are listed in the order You, Vesna, Bruno, Tephra.
- The last line adds "on heats won" just when a sole champion is level on points with someone else.
  For a shared title it has commas between the names, and "and" before the last alone, as in `You,
  Bruno and Tephra share the title.`
- The game's lines fit in 80 columns.

### How computer riders bid
- A computer rider's usual bid is at random within its own range: Vesna 2 to 6, Bruno 3 to 8 and
  Tephra 0 to 5. It never bids more than it has.
- One who leads everyone by at least 30 points for each heat left, counting this one, bids 0. In the
  last heat, one who trails the leader by 1 to 30 adds 4 to its usual bid, but bids no more than 30
  less that gap. That limit is 29 less the gap, and never below 0, if even with this heat's win it
  would have fewer wins than some rider who has the most points. One who trails by more than 30 in
  the last heat bids 0. All of these go by the standings before the auction.

### How computer riders ride
- To "win", in SPEC.md, is to beat the best time posted so far in the heat. A line can do that
  (rule 3) if any choices and rolls after it do, however unlikely they are.
- Bruno values a win well above its points, and Vesna a little.
- Where the title doesn't decide its move, a computer rider rides for one time, and not for the most
  points. If it can no longer take the lead, it races for the best place that's worth its risk. Its
  other finishes only settle a tie: of two moves with the same chance of an equally good result, it
  takes the one that's worth more if it does better or worse. So it never takes a risk of crashing
  that buys nothing.
- A computer rider's chance of the title allows for the tie-break, counting the last heat's own win.
  The title is certain only if it's sure even with a crash, and lost once no result that the rider
  can still get is alive. Then, or if no finish would add to its chance, its Aim is the one that it
  would have in an earlier heat.

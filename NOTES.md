# Notes

## Open questions about the spec
None.

SPEC.md is a short brief, so README.md has the rules that were chosen, and the owner has settled
these six.
- **A crash** ends the run, with no time and no points.
- **Riders bid with their points,** and not with seconds.
- **The odds on ground that nobody has seen** count all 216 rolls of three dice, since a third die
  decides that ground when it's first ridden. No hidden value exists that could make the real odds
  differ, or that a computer rider could read.
- **To "win", for a computer rider,** is to beat the best time posted so far in the heat. A line
  "can win" if any choices and rolls after it do that, however unlikely they are.
- **A computer rider rides for a time,** and not for the most points, wherever the title doesn't
  decide its move. It picks the one time that's most worth its risk, and counts its other finishes
  only to settle a tie.
- **The seed is shown at the start,** so that a contest can be played again.

## Rules that must always hold
1. The crash odds that I'm shown are exactly the odds that I roll.
2. A computer rider knows no hazard that hasn't been exposed.
3. A computer rider never chooses a line that can't beat the best time while it has one that can,
   even when it rides for the title.
4. My finishing time is the sum of my stretches.
5. Every line that's ridden is exposed and rutted for those who follow, and a hazard that's been
   exposed stays as it is for the rest of the heat.
6. A higher bid always starts later, and nobody pays more than they bid or more than they have.
7. A faster finish always scores more than a slower one, and a crash scores nothing.
8. The title line and the `no title` mark are true. A rider who gets a result called sure is a
   champion. One who does worse than all that the line offers, is out of reach, or takes a move
   marked `no title`, never is. A shared title counts as a title, and one lost on wins doesn't.
9. In the last heat, a computer rider never makes a move that ends its title hopes while it has one
   that doesn't.
10. A rider's wins are exactly the number of heats in which they took the 30 points.
11. Wins never put a rider above one who has more points.
12. Only typing `quit` in full, or ending my input, abandons my contest.
13. A computer rider never bids away its last hope. If winning the last heat while the others crash
    would make it a champion had it bid 0, it still would.
14. A computer rider never takes an outclassed move.

## Other rules that a player would notice
- `quit`, or the end of the input, abandons the contest with no champion and exits with 0. Nothing
  is saved. Input that can't be read exits with 1, and a wrong option with 2.
- A line that isn't a choice, or a bid that the player can't afford, is asked for again. It costs
  nothing and doesn't change the dice.
- Words may be in either case, and all but `quit` may be cut short, as `h` for `help`. At any
  prompt, `q`, `qu` and `qui` get `Type quit in full to abandon the contest.` and the same question
  again, which costs nothing and doesn't change the dice.
- Braking at speed 1 and gathering at speed 5 are allowed, and keep the speed as it is.
- A computer rider's usual bid is at random within its own range, and never more than it has: Vesna
  2 to 6, Bruno 3 to 8 and Tephra 0 to 5. Bruno values a win well above its points, and Vesna a
  little.
- A computer rider who leads everyone by at least 30 points for each heat left, counting this one,
  bids 0. In the last heat, one who trails the leader by 1 to 30 adds 4 to its usual bid, but bids
  no more than 30 less that gap. That limit is 29 less the gap, and never below 0, if even with this
  heat's win it would have fewer wins than some rider who has the most points. One who trails by
  more than 30 in the last heat bids 0. All of these go by the standings before the auction.
- The title line is worked out once, at the top of the run, and the `no title` marks follow it. So a
  player who starts out of reach sees none, and one who can no longer make the time that their line
  ends with sees it on every move.
- A computer rider's title is certain only if it's sure even with a crash, and lost once no result
  that it can still get is alive. Then, or if no finish would add to its chance, its Aim is the one
  that it would have in an earlier heat.
- Where the title doesn't decide, a computer rider who can no longer take the lead races for the
  best place that's worth its risk.
- Of two moves with the same chance of an equally good result, a computer rider takes the one that's
  worth more if it does better or worse. So it never takes a risk of crashing that buys nothing.
- A player who doesn't start first is shown the map again before their first move.
- If everyone crashes, nobody scores or wins in that heat, and the bids stay paid.
- A win counts from the end of its heat, as the prize does, so `standings` doesn't show it before.
- Of riders who are level on points, the one with more wins ranks higher. Those who are level on
  both share a rank, and are listed in the order You, Vesna, Bruno, Tephra.
- The last line adds "on heats won" just when a sole champion is level on points with someone else.
- A shared title has commas between the names, and "and" before the last alone, as in `You, Bruno
  and Tephra share the title.`
- The title line, its marks and a computer rider's chance of the title allow for the tie-break,
  counting the last heat's own win. Of the bids, only a chaser's limit does, and the starting order
  never goes by wins.
- The game's lines fit in 80 columns.

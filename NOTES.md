# Notes

## Open questions about the spec
SPEC.md is a short brief, so README.md has the rules that were chosen. These choices matter most.
- **What does a crash cost?** It ends the run, with no time and no points. A time penalty would be
  the gentler reading.
- **What do riders bid with?** Their points. Bidding seconds would break the rule that a finishing
  time is the sum of its stretches.
- **What are the exact odds on ground that nobody has seen?** A third die decides that ground when
  it's first ridden, so the odds count all 216 rolls of three dice. No hidden value exists that
  could make the real odds differ, or that a computer rider could read.
- **What does "win" mean for a computer rider?** Beating the best time posted so far in the heat.
  A line "can win" if any choices and rolls after it do that, however unlikely they are.
- **Should computer riders play for the title?** They bid and ride without looking at the standings.
  So one whose lead can't be caught still bids in the last heat, and on rare occasions loses the
  title by it. It could bid nothing there.
- **Should a computer rider ride for a time, or for the most points?** It picks the one time that's
  most worth its risk, and counts its other finishes only to settle a tie. So it takes a slightly
  better chance of its aim even where a safer move would score more on average.
- **Should the seed be shown at the start?** It is, so that a contest can be played again. A player
  could use it in a second copy of the game to see the dice and the bids ahead. Showing it at the end
  would stop that.

## Rules that must always hold
1. The crash odds that I'm shown are exactly the odds that I roll.
2. A computer rider knows no hazard that hasn't been exposed.
3. A computer rider never chooses a line that can't win while it has one that can.
4. My finishing time is the sum of my stretches.
5. Every line that's ridden is exposed and rutted for those who follow, and a hazard that's been
   exposed stays as it is for the rest of the heat.
6. A higher bid always starts later, and nobody pays more than they bid or more than they have.
7. A faster finish always scores more than a slower one, and a crash scores nothing.

## Other rules that a player would notice
- `quit`, or the end of the input, abandons the contest with no champion and exits with 0. Nothing
  is saved. Input that can't be read exits with 1, and a wrong option with 2.
- A line that isn't a choice, or a bid that the player can't afford, is asked for again. It costs
  nothing and doesn't change the dice.
- Words may be in either case, and may be cut short, as `q` for `quit`.
- Braking at speed 1 and gathering at speed 5 are allowed, and keep the speed as it is.
- A computer rider bids at random within its own range, and never more than it has: Vesna 2 to 6,
  Bruno 3 to 8 and Tephra 0 to 5. Bruno values a win well above its points, and Vesna a little.
- A computer rider who can no longer take the lead races for the best place that's worth its risk.
- Of two moves with the same chance of an equally good result, a computer rider takes the one that's
  worth more if it does better or worse. So it never takes a risk of crashing that buys nothing.
- A player who doesn't start first is shown the map again before their first move.
- If everyone crashes, nobody scores in that heat, and the bids stay paid.
- The game's lines fit in 80 columns.

# Last Sled Down the Cinders

This is a downhill dice contest for one player, in the terminal. You race three computer riders down
a volcano, one sled at a time, and try to end the last heat with the most points. Before each heat
you bid points for your place in the order, since later runs know the time to beat and the state of
the slope.

## How to play
Build the game with `stet build`, and run `tmp/main` to play a contest of four heats. `--heats N`
chooses how many heats there are. The game shows its seed as it starts, and with `--seed N` the same
choices give the same contest again.

In each heat you type one bid, and then a move for each of six stretches, until you finish or crash.
To try a contest of one heat, run these commands.

```sh
stet build
tmp/main --heats 1 --seed 15
```

The game shows a map of the slope, and asks `Your bid? (0 to 15)`. Type `0` and press Enter. That's
the lowest bid, so you start first, and get a menu of your six moves.

```text
Starts  Rider   Bid  Points left
1st     You       0           15
2nd     Tephra    3           12
3rd     Vesna     6            9
4th     Bruno     8            7

--- You: 1st down, no time to beat ---
Title: alive even with a crash.

Stretch 1: Ember Elbow, a bend. Speed 2, clock 0s, no time to beat yet.
   Move          Ground  Speed  Time   Crash         Wobble  At best
1  rim brake     ?           1   18s   1/216   0.5%    4.2%  64s
2  rim gather    ?           3   12s  10/216   4.6%   12.0%  51s
3  face brake    ?           1   14s   4/216   1.9%    7.4%  60s
4  face gather   ?           3   10s  20/216   9.3%   17.6%  49s
5  chute brake   ?           1    9s  10/216   4.6%   12.0%  55s
6  chute gather  ?           3    6s  36/216  16.7%   22.2%  45s
Your move? (1 to 6, or such as "face brake")
```

A `?` is ground that nobody has ridden. Once somebody has, you see what it is, with a `|` for each
rut. The fractions are exact, and the percentages are rounded. "At best" is your finishing time if
all the rest goes flat out and clean, and it's marked `too slow` if that can't take the lead.

Type `6` to take the quickest and riskiest move. `chute gather` and `cg` mean the same.

```text
You take the chute and gather speed.
The ground die is 4: you find lava rubble (danger +2).
Against danger 5 you roll 3+6: clean through in 6s.
```

Type `6` at each of the next five menus too. You finish in 49 seconds, the other three take their
turns, and the contest ends like this.

```text
     Rider   Run                            Points
1st  You     6 + 14 + 11 + 6 + 7 + 5 = 49s     +30
2nd  Vesna   4 + 11 + 10 + 6 + 9 + 9 = 49s     +12
out  Tephra  crashed at Ember Elbow             +0
out  Bruno   crashed at Ember Elbow             +0

     Standings  Points  Wins
1st  You            45     1
2nd  Vesna          21     0
3rd  Tephra         12     0
4th  Bruno           7     0

You are the champion of the Cinders!
```

At any prompt you can also type `help`, `map` or `standings`, or cut them short, as in `h`. A bare
number is a bid as well as a move, so a move that you type ahead can be taken as the next heat's
bid.

To leave early, type `quit` in full, or end your input. The contest then has no champion, and
nothing is saved. `q`, `qu` and `qui` only get `Type quit in full to abandon the contest.` and the
same question again.

## The rules
- **Bids.** Everyone starts with 15 points. Before each heat, everyone makes a sealed bid and pays
  it. A higher bid starts later. Of equal bids, the rider with fewer points starts later, and then
  lots decide.
- **A stretch.** Each heat has a fresh slope of six stretches. On each, pick the long rim (grip 3),
  the face (grip 2) or the short chute (grip 1), and either brake (speed -1) or gather (speed +1).
  Speed starts at 2 and stays from 1 to 5. The stretch takes its length at 6 + 2 × speed meters a
  second, rounded up to a whole second.
- **The roll.** Danger is speed + ground + ruts - grip, and 1 more on a bend. Roll two dice. Below
  the danger you crash out of the heat. At the danger or 1 above it you wobble, and lose 2 seconds.
  A double six is always clean.
- **The ground.** The first sled on a line rolls a third die to expose it: 1 or 2 is ash (+0),
  3 cinders (+1), 4 rubble (+2), 5 boulders (+3) and 6 a vent (+4). It stays for the whole heat.
- **Ruts.** Every sled cuts a rut, even as it crashes. Each saves a second and adds 1 to the danger.
  A line holds three at most.
- **Points.** Finishers score 30, 12, 6 and 2, and a tie goes to whoever posted the time first.
  Whoever takes the 30 wins the heat.
- **The standings.** Riders rank by points, and then by heats won. Whoever ranks first after the
  last heat is the champion, and riders who are level on both share the title.
- **The title line.** In the last heat, a line under each rider's start says what their run means,
  as in `Title: sure with 44s or less, alive with any finish.` A result is *sure* if it makes them
  champion whatever the riders still to come do, and *alive* if it does for something that those
  could do, supposing that they may crash or post any time at all. The line gives the worst result
  of each kind, but no time that's quicker than the slope allows. If there's none, it's `out of
  reach`. When your line ends with a time, a move whose "At best" is slower is marked `no title`.
  Both allow for the tie-break, counting the last heat's own win.

## How the computer riders think
You can play without reading this. NOTES.md has how they bid, and some finer points of their riding.

A computer rider works backward from the finish line to find its chance of making each time. It aims
for the time that's most worth its risk, allowing for the riders still to come, and aims again at
every stretch. Before the last heat, while it can still beat the best time, it only aims at times
that do. Its run is printed with each aim, and a `?` there marks ground that it chose without having
seen it.

It never takes an outclassed move, in any heat, though you may. One move *outclasses* another when
it's no slower, no likelier to crash and at least as likely to be clean, and is better in at least
one of those. Both must also leave the sled at the same speed, except on the last stretch.

In the last heat it takes the move with the greatest chance of the title, and its aim is the time
that does most for the title, or `any` if any finish will do. While any move could beat the best
time it still chooses one that could. Its chances allow for that on later stretches too, and for
taking no outclassed move there. Between moves that are level for the title, or once that's certain
or lost, it chooses as in any other heat.

The last rider down uses exact chances. An earlier one supposes that **each rider still to come is
as likely to crash as to post each of nine times:** the quickest that the slope, as it's known now,
gives a 10%, 20% and so on to 90% chance of making. If no time has such a chance, that's another
crash. It still gives a result that's alive at least 0.1%, and one that isn't sure at most 99.9%.

## What's proved
These hold for every slope, roll and choice. They're about what the game works out, and not about
the text that it prints or how it reads your bids and moves. The next section has what's only
tested.
- **Leaving.** A contest is played to its end unless you type `quit` in full, or your input ends or
  can't be read.
- **The odds.** The odds of a crash, a wobble and a clean stretch are exactly the shares of the 216
  rolls that end that way, and every move can come off cleanly. Your move is ridden at the speed and
  on the slope that your last menu was made for. Each stretch gets its own throw of the dice, which
  is used as it fell.
- **The formulas.** Speed, time, danger and the outcome of a roll follow the formulas above.
- **The slope.** A heat starts with no hazards or ruts. A sled exposes and ruts just the lines that
  it rides, and exposed ground never changes. Each rider gets the slope as the last one left it. If
  you don't start first, you're shown the map before your first move.
- **What a computer rider knows.** There's no hidden hazard to know, and it can't look ahead at the
  dice. It chooses from the slope as it stands, the times posted, its own run, its place in the
  order and its taste for risk. In the last heat it also knows everyone's wins, and their points
  after the bids. It rides the move that it chose.
- **What a computer rider chooses.** If any move could still beat the best time, it chooses one that
  could. In the last heat, if any move leaves it a hope of the title, so does the one that it
  chooses. It never chooses a move that the game counts as outclassed.
- **The title line.** It's worked out in the last heat and no other. Of the results that a rider can
  get, the sure ones are exactly those that leave them ranked first whatever the riders to come do,
  and the alive ones are exactly those that could.
- **Times.** A rider gets one run in a heat, and has a time unless they crash. That time is the sum
  of their six stretches, with 2 seconds for each wobble, and it's the one that's scored.
- **The starting order.** A higher bid starts later. Of equal bids, the rider with fewer points
  does.
- **Bids.** Nobody bids more than they have, and your bid is the first one you give that you can
  afford. A computer rider bids within the range that NOTES.md gives. So it never bids away a lead
  of 30 for each heat left. Nor does its bid in the last heat cost it its last hope, whatever the
  others bid: if winning that heat while they crash would make it a champion had it bid 0, it still
  would.
- **Points.** Finishers score 30, 12, 6 and 2 by their times, a tie goes to the earlier run, and a
  crash scores nothing. Everyone starts with 15, and each finished heat changes a rider's points by
  exactly their prize less their bid.
- **Wins.** A rider's wins are exactly the number of finished heats in which they took the 30
  points.
- **Ranks.** A rider with more points always ranks higher, whatever the wins. Of two who are level
  on points, the one with more wins ranks higher. If their wins are level too, they share a rank.

It isn't proved that the game never stops with an internal error. Indexes, sums and other steps that
the compiler can't show to be safe are checked as it runs.

## What's only tested
- **What's printed.** This includes the maps, the odds and "At best" in a menu, which moves are
  marked `too slow` or `no title`, the title line's words, the rolls, times, bids, results and
  standings, and the line that names the champion. It also includes that lines fit in 80 columns,
  and that a win isn't shown before its heat ends.
- **Reading what you type.** Tests check how bids and moves are read, that `quit` does leave, and
  that a mistake or a request changes nothing.
- **Starting and stopping.** Tests check that the printed seed replays the contest, and the exit
  codes.
- **The numbers in the formulas.** These are the lengths, bends and grip, what each ground adds, and
  which ground a die gives.
- **That the dice and the lots are fair.** A throw gives each of the 216 rolls equally often, and
  lots each order. In whole contests, the three dice don't depend on each other, and one throw
  doesn't repeat in the next. These tests are statistical.
- **The auction.** The bids are sealed, so none depends on yours. The computer riders' usual bids
  cover their ranges, and wins never change the starting order.
- **Computer riders' judgment.** Which moves are outclassed, and that a rider picks the best of the
  rest, are only tested. In drawn heats before the last, no rider passes over a safer move that's as
  good for every time that matters. In drawn last heats, no rider rates a worse result above a
  better one.

Much of this is checked by test/referee.py, which shares no code with the game. It plays 304 whole
contests of the built program, and keeps its own slope and scores. It works out each title line and
mark for itself, holds their words against who became champion, and checks that no computer rider's
move is outclassed. In 20 of the contests, and the last heats of 64 more, it works out each aim and
move by the riders' own rule, from what had been printed so far, and every choice has to match.
Another test tries the printed crash odds for every possible risk.

`stet prove --thorough` checks the proofs, and `stet test --thorough --scripts` runs all the tests.

# Last Sled Down the Cinders

A downhill dice contest for the terminal. You race three computer riders down a volcano, one sled
at a time, and bid for your place in the order, since later runs know the time to beat and the state
of the slope.

    stet build                     # builds tmp/main
    tmp/main                       # plays a contest of four heats
    tmp/main --heats 1 --seed 5    # the same seed and the same choices give the same contest

Type a bid, or a move as `6`, `chute gather` or `cg`. At any prompt you can also type `help`, `map`,
`standings` or `quit`. Only `quit` has to be typed in full. A bare number is a bid as well as a
move, so a move that you type ahead can be taken as the next heat's bid.

    Stretch 1: Ash Apron. Speed 2, clock 0s, 44s to beat.
       Move          Ground  Speed  Time  Crash         Wobble  At best
    1  rim brake     ?           1   17s  0/216   0.0%    1.9%  56s too slow
    2  rim gather    ?           3   11s  4/216   1.9%    7.4%  44s too slow
    3  face brake    ash ||      1   13s   0/36   0.0%    2.8%  52s too slow
    4  face gather   ash ||      3    8s   1/36   2.8%   13.9%  41s
    5  chute brake   vent |      1   13s   6/36  16.7%   25.0%  52s too slow
    6  chute gather  vent |      3    9s  15/36  41.7%   30.6%  42s

`?` is ground that nobody has ridden, and each `|` is a rut. The fractions are exact, and the
percentages are rounded. "At best" is your finishing time if all the rest goes flat out and clean.

## The rules
- **Bids.** Everyone starts with 15 points. Before each heat, everyone makes a sealed bid and pays
  it. A higher bid starts later. Of equal bids, the rider with fewer points starts later, and then
  lots decide. A computer rider who can't be passed on points bids 0. In the last heat, one who can
  still catch the leader on points bids more than usual, and one who is further back bids 0.
  NOTES.md has the numbers.
- **A stretch.** Each heat has a fresh slope of six stretches. On each, pick the long rim (grip 3),
  the face (grip 2) or the short chute (grip 1), and either brake (speed -1) or gather (speed +1).
  Speed starts at 2 and stays from 1 to 5. The stretch takes its length at 6 + 2 × speed meters a
  second, rounded up to a whole second.
- **The roll.** Danger is speed + ground + ruts - grip, and 1 more on a bend. Roll two dice. Below
  the danger you crash out of the heat. At the danger or 1 above it you wobble, and lose 2 seconds.
  A double six is always clean.
- **The ground.** The first sled on a line rolls a third die to expose it: 1 or 2 is ash (+0),
  3 cinders (+1), 4 rubble (+2), 5 boulders (+3) and 6 a vent (+4). It stays for the whole heat.
- **Ruts.** Every sled cuts a rut, even as it crashes. Each saves a second and adds 1 to the danger.
  A line holds three at most.
- **Points.** Finishers score 30, 12, 6 and 2, and a tie goes to whoever posted the time first.
  Whoever takes the 30 wins the heat.
- **The standings.** Riders rank by points, and then by heats won. Whoever ranks first after the
  last heat is the champion, and riders who are level on both share the title.
- **The title line.** In the last heat, a line under each rider's start says what their run means,
  as in `Title: sure with 44s or less, alive with any finish.` A result is *sure* if it makes them
  champion whatever the riders still to come do, and *alive* if it does for something that those
  could do, supposing that they may crash or post any time at all. The line gives the worst result
  of each kind, but no time that's quicker than the slope allows. If there's none, it's `out of
  reach`. When your line ends with a time, a move whose "At best" is slower is marked `no title`.
  Both allow for the tie-break, counting the last heat's own win.

A computer rider works backward from the finish line to find its chance of making each time. It aims
for the time that's most worth its risk, allowing for the riders still to come, and aims again at
every stretch. Before the last heat, while it can still beat the best time, it only aims at times
that do. Its run is printed with each aim, and a `?` there marks ground that it chose without having
seen it.

It never takes an outclassed move, in any heat, though you may. One move *outclasses* another when
it's no slower, no likelier to crash and at least as likely to be clean, and is better in at least
one of those. Both must also leave the sled at the same speed, except on the last stretch.

In the last heat it takes the move with the greatest chance of the title, and its aim is the time
that does most for the title, or `any` if any finish will do. While any move could beat the best
time it still chooses one that could. Its chances allow for that on later stretches too, and for
taking no outclassed move there. Between moves that are level for the title, or once that's certain
or lost, it chooses as in any other heat.

The last rider down uses exact chances. An earlier one supposes that **each rider still to come is
as likely to crash as to post each of nine times:** the quickest that the slope, as it's known now,
gives a 10%, 20% and so on to 90% chance of making. If no time has such a chance, that's another
crash. It still gives a result that's alive at least 0.1%, and one that isn't sure at most 99.9%.

## What's proved
These hold for every slope, roll and choice. They're about what the game works out. **The text that
it prints, and how it reads your bids and moves, are only tested.** That includes the odds and "At
best" in a menu, the `too slow` and `no title` marks, the title line's words, the standings and the
line that names the champion.
- **Leaving.** A contest is played to its end unless you type `quit` in full, or your input ends or
  can't be read. That `quit` does leave is only tested.
- **The odds.** The odds of a crash, a wobble and a clean stretch are exactly the shares of the 216
  rolls that end that way, and every move can come off cleanly. Your move is ridden at the speed and
  on the slope that your last menu was made for. Each stretch gets its own throw of the dice, which
  is used as it fell. That the dice are fair is only tested.
- **The formulas.** Speed, time, danger and the outcome of a roll follow the rules above. The
  numbers that go into them are only tested: lengths, bends, grip, what each ground adds, and which
  ground a die gives.
- **The slope.** A heat starts with no hazards or ruts. A sled exposes and ruts just the lines that
  it rides, and exposed ground never changes. Each rider gets the slope as the last one left it. If
  you don't start first, you're shown the map before your first move.
- **What a computer rider knows.** There's no hidden hazard to know, and it can't look ahead at the
  dice. It chooses from the slope as it stands, the times posted, its own run, its place in the
  order and its taste for risk. In the last heat it also knows everyone's wins, and their points
  after the bids. It rides the move that it chose.
- **What a computer rider chooses.** If any move could still beat the best time, it chooses one that
  could. In the last heat, if any move leaves it a hope of the title, so does the one that it
  chooses. It never chooses a move that the game counts as outclassed. Which moves those are, and
  that it picks the best of the rest, are only tested.
- **The title line.** It's worked out in the last heat and no other. Of the results that a rider can
  get, the sure ones are exactly those that leave them ranked first whatever the riders to come do,
  and the alive ones are exactly those that could. That `no title` marks the right moves is only
  tested.
- **Times.** A rider gets one run in a heat, and has a time unless they crash. That time is the sum
  of their six stretches, with 2 seconds for each wobble, and it's the one that's scored.
- **The starting order.** A higher bid starts later. Of equal bids, the rider with fewer points
  does. That the lots are fair, and that wins never change the order, is only tested.
- **Bids.** Nobody bids more than they have, and your bid is the first one you give that you can
  afford. A computer rider bids within the range that NOTES.md gives. So it never bids away a lead
  of 30 for each heat left. Nor does its bid in the last heat cost it its last hope, whatever the
  others bid: if winning that heat while they crash would make it a champion had it bid 0, it still
  would. That the bids are sealed is only tested.
- **Points.** Finishers score 30, 12, 6 and 2 by their times, a tie goes to the earlier run, and a
  crash scores nothing. Everyone starts with 15, and each finished heat changes a rider's points by
  exactly their prize less their bid.
- **Wins.** A rider's wins are exactly the number of finished heats in which they took the 30
  points. That a win isn't shown before its heat ends is only tested.
- **Ranks.** A rider with more points always ranks higher, whatever the wins. Of two who are level
  on points, the one with more wins ranks higher. If their wins are level too, they share a rank.

It isn't proved that the game never stops with an internal error. Indexes, sums and other steps that
the compiler can't show to be safe are checked as it runs.

## What's only tested
test/referee.py shares no code with the game. It plays 304 whole contests of the built program, and
keeps its own slope and scores.
- **What's printed.** The referee checks the maps, menus, rolls, times, bids, results, standings
  and last line, and that lines fit in 80 columns. It works out each title line and mark for itself,
  and holds their words against who became champion. The printed crash odds are also tried for every
  possible risk.
- **The dice.** A throw gives each of the 216 rolls equally often. In whole contests, the three dice
  don't depend on each other, and one throw doesn't repeat in the next. These tests are statistical.
- **Computer riders' judgment.** In 20 of the contests, and the last heats of 64 more, the referee
  works out each aim and move by the riders' own rule, from what had been printed so far, and every
  choice has to match. In every contest it checks that none of their moves is outclassed. In drawn
  heats before the last, no rider passes over a safer move that's as good for every time that
  matters. In drawn last heats, no rider rates a worse result above a better one. Their usual bids
  cover their ranges, and no bid depends on yours.
- **Reading what you type,** that a mistake or a request changes nothing, that the printed seed
  replays the contest, and the exit codes.

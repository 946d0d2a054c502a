# Last Sled Down the Cinders

A downhill dice contest for the terminal. You race three computer riders down a volcano, one sled
at a time, and bid for your place in the order, since later runs know the time to beat and the state
of the slope.

    stet build                     # builds tmp/main
    tmp/main                       # plays a contest of four heats
    tmp/main --heats 1 --seed 5    # the same seed and the same choices give the same contest

Type a bid, or a move as `6`, `chute gather` or `cg`. At any prompt you can also type `help`, `map`,
`standings` or `quit`.

    Stretch 1: Ash Apron. Speed 2, clock 0s, 44s to beat.
       Move          Ground  Speed  Time  Crash         Wobble  At best
    1  rim brake     ?           1   17s  0/216   0.0%    1.9%  56s too slow
    2  rim gather    ?           3   11s  4/216   1.9%    7.4%  44s too slow
    3  face brake    ash ||      1   13s   0/36   0.0%    2.8%  52s too slow
    4  face gather   ash ||      3    8s   1/36   2.8%   13.9%  41s
    5  chute brake   vent |      1   13s   6/36  16.7%   25.0%  52s too slow
    6  chute gather  vent |      3    9s  15/36  41.7%   30.6%  42s

`?` is ground that nobody has ridden, and each `|` is a rut. The fractions are exact, and the
percentages are rounded. "At best" is your finishing time if all the rest goes flat out and clean.

## The rules
- **Bids.** Everyone starts with 15 points. Before each heat, everyone makes a sealed bid and pays
  it. A higher bid starts later. Of equal bids, the rider who trails starts later, and then lots
  decide.
- **A stretch.** Each heat has a fresh slope of six stretches. On each, pick the long rim (grip 3),
  the face (grip 2) or the short chute (grip 1), and either brake (speed -1) or gather (speed +1).
  Speed starts at 2 and stays from 1 to 5. The stretch takes its length at 6 + 2 × speed meters a
  second, rounded up to a whole second.
- **The roll.** Danger is speed + ground + ruts - grip, and 1 more on a bend. Roll two dice. Below
  the danger you crash out of the heat. At the danger or 1 above it you wobble, and lose 2 seconds.
  A double six is always clean.
- **The ground.** The first sled on a line rolls a third die to expose it: 1 or 2 is ash (+0),
  3 cinders (+1), 4 rubble (+2), 5 boulders (+3) and 6 a vent (+4). It stays for the whole heat.
- **Ruts.** Every sled cuts a rut, even as it crashes. Each saves a second and adds 1 to the danger.
- **Points.** Finishers score 30, 12, 6 and 2, and a tie goes to whoever posted the time first. The
  most points after the last heat wins, and riders who are level share the title.

A computer rider works backward from the finish line to find its chance of making each time. It aims
for the time that's most worth its risk, allowing for the riders still to come, and aims again at
every stretch. While it can still beat the best time, it only aims at times that do. Its run is
printed with each aim, and a `?` there marks ground that it chose without having seen it.

## What's proved
- The odds of a crash, a wobble and a clean stretch are exactly the shares of the 216 rolls that end
  that way, and a ride is settled by the risk that was on offer. Every move can come off cleanly.
- If any move could still beat the best time, a computer rider chooses one that could.
- A finishing time is the sum of six stretches, each of which is the time on offer, plus 2 seconds
  for a wobble. A rider who crashes has no time.
- A fresh slope has no hazards in it. A ride exposes and ruts the line that was ridden and no other,
  and never changes exposed ground. So there's no hidden hazard for a computer rider to know, and
  its choice is a function of the slope, the posted times, its own run, its slot and its temper.
- The auction starts every rider once, a higher bid starts later, and everyone pays exactly their
  bid, which is never more than they have.
- A faster finish scores more than a slower one, and a crash scores nothing.

## What's only tested
- That the dice are fair, and that the screen prints the numbers above. A referee that shares no
  code with the game, test/referee.py, checks the odds, rolls, times, bids, standings and computer
  riders' choices in 300 whole contests.
- The formulas for time and danger, the ties between bids, and the loop that runs the heats and
  hands out the points.
- That computer riders' chances are right, and that they take no more risk than they need.
- Reading what you type.

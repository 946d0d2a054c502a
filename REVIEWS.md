# Reviews

## 2027-01-09, of 03d3b10
**No bug found.**

### What was tried
- 8,000 contests of 1 to 8 heats, with a player who reads the menus and is bold, careful or as slow
  as can be. All passed the checks in test/referee.py, which itself only plays four heats at random.
  The riders' best play was checked in the last two heats of 1,143 of them. 136 titles were shared,
  and 33 were settled on wins.
- All 396,678 moves of computer riders in those contests, against each move that was safer and no
  slower, without using the riders' own rule. That found only the first question below.
- Bids that are negative, fractional, huge or too dear, CR LF, odd case and spacing, an arrow key
  and Ctrl-D on a terminal, a last line with no end, a 300 MB line, closed input, a full disk, the
  game piped into itself, and wrong or repeated options.
- A contest of 5,000 heats, which took 8 s and kept to 80 columns.

### For the owner to decide
Each of these follows the rules as they're written. To see one, type its input a word to a line.
1. **Should a computer rider try to wobble?** In the last heat it sometimes takes a riskier move
   that's no quicker, since a wobble would put the best time out of reach and so free it from having
   to chase that time. It does raise its chance of the title, but looks like a blunder. That was 42
   moves in the 8,000 contests. With `--heats 2 --seed 5610` and `1 6 6 6 3 6 6 5 6`, Bruno is last
   down and needs only a finish. At Ash Apron he takes chute brake (10s, 3/36 to crash) over face
   brake (10s, no risk of a crash), for a title chance of 51% against 49%. He crashes, and loses the
   title. Of the 532 riders who were last down and needed only a finish, 105 crashed.
2. **Should a chaser's bid allow for the tie-break?** This is NOTES.md's open question, and it does
   decide titles. With `--heats 3 --seed 317` and `9 4 2 5 4 5 3 20 2 2 1 4 2 3 0 6`, Tephra trails
   by 27, bids 3 and is `out of reach` before anyone has finished. Tephra then wins the heat, draws
   level on 46, and loses on wins. The question's other half seems harmless. In 594 last heats that
   were set up with a leader by exactly 30, the leader was never caught, and crashed only 4 times.
3. **Should a rider who trails by just over 30 bid at all?** The leader's own bid often brings the
   gap within 30, and the rider's usual bid then puts it out of reach again. Computer riders lost
   their last hope that way about 650 times in the 8,000 contests. With `--heats 2 --seed 1050` and
   `5 4 2 3 4 3 5 6 4 5 4 4`, Bruno trails by 31 and bids 7, while the leader bids 3. He wins the
   heat and ends on 32 against 49, so there it cost him a hope, and not the title itself.

## 2027-01-09, of 5046f89
**No bug found.** This review looked where the one above didn't. Its three questions are still open.

### What was tried
- 30,000 contests of 2 to 4 heats. The standings and last lines were right, including 5 titles
  shared three ways. The widest line had exactly 80 columns.
- The lots, in 18,600 ties of two, three or four riders. Every order came up about equally often,
  and the rider with more wins started later in 37 of 78 ties.
- All 1,282,326 moves of computer riders in those contests, against each move that was quicker and
  no likelier to crash. That found question 2 below, and 128 more cases like question 1 above. In
  43,134 moves on the last stretch, the last rider down never passed over one that was better for
  some place and no worse for any.
- A player who thinks for 11 minutes, and output that isn't read for as long. Also suspending and
  resuming, other signals, non-blocking pipes, a socket, input that comes a byte at a time, other
  locales, and 60 spellings of bids, moves and requests, such as `+3`, `0x3` and `gather chute`.
- Whether a dull plan pays. It doesn't: always bidding 0 and taking rim brake won 66 of 3,000
  contests of four heats outright, and 3 of 1,000 contests of twenty.

### For the owner to decide
Each of these follows the rules as they're written. To see one, type its input a word to a line.
1. **Should one stray key be able to spend points or end the contest?** The digits 1 to 6 are both
   moves and bids, so a move that's typed twice, or typed ahead, becomes the next heat's bid if the
   run has just ended. With `--heats 2 --seed 12` and `4 4 4 4 4`, the fourth 4 crashes and the
   fifth pays 4 of the player's 11 points. And `q`, the key below 1 and 2, abandons the contest
   without asking. The only way back from either is to type it all again with the same seed.
2. **At the same odds, should a computer rider always take the quicker move?** Where it rates two
   times alike, it may take the slower one, even with riders to come. With `--heats 2 --seed 106906`
   and `15 4 3 2 1 4 6`, Vesna ends with rim gather (9s) over chute brake (8s), though both have the
   same odds of a crash and of a wobble. She posts 63s where the same dice would have given 62s, and
   the player beats her with 62s. With riders to come, that was 20 moves on the last stretch in the
   30,000 contests.
3. **Should a computer rider expect more crashes behind it in the last heat?** By README.md's rule
   it nearly always gives each rider to come a 10% chance of crashing. The computer riders who
   started 2nd to 4th in a last heat crashed in 40% of 67,783 runs. So an early rider is likely to
   underrate a slow, safe finish. How many titles that costs wasn't measured.

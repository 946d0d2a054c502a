// How computer riders bid.
import random
import ./scoring { prize_for }
import ./standings { HeatsLeft, Points, Rider, Standings }
import ./tempers { Temper }

// What a rider who can still catch the leader adds to their bid in the last heat.
const chaser_raise = 4

// `table` is the standings before the auction, and `heats_left` counts this one.
pub fn bid(
  temper: Temper,
  table: Standings,
  rider: Rider,
  heats_left: HeatsLeft,
  edit rng: random.Rng,
) -> Points {
  claim result <= table.points(rider)
  claim bid_for(temper.lowest_bid, table, rider, heats_left)
    <= result
    <= bid_for(temper.highest_bid, table, rider, heats_left)

  // Nobody bids away a lead that can't be passed on points, or a last gap that a win would close.
  // A lead of exactly 30 for each heat left can still be matched, and then lost on wins.
  spec margin = table.lead(rider)
  claim if margin >= 30 * heats_left { margin - result >= 30 * heats_left }
  claim if heats_left == 1 and -30 <= margin < 0 { margin - result + 30 >= 0 }

  // This is drawn even when it isn't used, so that the standings don't change the dice that follow.
  usual = rng.between(temper.lowest_bid, temper.highest_bid)
  points = table.points(rider)
  lead = table.lead(rider)
  top_prize = prize_for(1)

  // A contest can have so many heats that multiplying would overflow.
  if lead / top_prize >= heats_left { return 0 }
  if heats_left > 1 or lead >= 0 { return min(usual, points) }

  // A chaser who would lose a tie, even with this heat's win, has to end a point ahead.
  leader = table.best_score()
  loses_tie = table.wins(rider) + 1 < leader.wins
  needed = leader.points + if loses_tie { 1 } else { 0 }

  // A rider with nothing to spare bids 0, since the leader's own bid may yet bring them in reach.
  spare = max(points + top_prize - needed, 0)
  min(min(usual + chaser_raise, spare), points)
}

// The rule in NOTES.md, for a rider whose usual random bid is `usual`.
pub spec fn bid_for(usual: Int, table: Standings, rider: Rider, heats_left: Int) -> Int {
  points = table.points(rider)
  lead = table.lead(rider)
  gap = -lead
  if lead >= 30 * heats_left or (heats_left == 1 and gap > 30) { return 0 }

  would_lose_tie = any other: Rider {
    table.points(other) == points + gap and table.wins(rider) + 1 < table.wins(other)
  }

  limit = if would_lose_tie { max(29 - gap, 0) } else { 30 - gap }
  min(if heats_left == 1 and 1 <= gap <= 30 { min(usual + 4, limit) } else { usual }, points)
}

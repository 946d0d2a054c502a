// The riders' points and wins, and the auction in which they spend points on the starting order.
import random
import ./scoring { Prize, Times, prize_for, rider_count }

pub table Rider | title: Str {
  you           | "You"
  vesna         | "Vesna"
  bruno         | "Bruno"
  tephra        | "Tephra"
}

pub const starting_points = 15

pub type Points = Int where it >= 0
pub type Wins = Int where it >= 0

// Scores are compared by points, and then by wins.
pub data Score { points: Points, wins: Wins = 0 }

pub Score is Ordered

pub type Scores = [Score; rider_count]

// A rider wins a heat by taking its top prize.
pub fn Score.with_prize(self, prize: Prize) -> Score {
  Score { points: @points + prize, wins: @wins + if prize == prize_for(1) { 1 } else { 0 } }
}

// This counts the heat that's being played, so it's 1 in the last.
pub type HeatsLeft = Int where it >= 1

// Each rider's sealed bid, in the order of `Rider.all`.
pub type Bids = [Points; rider_count]

// `scores` is in the order of `Rider.all`.
pub type Standings { scores: Scores }

pub fn Standings.new() -> Standings {
  claim every rider: Rider { result.points(rider) == 15 and result.wins(rider) == 0 }

  Standings { scores: [Score { points: starting_points }; rider_count] }
}

pub fn Standings.score(self, rider: Rider) -> Score { @scores[Int(rider)] }

pub fn Standings.points(self, rider: Rider) -> Points { @score(rider).points }

pub fn Standings.wins(self, rider: Rider) -> Wins { @score(rider).wins }

// Each rider's score, in starting order.
pub fn Standings.in_order(self, order: [Rider]) -> Scores {
  require order.size == rider_count

  [@score(order[0]), @score(order[1]), @score(order[2]), @score(order[3])]
}

pub fn Standings.can_afford(self, rider: Rider, bid: Int) -> Bool { 0 <= bid <= @points(rider) }

// Takes every bid, and returns the riders in starting order. Of two equal bids, the rider with
// fewer points starts later, and lots decide what's still level. Wins play no part.
pub fn Standings.hold_auction(edit self, bids: Bids, edit rng: random.Rng) -> List<Rider> {
  proved require every rider in Rider.all { @can_afford(rider, bids[Int(rider)]) }

  claim every rider: Rider {
    @points(rider) == (old self).points(rider) - bids[Int(rider)]
  }

  claim every rider: Rider { @wins(rider) == (old self).wins(rider) }

  claim is_permutation(result, Rider.all)
  claim every a in 0..result.size, b in 0..result.size {
    if bids[Int(result[a])] > bids[Int(result[b])] { a > b }
  }

  claim every a in 0..result.size, b in 0..result.size {
    is_level = bids[Int(result[a])] == bids[Int(result[b])]
    if is_level and (old self).points(result[a]) < (old self).points(result[b]) { a > b }
  }

  var order = copy Rider.all[..]
  rng.shuffle(edit order)
  order.sort_by(rider => (bids[Int(rider)], -@points(rider)))
  for index in 0..rider_count { @scores[index].points -= bids[index] }
  order
}

pub fn Standings.award(edit self, rider: Rider, prize: Prize) {
  claim every other: Rider {
    @points(other) == (old self).points(other) + if other == rider { prize } else { 0 }
  }

  claim every other: Rider {
    @wins(other) == (old self).wins(other) + if other == rider and prize == 30 { 1 } else { 0 }
  }

  @scores[Int(rider)] = @score(rider).with_prize(prize)
}

// `times` is in starting order.
pub fn Standings.award_heat(edit self, order: [Rider], times: Times) {
  proved require is_permutation(order, Rider.all)
  claim every slot, rider in order {
    prize = scoring.points(times, slot)
    @points(rider) == (old self).points(rider) + prize
      and @wins(rider) == (old self).wins(rider) + if prize == 30 { 1 } else { 0 }
  }

  for slot, rider in order {
    invariant every other_slot, other in order {
      prize = if other_slot < slot { scoring.points(times, other_slot) } else { 0 }
      @points(other) == (old self).points(other) + prize
        and @wins(other) == (old self).wins(other) + if prize == 30 { 1 } else { 0 }
    }

    @award(rider, scoring.points(times, slot))
  }
}

// How many points the rider is ahead of the best of the others. It's negative for one who trails.
pub fn Standings.lead(self, rider: Rider) -> Int {
  claim every other: Rider { other == rider or result <= @points(rider) - @points(other) }
  claim any other: Rider { other != rider and result == @points(rider) - @points(other) }

  var most = 0
  for other in Rider.all {
    if other != rider { most = max(most, @points(other)) }
  }

  @points(rider) - most
}

// The score of whoever ranks first.
pub fn Standings.best_score(self) -> Score {
  max(max(@scores[0], @scores[1]), max(@scores[2], @scores[3]))
}

// Riders who are level on both points and wins share a rank.
pub fn Standings.rank(self, rider: Rider) -> Int {
  claim (result == 1) == @is_first(rider)

  1 + Rider.all.count(other => @score(other) > @score(rider))
}

pub spec fn Standings.is_first(self, rider: Rider) -> Bool {
  every other: Rider {
    @points(other) < @points(rider)
      or (@points(other) == @points(rider) and @wins(other) <= @wins(rider))
  }
}

pub proof fn wins_only_break_ties(table: Standings, a: Rider, b: Rider) {
  // No number of wins lifts a rider above, or level with, one who has more points.
  claim if table.points(a) > table.points(b) { table.rank(a) < table.rank(b) }

  claim if table.points(a) == table.points(b) {
    (table.rank(a) < table.rank(b)) == (table.wins(a) > table.wins(b))
      and (table.rank(a) == table.rank(b)) == (table.wins(a) == table.wins(b))
  }
}

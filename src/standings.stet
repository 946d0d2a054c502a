// The riders' points, and the auction in which they spend them on the starting order.
import random
import ./scoring { Prize, Times, rider_count }

pub table Rider | title: Str {
  you           | "You"
  vesna         | "Vesna"
  bruno         | "Bruno"
  tephra        | "Tephra"
}

pub const starting_points = 15

pub type Points = Int where it >= 0

// This counts the heat that's being played, so it's 1 in the last.
pub type HeatsLeft = Int where it >= 1

// Each rider's sealed bid, in the order of `Rider.all`.
pub type Bids = [Points; rider_count]

pub type Standings { totals: [Points; rider_count] = [starting_points; rider_count] }

pub fn Standings.new() -> Standings {
  claim every rider: Rider { result.points(rider) == 15 }

  Standings {}
}

pub fn Standings.points(self, rider: Rider) -> Points { @totals[Int(rider)] }

// Each rider's points, in starting order.
pub fn Standings.in_order(self, order: [Rider]) -> [Points; rider_count] {
  require order.size == rider_count

  [@points(order[0]), @points(order[1]), @points(order[2]), @points(order[3])]
}

pub fn Standings.can_afford(self, rider: Rider, bid: Int) -> Bool { 0 <= bid <= @points(rider) }

// Takes every bid, and returns the riders in starting order. Of two equal bids, the rider with
// fewer points starts later, and lots decide what's still level.
pub fn Standings.hold_auction(edit self, bids: Bids, edit rng: random.Rng) -> List<Rider> {
  proved require every rider in Rider.all { @can_afford(rider, bids[Int(rider)]) }

  claim every rider: Rider {
    @points(rider) == (old self).points(rider) - bids[Int(rider)]
  }

  claim is_permutation(result, Rider.all)
  claim every a in 0..result.size, b in 0..result.size {
    if bids[Int(result[a])] > bids[Int(result[b])] { a > b }
  }

  claim every a in 0..result.size, b in 0..result.size {
    is_level = bids[Int(result[a])] == bids[Int(result[b])]
    if is_level and (old self).points(result[a]) < (old self).points(result[b]) { a > b }
  }

  var order = copy Rider.all[..]
  rng.shuffle(edit order)
  order.sort_by(rider => (bids[Int(rider)], -@points(rider)))
  for index in 0..rider_count { @totals[index] -= bids[index] }
  order
}

pub fn Standings.award(edit self, rider: Rider, prize: Prize) {
  claim every other: Rider {
    @points(other) == (old self).points(other) + if other == rider { prize } else { 0 }
  }

  @totals[Int(rider)] += prize
}

// `times` is in starting order.
pub fn Standings.award_heat(edit self, order: [Rider], times: Times) {
  proved require is_permutation(order, Rider.all)
  claim every slot, rider in order {
    @points(rider) == (old self).points(rider) + scoring.points(times, slot)
  }

  for slot, rider in order {
    invariant every other_slot, other in order {
      prize = if other_slot < slot { scoring.points(times, other_slot) } else { 0 }
      @points(other) == (old self).points(other) + prize
    }

    @award(rider, scoring.points(times, slot))
  }
}

// How far the rider is ahead of the best of the others. It's negative for one who trails.
pub fn Standings.lead(self, rider: Rider) -> Int {
  claim every other: Rider { other == rider or result <= @points(rider) - @points(other) }
  claim any other: Rider { other != rider and result == @points(rider) - @points(other) }

  var most = 0
  for other in Rider.all {
    if other != rider { most = max(most, @points(other)) }
  }

  @points(rider) - most
}

// Riders who are level on points share a rank.
pub fn Standings.rank(self, rider: Rider) -> Int {
  claim (result == 1) == every other: Rider { @points(other) <= @points(rider) }

  1 + Rider.all.count(other => @points(other) > @points(rider))
}

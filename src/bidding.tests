import ./dice
import ./standings { Wins, standings_of }
import ./tempers { temper_of }

// To show that wins play no part in a bid, a test tries it with each of these.
const assorted_wins: List<[Wins; 4]> = [[0, 0, 0, 0], [3, 0, 1, 2], [0, 3, 2, 1]]

// The lowest and highest bids of Vesna, Bruno and Tephra. The player's score comes first.
fn bid_ranges(points: [Points; 4], wins: [Wins; 4], heats_left: HeatsLeft) -> List<(Int, Int)> {
  table = standings_of(points, wins)
  var rng = random.new(1), ranges = List<(Int, Int)>()
  for rider in Rider.all {
    temper = temper_of(rider) else continue
    var bids = List<Int>()
    for _ in 0..200 { bids.push(bid(temper, table, rider, heats_left, edit rng)) }

    bids.sort()
    ranges.push((bids[0], bids[199]))
  }

  ranges
}

test "a rider with few points bids what they have" (seed: Int) {
  var rng = random.new(seed)
  expect bid(:reckless, standings_of([1; 4]), :bruno, 4, edit rng) == 1
  expect bid(:reckless, standings_of([0; 4]), :bruno, 4, edit rng) == 0
  expect 3 <= bid(:reckless, standings_of([100; 4]), :bruno, 4, edit rng) <= 8
}

test "in the last heat, a rider who can catch the leader bids more, and keeps the gap in reach" {
  // With these wins, no chaser would lose a tie.
  tie_safe_wins: [Wins; 4] = each([0, 0, 0, 0], [1, 3, 0, 2])
  expect bid_ranges([50, 45, 26, 6], tie_safe_wins, 1) == [(6, 10), (6, 6), (0, 0)]

  wins = each(assorted_wins)
  expect bid_ranges([20, 72, 42, 30], wins, 1) == [(0, 0), (0, 0), (0, 0)]
  expect bid_ranges([20, 20, 19, 3], wins, 1) == [(2, 6), (7, 12), (3, 3)]
  expect bid_ranges([20, 71, 42, 40], wins, 1) == [(2, 6), (1, 1), (0, 0)]
}

// Vesna has no wins. Bruno has 50 points and 1 win, and the player has 50 too.
fn vesna_bids(points: Points, your_wins: Wins) -> (Int, Int) {
  // Tephra has the most wins, but doesn't lead on points.
  bid_ranges([50, points, 50, 49], [your_wins, 0, 1, 3], 1)[0]
}

test vesna_bids {
  40, 2 => (6, 10)
  22, 2 => (1, 1)
  21, 2 => (0, 0)
  20, 2 => (0, 0)
  19, 2 => (0, 0)
  22, 1 => (2, 2)
  21, 1 => (1, 1)
  20, 1 => (0, 0)
  19, 1 => (0, 0)
}

test "a rider who trails by more than 30 bids nothing, but only in the last heat" {
  wins = each(assorted_wins)
  expect bid_ranges([50, 19, 10, 5], wins, 1) == [(0, 0), (0, 0), (0, 0)]
  expect bid_ranges([50, 19, 10, 5], wins, 2) == [(2, 6), (3, 8), (0, 5)]
}

test "in any heat, a rider who can't be passed on points bids nothing" {
  wins = each(assorted_wins)
  expect bid_ranges([20, 20, 80, 10], wins, 2) == [(2, 6), (0, 0), (0, 5)]
  expect bid_ranges([20, 20, 79, 10], wins, 2) == [(2, 6), (3, 8), (0, 5)]
  expect bid_ranges([20, 20, 40, 10], wins, 2) == [(2, 6), (3, 8), (0, 5)]
  expect bid_ranges([20, 20, 80, 10], wins, Int.max_value()) == [(2, 6), (3, 8), (0, 5)]
}

test "a bid of nothing doesn't change the dice that follow" (seed: Int) {
  var safe = random.new(seed), level = random.new(seed)
  _ = bid(:steady, standings_of([40, 100, 40, 40]), :vesna, 2, edit safe)
  _ = bid(:steady, standings_of([100; 4]), :vesna, 2, edit level)
  expect dice.throw(edit safe) == dice.throw(edit level)
}

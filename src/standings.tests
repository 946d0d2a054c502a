import ./samples { scores_of }

// The player comes first, and then Vesna, Bruno and Tephra. Other modules' tests use this too, but
// only here can it set the scores.
pub fn standings_of(points: [Points; 4], wins: [Wins; 4] = [0; 4]) -> Standings {
  Standings { scores: scores_of(points, wins) }
}

test "the highest bid starts last, and everyone pays" (seed: Int) {
  var table = Standings.new(), rng = random.new(seed)
  expect table.hold_auction([15, 0, 4, 2], edit rng) == [Rider.vesna, :tephra, :bruno, :you]
  expect table == standings_of([0, 15, 11, 13])
}

test "of two equal bids, the rider who trails starts later" (seed: Int) {
  var table = standings_of([20, 40, 10, 30]), rng = random.new(seed)
  expect table.hold_auction([3, 3, 3, 3], edit rng) == [Rider.vesna, :tephra, :you, :bruno]
}

test "wins rank a rider higher, but lots still settle equal bids" {
  var later = Set<Rider>()
  for seed in 0..20 {
    var table = standings_of([33, 33, 20, 10], [0, 1, 1, 0]), rng = random.new(seed)
    expect table.rank(:vesna) == 1 and table.rank(:you) == 2
    later.add(table.hold_auction([4, 4, 3, 0], edit rng)[3])
  }

  expect later == Set.of([Rider.you, :vesna])
}

test "wins never change the starting order" (seed: Int, wins: [Wins; 4]) {
  var table = standings_of([33, 33, 33, 20], wins), rng = random.new(seed)
  var winless = standings_of([33, 33, 33, 20]), same_rng = random.new(seed)
  expect table.hold_auction([4; 4], edit rng) == winless.hold_auction([4; 4], edit same_rng)
}

test "lots give each order as often as any other when all else is level" {
  var orders = Map<List<Rider>, Int>(), rng = random.new(1)
  for _ in 0..24 * 1000 {
    var table = Standings.new()
    orders.increment(table.hold_auction([0, 0, 0, 0], edit rng))
  }

  expect orders.size == 24

  // One standard deviation is 31.
  expect orders.all((_, count) => 870 <= count <= 1130)
}

test "a bid is from nothing up to all of a rider's points" {
  expect [-1, 0, 15, 16].map(bid => Standings.new().can_afford(:you, bid))
    == [false, true, true, false]
}

test "a heat's prizes go by the starting order" {
  var table = Standings.new()
  table.award_heat([Rider.bruno, :you, :tephra, :vesna], [50, none, 48, 50])
  expect table == standings_of([15, 15 + 6, 15 + 12, 15 + 30], [0, 0, 0, 1])
}

test "of equal times only the first wins the heat, and nobody does if everyone crashes" {
  var table = Standings.new()
  order = [Rider.bruno, :vesna, :you, :tephra]
  table.award_heat(order, [none, 44, 44, none])
  expect Rider.all.map(rider => table.wins(rider)) == [0, 1, 0, 0]
  table.award_heat(order, [none; 4])
  expect Rider.all.map(rider => table.wins(rider)) == [0, 1, 0, 0]
}

test "prizes accumulate, and level riders share a rank" {
  var table = Standings.new()
  table.award(:you, 10)
  table.award(:you, 15)
  table.award(:bruno, 25)
  table.award(:tephra, 5)
  expect Rider.all.map(rider => table.rank(rider)) == [1, 4, 1, 3]
}

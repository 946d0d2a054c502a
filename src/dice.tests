fn on_rubble(difficulty: Difficulty, first: Die, second: Die) -> Outcome {
  Risk { difficulty, ground: :rubble }.outcome(Roll { ground: 6, first, second })
}

test on_rubble {
  3, 2, 2 => :crash
  3, 2, 3 => :wobble
  3, 3, 3 => :wobble
  3, 3, 4 => :clean
  8, 5, 6 => :wobble
  8, 6, 6 => :clean
}

test "the ground die decides ground that nobody has ridden" {
  risk = Risk { difficulty: 3, ground: none }
  expect risk.outcome(Roll { ground: 1, first: 3, second: 3 }) == :clean
  expect risk.outcome(Roll { ground: 6, first: 3, second: 3 }) == :crash
}

test "odds that were worked out by hand" {
  expect Risk { difficulty: 3, ground: :rubble }.odds()
    == Odds { clean: 126, wobble: 54, crash: 36 }
  expect Risk { difficulty: 3, ground: none }.odds().crash == 1 + 1 + 3 + 6 + 10 + 15
  expect Risk { difficulty: -2, ground: :ash }.odds() == Odds { clean: 216, wobble: 0, crash: 0 }
  expect Risk { difficulty: 8, ground: :vent }.odds() == Odds { clean: 6, wobble: 0, crash: 210 }
}

test "each of the 216 rolls comes up as often as any other" {
  var rng = random.new(1), counts = Map<Roll, Int>()
  for _ in 0..roll_count * 1000 { counts.increment(throw(edit rng)) }
  expect counts.size == roll_count

  // One standard deviation is 32.
  expect counts.all((_, count) => 870 <= count <= 1130)
}

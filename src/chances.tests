import ./samples { ridden_slope, sample_slope }

// Searches forward through every move and every outcome.
fn plain_ways(course: Slope, at: Int, speed: Speed, seconds: Int) -> Int {
  if seconds < 0 { return 0 }
  if at == 6 { return 1 }

  var most = 0
  for move in all_moves {
    attempt = runs.attempt(course, at, speed, move)
    odds = attempt.risk.odds()
    clean = plain_ways(course, at + 1, attempt.speed, seconds - attempt.seconds)
    wobble = plain_ways(course, at + 1, attempt.speed, seconds - attempt.seconds - 2)
    most = max(most, odds.clean * clean + odds.wobble * wobble)
  }

  most
}

type Seconds = Int where 0 <= it <= 60

test "the last three stretches match a plain search" (seed: Int, speed: Speed, seconds: Seconds) {
  course = ridden_slope(seed)
  chances = Chances.new(course)
  for at in 3..6 {
    expect chances.ways_from(at, speed, seconds) == plain_ways(course, at, speed, seconds)
  }
}

test "a whole run matches a plain search" {
  course = ridden_slope(3)
  expect Chances.new(course).ways_from(0, 2, 55) == plain_ways(course, 0, 2, 55) > 0
}

test "there's no chance below the earliest time, and more time never hurts" {
  chances = Chances.new(sample_slope())
  expect chances.within(0, 2, 42) == 0.0
  expect chances.within(0, 2, 43) > 0.0
  for seconds in 0..200 {
    expect chances.within(0, 2, seconds) <= chances.within(0, 2, seconds + 1) <= 1.0
  }
}

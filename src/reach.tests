import ./chances { Chances }
import ./samples { ridden_slope, sample_slope, sure_roll }

test "the earliest finish counts the clock, the move and a flat-out rest" {
  var course = sample_slope(), run = Run.new()
  expect earliest_finish(course, run, Move { line: :chute, pace: :gather }) == 43
  _ = run.ride(edit course, Move { line: :rim, pace: :brake }, sure_roll)
  expect earliest_finish(course, run, Move { line: :face, pace: :gather })
    == 17 + 9 + 14 + 6 + 4 + 9
}

test "the earliest finish is the first time that has any chance" (seed: Int) {
  course = ridden_slope(seed)
  chances = Chances.new(course)
  for move in all_moves {
    time = earliest_finish(course, Run.new(), move)
    next = runs.offer(course, 0, runs.start_speed, move)
    expect chances.ways_with(next, time) > 0
    expect chances.ways_with(next, time - 1) == 0
  }
}

import ./samples { sample_slope, sure_roll }
import ./slope { Site, max_ruts }

const dive = Move { line: :chute, pace: :gather }
const crawl = Move { line: :rim, pace: :brake }

test "speed builds to its top, and the stretches add up to the time" {
  var course = sample_slope(), run = Run.new()
  for speed in [3, 4, 5, 5, 5, 5] {
    expect run.finishing_time() is none
    _ = run.ride(edit course, dive, sure_roll)
    expect run.speed == speed
  }

  expect run.splits == [10, 5, 10, 5, 4, 9]
  expect run.finishing_time() == 43
}

test "braking never stops the sled" {
  expect attempt(sample_slope(), 0, 1, crawl)
    == Attempt { speed: 1, seconds: 17, risk: Risk { difficulty: -2, ground: none } }
}

test "a bend is one harder" {
  expect attempt(sample_slope(), 0, 3, dive).risk.difficulty == 3
  expect attempt(sample_slope(), 1, 3, dive).risk.difficulty == 4
}

test "a wobble costs two seconds" {
  var course = sample_slope(), run = Run.new()
  leg = run.ride(edit course, dive, Roll { ground: 1, first: 1, second: 1 })
  expect leg.outcome == :wobble
  expect run.splits == [12]
}

test "a crash ends the run, and leaves its hazard and a quicker, harder line to the next rider" {
  var course = sample_slope(), run = Run.new()
  _ = run.ride(edit course, dive, Roll { ground: 6, first: 2, second: 3 })
  expect run.is_over() and run.finishing_time() is none
  expect attempt(course, 0, start_speed, dive)
    == Attempt { speed: 3, seconds: 9, risk: Risk { difficulty: 3, ground: :vent } }

  var next = Run.new()
  expect next.ride(edit course, dive, sure_roll).ground == :vent
}

test "every move on every site stays within its ranges, however deep the ruts" {
  var course = Slope.new([each(Site.all); stretch_count])
  for _ in 0..=max_ruts {
    for move in all_moves {
      for speed in 1..=top_speed { expect attempt(course, 0, speed, move).seconds >= 1 }
    }

    for line in Line.all { course.cut(0, line, :vent) }
  }
}

import ./samples { sample_slope, sure_roll }
import ./slope { Site, max_ruts }

const dive = Move { line: :chute, pace: :gather }
const crawl = Move { line: :rim, pace: :brake }

test "speed builds to its top, and the stretches add up to the time" {
  var course = sample_slope(), run = Run.new()
  for speed in [3, 4, 5, 5, 5, 5] {
    expect run.finishing_time() is none
    _ = run.ride(edit course, dive, sure_roll)
    expect run.speed == speed
  }

  expect run.splits == [10, 5, 10, 5, 4, 9]
  expect run.finishing_time() == 43
}

test "braking never stops the sled" {
  expect attempt(sample_slope(), 0, 1, crawl)
    == Attempt { speed: 1, seconds: 17, risk: Risk { difficulty: -2, ground: none } }
}

test "a bend is one harder" {
  expect attempt(sample_slope(), 0, 3, dive).risk.difficulty == 3
  expect attempt(sample_slope(), 1, 3, dive).risk.difficulty == 4
}

test "a wobble costs two seconds" {
  var course = sample_slope(), run = Run.new()
  leg = run.ride(edit course, dive, Roll { ground: 1, first: 1, second: 1 })
  expect leg.outcome == :wobble
  expect run.splits == [12]
}

test "a crash ends the run, and leaves its hazard and a quicker, harder line to the next rider" {
  var course = sample_slope(), run = Run.new()
  _ = run.ride(edit course, dive, Roll { ground: 6, first: 2, second: 3 })
  expect run.is_over() and run.finishing_time() is none
  expect attempt(course, 0, start_speed, dive)
    == Attempt { speed: 3, seconds: 9, risk: Risk { difficulty: 3, ground: :vent } }

  var next = Run.new()
  expect next.ride(edit course, dive, sure_roll).ground == :vent
}

test "every move on every site stays within its ranges, however deep the ruts" {
  var course = Slope.new([each(Site.all); stretch_count])
  for _ in 0..=max_ruts {
    for move in all_moves {
      for speed in 1..=top_speed { expect attempt(course, 0, speed, move).seconds >= 1 }
    }

    for line in Line.all { course.cut(0, line, :vent) }
  }
}

test "a move is outclassed by one that's better in some way and worse in none" {
  (face, chute) = (Move { line: :face, pace: :brake }, Move { line: :chute, pace: :brake })
  var course = sample_slope()

  // At speed 1 neither the face nor the rim can crash, and the face is quicker and always clean.
  course.cut(0, :face, :ash)
  expect outclasses(course, 0, 1, face, crawl)

  // With a second rut it's quicker still, but wobbles more than the rim.
  course.cut(0, :face, :ash)
  expect not outclasses(course, 0, 1, face, crawl) and not outclasses(course, 0, 1, crawl, face)

  // At speed 3 the face and the chute both take 10s, and the face is safer.
  course.cut(0, :chute, :rubble)
  expect outclasses(course, 0, 3, face, chute)
  expect not outclasses(course, 0, 3, chute, face) and not outclasses(course, 0, 3, face, face)
}

test "a move that leaves another speed only outclasses on the last stretch" {
  // From speed 3 these have the same odds, and take 8s and 9s.
  course = Slope.new([Site.glass_gully; stretch_count])
  (quick, slow) = (Move { line: :chute, pace: :brake }, Move { line: :rim, pace: :gather })
  at = each(0..stretch_count)
  expect outclasses(course, at, 3, quick, slow) == (at == 5)
}

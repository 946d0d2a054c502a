import ./dice { Roll }
import ./runs { all_moves }
import ./samples {
  CloseScores, apron_run, dunes_run, ridden_slope, sample_slope, sure_roll, scores_of,
}
import ./scoring { Slot, Times, time_to_beat }
import ./standings { Points, Rider, Scores }
import ./tempers { temper_of }

type Best = Int where 25 <= it <= 90

// --- Riding for a time ---

// Rides with perfect luck, and returns the time and the chance of getting down with those moves.
fn lucky_run(times: Times, slot: Slot, temper: Temper) -> (Int, F64) {
  var view = View { course: sample_slope(), times, slot }, run = Run.new(), upright = 1.0
  while not run.is_over() {
    move = decide(view, run, temper).move
    leg = run.ride(edit view.course, move, sure_roll)
    upright *= F64(216 - leg.attempt.risk.odds().crash) / 216.0
  }

  (run.clock(), upright)
}

fn chasing(best: Int) -> (Int, F64) { lucky_run([best, none, none, none], 3, :thrifty) }

test "a rider takes only as much risk as the time to beat calls for" {
  var upright_before = 0.0
  for best in [44, 50, 60, 70, 85] {
    (time, upright) = chasing(best)
    expect time < best
    expect upright > upright_before
    upright_before = upright
  }
}

test "a rider goes flat out when nothing less can win, but not for a tie" {
  expect chasing(44).0 == 43
  expect chasing(43).1 > 0.9
}

test "a rider who can't win races for the next place" {
  expect 43 < lucky_run([30, 70, none, none], 3, :thrifty).0 < 70
}

test "the first rider allows for those to come, and a reckless one more so" {
  alone = lucky_run([none; 4], 3, :thrifty).0
  thrifty = lucky_run([none; 4], 0, :thrifty).0
  reckless = lucky_run([none; 4], 0, :reckless).0
  expect reckless < thrifty < alone
}

test "Bruno values a win well above its points, Vesna a little, and Tephra no more" {
  wins = [Rider.bruno, :vesna, :tephra]
    .filter_map(rider => temper_of(rider))
    .map(temper => expected_prize(temper, 1, 0, 0.0))
  expect wins == [60.0, 35.0, 30.0]
}

test "a rider steers around an exposed vent, and into exposed ash" {
  var view = View { course: sample_slope(), times: [55, none, none, none], slot: 3 }
  line = decide(view, Run.new(), :steady).move.line

  var smooth = copy view
  smooth.course.cut(0, line, :ash)
  expect decide(smooth, Run.new(), :steady).move.line == line

  view.course.cut(0, line, :vent)
  expect decide(view, Run.new(), :steady).move.line != line
}

// The chance table knows nothing of `earliest_finish`, so it's a second opinion on what can win.
test "a rider with any chance to win keeps one" (seed: Int, best: Best, temper: Temper) {
  var view = View { course: ridden_slope(seed), times: [best, none, none, none], slot: 1 }
  var run = Run.new(), rng = random.stream(seed, 1)
  while not run.is_over() {
    chances = Chances.new(view.course)
    left = best - 1 - run.clock()
    move = decide(view, run, temper).move
    offer = runs.offer(view.course, run.at(), run.speed, move)
    expect (chances.ways_with(offer, left) > 0) == (chances.within(run.at(), run.speed, left) > 0.0)
    _ = run.ride(edit view.course, move, dice.throw(edit rng))
  }
}

// --- Avoiding needless risk ---

// The last rider's move on the last stretch, after five clean chutes that end with some braking.
fn last_move(take course: Slope, brakes: Int, seconds_to_spare: Int) -> Move {
  var run = Run.new()
  for at in 0..5 {
    pace: runs.Pace = if at < 5 - brakes { :gather } else { :brake }
    _ = run.ride(edit course, Move { line: :chute, pace }, sure_roll)
  }

  times: Times = [run.clock() + seconds_to_spare + 1, none, none, none]
  decide(View { course, times, slot: 3 }, run, :reckless).move
}

test "of two moves with the same chance to win, the last rider takes the safer" {
  // Gathering down the chute wins unless it crashes, which is 58 rolls. Braking loses with 58 rolls
  // too, but 38 of them are wobbles, which still score. The vent rules out the rim.
  var course = sample_slope()
  course.cut(5, :rim, :vent)
  expect last_move(course, 1, 11) == Move { line: :chute, pace: :brake }
}

test "the last rider takes the safer move even if it wins by less" {
  // Both win 30 times in 36. Gathering takes 9s or 11s and crashes 6 times, and braking takes 12s
  // and crashes once.
  var course = sample_slope()
  course.cut(5, :chute, :cinders)
  expect last_move(course, 2, 12) == Move { line: :chute, pace: :brake }
}

// Whether another move is likelier to get down, and no less likely to make any time that matters.
// Every second matters while riders are to come, but the last has only the posted times to beat.
fn is_needless_risk(view: View, run: Run, chosen: Move) -> Bool {
  chances = Chances.new(view.course)
  times_that_matter = List
    .filled_by(slowest_time, time => time)
    .filter(time => { view.slot < 3 or view.times.has(time + 1) })

  taken = runs.offer(view.course, run.at(), run.speed, chosen)
  all_moves.any(move => {
    other = runs.offer(view.course, run.at(), run.speed, move)
    ways_within(chances, run, other, slowest_time) > ways_within(chances, run, taken, slowest_time)
      and times_that_matter.all(time => {
        ways_within(chances, run, other, time) >= ways_within(chances, run, taken, time)
      })
  })
}

fn ways_within(chances: Chances, run: Run, offer: runs.Offer, time: Int) -> Int {
  chances.ways_with(offer, time - run.clock())
}

test "no rider takes a risk that buys nothing" (seed: Int, tempers: [Temper; 4]) {
  var rng = random.new(seed)
  for _ in 0..5 {
    var view = View { course: slope.draw(edit rng), times: [none; 4], slot: 0 }
    for slot, temper in tempers {
      view.slot = slot
      var run = Run.new()
      while not run.is_over() {
        move = decide(view, run, temper).move
        expect not is_needless_risk(view, run, move)
        _ = run.ride(edit view.course, move, dice.throw(edit rng))
      }

      view.times[slot] = run.finishing_time()
    }
  }
}

// --- Riding for the title ---

// With these points, the last rider down takes the title with any finish, and not with a crash.
const needs_a_finish: Scores = scores_of([0, 0, 50, 49])

fn brake_on(line: slope.Line, aim: Aim) -> Decision {
  Decision { move: Move { line, pace: :brake }, aim }
}

// The last rider down is at the top of Glass Gully, at speed 5 with 43s on the clock.
fn at_the_gully(times: Times, scores: Scores?, temper: Temper) -> Decision {
  (dunes, start) = dunes_run()
  var course = dunes, run = start
  _ = run.ride(
    edit course,
    Move { line: :face, pace: :gather },
    Roll { ground: 1, first: 1, second: 2 },
  )
  expect run.clock() == 43 and run.speed == 5
  decide(View { course, times, slot: 3, scores }, run, temper)
}

test "a rider who only needs a finish takes the safest move that could beat the best time" {
  temper = each(Temper.all)
  expect at_the_gully([54, none, none, none], needs_a_finish, temper) == brake_on(:rim, :any_finish)
  expect at_the_gully([49, none, none, none], needs_a_finish, temper)
    == brake_on(:chute, :any_finish)
}

test "a rider aims at the time that the title needs, though it doesn't take the lead" {
  expect at_the_gully([46, 49, none, none], scores_of([0, 0, 50, 40]), each(Temper.all))
    == brake_on(:chute, :time(48))
}

test "a rider whose third place would only draw level needs second, unless they have the wins" {
  (times, temper) = ([46, 49, none, none], each(Temper.all))
  points: [Points; 4] = [0, 0, 50, 44]
  expect at_the_gully(times, scores_of(points, [0, 0, 1, 0]), temper) == brake_on(:chute, :time(48))
  expect at_the_gully(times, scores_of(points, [0, 0, 1, 1]), temper).aim == :any_finish
}

test "a rider doesn't dawdle into a forced dash" {
  temper = each(Temper.all)
  (course, run) = dunes_run()
  view = View { course, times: [none; 4], slot: 3, scores: needs_a_finish }
  expect decide(view, run, temper) == brake_on(:rim, :any_finish)
  expect decide(View { ..view, times: [49, none, none, none] }, run, temper)
    == brake_on(:chute, :any_finish)
}

test "a rider doesn't court a wobble to be let off chasing the best time" {
  (course, run) = apron_run()
  for best in 30..=slowest_time {
    view = View { course, times: [best, none, none, none], slot: 3, scores: needs_a_finish }
    expect decide(view, run, :reckless).move != Move { line: :chute, pace: :brake }
  }
}

test "a rider whose title is certain or lost rides as in any other heat" (
  seed: Int,
  best: Best,
  temper: Temper,
) {
  slot = each(1..4)
  var scores = scores_of([50; 4], [2; 4])
  (points, wins) = each((19, 3), (20, 0), (80, 3), (81, 0))
  scores[slot] = standings.Score { points, wins }
  var view = View { course: ridden_slope(seed), times: [best, none, none, none], slot }
  var run = Run.new(), rng = random.stream(seed, 1)
  while not run.is_over() {
    decision = decide(view, run, temper)
    expect decide(View { ..view, scores }, run, temper) == decision
    _ = run.ride(edit view.course, decision.move, dice.throw(edit rng))
  }
}

test "a rider whose title is lost on the way goes back to their usual aim" {
  // The title needs 45s, and Glass Gully takes at least 4.
  (times, temper) = ([46, 52, none, none], each(Temper.all))
  expect at_the_gully(times, scores_of([0, 0, 50, 20]), temper) == at_the_gully(times, none, temper)
}

test "in a last heat, a rider keeps any hope of the title and of the best time" (
  seed: Int,
  close: CloseScores,
  temper: Temper,
) {
  var rng = random.new(seed)
  scores = close.scores()
  var view = View { course: slope.draw(edit rng), times: [none; 4], slot: 0, scores }
  for slot in 0..4 {
    view.slot = slot
    var run = Run.new()
    alive = view.outlook(run)?.alive
    while not run.is_over() {
      move = decide(view, run, temper).move
      earliest = reach.earliest_of_all(view.course, run)
      chosen = reach.earliest_finish(view.course, run, move)
      expect title.meets(chosen, alive) == title.meets(earliest, alive)
      if time_to_beat(view.times) is some(best) { expect (chosen < best) == (earliest < best) }
      _ = run.ride(edit view.course, move, dice.throw(edit rng))
    }

    view.times[slot] = run.finishing_time()
  }
}

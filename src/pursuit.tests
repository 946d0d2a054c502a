import ./forecast { Chance }
import ./runs { Attempt, Move }
import ./samples { apron_run, dunes_run, ridden_slope }

// A rider whose title only needs a finish.
fn any_finish() -> Forecast {
  Forecast { after_crash: 0, after_time: List.filled(slowest_time + 1, 1000) }
}

fn percent_at_the_dunes(to_lead: Int?, line: slope.Line) -> Text {
  (course, run) = dunes_run()
  pursuit = Pursuit.new(course, Chances.new(course), to_lead, any_finish())
  offer = runs.offer(course, 4, run.speed, Move { line, pace: :brake })
  gain = pursuit.gain_with(offer, run.clock())
  (F64(gain) / F64(216 * 216 * 10)).to_fixed(0)
}

test percent_at_the_dunes {
  48, :chute => "82"
  48, :rim   => "60"
  none, :rim => "94"
}

test "a rider's chances don't count on an outclassed move further down" {
  (course, run) = apron_run()
  pursuit = Pursuit.new(course, Chances.new(course), 42, any_finish())
  [face, chute] = [slope.Line.face, :chute].map(line => {
    offer = runs.offer(course, 1, run.speed, Move { line, pace: :brake })
    pursuit.gain_with(offer, run.clock())
  }) else panic("not two gains")

  expect pursuit.gain_from(1, run.speed, run.clock()) == face < chute
}

fn plain_earliest(course: Slope, at: Int, speed: Speed, move: Move) -> Int {
  attempt = runs.attempt(course, at, speed, move)
  if at == 5 { return attempt.seconds }
  rest = all_moves.map(next => plain_earliest(course, at + 1, attempt.speed, next)).sorted()
  attempt.seconds + rest[0]
}

// Each of these is better when it's lower.
fn flaws(attempt: Attempt) -> [Int; 3] {
  odds = attempt.risk.odds()
  [attempt.seconds, odds.crash, odds.crash + odds.wobble]
}

fn is_plainly_worse(course: Slope, at: Int, speed: Speed, move: Move) -> Bool {
  own = runs.attempt(course, at, speed, move)
  all_moves.map(other => runs.attempt(course, at, speed, other)).any(other => {
    (at == 5 or other.speed == own.speed)
      and flaws(other) != flaws(own)
      and [0, 1, 2].all(kind => flaws(other)[kind] <= flaws(own)[kind])
  })
}

// Searches forward through every move that's allowed and every outcome, and counts crashes too.
fn plain_chance(
  course: Slope,
  forecast: Forecast,
  best: Int,
  at: Int,
  speed: Speed,
  clock: Int,
) -> Int {
  if at == 6 { return forecast.after_time[clock] }

  winning = all_moves.filter(move => clock + plain_earliest(course, at, speed, move) < best)
  var most = 0
  for move in all_moves.filter(move => winning.is_empty() or winning.has(move)) {
    if is_plainly_worse(course, at, speed, move) { continue }

    attempt = runs.attempt(course, at, speed, move)
    odds = attempt.risk.odds()
    clean = plain_chance(course, forecast, best, at + 1, attempt.speed, clock + attempt.seconds)
    wobble =
      plain_chance(course, forecast, best, at + 1, attempt.speed, clock + attempt.seconds + 2)
    crash = forecast.after_crash * Int(216).pow(5 - at)
    most = max(most, odds.clean * clean + odds.wobble * wobble + odds.crash * crash)
  }

  most
}

type Time = Int where 40 <= it <= 75

test "the last three stretches match a plain search" (
  seed: Int,
  speed: Speed,
  best: Time,
  sure: Time,
) {
  course = ridden_slope(seed)
  after_time: List<Chance> =
    List.filled_by(slowest_time + 1, time => if time <= sure { 1000 } else { 400 })
  forecast = Forecast { after_crash: 100, after_time }
  pursuit = Pursuit.new(course, Chances.new(course), best - 1, forecast)
  expect pursuit.gain_from(3, speed, 25) + 100 * Int(216).pow(3)
    == plain_chance(course, forecast, best, 3, speed, 25)
}

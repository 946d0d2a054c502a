import ./samples { CloseScores, last_down_race, ridden_slope, sample_slope, scores_of }
import ./slope { Line, Slope, stretch_count }

fn forecast_on(course: Slope, race: Race) -> Forecast {
  Forecast.new(race, race.outlook(0), Chances.new(course))
}

test "a rider to come is guessed to crash, or to post a time for each tenth of a chance" {
  chances = Chances.new(sample_slope())
  guesses = guessed_results(chances)
  expect guesses.size == 10 and guesses[0] is none
  for tenths in 1..10 {
    time = guesses[tenths] else panic("a fresh slope gives that chance")
    expect chances.within(0, 2, time - 1) < F64(tenths) / 10.0 <= chances.within(0, 2, time)
  }
}

test "a slope that's rough everywhere makes for more crashes" {
  var course = sample_slope()
  for at in 0..stretch_count {
    for line in Line.all {
      for _ in 0..3 { course.cut(at, line, :vent) }
    }
  }

  expect guessed_results(Chances.new(course)).count(guess => guess is none) > 5
}

test "the last rider down doesn't have to guess" {
  forecast = forecast_on(sample_slope(), last_down_race(58))
  expect forecast.after_crash == 0
  for time, chance in forecast.after_time {
    expect chance == if time <= 49 { 1000 } else { 0 }
  }
}

test "a rider who has to beat the one to come counts the guesses that are no quicker" {
  race = Race { scores: scores_of([0, 0, 50, 50]), times: [none; 4], slot: 2 }
  forecast = forecast_on(sample_slope(), race)
  guesses = guessed_results(Chances.new(sample_slope()))
  expect forecast.after_crash == 100
  for time, chance in forecast.after_time {
    beaten = guesses.count(guess => guess is none or guess is some(other) and other >= time)
    expect chance == if beaten == 10 { 999 } else { 100 * beaten }
  }
}

test "a tie on points that would be lost on wins counts for nothing" {
  race = Race { scores: scores_of([0, 0, 50, 50], [0, 0, 0, 1]), times: [none; 4], slot: 2 }
  expect forecast_on(sample_slope(), race).after_crash == 0
}

test "a hope that the guesses miss still counts" {
  // Someone has to push the leader down by beating 30s, which this slope doesn't allow.
  race = Race { scores: scores_of([40, 0, 60, 20]), times: [30, none, none, none], slot: 2 }
  expect forecast_on(sample_slope(), race).after_crash == 1
}

type Posted = Int where 40 <= it <= 70

// Otherwise a rider could be better off crashing.
test "a better result never has less of a chance" (
  seed: Int,
  close: CloseScores,
  posted: [Posted?; 3],
) {
  slot = each(0..4)
  var race = Race { scores: close.scores(), times: [none; 4], slot }
  for earlier in 0..slot {
    if posted[earlier] is some(time) { race.times[earlier] = time }
  }

  forecast = forecast_on(ridden_slope(seed), race)
  expect (forecast.after_time + [forecast.after_crash]).reversed().is_sorted()
}

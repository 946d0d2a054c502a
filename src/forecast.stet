// What a computer rider thinks that each result in the last heat would do for its title.
import ./chances { Chances }
import ./runs { slowest_time, start_speed }
import ./scoring { Times, rider_count }
import ./title { Outlook, Race, meets, with_result }

// A chance of the title, in thousandths. There are ten guesses for each of up to three riders to
// come, so these are exact, and rounding never parts two moves that are level.
pub const certain = 1000
pub type Chance = Int where 0 <= it <= certain

// `after_time` has an entry for each time up to `slowest_time`.
pub data Forecast { after_crash: Chance, after_time: List<Chance> }

pub fn Forecast.new(race: Race, outlook: Outlook, chances: Chances) -> Forecast {
  guesses = guessed_results(chances)
  var after_time = List<Chance>(), estimate = 0
  for time in 0..=slowest_time {
    // The estimate only changes as this time draws level with another, or falls behind it.
    is_near = [time - 1, time].any(other => race.times.has(other) or guesses.has(other))
    if time == 0 or is_near { estimate = estimate_for(race, time, guesses) }
    after_time.push(within_outlook(estimate, outlook, time))
  }

  Forecast {
    after_crash: within_outlook(estimate_for(race, none, guesses), outlook, none),
    after_time,
  }
}

// The ten results that a rider to come is supposed to be equally likely to get: a crash, and the
// quickest times that the slope gives a 10%, 20% and so on to 90% chance of making. If no time has
// that chance, it's another crash.
fn guessed_results(chances: Chances) -> List<Int?> {
  times = List.filled_by(slowest_time + 1, time => time)
  var guesses: List<Int?> = [none]
  for tenths in 1..10 {
    guesses.push(
      times.first_where(time => chances.within(0, start_speed, time) >= F64(tenths) / 10.0)
    )
  }

  guesses
}

fn estimate_for(race: Race, own: Int?, guesses: [Int?]) -> Int {
  share_won(race, with_result(race.times, race.slot, own), race.slot + 1, guesses)
}

// The thousandths of the guessed endings that win the title, for the riders from slot `next` on.
fn share_won(race: Race, times: Times, next: Int, guesses: [Int?]) -> Int {
  if next == rider_count {
    return if race.is_won(times) { certain } else { 0 }
  }

  guesses.sum(guess => share_won(race, with_result(times, next, guess), next + 1, guesses))
    / guesses.size
}

// The guesses leave out much that could happen. So a result that's alive always counts for
// something, and one that isn't sure always counts for less than one that is.
fn within_outlook(estimate: Int, outlook: Outlook, own: Int?) -> Chance {
  if meets(own, outlook.sure) { return certain }
  if meets(own, outlook.alive) { estimate.clamp(1, certain - 1) } else { 0 }
}

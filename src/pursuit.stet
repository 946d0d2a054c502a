// How a computer rider rides for the title: what the best riding adds to its chance, from anywhere
// on a slope, and the time to aim for.
//
// A gain is how much a finish adds to the chance that a crash would leave. Gains are added up over
// all the rolls that could come up on the stretches that are left, so they're exact. They're all 0
// once the title is certain or lost.
import ./candidates { Candidate }
import ./chances { Chances }
import ./forecast { Forecast }
import ./grid { Grid }
import ./runs {
  Aim, Offer, Speed, all_moves, slowest_split, slowest_time, top_speed, wobble_seconds,
}
import ./scoring { time_to_lead }
import ./slope { Slope, stretch_count }
import ./title { Outlook }
import ./views { View }

pub type Pursuit { forecast: Forecast, gains: Grid }

// This is none before the last heat.
pub fn Pursuit.of(view: View, outlook: Outlook?, chances: Chances) -> Pursuit? {
  forecast = Forecast.new(try view.race(), try outlook, chances)
  Pursuit.new(view.course, chances, time_to_lead(view.times), forecast)
}

// What this move adds to the chance of the title, with the best riding after it.
pub fn Pursuit.gain_of(self, candidate: Candidate) -> Int {
  @gain_with(candidate.offer, candidate.clock)
}

// The time whose gain for the title is most worth its risk after this move, and of equal ones the
// easiest. It's none if no finish gains anything, as when the title is certain or lost.
pub fn Pursuit.aim_after(self, candidate: Candidate, chances: Chances) -> Aim? {
  claim if result is some(:time(aim)) { candidate.earliest <= aim }

  var aim: Aim? = none, most = 0
  for time in reverse candidate.earliest..=slowest_time {
    value = candidate.ways_to_make(chances, time) * @gain_of_finish(time)
    if value > most {
      aim = if time == slowest_time { :any_finish } else { :time(time) }
      most = value
    }
  }

  aim
}

// `to_lead` is the slowest time that takes the lead. A rider has to choose a move that can make it
// while there is one, so the other moves are left out, and a slow start that would force a dash is
// worth only that dash. Outclassed moves are left out too, since the rider won't take those either.
fn Pursuit.new(course: Slope, chances: Chances, to_lead: Int?, take forecast: Forecast) -> Pursuit {
  var pursuit = Pursuit { forecast, gains: Grid.new() }
  for at in reverse 0..stretch_count {
    for speed in 1..=top_speed {
      for move in all_moves {
        if runs.is_outclassed(course, at, speed, move) { continue }

        offer = runs.offer(course, at, speed, move)
        for clock in 0..=at * slowest_split {
          if to_lead is some(time) and gives_up(chances, speed, offer, time - clock) { continue }

          pursuit.gains.raise(at, speed, clock, pursuit.gain_with(offer, clock))
        }
      }
    }
  }

  pursuit
}

// Whether this offer can't finish within `seconds`, though another at this speed could.
fn gives_up(chances: Chances, speed: Speed, offer: Offer, seconds: Int) -> Bool {
  chances.ways_with(offer, seconds) == 0 and chances.within(offer.at, speed, seconds) > 0.0
}

// The gain from beginning with this offer, with `clock` seconds gone.
fn Pursuit.gain_with(self, offer: Offer, clock: Int) -> Int {
  later = clock + offer.seconds
  offer.odds.clean * @gain_from(offer.at + 1, offer.speed, later)
    + offer.odds.wobble * @gain_from(offer.at + 1, offer.speed, later + wobble_seconds)
}

fn Pursuit.gain_of_finish(self, time: Int) -> Int {
  @forecast.after_time[time] - @forecast.after_crash
}

fn Pursuit.gain_from(self, at: Int, speed: Speed, clock: Int) -> Int {
  if at == stretch_count { @gain_of_finish(clock) } else { @gains.get(at, speed, clock) }
}

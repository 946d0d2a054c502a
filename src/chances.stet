// The chance of finishing within a given time, with the best riding, from anywhere on a slope.
//
// Chances are exact. They're counted in ways: of all the rolls that could come up on the stretches
// that are left, how many get there in time.
import ./dice { roll_count }
import ./grid { Grid }
import ./runs { Offer, Speed, all_moves, slowest_time, top_speed, wobble_seconds }
import ./slope { Slope, StretchIndex, stretch_count }

pub type Chances { ways: Grid }

// Works backward from the finish line, so each stretch only needs the one below it.
pub fn Chances.new(course: Slope) -> Chances {
  var chances = Chances { ways: Grid.new() }
  for at in reverse 0..stretch_count {
    for speed in 1..=top_speed {
      for move in all_moves {
        offer = runs.offer(course, at, speed, move)
        for seconds in 0..=slowest_time {
          chances.ways.raise(at, speed, seconds, chances.ways_with(offer, seconds))
        }
      }
    }
  }

  chances
}

// The chance, from 0 to 1, of getting from the top of a stretch to the finish in `seconds` or less.
pub fn Chances.within(self, at: StretchIndex, speed: Speed, seconds: Int) -> F64 {
  F64(@ways_from(at, speed, seconds)) / F64(roll_count).powi(stretch_count - at)
}

// The ways to finish in `seconds` or less that begin with this offer.
pub fn Chances.ways_with(self, offer: Offer, seconds: Int) -> Int {
  left = seconds - offer.seconds
  offer.odds.clean * @ways_from(offer.at + 1, offer.speed, left)
    + offer.odds.wobble * @ways_from(offer.at + 1, offer.speed, left - wobble_seconds)
}

fn Chances.ways_from(self, at: Int, speed: Speed, seconds: Int) -> Int {
  if seconds < 0 { return 0 }
  if at == stretch_count { return 1 }

  // No run takes longer than `slowest_time`, so any more time than that is no help.
  @ways.get(at, speed, min(seconds, slowest_time))
}

// How computer riders bid and ride.
import random
import ./chances { Chances, slowest_time }
import ./reach { can_beat, is_beatable }
import ./runs { Move, Run }
import ./scoring { Slot, Times, prize_for, rider_count, time_to_beat }
import ./slope { Slope }
import ./standings { Points, Rider }

// `glory` is what a win is worth to the rider on top of its points.
pub table Temper | glory: F64 | lowest_bid: Points | highest_bid: Points {
  steady         | 5.0        | 2                  | 6
  reckless       | 30.0       | 3                  | 8
  thrifty        | 0.0        | 0                  | 5
}

// The player has no temper, and decides for themselves.
pub table temper_of(rider: Rider) -> Temper? {
  :you    => none
  :vesna  => :steady
  :bruno  => :reckless
  :tephra => :thrifty
}

pub fn bid(temper: Temper, points: Points, edit rng: random.Rng) -> Points {
  claim result <= points
  claim min(temper.lowest_bid, points) <= result <= temper.highest_bid

  min(rng.between(temper.lowest_bid, temper.highest_bid), points)
}

// All that a rider knows of the heat. The player is shown the same, and the dice aren't in it.
pub data View { course: Slope, times: Times, slot: Slot }

// `aim` is the finishing time that the rider is trying for.
pub data Decision { move: Move, aim: Int }

pub fn decide(view: View, run: Run, temper: Temper) -> Decision uses nothing {
  require not run.is_over()

  // A copy of the generator would tell the rider what the dice are about to do.
  claim never uses random.Rng.next

  // A rider who sees a move that can win never chooses one that can't.
  claim if time_to_beat(view.times) is some(best) {
    every move: Move {
      if can_beat(view.course, run, move, best) { can_beat(view.course, run, result.move, best) }
    }
  }

  chances = Chances.new(view.course)
  aim = choose_aim(view, run, temper, chances)

  chosen = best_move_for(view.course, run, chances, aim)
  proof reach.slower_is_easier_to_beat(view.course, run, chosen, aim + 1)
  Decision { move: chosen, aim }
}

// The move with the best chance of making `aim`, or the quicker of two with the same chance.
fn best_move_for(course: Slope, run: Run, chances: Chances, aim: Int) -> Move {
  require not run.is_over()
  proved require is_beatable(course, run, aim + 1)
  claim can_beat(course, run, result, aim + 1)

  moves = reach.moves_that_can_beat(course, run, aim + 1)
  prove not moves.is_empty()  // So the panic below can't happen.
  moves.max_by(move => {
    attempt = runs.attempt(course, run.at(), run.speed, move)
    (chances.ways_with(run.at(), attempt, attempt.risk.odds(), aim - run.clock()), -attempt.seconds)
  }) else panic("an aim is always within reach")
}

// Picks the time whose reward is most worth its risk. While the lead is within reach, only times
// that take the lead are considered.
fn choose_aim(view: View, run: Run, temper: Temper, chances: Chances) -> Int {
  require not run.is_over()
  claim is_beatable(view.course, run, result + 1)
  claim if time_to_beat(view.times) is some(best) {
    if is_beatable(view.course, run, best) { result < best }
  }

  earliest = reach.earliest_of_all(view.course, run)
  latest = if time_to_beat(view.times) is some(best) and earliest < best {
    best - 1
  } else {
    slowest_time
  }

  var aim = earliest, most = 0.0
  for time in earliest..latest + 1 {
    invariant earliest <= aim <= max(earliest, latest)

    chance = chances.within(run.at(), run.speed, time - run.clock())
    value = chance * worth(view, temper, chances, time)
    if value > most {
      aim = time
      most = value
    }
  }

  aim
}

// What the rider expects from posting this time, if each rider who is still to come goes all out
// to beat it on the slope as it's known now.
fn worth(view: View, temper: Temper, chances: Chances, time: Int) -> F64 {
  place = 1 + view.times.count(posted => posted is some(other) and other <= time)
  threat = chances.within(0, runs.start_speed, time - 1)
  expected_prize(temper, place, rider_count - 1 - view.slot, threat)
}

// Each follower pushes the rider down one place with a chance of `threat`.
fn expected_prize(temper: Temper, place: Int, followers: Int, threat: F64) -> F64 {
  if followers == 0 {
    return F64(prize_for(place)) + if place == 1 { temper.glory } else { 0.0 }
  }

  threat * expected_prize(temper, place + 1, followers - 1, threat)
    + (1.0 - threat) * expected_prize(temper, place, followers - 1, threat)
}

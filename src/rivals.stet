// How a computer rider chooses its move.
part proofs/rivals

import random
import ./candidates { Candidate }
import ./chances { Chances }
import ./pursuit { Pursuit }
import ./reach { can_make, is_in_reach }
import ./runs { Aim, Move, Run, slowest_time }
import ./scoring { prize_for, rider_count, time_to_lead }
import ./slope { Slope }
import ./tempers { Temper }
import ./title { Outlook, Race, is_alive }
import ./views { View, is_outlook_of }

pub data Decision { move: Move, aim: Aim }

pub fn decide(view: View, run: Run, temper: Temper) -> Decision uses nothing {
  require not run.is_over()

  // A copy of the generator would tell the rider what the dice are about to do.
  claim never uses random.Rng.next

  // A rider who sees a move that can win never chooses one that can't.
  claim if time_to_lead(view.times) is some(to_lead) {
    every move: Move {
      if can_make(view.course, run, move, to_lead) {
        can_make(view.course, run, result.move, to_lead)
      }
    }
  }

  // Nor does one who has a move that keeps a hope of the title choose one that ends it.
  claim if view.race() is some(race) {
    every move: Move {
      if keeps_hope(race, view.course, run, move) {
        keeps_hope(race, view.course, run, result.move)
      }
    }
  }

  // No other move is plainly better, whatever the rider is riding for.
  claim every move: Move {
    not runs.outclasses(view.course, run.at(), run.speed, move, result.move)
  }

  // The move can make the aim, which before the last heat takes the lead if anything can.
  claim if result.aim is :time(aim) { can_make(view.course, run, result.move, aim) }
  claim if view.scores is none and time_to_lead(view.times) is some(to_lead) {
    if is_in_reach(view.course, run, to_lead) { result.aim is :time(aim) and aim <= to_lead }
  }

  chances = Chances.new(view.course)
  outlook = view.outlook(run)
  pursuit = Pursuit.of(view, outlook, chances)
  latest = latest_aim(view, run)
  moves = allowed_moves(view, run, outlook, latest)
  prove not moves.is_empty()  // So the panic below can't happen.

  // The title comes first. Before the last heat there's no pursuit, so every move is level for it.
  move = moves.max_by(move => {
    candidate = Candidate.new(view.course, run, move)
    prospect = weigh(view, temper, chances, candidate, latest)
    (pursuit?.gain_of(candidate) else 0, prospect.aim_value, prospect.overall_value)
  }) else panic("an aim is always within reach")

  chosen = Candidate.new(view.course, run, move)
  aim = pursuit?.aim_after(chosen, chances)
    else :time(weigh(view, temper, chances, chosen, latest).aim)
  Decision { move, aim }
}

// The moves that could still make the time `latest`, keep any hope of the title, and aren't
// outclassed. There's always one, since the first two only ask for a time, and a move can make any
// time that one it outclasses can.
fn allowed_moves(view: View, run: Run, outlook: Outlook?, latest: Int) -> List<Move> {
  require not run.is_over()
  proved require is_outlook_of(view, run, outlook), is_in_reach(view.course, run, latest)
  claim not result.is_empty()
  claim every move in result { can_make(view.course, run, move, latest) }
  claim every move in result, other: Move {
    not runs.outclasses(view.course, run.at(), run.speed, other, move)
  }

  claim if view.race() is some(race) {
    every move in result, other: Move {
      if keeps_hope(race, view.course, run, other) { keeps_hope(race, view.course, run, move) }
    }
  }

  cutoff = if outlook?.deadline() is some(deadline) { min(latest, deadline) } else { latest }
  proof cutoff_is_safe(view, run, outlook, latest, cutoff)
  in_time = reach.moves_that_can_make(view.course, run, cutoff)
  in_time.filter(move => not runs.is_outclassed(view.course, run.at(), run.speed, move))
}

// Whether, after this move, a crash or some finish could still make the rider champion.
spec fn keeps_hope(race: Race, course: Slope, run: Run, move: Move) -> Bool {
  is_alive(race, none) or any time: Int {
    time <= slowest_time and can_make(course, run, move, time) and is_alive(race, time)
  }
}

// While the lead is within reach, a rider only weighs the moves and the times that could take it.
fn latest_aim(view: View, run: Run) -> Int {
  require not run.is_over()
  claim is_in_reach(view.course, run, result)
  claim if time_to_lead(view.times) is some(to_lead) {
    if is_in_reach(view.course, run, to_lead) { result <= to_lead }
  }

  earliest = reach.earliest_of_all(view.course, run)
  if time_to_lead(view.times) is some(to_lead) and earliest <= to_lead {
    to_lead
  } else {
    max(earliest, slowest_time)
  }
}

// What a move offers. `aim` is the time whose reward is most worth its risk, and `aim_value` is
// that reward times the ways to get it. `overall_value` also counts finishing before or after the
// aim, so it tells apart two moves of which one misses by a wobble and the other by a crash.
data Prospect { aim: Int, aim_value: F64 = 0.0, overall_value: F64 = 0.0 }

fn weigh(
  view: View,
  temper: Temper,
  chances: Chances,
  candidate: Candidate,
  latest: Int,
) -> Prospect {
  proved require candidate.earliest <= latest
  claim candidate.earliest <= result.aim <= latest

  var prospect = Prospect { aim: candidate.earliest }, quicker_ways = 0
  for time in candidate.earliest..=slowest_time {
    ways = candidate.ways_to_make(chances, time)
    reward = worth(view, temper, chances, time)
    if time <= latest and F64(ways) * reward > prospect.aim_value {
      prospect.aim = time
      prospect.aim_value = F64(ways) * reward
    }

    prospect.overall_value += F64(ways - quicker_ways) * reward
    quicker_ways = ways
  }

  prospect
}

// What the rider expects from posting this time, if each rider who is still to come goes all out
// to beat it on the slope as it's known now.
fn worth(view: View, temper: Temper, chances: Chances, time: Int) -> F64 {
  place = 1 + view.times.count(posted => posted is some(other) and other <= time)
  threat = chances.within(0, runs.start_speed, time - 1)
  expected_prize(temper, place, rider_count - 1 - view.slot, threat)
}

// Each follower pushes the rider down one place with a chance of `threat`.
fn expected_prize(temper: Temper, place: Int, followers: Int, threat: F64) -> F64 {
  if followers == 0 {
    return F64(prize_for(place)) + if place == 1 { temper.glory } else { 0.0 }
  }

  threat * expected_prize(temper, place + 1, followers - 1, threat)
    + (1.0 - threat) * expected_prize(temper, place, followers - 1, threat)
}

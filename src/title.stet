// What a run in the last heat means for the title. A shared title counts as a title.
part proofs/title

import ./runs { slowest_time }
import ./scoring { Slot, Times, rider_count }
import ./standings { Scores }

// The last heat, as it stands for the rider in `slot`. `scores` has each rider's points and wins
// after the bids, in starting order.
pub data Race { scores: Scores, times: Times, slot: Slot }

// `posted` is a time, or none for a crash.
pub fn with_result(times: Times, slot: Slot, posted: Int?) -> Times {
  var after = copy times
  after[slot] = posted
  after
}

// Whether the rider is a champion if the heat ends with these times.
pub fn Race.is_won(self, ending: Times) -> Bool {
  claim result == is_champion(self, ending)

  own = @scores[@slot].with_prize(scoring.points(ending, @slot))
  for other in 0..rider_count {
    if @scores[other].with_prize(scoring.points(ending, other)) > own { return false }
  }

  true
}

pub spec fn is_champion(race: Race, ending: Times) -> Bool {
  every other: Slot {
    lead = final_points(race.scores, ending, race.slot) - final_points(race.scores, ending, other)
    lead > 0
      or (lead == 0
        and final_wins(race.scores, ending, race.slot) >= final_wins(race.scores, ending, other))
  }
}

pub spec fn final_points(scores: Scores, ending: Times, slot: Slot) -> Int {
  scores[slot].points + scoring.points(ending, slot)
}

pub spec fn final_wins(scores: Scores, ending: Times, slot: Slot) -> Int {
  scores[slot].wins + if scoring.points(ending, slot) == 30 { 1 } else { 0 }
}

// Whether the heat could end this way after this result. The riders to come may do anything at all.
pub spec fn could_follow(race: Race, own: Int?, ending: Times) -> Bool {
  ending[race.slot] == own
    and every slot: Slot { slot >= race.slot or ending[slot] == race.times[slot] }
}

pub spec fn is_sure(race: Race, own: Int?) -> Bool {
  every ending: Times {
    if could_follow(race, own, ending) { is_champion(race, ending) }
  }
}

pub spec fn is_alive(race: Race, own: Int?) -> Bool {
  any ending: Times {
    could_follow(race, own, ending) and is_champion(race, ending)
  }
}

// The worst result that will do: a time or less, any finish, or even a crash.
pub type Need = time(Int) | finish | nothing

// A need of none is one that nothing meets.
pub fn meets(own: Int?, need: Need?) -> Bool {
  match need {
    some(:time(limit)) => own is some(time) and time <= limit
    some(:finish) => own is not none
    some(:nothing) => true
    none => false
  }
}

// What the rider needs to be champion whatever those to come do, and for something that they could
// do. Each is none if no result that the rider can get is enough.
pub data Outlook { sure: Need?, alive: Need? }

// The time that the title line ends with, if it ends with one. Any slower time can't win the title.
pub fn Outlook.deadline(self) -> Int? {
  if @alive is some(:time(limit)) { limit } else { none }
}

// `earliest` is the best time that the rider can post.
pub fn Race.outlook(self, earliest: Int) -> Outlook {
  claim is_true_outlook(self, earliest, result)

  // It names no time that the rider can't make, or that every finish makes.
  claim if result.sure is some(:time(limit)) { earliest <= limit < slowest_time }
  claim if result.alive is some(:time(limit)) { earliest <= limit < slowest_time }

  Outlook { sure: @need(:sure, earliest), alive: @need(:alive, earliest) }
}

// Of the results that the rider can get, it offers just those that are sure, and those that are
// alive.
pub spec fn is_true_outlook(race: Race, earliest: Int, outlook: Outlook) -> Bool {
  every own: Int? {
    if is_possible(own, earliest) {
      meets(own, outlook.sure) == is_sure(race, own)
        and meets(own, outlook.alive) == is_alive(race, own)
    }
  }
}

pub spec fn is_possible(own: Int?, earliest: Int) -> Bool {
  if own is some(time) { earliest <= time <= slowest_time } else { true }
}

type Kind = sure | alive

spec fn is_of_kind(race: Race, kind: Kind, own: Int?) -> Bool {
  if kind == :sure { is_sure(race, own) } else { is_alive(race, own) }
}

// A quicker result is never worse for the title, so those that are enough have no gaps.
fn Race.need(self, kind: Kind, earliest: Int) -> Need? {
  claim every own: Int? {
    if is_possible(own, earliest) { meets(own, result) == is_of_kind(self, kind, own) }
  }

  claim if result is some(:time(limit)) { earliest <= limit < slowest_time }

  prove every time: Int, worse: Int? {
    if is_no_worse(time, worse) and is_of_kind(self, kind, worse) { is_of_kind(self, kind, time) }
  } by {
    quicker_is_enough(self, kind, time, worse)
  }

  if @is_enough(kind, none) { return :nothing }
  if @is_enough(kind, slowest_time) { return :finish }
  if not @is_enough(kind, earliest) { return none }

  var time = earliest
  while @is_enough(kind, time + 1) {
    invariant time >= earliest and is_of_kind(self, kind, time)

    time += 1
  }

  :time(time)
}

fn Race.is_enough(self, kind: Kind, own: Int?) -> Bool {
  claim result == is_of_kind(self, kind, own)

  times = with_result(@times, @slot, own)
  posted = times.filter_map(time => time)
  (low, high) = (posted.min() else 0, posted.max() else 0)
  prove every ending: Times {
    if could_follow(self, own, ending) {
      is_among(squeezed(ending, low, high), times, @slot + 1, low - 3, high + 3)
        and is_champion(self, squeezed(ending, low, high)) == is_champion(self, ending)
    }
  } by {
    squeezing_keeps_the_title(self, ending, low, high)
  }

  // Three seconds on each side leave room for three more riders to finish in any order.
  match kind {
    :sure => not @can_end(times, @slot + 1, low - 3, high + 3, is_won: false)
    :alive => @can_end(times, @slot + 1, low - 3, high + 3, is_won: true)
  }
}

// Whether the riders from slot `next` on could win the title for this rider, or lose it, by
// crashing or posting times from `low` to `high`.
fn Race.can_end(self, times: Times, next: Int, low: Int, high: Int, is_won: Bool) -> Bool {
  require 0 <= next <= rider_count
  claim result == any ending: Times {
    is_among(ending, times, next, low, high) and is_champion(self, ending) == is_won
  }

  if next == rider_count { return @is_won(times) == is_won }
  if @can_end(with_result(times, next, none), next + 1, low, high, is_won) { return true }
  for time in low..high + 1 {
    invariant every ending: Times {
      if is_among(ending, times, next, low, high) and is_champion(self, ending) == is_won {
        ending[next] is some(posted) and posted >= time
      }
    }

    if @can_end(with_result(times, next, time), next + 1, low, high, is_won) { return true }
  }

  false
}

spec fn is_among(ending: Times, times: Times, next: Int, low: Int, high: Int) -> Bool {
  every slot: Slot {
    if slot < next { ending[slot] == times[slot] } else { is_between(ending[slot], low, high) }
  }
}

spec fn is_between(own: Int?, low: Int, high: Int) -> Bool {
  if own is some(time) { low <= time <= high } else { true }
}

spec fn is_no_worse(time: Int, other: Int?) -> Bool {
  if other is some(slower) { time <= slower } else { true }
}

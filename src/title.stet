// What a run in the last heat means for the title. A shared title counts as a title.
import ./chances { slowest_time }
import ./scoring { Slot, Times, rider_count }
import ./standings { Points }

// Each rider's points after the bids, in starting order.
pub type Totals = [Points; rider_count]

// The last heat, as it stands for the rider in `slot`.
pub data Race { totals: Totals, times: Times, slot: Slot }

// The posted times once the rider has had their run. `own` is their time, or none for a crash.
pub fn Race.times_with(self, own: Int?) -> Times {
  var times = copy @times
  times[@slot] = own
  times
}

// Whether the rider is a champion if the heat ends with these times.
pub fn Race.is_won(self, ending: Times) -> Bool {
  own = @totals[@slot] + scoring.points(ending, @slot)
  for other in 0..rider_count {
    if @totals[other] + scoring.points(ending, other) > own { return false }
  }

  true
}

// The worst result that will do: a time or less, any finish, or even a crash.
pub type Need = time(Int) | finish | nothing

// A need of none is one that nothing meets.
pub fn meets(own: Int?, need: Need?) -> Bool {
  match need {
    some(:time(limit)) => own is some(time) and time <= limit
    some(:finish) => own is not none
    some(:nothing) => true
    none => false
  }
}

// What the rider needs to be champion whatever those to come do, and for something that they could
// do. Each is none if no result that the rider can get is enough.
pub data Outlook { sure: Need?, alive: Need? }

// The time that the title line ends with, if it ends with one. Any slower time can't win the title.
pub fn Outlook.deadline(self) -> Int? {
  if @alive is some(:time(limit)) { limit } else { none }
}

// `quickest` is the best time that the rider can post.
pub fn Race.outlook(self, quickest: Int) -> Outlook {
  Outlook { sure: @need(:sure, quickest), alive: @need(:alive, quickest) }
}

type Kind = sure | alive

// A quicker result is never worse for the title, so those that are enough have no gaps.
fn Race.need(self, kind: Kind, quickest: Int) -> Need? {
  if @is_enough(kind, none) { return :nothing }
  if @is_enough(kind, slowest_time) { return :finish }
  if not @is_enough(kind, quickest) { return none }

  var time = quickest
  while @is_enough(kind, time + 1) { time += 1 }
  :time(time)
}

fn Race.is_enough(self, kind: Kind, own: Int?) -> Bool {
  times = @times_with(own)
  results = results_that_matter(times)
  match kind {
    :sure => not @can_end(times, @slot + 1, results, is_won: false)
    :alive => @can_end(times, @slot + 1, results, is_won: true)
  }
}

// A crash, and enough times for three more riders to finish in any order that they could, whether
// ahead of these times, between them or behind them.
fn results_that_matter(times: Times) -> List<Int?> {
  posted = times.filter_map(time => time)
  var results: List<Int?> = [none]
  for time in (posted.min() else 0) - 3..(posted.max() else 0) + 4 { results.push(time) }
  results
}

// Whether the riders from slot `next` on could have results that win the title, or that lose it.
fn Race.can_end(self, times: Times, next: Int, results: [Int?], is_won: Bool) -> Bool {
  if next == rider_count { return @is_won(times) == is_won }

  var ending = copy times
  for posted in results {
    ending[next] = posted
    if @can_end(ending, next + 1, results, is_won) { return true }
  }

  false
}

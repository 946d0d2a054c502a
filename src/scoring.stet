// Places and points in one heat.

pub const rider_count = 4

pub type Slot = Int where 0 <= it < rider_count

// The finishing times in starting order, with none for a crash or a run that's still to come.
pub type Times = [Int?; rider_count]

pub type Prize = Int where 0 <= it <= 30

pub table prize_for(place: Int) -> Prize {
  1    => 30
  2    => 12
  3    => 6
  4    => 2
  else => 0
}

pub fn time_to_beat(times: Times) -> Int? {
  claim (result is none) == every time in times { time is none }
  claim if result is some(best) {
    times.has(best) and every time in times {
      if time is some(other) { best <= other }
    }
  }

  times.filter_map(time => time).min()
}

// The slowest time that would take the lead, if anyone has posted one. A tie isn't enough.
pub fn time_to_lead(times: Times) -> Int? {
  claim (result is none) == (time_to_beat(times) is none)
  claim if result is some(limit) and time_to_beat(times) is some(best) {
    every time: Int { (time <= limit) == (time < best) }
  }

  (try time_to_beat(times)) - 1
}

// A time has to be beaten, so of two equal times the one that was posted first stays ahead.
pub fn place(times: Times, slot: Slot) -> Int? {
  claim (result is none) == (times[slot] is none)
  claim if result is some(number) { 1 <= number <= rider_count }

  time = try times[slot]
  var ahead = 0
  for other in 0..rider_count {
    if times[other] is some(theirs) and (theirs < time or (theirs == time and other < slot)) {
      ahead += 1
    }
  }

  ahead + 1
}

pub fn points(times: Times, slot: Slot) -> Prize {
  // A crash scores nothing, and a finish scores something.
  claim (result == 0) == (times[slot] is none)

  // The prize goes by how many riders were faster, or posted the same time first.
  claim if times[slot] is some(time) {
    ahead = range_list(0, rider_count).count(other => {
      times[other] is some(theirs) and (theirs, other) < (time, slot)
    })

    result == [30, 12, 6, 2][ahead]
  }

  prize_for(place(times, slot) else return 0)
}

pub proof fn faster_scores_more(times: Times, a: Slot, b: Slot) {
  claim if times[a] is some(first) and times[b] is some(second) {
    if first < second or (first == second and a < b) { points(times, a) > points(times, b) }
  }
}

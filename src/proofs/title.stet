// Why a quicker result is never worse for the title, and why a few times stand for all the others.
part of title

type Time = Int where Int.min_value() <= it <= Int.max_value()

proof fn quicker_is_enough(race: Race, kind: Kind, time: Time, worse: Int?) {
  require is_no_worse(time, worse)
  claim if is_of_kind(race, kind, worse) { is_of_kind(race, kind, time) }

  prove every ending: Times {
    if is_champion(race, with_result(ending, race.slot, worse)) {
      is_champion(race, with_result(ending, race.slot, time))
    }
  } by {
    quicker_keeps_the_title(race, ending, time, worse)
  }
}

proof fn quicker_keeps_the_title(race: Race, ending: Times, time: Time, worse: Int?) {
  require is_no_worse(time, worse)
  claim if is_champion(race, with_result(ending, race.slot, worse)) {
    is_champion(race, with_result(ending, race.slot, time))
  }
}

// Moves the times that are outside `low` to `high` close to those bounds, and keeps their order.
spec fn squeezed(ending: Times, low: Int, high: Int) -> Times {
  [
    squeezed_at(ending, 0, low, high),
    squeezed_at(ending, 1, low, high),
    squeezed_at(ending, 2, low, high),
    squeezed_at(ending, 3, low, high),
  ]
}

spec fn squeezed_at(ending: Times, slot: Slot, low: Int, high: Int) -> Time? {
  time = try ending[slot]
  if time < low { return max(time, low - count_between(ending, time, low - 1)) }
  if time > high { min(time, high + count_between(ending, high + 1, time)) } else { time }
}

spec fn count_between(ending: Times, low: Int, high: Int) -> Int {
  one_if_between(ending[0], low, high)
    + one_if_between(ending[1], low, high)
    + one_if_between(ending[2], low, high)
    + one_if_between(ending[3], low, high)
}

spec fn one_if_between(own: Int?, low: Int, high: Int) -> Int {
  if own is not none and is_between(own, low, high) { 1 } else { 0 }
}

proof fn squeezing_keeps_the_title(race: Race, ending: Times, low: Int, high: Int) {
  require low <= high
  claim is_champion(race, squeezed(ending, low, high)) == is_champion(race, ending)

  prove every slot: Slot {
    scoring.points(squeezed(ending, low, high), slot) == scoring.points(ending, slot)
  }
}

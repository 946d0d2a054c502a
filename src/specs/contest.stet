// The terms that the contest's claims are stated in.
part of contest

// --- From heat to heat ---

// Whether these are the standings that the latest heat left, or 15 points each and no wins if there
// hasn't been one.
spec fn are_carried(table: Standings) -> Bool {
  is_fresh = every rider: Rider { table.points(rider) == 15 and table.wins(rider) == 0 }
  (Contest.play_heat never called and is_fresh)
    or (last Contest.play_heat(left, _) returned _ and left.standings == table)
}

// --- From run to run ---

// Whether this is the slope that the latest rider left, or the fresh one if nobody has started.
spec fn is_as_left(course: Slope) -> Bool {
  (Contest.take_turn never called and last slope.draw returned fresh and fresh == course)
    or (last Contest.take_turn(_, left, _) returned _ and left.course == course)
}

// Whether each slot has the time of the run that was made in it, and those still to come have none.
spec fn are_as_posted(times: Times) -> Bool {
  every Contest.take_turn(_, left, _) returned run { times[left.slot] == run.finishing_time() }
    and every slot: Slot { slot < Contest.take_turn.calls.size or times[slot] is none }
}

// --- The auction ---

// Whether the rider, if left with these points, would be a champion by winning the last heat while
// the others crash.
spec fn has_last_hope(table: Standings, rider: Rider, points: Int) -> Bool {
  every other: Rider {
    other == rider
      or (table.points(other), table.wins(other)) <= (points + 30, table.wins(rider) + 1)
  }
}

// Whether the rider's bid is one that a usual bid from `low` to `high` would lead to.
spec fn bids_between(
  table: Standings,
  heats_left: Int,
  bids: Bids,
  rider: Rider,
  low: Int,
  high: Int,
) -> Bool {
  bidding.bid_for(low, table, rider, heats_left)
    <= bids[Int(rider)]
    <= bidding.bid_for(high, table, rider, heats_left)
}

// --- From stretch to stretch ---

// Whether the view and the run are as the latest ride left them, for a rider who began with a new
// run and the view `start`. A run doesn't change the slot, the posted times or the scores.
spec fn is_current(view: View, run: Run, start: View) -> Bool {
  is_at_top = Run.ride never called and run == Run.new() and view.course == start.course
  is_under_way =
    last Run.ride(sled, course, _, _) returned _ and sled == run and course == view.course
  (is_at_top or is_under_way)
    and view.slot == start.slot
    and view.times == start.times
    and view.scores == start.scores
}

// Whether this is the latest throw, just as the dice fell, with one throw for each stretch.
spec fn is_fresh_throw(roll: Roll) -> Bool {
  dice.throw.calls.size == Run.ride.calls.size + 1
    and last dice.throw returned thrown
    and thrown == roll
}

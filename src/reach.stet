// The finishing times that are still within a rider's reach, given perfect luck. Here, as in
// aims, deadlines and chances, to make a time is to finish in that time or less.
import ./runs { Move, Run, Speed, all_moves, attempt, slowest_time }
import ./slope { Line, Slope, StretchIndex, stretch_count }

// Whether, after this move, any moves at all could finish in `time` or less. Every move can come
// off cleanly, and a wobble only adds time, so only clean stretches need to be looked at.
pub spec fn can_make(course: Slope, run: Run, move: Move, time: Int) -> Bool {
  next = attempt(course, run.splits.size, run.speed, move)
  can_finish_within(course, run.splits.size + 1, next.speed, time - run.splits.sum() - next.seconds)
}

pub spec fn is_in_reach(course: Slope, run: Run, time: Int) -> Bool {
  any move: Move { can_make(course, run, move, time) }
}

pub spec fn can_finish_within(course: Slope, at: Int, speed: Speed, seconds: Int) -> Bool {
  decreases stretch_count - at

  if not (0 <= at < stretch_count) { return seconds >= 0 }
  any move: Move {
    can_finish_within(
      course,
      at + 1,
      attempt(course, at, speed, move).speed,
      seconds - attempt(course, at, speed, move).seconds,
    )
  }
}

// The best finishing time that's still possible after this move.
pub fn earliest_finish(course: Slope, run: Run, move: Move) -> Int {
  require not run.is_over()
  claim every time: Int { can_make(course, run, move, time) == (result <= time) }
  claim result <= slowest_time

  next = attempt(course, run.at(), run.speed, move)
  proof flat_out_is_quickest(course, run.at() + 1, next.speed)
  run.clock() + next.seconds + flat_out(course, run.at() + 1, next.speed)
}

// The best finishing time that's still possible with any move.
pub fn earliest_of_all(course: Slope, run: Run) -> Int {
  require not run.is_over()
  claim every time: Int { is_in_reach(course, run, time) == (result <= time) }

  proof flat_out_is_quickest(course, run.at(), run.speed)
  prove every time: Int {
    is_in_reach(course, run, time)
      == can_finish_within(course, run.at(), run.speed, time - run.clock())
  }

  run.clock() + flat_out(course, run.at(), run.speed)
}

// The moves that leave some chance of finishing in `time` or less.
pub fn moves_that_can_make(course: Slope, run: Run, time: Int) -> List<Move> {
  require not run.is_over()
  claim every move: Move { result.has(move) == can_make(course, run, move, time) }

  var moves = List<Move>()
  for index, move in all_moves {
    invariant every other: Move {
      moves.has(other) == (all_moves[..index].has(other) and can_make(course, run, other, time))
    }

    if earliest_finish(course, run, move) <= time { moves.push(move) }
  }

  moves
}

pub proof fn slower_is_easier_to_make(course: Slope, run: Run, move: Move, time: Int) {
  require not run.is_over()
  claim every slower: Int {
    if can_make(course, run, move, time) and time <= slower { can_make(course, run, move, slower) }
  }

  flat_out_is_quickest(course, run.at() + 1, attempt(course, run.at(), run.speed, move).speed)
}

pub proof fn outclassing_makes_as_much(
  course: Slope,
  run: Run,
  better: Move,
  move: Move,
  time: Int,
) {
  require not run.is_over() and runs.outclasses(course, run.at(), run.speed, better, move)
  claim if can_make(course, run, move, time) { can_make(course, run, better, time) }

  flat_out_is_quickest(course, run.at() + 1, attempt(course, run.at(), run.speed, move).speed)
}

type Progress = Int where 0 <= it <= stretch_count

// The time to the finish for a rider who always gathers speed on the quickest line.
fn flat_out(course: Slope, at: Progress, speed: Speed) -> Int {
  claim result <= (stretch_count - at) * runs.slowest_split

  if at == stretch_count { return 0 }
  next = attempt(course, at, speed, quickest_move(course, at, speed))
  next.seconds + flat_out(course, at + 1, next.speed)
}

// Deep ruts can make a longer line the quickest.
fn quickest_move(course: Slope, at: StretchIndex, speed: Speed) -> Move {
  var quickest = Move { line: :rim, pace: :gather }
  for line in [Line.face, :chute] {
    move = Move { line, pace: :gather }
    if attempt(course, at, speed, move).seconds < attempt(course, at, speed, quickest).seconds {
      quickest = move
    }
  }

  quickest
}

proof fn flat_out_is_quickest(course: Slope, at: Progress, speed: Speed) {
  decreases stretch_count - at
  claim every seconds: Int {
    can_finish_within(course, at, speed, seconds) == (flat_out(course, at, speed) <= seconds)
  }

  if at < stretch_count {
    prove every next: Speed, seconds: Int {
      can_finish_within(course, at + 1, next, seconds)
        == (flat_out(course, at + 1, next) <= seconds)
    } by {
      flat_out_is_quickest(course, at + 1, next)
    }

    prove every move: Move {
      flat_out(course, at, speed)
        <= attempt(course, at, speed, move).seconds
          + flat_out(course, at + 1, attempt(course, at, speed, move).speed)
    } by {
      no_move_beats_flat_out(course, at, speed, move)
    }
  }
}

proof fn no_move_beats_flat_out(course: Slope, at: StretchIndex, speed: Speed, move: Move) {
  spec next = attempt(course, at, speed, move)
  claim flat_out(course, at, speed) <= next.seconds + flat_out(course, at + 1, next.speed)

  spec quickest = attempt(course, at, speed, quickest_move(course, at, speed))
  prove quickest.seconds <= next.seconds
  speed_never_slows(course, at + 1, next.speed, quickest.speed)
}

proof fn speed_never_slows(course: Slope, at: Progress, slow: Speed, fast: Speed) {
  require slow <= fast
  decreases stretch_count - at
  claim flat_out(course, at, fast) <= flat_out(course, at, slow)

  if at < stretch_count {
    spec slow_next = attempt(course, at, slow, quickest_move(course, at, slow))
    spec fast_next = attempt(course, at, fast, quickest_move(course, at, fast))
    prove fast_next.seconds <= slow_next.seconds
    speed_never_slows(course, at + 1, slow_next.speed, fast_next.speed)
  }
}

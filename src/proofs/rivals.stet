// Why a move that can make the title line's last time keeps any hope that another move keeps, and
// why leaving out the outclassed moves puts no time out of reach.
part of rivals

import ../dice

// All that `allowed_moves` needs to know of its cutoff.
proof fn cutoff_is_safe(view: View, run: Run, outlook: Outlook?, latest: Int, cutoff: Int) {
  require not run.is_over()
  require is_outlook_of(view, run, outlook) and is_in_reach(view.course, run, latest)
  require cutoff
    == if outlook?.deadline() is some(deadline) { min(latest, deadline) } else { latest }

  claim has_sound_move(view.course, run, cutoff)
  claim every move: Move {
    if can_make(view.course, run, move, cutoff) { can_make(view.course, run, move, latest) }
  } by {
    reach.slower_is_easier_to_make(view.course, run, move, cutoff)
  }

  claim every move: Move, other: Move {
    if view.race() is some(race) and can_make(view.course, run, move, cutoff) {
      if keeps_hope(race, view.course, run, other) { keeps_hope(race, view.course, run, move) }
    }
  } by {
    if view.race() is some(race) and outlook is some(needs) {
      deadline_keeps_hope(race, view.course, run, needs, cutoff, move, other)
    }
  }

  prove is_in_reach(view.course, run, cutoff)

  spec in_time = reach.moves_that_can_make(view.course, run, cutoff)
  a_sound_move_is_as_quick(view.course, run, in_time[0], cutoff)
}

proof fn deadline_keeps_hope(
  race: Race,
  course: Slope,
  run: Run,
  outlook: Outlook,
  cutoff: Int,
  move: Move,
  other: Move,
) {
  require not run.is_over() and can_make(course, run, move, cutoff)

  spec earliest = reach.earliest_of_all(course, run)

  require title.is_true_outlook(race, earliest, outlook)

  require if outlook.deadline() is some(deadline) { cutoff <= deadline }

  claim if keeps_hope(race, course, run, other) { keeps_hope(race, course, run, move) }

  spec finish = reach.earliest_finish(course, run, move)
  reach.slower_is_easier_to_make(course, run, move, cutoff)
  prove finish <= cutoff
  prove if outlook.alive is not none {
    title.meets(finish, outlook.alive) and is_alive(race, finish)
  }
}

// Whether some move that nothing outclasses could finish in `time` or less.
spec fn has_sound_move(course: Slope, run: Run, time: Int) -> Bool {
  require not run.is_over()

  any move: Move {
    can_make(course, run, move, time) and every other: Move {
      not runs.outclasses(course, run.at(), run.speed, other, move)
    }
  }
}

// This is lower for a move than for any that it outclasses, so they can't go round in a circle.
spec fn drawbacks(attempt: runs.Attempt) -> Int {
  odds = attempt.risk.odds()
  attempt.seconds + odds.crash + (dice.roll_count - odds.clean)
}

proof fn a_sound_move_is_as_quick(course: Slope, run: Run, move: Move, time: Int) {
  require not run.is_over()
  decreases drawbacks(runs.attempt(course, run.at(), run.speed, move))
  claim if can_make(course, run, move, time) { has_sound_move(course, run, time) }

  spec found =
    runs.all_moves.first_where(other => runs.outclasses(course, run.at(), run.speed, other, move))
  if found is some(better) {
    reach.outclassing_makes_as_much(course, run, better, move, time)
    a_sound_move_is_as_quick(course, run, better, time)
  }
}

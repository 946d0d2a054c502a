// Why a move that can make the title line's last time keeps any hope that another move keeps.
part of rivals

proof fn deadline_keeps_hope(
  race: Race,
  course: Slope,
  run: Run,
  outlook: Outlook,
  cutoff: Int,
  move: Move,
  other: Move,
) {
  require not run.is_over() and can_beat(course, run, move, cutoff + 1)

  spec quickest = reach.earliest_of_all(course, run)

  require title.is_true_outlook(race, quickest, outlook)

  require if outlook.deadline() is some(deadline) { cutoff <= deadline }

  claim if keeps_hope(race, course, run, other) { keeps_hope(race, course, run, move) }

  spec earliest = reach.earliest_finish(course, run, move)
  reach.slower_is_easier_to_beat(course, run, move, cutoff + 1)
  prove earliest <= cutoff
  prove if outlook.alive is not none {
    title.meets(earliest, outlook.alive) and is_alive(race, earliest)
  }
}

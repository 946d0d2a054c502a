// Why the champion that a title line speaks of is the one who ranks first in the standings.
part of contest

// `table` is the standings after the heat, and `view` has all of its times.
proof fn champion_ranks_first(table: Standings, order: [Rider], view: View) {
  require is_permutation(order, Rider.all)
  require if view.scores is some(scores) {
    every slot: Slot {
      table.points(order[slot]) == title.final_points(scores, view.times, slot)
        and table.wins(order[slot]) == title.final_wins(scores, view.times, slot)
    }
  }

  claim if view.scores is some(scores) {
    every slot, rider in order {
      table.is_first(rider)
        == title.is_champion(Race { scores, times: view.times, slot }, view.times)
    }
  }

  // Every rider has a slot, so nobody outside the order can outscore the champion.
  prove every rider: Rider {
    order[0] == rider or order[1] == rider or order[2] == rider or order[3] == rider
  }
}

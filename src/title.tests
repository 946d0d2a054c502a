import ./samples { CloseTotal, totals_of }

// Vesna crashed, Bruno posted 44s and Tephra 50s.
fn last_down(points: Points, quickest: Int) -> Outlook {
  Race { totals: [60, 40, 10, points], times: [none, 44, 50, none], slot: 3 }.outlook(quickest)
}

test last_down {
  29, 35 => Outlook { sure: none, alive: none }
  30, 35 => Outlook { sure: :time(43), alive: :time(43) }
  55, 35 => Outlook { sure: :time(43), alive: :time(43) }
  55, 43 => Outlook { sure: :time(43), alive: :time(43) }
  55, 44 => Outlook { sure: none, alive: none }
  58, 35 => Outlook { sure: :time(49), alive: :time(49) }
  64, 35 => Outlook { sure: :finish, alive: :finish }
  70, 35 => Outlook { sure: :nothing, alive: :nothing }
}

// Vesna posted 44s and Bruno 50s, and Tephra is still to come.
fn third_down(points: Points, tephra: Points) -> Outlook {
  Race { totals: [40, 10, points, tephra], times: [44, 50, none, none], slot: 2 }.outlook(35)
}

test third_down {
  50, 20 => Outlook { sure: :time(43), alive: :finish }
  50, 45 => Outlook { sure: none, alive: :time(43) }
  60, 20 => Outlook { sure: :time(44), alive: :nothing }
}

test "the first rider down can win with a crash, if the others crash too" {
  expect Race { totals: [15, 12, 10, 9], times: [none; 4], slot: 0 }.outlook(35)
    == Outlook { sure: none, alive: :nothing }
}

test "a title can need room for two riders to finish behind, the later one first" {
  // The leader has to come 4th and the next rider 3rd. At 49s, the two to come could only tie.
  expect Race { totals: [48, 20, 44, 30], times: [50, none, none, none], slot: 1 }.outlook(35)
    == Outlook { sure: none, alive: :time(48) }
}

type Posted = Int where 45 <= it <= 50

// Sorts the finishers and hands out the prizes, without the game's scoring.
fn is_champion(totals: Totals, ending: Times, slot: Slot) -> Bool {
  var final = copy totals
  finishers = [0, 1, 2, 3].filter_map(index => ending[index].map(time => (time, index))).sorted()
  for place, (_, index) in finishers { final[index] += [30, 12, 6, 2][place] }
  final.max() == final[slot]
}

test "an outlook matches a count of the endings" (totals: [CloseTotal; 4], posted: [Posted?; 3]) {
  slot = each(0..4)
  var race = Race { totals: totals_of(totals), times: [none; 4], slot }
  for earlier in 0..slot {
    if posted[earlier] is some(time) { race.times[earlier] = time }
  }

  outlook = race.outlook(41)
  for own in [none, 41, 43, 44, 45, 46, 47, 48, 49, 50, 51, 53] {
    var endings: List<Times> = [race.times]
    endings[0][slot] = own
    for later in slot + 1..4 {
      endings = endings.flat_map(ending => List.filled_by(19, choice => {
        var longer = copy ending
        longer[later] = if choice == 0 { none } else { 37 + choice }
        longer
      }))
    }

    titles = endings.count(ending => is_champion(race.totals, ending, slot))
    expect meets(own, outlook.sure) == (titles == endings.size)
    expect meets(own, outlook.alive) == (titles > 0)
  }
}

import ./samples { CloseScores, last_down_race, scores_of }
import ./standings { Points, Wins }

fn last_down(points: Points, earliest: Int) -> Outlook { last_down_race(points).outlook(earliest) }

test last_down {
  29, 35 => Outlook { sure: none, alive: none }
  30, 35 => Outlook { sure: :time(43), alive: :time(43) }
  55, 35 => Outlook { sure: :time(43), alive: :time(43) }
  55, 43 => Outlook { sure: :time(43), alive: :time(43) }
  55, 44 => Outlook { sure: none, alive: none }
  58, 35 => Outlook { sure: :time(49), alive: :time(49) }
  64, 35 => Outlook { sure: :finish, alive: :finish }
  70, 35 => Outlook { sure: :nothing, alive: :nothing }
}

// The same heat, in which Vesna ends with 60 points and Bruno with 70 if he isn't beaten.
fn last_down_with_wins(points: Points, wins: [Wins; 4]) -> Need? {
  outlook = last_down_race(points, wins).outlook(35)
  expect outlook.sure == outlook.alive
  outlook.sure
}

test last_down_with_wins {
  // Winning draws level with Vesna, and that win counts.
  30, [1, 0, 0, 0] => :time(43)
  30, [2, 0, 0, 0] => none
  31, [3, 0, 0, 0] => :time(43)
  29, [0, 0, 0, 3] => none

  // Anything less at best draws level with Bruno, whose win counts too.
  58, [0, 0, 0, 0] => :time(43)
  58, [0, 0, 0, 2] => :time(49)
  64, [0, 1, 0, 1] => :time(49)
  70, [0, 0, 0, 0] => :finish
}

test "a lead of 30 isn't sure with a crash if the chaser could pass on wins" {
  (wins, sure) = each((0, Need.finish), (1, Need.nothing))
  race = Race { scores: scores_of([50, 20, 0, 0], [wins, 0, 0, 0]), times: [none; 4], slot: 0 }
  expect race.outlook(35) == Outlook { sure, alive: :nothing }
}

// Vesna posted 44s and Bruno 50s, and Tephra is still to come.
fn third_down(points: Points, tephra: Points) -> Outlook {
  Race {
    scores: scores_of([40, 10, points, tephra]),
    times: [44, 50, none, none],
    slot: 2,
  }.outlook(35)
}

test third_down {
  50, 20 => Outlook { sure: :time(43), alive: :finish }
  50, 45 => Outlook { sure: none, alive: :time(43) }
  60, 20 => Outlook { sure: :time(44), alive: :nothing }
}

test "the first rider down can win with a crash, if the others crash too" {
  expect Race { scores: scores_of([15, 12, 10, 9]), times: [none; 4], slot: 0 }.outlook(35)
    == Outlook { sure: none, alive: :nothing }
}

test "a title can need room for two riders to finish behind, the later one first" {
  // The leader has to come 4th and the next rider 3rd. At 49s, the two to come could only tie.
  expect Race {
    scores: scores_of([48, 20, 44, 30]),
    times: [50, none, none, none],
    slot: 1,
  }.outlook(35) == Outlook { sure: none, alive: :time(48) }
}

type Posted = Int where 45 <= it <= 50

// Sorts the finishers and hands out the prizes, without the game's scoring.
fn is_champion(scores: Scores, ending: Times, slot: Slot) -> Bool {
  var final = scores.map(score => (Int(score.points), Int(score.wins)))
  finishers = [0, 1, 2, 3].filter_map(index => ending[index].map(time => (time, index))).sorted()
  for place, (_, index) in finishers {
    (points, wins) = final[index]
    final[index] = (points + [30, 12, 6, 2][place], wins + [1, 0, 0, 0][place])
  }

  final.max() == final[slot]
}

test "an outlook matches a count of the endings" (close: CloseScores, posted: [Posted?; 3]) {
  check_outlook(close.scores(), posted, each(0..4))
}

// Most prizes are multiples of 6, so these often end level.
test "an outlook matches a count of the endings where wins often decide" (
  close: CloseScores,
  posted: [Posted?; 3],
) {
  var scores = close.scores()
  for edit score in scores { score.points -= score.points % 6 }
  check_outlook(scores, posted, each(0..4))
}

fn check_outlook(scores: Scores, posted: [Posted?; 3], slot: Slot) {
  var race = Race { scores, times: [none; 4], slot }
  for earlier in 0..slot {
    if posted[earlier] is some(time) { race.times[earlier] = time }
  }

  outlook = race.outlook(41)
  for own in [none, 41, 43, 44, 45, 46, 47, 48, 49, 50, 51, 53] {
    var endings: List<Times> = [race.times]
    endings[0][slot] = own
    for later in slot + 1..4 {
      endings = endings.flat_map(ending => List.filled_by(19, choice => {
        var longer = copy ending
        longer[later] = if choice == 0 { none } else { 37 + choice }
        longer
      }))
    }

    titles = endings.count(ending => is_champion(race.scores, ending, slot))
    expect meets(own, outlook.sure) == (titles == endings.size)
    expect meets(own, outlook.alive) == (titles > 0)
  }
}

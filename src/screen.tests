import ./dice { Roll }
import ./runs { Move }
import ./samples { last_down_race, sample_slope, sure_roll }
import ./standings { standings_of }

fn scarred_slope() -> Slope {
  var course = sample_slope()
  course.cut(0, :chute, :vent)
  course.cut(0, :face, :ash)
  course.cut(0, :face, :ash)
  course
}

// --- The map and the menu ---

test "the map shows lengths, bends, exposed ground and ruts" {
  expect map(scarred_slope()) == """
       Stretch              Rim     Face         Chute
    1  Ash Apron            130m ?  120m ash ||  110m vent |
    2  Devil's Hook (bend)  110m ?   90m ?        60m ?
    3  Long Scoria          200m ?  180m ?       160m ?
    4  Glass Gully          120m ?  100m ?        80m ?
    5  The Kiln (bend)      100m ?   80m ?        60m ?
    6  Black Dunes          170m ?  150m ?       130m ?
    """
}

test "the menu shows each move's odds, and marks those that can't win" {
  view = View { course: scarred_slope(), times: [44, none, none, none], slot: 1 }
  expect menu(view, Run.new()) == """
    Stretch 1: Ash Apron. Speed 2, clock 0s, 44s to beat.
       Move          Ground  Speed  Time  Crash         Wobble  At best
    1  rim brake     ?           1   17s  0/216   0.0%    1.9%  56s too slow
    2  rim gather    ?           3   11s  4/216   1.9%    7.4%  44s too slow
    3  face brake    ash ||      1   13s   0/36   0.0%    2.8%  52s too slow
    4  face gather   ash ||      3    8s   1/36   2.8%   13.9%  41s
    5  chute brake   vent |      1   13s   6/36  16.7%   25.0%  52s too slow
    6  chute gather  vent |      3    9s  15/36  41.7%   30.6%  42s
    """
}

test "for every risk, the printed odds are the share of rolls that crash" {
  risk = Risk {
    difficulty: each(-2..=8),
    ground: each(none, Ground.ash, :cinders, :rubble, :boulders, :vent),
  }

  var crashes = 0
  for ground in 1..=6 {
    for first in 1..=6 {
      for second in 1..=6 {
        if risk.outcome(Roll { ground, first, second }) == :crash { crashes += 1 }
      }
    }
  }

  shown = crash_odds(risk)
  [top, bottom] = shown.split('/').filter_map(part => part.to_int()) else panic("not a fraction")
  expect top * 216 == crashes * bottom
}

fn mark_with(points: standings.Points, at_best: Int) -> Mark? {
  mark_for(at_best, 44, last_down_race(points).outlook(35).deadline())
}

test mark_with {
  58, 43 => none
  58, 44 => :too_slow
  58, 49 => :too_slow
  58, 50 => :no_title
  29, 50 => :too_slow
  64, 50 => :too_slow
}

test "a move that could take the lead but not the title is marked too" {
  view = View { course: scarred_slope(), times: [43, none, none, none], slot: 1 }
  rows = menu(view, Run.new(), 41).lines()
  expect rows[3].ends_with("44s no title") and rows[5].ends_with("41s")
  expect rows[7].ends_with("42s no title")
}

// --- A run ---

fn line_for(sure: Need?, alive: Need?) -> Text { title_line(Outlook { sure, alive }) }

test line_for {
  none, none           => "Title: out of reach."
  :time(43), :time(43) => "Title: sure with 43s or less."
  :finish, :finish     => "Title: sure with any finish."
  :nothing, :nothing   => "Title: sure even with a crash."
  :time(43), :time(44) => "Title: sure with 43s or less, alive with 44s or less."
  :time(43), :finish   => "Title: sure with 43s or less, alive with any finish."
  :time(44), :nothing  => "Title: sure with 44s or less, alive even with a crash."
  none, :time(43)      => "Title: alive with 43s or less."
  none, :nothing       => "Title: alive even with a crash."
}

test "a run is told roll by roll" {
  var course = scarred_slope(), run = Run.new()
  dive = Move { line: :chute, pace: :gather }
  expect story(run.ride(edit course, dive, Roll { ground: 1, first: 3, second: 4 }))
    == "You take the chute and gather speed.\nAgainst danger 7 you roll 3+4: a wobble! 9s becomes 11s."
  expect story(run.ride(edit course, dive, sure_roll)) == """
    You take the chute and gather speed.
    The ground die is 1: you find smooth ash.
    Against danger 4 you roll 6+6: clean through in 5s.
    """
  expect story(run.ride(edit course, dive, Roll { ground: 4, first: 1, second: 4 }))
    .ends_with("lava rubble (danger +2).\nAgainst danger 6 you roll 1+4: CRASH!")
  expect result(course, run) == "crashed at Long Scoria"
}

// Ties are too rare in whole contests for the referee to be sure of meeting one.
test "a finish is set against the time to beat, and a tie doesn't take the lead" {
  var course = sample_slope(), run = Run.new()
  while not run.is_over() {
    _ = run.ride(edit course, Move { line: :chute, pace: :gather }, sure_roll)
  }

  (best, verdict) =
    each((44, "into the lead by 1s!"), (43, "but a tie isn't enough."), (42, "1s off the lead."))
  expect finish_line(View { course, times: [50, best, none, none], slot: 2 }, :bruno, run)
    == "Bruno: 10 + 5 + 10 + 5 + 4 + 9 = 43s, {verdict}"
}

// --- The standings ---

test "of riders who are level on points, the one with more wins is listed higher" {
  expect standings_table(standings_of([40, 52, 52, 31], [1, 1, 2, 0])) == """
         Standings  Points  Wins
    1st  Bruno          52     2
    2nd  Vesna          52     1
    3rd  You            40     1
    4th  Tephra         31     0
    """
}

test "wins don't make up for a point" {
  expect standings_table(standings_of([58, 35, 57, 35], [1, 1, 2, 0])) == """
         Standings  Points  Wins
    1st  You            58     1
    2nd  Bruno          57     2
    3rd  Vesna          35     1
    4th  Tephra         35     0
    """
}

test "riders who are level on points and wins share a rank" {
  expect standings_table(standings_of([45, 45, 44, 45], [1, 1, 2, 0])) == """
         Standings  Points  Wins
    1st  You            45     1
    1st  Vesna          45     1
    3rd  Tephra         45     0
    4th  Bruno          44     2
    """
}

// --- The last line ---

fn last_line(points: [standings.Points; 4], wins: [standings.Wins; 4]) -> Text {
  champions(standings_of(points, wins))
}

test last_line {
  // A lead on points wins, whatever the wins.
  [15, 15, 40, 15], [0, 0, 0, 0] => "Bruno is the champion of the Cinders."
  [40, 40, 52, 31], [1, 0, 3, 0] => "Bruno is the champion of the Cinders."
  [45, 15, 40, 15], [0, 0, 0, 0] => "You are the champion of the Cinders!"
  [58, 35, 57, 35], [1, 1, 2, 0] => "You are the champion of the Cinders!"

  // Wins break a tie on points.
  [40, 52, 52, 31], [1, 1, 2, 0] => "Bruno is the champion of the Cinders, on heats won."
  [50, 30, 20, 50], [2, 1, 0, 1] => "You are the champion of the Cinders, on heats won!"
  [50, 50, 50, 50], [0, 0, 0, 1] => "Tephra is the champion of the Cinders, on heats won."

  // Those who are level on both share the title.
  [40, 15, 40, 15], [0, 0, 0, 0] => "You and Bruno share the title."
  [45, 45, 44, 45], [1, 1, 2, 0] => "You and Vesna share the title."
  [50, 50, 50, 50], [1, 1, 1, 1] => "You, Vesna, Bruno and Tephra share the title."
  [50, 40, 50, 50], [1, 1, 1, 1] => "You, Bruno and Tephra share the title."
}

test "whoever shares the title is named in order, with commas, and an and before the last" {
  points: [standings.Points; 4] = [each(40, 50), each(40, 50), each(40, 50), each(40, 50)]
  line = last_line(points, [1; 4])
  names = Rider.all.filter(rider => points[Int(rider)] == points.max()).map(rider => rider.title)
  match names {
    [a, b] => expect line == "{a} and {b} share the title."
    [a, b, c] => expect line == "{a}, {b} and {c} share the title."
    [a, b, c, d] => expect line == "{a}, {b}, {c} and {d} share the title."
    else => expect not line.contains("share")
  }
}

// --- Width ---

test "the rules fit in 80 columns" { expect rules.lines().all(line => line.size <= 80) }

test "the widest menu and map fit in 80 columns" {
  var course = Slope.new([each(slope.Site.all); stretch_count])
  for at in 0..stretch_count {
    for _ in 0..slope.max_ruts { course.cut(at, :chute, :boulders) }
  }

  // Crawling makes for the longest times, and gathering speed for the longest odds.
  move = Move { line: :rim, pace: each(runs.Pace.all) }
  var view = View { course, times: [100, none, none, none], slot: 3 }, run = Run.new()
  while not run.is_over() {
    expect menu(view, run).lines().all(line => line.size <= 80)
    expect menu(view, run, 40).lines().all(line => line.size <= 80)
    _ = run.ride(edit view.course, move, sure_roll)
    expect map(view.course).lines().all(line => line.size <= 80)
  }
}

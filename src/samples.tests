// Values that several modules' tests share.
import random
import ./dice { Roll }
import ./runs { Move, Run, all_moves }
import ./slope { Site, Slope }
import ./standings { Points, Score, Scores, Wins }
import ./title { Race }

pub const sure_roll = Roll { ground: 1, first: 6, second: 6 }

pub fn sample_slope() -> Slope {
  Slope.new([Site.ash_apron, :devils_hook, :long_scoria, :glass_gully, :the_kiln, :black_dunes])
}

// A slope that a few sleds have been down, each as far as its luck held.
pub fn ridden_slope(seed: Int) -> Slope {
  var rng = random.new(seed)
  var course = slope.draw(edit rng)
  for _ in 0..rng.below(4) {
    var run = Run.new()
    while not run.is_over() {
      _ = run.ride(edit course, all_moves[rng.below(all_moves.size)], dice.throw(edit rng))
    }
  }

  course
}

// A rider at speed 5 with 31s on the clock, and Black Dunes and Glass Gully to go. Those two chutes
// are ash and rubble, with one rut each, and their other lines are unseen.
pub fn dunes_run() -> (Slope, Run) {
  var course = Slope.new([
    Site.ember_elbow,
    :pumice_flat,
    :long_scoria,
    :ash_apron,
    :black_dunes,
    :glass_gully,
  ])
  course.cut(4, :chute, :ash)
  course.cut(5, :chute, :rubble)
  var run = Run.new()
  for _ in 0..4 {
    _ = run.ride(edit course, Move { line: :chute, pace: :gather }, sure_roll)
  }

  (course, run)
}

// A rider at speed 3 with Ash Apron, the second stretch, to come. There face brake is as quick as
// chute brake, and can't crash. But the chute is likelier to wobble, which puts 42s out of reach.
pub fn apron_run() -> (Slope, Run) {
  var course =
    Slope.new([Site.ember_elbow, :ash_apron, :the_kiln, :devils_hook, :long_scoria, :pumice_flat])
  for _ in 0..3 {
    course.cut(0, :chute, :ash)
    course.cut(2, :chute, :ash)
  }

  course.cut(1, :face, :ash)
  course.cut(1, :face, :ash)
  course.cut(1, :chute, :rubble)
  course.cut(3, :face, :vent)
  course.cut(3, :chute, :boulders)
  course.cut(4, :chute, :ash)
  course.cut(5, :chute, :boulders)
  var run = Run.new()
  _ = run.ride(edit course, Move { line: :face, pace: :gather }, sure_roll)

  (course, run)
}

pub fn scores_of(points: [Points], wins: [Wins] = [0, 0, 0, 0]) -> Scores {
  var scores: Scores = [Score { points: 0 }; 4]
  for slot in 0..4 {
    scores[slot] = Score { points: points[slot], wins: wins[slot] }
  }

  scores
}

// Scores that are close enough for the last heat to matter.
type ClosePoints = Int where 0 <= it <= 40
type FewWins = Int where 0 <= it <= 2
pub data CloseScores { points: [ClosePoints; 4], wins: [FewWins; 4] }

pub fn CloseScores.scores(self) -> Scores {
  scores_of(@points.map(points => Points(points)), @wins.map(wins => Wins(wins)))
}

// The race for the last rider down, who has `points`. Vesna has 60 and crashed, Bruno has 40 and
// posted 44s, and Tephra has 10 and posted 50s. Unless other wins are given, the rider has one,
// which matches the one that Bruno may get.
pub fn last_down_race(points: Points, wins: [Wins; 4] = [0, 0, 0, 1]) -> Race {
  Race { scores: scores_of([60, 40, 10, points], wins), times: [none, 44, 50, none], slot: 3 }
}

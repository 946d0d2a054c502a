// Values that several modules' tests share.
import random
import ./dice { Roll }
import ./runs { Run, all_moves }
import ./slope { Site, Slope }

pub const sure_roll = Roll { ground: 1, first: 6, second: 6 }

pub fn sample_slope() -> Slope {
  Slope.new([Site.ash_apron, :devils_hook, :long_scoria, :glass_gully, :the_kiln, :black_dunes])
}

// A slope that a few sleds have been down, each as far as its luck held.
pub fn ridden_slope(seed: Int) -> Slope {
  var rng = random.new(seed)
  var course = slope.draw(edit rng)
  for _ in 0..rng.below(4) {
    var run = Run.new()
    while not run.is_over() {
      _ = run.ride(edit course, all_moves[rng.below(all_moves.size)], dice.throw(edit rng))
    }
  }

  course
}

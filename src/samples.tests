// Values that several modules' tests share.
import ./dice { Roll }
import ./slope { Site, Slope }

pub const sure_roll = Roll { ground: 1, first: 6, second: 6 }

pub fn sample_slope() -> Slope {
  Slope.new([Site.ash_apron, :devils_hook, :long_scoria, :glass_gully, :the_kiln, :black_dunes])
}

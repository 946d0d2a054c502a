// The slope, as every rider sees it. Nothing in it is secret: ground that nobody has ridden has no
// value yet.
import random
import ./dice { Ground }

pub const stretch_count = 6
pub const max_ruts = 3

pub type StretchIndex = Int where 0 <= it < stretch_count
pub type Ruts = Int where 0 <= it <= max_ruts
pub type Meters = Int where 60 <= it <= 200
pub type Grip = Int where 1 <= it <= 3

pub table Line | grip: Grip {
  rim          | 3
  face         | 2
  chute        | 1
}

// The places that a course can pass through, with the length of each line.
pub table Site | title: Str     | rim: Meters | face: Meters | chute: Meters | is_bend: Bool {
  ash_apron    | "Ash Apron"    | 130         | 120          | 110           | false
  black_dunes  | "Black Dunes"  | 170         | 150          | 130           | false
  devils_hook  | "Devil's Hook" | 110         | 90           | 60            | true
  sulfur_bend  | "Sulfur Bend"  | 150         | 120          | 90            | true
  long_scoria  | "Long Scoria"  | 200         | 180          | 160           | false
  glass_gully  | "Glass Gully"  | 120         | 100          | 80            | false
  ember_elbow  | "Ember Elbow"  | 140         | 110          | 70            | true
  pumice_flat  | "Pumice Flat"  | 160         | 130          | 110           | false
  the_kiln     | "The Kiln"     | 100         | 80           | 60            | true
}

pub fn Site.length(self, line: Line) -> Meters {
  match line {
    :rim => @rim
    :face => @face
    :chute => @chute
  }
}

// What earlier runs have left on one line of one stretch.
pub data Track { ground: Ground? = none, ruts: Ruts = 0 }

pub type Slope { sites: [Site; stretch_count], tracks: [[Track; 3]; stretch_count] }

pub fn Slope.new(sites: [Site; stretch_count]) -> Slope {
  claim every at: StretchIndex, line: Line { result.track(at, line) == Track {} }

  Slope { sites, tracks: [[Track {}; 3]; stretch_count] }
}

// A fresh slope through six different sites.
pub fn draw(edit rng: random.Rng) -> Slope {
  claim every at: StretchIndex, line: Line {
    result.track(at, line) == Track { ground: none, ruts: 0 }
  }

  picked = rng.sample(Site.all, stretch_count)
  Slope.new([picked[0], picked[1], picked[2], picked[3], picked[4], picked[5]])
}

pub fn Slope.site(self, at: StretchIndex) -> Site { @sites[at] }

pub fn Slope.track(self, at: StretchIndex, line: Line) -> Track { @tracks[at][Int(line)] }

// Records that a sled has ridden this line and found this ground.
pub fn Slope.cut(edit self, at: StretchIndex, line: Line, ground: Ground) {
  // An exposed hazard never changes.
  proved require @track(at, line).ground is none or @track(at, line).ground == ground

  claim @track(at, line).ground == ground
  claim @track(at, line).ruts == min((old self).track(at, line).ruts + 1, max_ruts)
  claim every other_at: StretchIndex, other: Line {
    if other_at != at or other != line {
      @track(other_at, other) == (old self).track(other_at, other)
    }
  }

  ruts = min(@track(at, line).ruts + 1, max_ruts)
  @tracks[at][Int(line)] = Track { ground, ruts }
}

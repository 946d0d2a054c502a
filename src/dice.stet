// The roll to stay upright, and its exact odds.
import random

pub type Die = Int where 1 <= it <= 6

// Two dice keep the sled upright. The ground die only matters on ground that nobody has ridden.
pub data Roll { ground: Die, first: Die, second: Die }

pub const roll_count = 216

pub fn throw(edit rng: random.Rng) -> Roll {
  Roll { ground: rng.between(1, 6), first: rng.between(1, 6), second: rng.between(1, 6) }
}

pub type Roughness = Int where 0 <= it <= 4

pub table Ground | roughness: Roughness {
  ash            | 0
  cinders        | 1
  rubble         | 2
  boulders       | 3
  vent           | 4
}

pub table ground_for(die: Die) -> Ground {
  1..=2 => :ash
  3     => :cinders
  4     => :rubble
  5     => :boulders
  else  => :vent
}

pub type Outcome = clean | wobble | crash

// What a rider has to roll, apart from the ground's roughness.
pub type Difficulty = Int where -2 <= it <= 8

// All that decides a roll. The ground is none until somebody has ridden it.
pub data Risk { difficulty: Difficulty, ground: Ground? }

pub fn Risk.ground_under(self, die: Die) -> Ground { @ground else ground_for(die) }

// The lowest total of the two dice that stays upright on this ground.
pub fn Risk.danger(self, ground: Ground) -> Int { @difficulty + ground.roughness }

pub fn Risk.outcome(self, roll: Roll) -> Outcome {
  // This is the rule in README.md. The ground die counts only where the ground is unknown.
  spec margin =
    roll.first + roll.second - @difficulty - (@ground else ground_for(roll.ground)).roughness
  spec is_double_six = roll.first == 6 and roll.second == 6
  claim (result == :crash) == (margin < 0)
  claim (result == :clean) == (margin > 1 or is_double_six)

  total = roll.first + roll.second
  danger = @danger(@ground_under(roll.ground))
  if total < danger { :crash } else if total < clean_total(danger) { :wobble } else { :clean }
}

// A roll that only just stays upright is a wobble, but a double six is always clean.
fn clean_total(danger: Int) -> Int { min(danger + 2, 12) }

// How many of the 216 rolls end each way.
pub data Odds { clean: Int, wobble: Int, crash: Int }

pub fn Risk.odds(self) -> Odds {
  // The odds are exactly those of the function that settles the roll.
  claim result.crash == rolls_ending_in(self, :crash)
  claim result.wobble == rolls_ending_in(self, :wobble)
  claim result.clean == rolls_ending_in(self, :clean)
  claim result.crash >= 0 and result.wobble >= 0
  claim result.clean + result.wobble + result.crash == roll_count

  // No move is hopeless.
  claim result.clean > 0

  var crash = 0, not_clean = 0
  for die in 1..7 {
    danger = @danger(@ground_under(die))
    crash += pairs_below(danger)
    not_clean += pairs_below(clean_total(danger))
  }

  Odds { clean: roll_count - not_clean, wobble: not_clean - crash, crash }
}

// How many of the 36 rolls of two dice add up to less than `total`.
table pairs_below(total: Int) -> Int {
  ..=2 => 0
  3    => 1
  4    => 3
  5    => 6
  6    => 10
  7    => 15
  8    => 21
  9    => 26
  10   => 30
  11   => 33
  12   => 35
  else => 36
}

spec fn rolls_ending_in(risk: Risk, outcome: Outcome) -> Int {
  over_faces(ground => over_faces(first => over_faces(second => {
    if risk.outcome(Roll { ground, first, second }) == outcome { 1 } else { 0 }
  })))
}

spec fn over_faces(f: fn(Die) -> Int) -> Int { f(1) + f(2) + f(3) + f(4) + f(5) + f(6) }

// One rider's run down the slope.
import ./dice { Ground, Odds, Outcome, Risk, Roll }
import ./slope { Line, Slope, StretchIndex, stretch_count }

pub const top_speed = 5
pub const start_speed = 2
pub const wobble_seconds = 2

// The longest line at the lowest speed, with a wobble.
pub const slowest_split = 27

// No run takes longer than this.
pub const slowest_time = stretch_count * slowest_split

pub type Speed = Int where 1 <= it <= top_speed
pub type CleanSeconds = Int where 1 <= it <= slowest_split - wobble_seconds
pub type Split = Int where 1 <= it <= slowest_split

pub type Pace = brake | gather
pub data Move { line: Line, pace: Pace }

pub const all_moves = [
  Move { line: :rim, pace: :brake },
  Move { line: :rim, pace: :gather },
  Move { line: :face, pace: :brake },
  Move { line: :face, pace: :gather },
  Move { line: :chute, pace: :brake },
  Move { line: :chute, pace: :gather },
]

// What a move would come to. The menu, the computer riders and the roll itself all use this.
pub data Attempt { speed: Speed, seconds: CleanSeconds, risk: Risk }

pub fn attempt(course: Slope, at: StretchIndex, entry_speed: Speed, move: Move) -> Attempt {
  // These are the formulas in README.md. The claims about odds, times and winning all rest on them.
  spec ahead = course.track(at, move.line)
  spec meters = course.site(at).length(move.line)
  spec unrutted_seconds = result.seconds + ahead.ruts
  claim result.speed == (entry_speed + if move.pace == :gather { 1 } else { -1 }).clamp(1, 5)
  claim (unrutted_seconds - 1) * (6 + 2 * result.speed)
    < meters
    <= unrutted_seconds * (6 + 2 * result.speed)
  claim result.risk.ground == ahead.ground
  claim result.risk.difficulty
    == result.speed + ahead.ruts - move.line.grip + if course.site(at).is_bend { 1 } else { 0 }

  site = course.site(at)
  track = course.track(at, move.line)
  speed = speed_after(entry_speed, move.pace)
  bend = if site.is_bend { 1 } else { 0 }

  Attempt {
    speed,
    seconds: site.length(move.line).ceil_div(meters_per_second(speed)) - track.ruts,
    risk: Risk { difficulty: speed + track.ruts + bend - move.line.grip, ground: track.ground },
  }
}

// An attempt on the stretch `at`, with its odds worked out, for a search that uses them many times.
pub data Offer { at: StretchIndex, speed: Speed, seconds: CleanSeconds, odds: Odds }

pub fn offer(course: Slope, at: StretchIndex, entry_speed: Speed, move: Move) -> Offer {
  tried = attempt(course, at, entry_speed, move)
  Offer { at, speed: tried.speed, seconds: tried.seconds, odds: tried.risk.odds() }
}

// Whether the first move is no slower than the second, no likelier to crash and at least as likely
// to be clean, and is better in one of those. Both have to leave the same speed, except at the end.
pub fn outclasses(
  course: Slope,
  at: StretchIndex,
  speed: Speed,
  first: Move,
  second: Move,
) -> Bool {
  (one, other) = (attempt(course, at, speed, first), attempt(course, at, speed, second))
  (odds, other_odds) = (one.risk.odds(), other.risk.odds())
  (one.speed == other.speed or at == stretch_count - 1)
    and one.seconds <= other.seconds
    and odds.crash <= other_odds.crash
    and odds.clean >= other_odds.clean
    and (one.seconds < other.seconds or odds != other_odds)
}

pub fn is_outclassed(course: Slope, at: StretchIndex, speed: Speed, move: Move) -> Bool {
  claim result == any other: Move { outclasses(course, at, speed, other, move) }

  all_moves.any(other => outclasses(course, at, speed, other, move))
}

fn speed_after(speed: Speed, pace: Pace) -> Speed {
  match pace {
    :brake => max(speed - 1, 1)
    :gather => min(speed + 1, top_speed)
  }
}

fn meters_per_second(speed: Speed) -> Int { 6 + 2 * speed }

// `splits` has the time of each stretch that the rider has got through.
pub type Run {
  pub readonly splits: List<Split> = [],
  pub readonly speed: Speed = start_speed,
  pub readonly has_crashed: Bool = false,
}
  claim @splits.size <= stretch_count
  claim if @has_crashed { @splits.size < stretch_count }

pub fn Run.new() -> Run {
  claim result.splits.is_empty() and not result.has_crashed and result.speed == 2

  Run {}
}

pub fn Run.is_over(self) -> Bool {
  // Only a crash leaves a rider without a time.
  claim result == (@has_crashed or @finishing_time() is not none)

  @has_crashed or @splits.size >= stretch_count
}

// The stretch that's next, or the one where the rider crashed.
pub fn Run.at(self) -> StretchIndex {
  require @splits.size < stretch_count

  @splits.size
}

pub fn Run.clock(self) -> Int { @splits.sum(split => Int(split)) }

pub fn Run.finishing_time(self) -> Int? {
  claim (result is not none) == (@splits.size == stretch_count)
  claim if @has_crashed { result is none }
  claim if result is some(time) { time == @splits.sum() }
  claim if result is some(time) { time <= slowest_time }

  if @splits.size == stretch_count { @clock() } else { none }
}

// The finishing time that a computer rider is trying for. Only one who rides for the title settles
// for any.
pub type Aim = time(Int) | any_finish

// What happened on one stretch.
pub data Leg {
  at: StretchIndex,
  move: Move,
  attempt: Attempt,
  roll: Roll,
  ground: Ground,
  outcome: Outcome,
}

pub fn Run.ride(edit self, edit course: Slope, move: Move, roll: Roll) -> Leg {
  require not @is_over()

  // The roll is settled by the same risk that the rider could see beforehand.
  spec at = (old self).at()
  spec offered = attempt(old course, at, old @speed, move)
  claim result.attempt == offered and result.outcome == offered.risk.outcome(roll)
  claim @has_crashed == (result.outcome == :crash) and @speed == offered.speed
  claim @splits == match result.outcome {
    :clean => old @splits + [offered.seconds]
    :wobble => old @splits + [offered.seconds + 2]
    :crash => old @splits
  }

  // The leg, which is what gets printed, tells of this ride.
  claim result.at == at and result.move == move and result.roll == roll
  claim course.track(at, move.line).ground == result.ground

  claim every index: StretchIndex { course.site(index) == (old course).site(index) }

  // Even a crash exposes and ruts the line that was ridden, and no other.
  spec before = (old course).track(at, move.line)
  claim course.track(at, move.line).ground == (before.ground else dice.ground_for(roll.ground))
  claim course.track(at, move.line).ruts == min(before.ruts + 1, 3)
  claim every other_at: StretchIndex, other: Line {
    if other_at != at or other != move.line {
      course.track(other_at, other) == (old course).track(other_at, other)
    }
  }

  stretch = @at()
  tried = attempt(course, stretch, @speed, move)
  ground = tried.risk.ground_under(roll.ground)
  outcome = tried.risk.outcome(roll)
  course.cut(stretch, move.line, ground)
  @speed = tried.speed
  match outcome {
    :clean => @splits.push(tried.seconds)
    :wobble => @splits.push(tried.seconds + wobble_seconds)
    :crash => @has_crashed = true
  }

  Leg { at: stretch, move, attempt: tried, roll, ground, outcome }
}

// The text that the player reads. Every line fits in 80 columns.
import unicode
import ./dice { Ground, Risk, roll_count }
import ./reach
import ./rivals { View }
import ./runs { Leg, Run, all_moves, wobble_seconds }
import ./scoring { time_to_beat }
import ./slope { Line, Slope, Track, stretch_count }

pub fn map(course: Slope) -> Text {
  var rows: List<List<Text>> = [["", "Stretch", "Rim", "Face", "Chute"]]
  for at in 0..stretch_count {
    site = course.site(at)
    var row: List<Text> = ["{at + 1}", "{site.title}{if site.is_bend { " (bend)" } else { "" }}"]
    for line in Line.all {
      row.push("{site.length(line)}m".pad_start(4) + " " + track_text(course.track(at, line)))
    }

    rows.push(row)
  }

  columns(rows, [])
}

// Each bar is a rut.
fn track_text(track: Track) -> Text {
  ground = track.ground else return "?"
  "{ground.name} {"|".repeat(track.ruts)}"
}

// The player's six choices on the next stretch.
pub fn menu(view: View, run: Run) -> Text {
  best = time_to_beat(view.times)
  var rows: List<List<Text>> = [
    ["", "Move", "Ground", "Speed", "Time", "Crash", "", "Wobble", "At best"],
  ]
  for index, move in all_moves {
    attempt = runs.attempt(view.course, run.at(), run.speed, move)
    odds = attempt.risk.odds()
    earliest = reach.earliest_finish(view.course, run, move)
    rows.push([
      "{index + 1}",
      "{move.line.name} {move.pace.name}",
      track_text(view.course.track(run.at(), move.line)),
      "{attempt.speed}",
      "{attempt.seconds}s",
      crash_odds(attempt.risk),
      percent(odds.crash),
      percent(odds.wobble),
      if best is some(time) and earliest >= time { "{earliest}s too slow" } else { "{earliest}s" },
    ])
  }

  site = view.course.site(run.at())
  bend = if site.is_bend { ", a bend" } else { "" }
  target = if best is some(time) { "{time}s to beat" } else { "no time to beat yet" }
  "Stretch {run.at() + 1}: {site.title}{bend}. Speed {run.speed}, clock {run.clock()}s, {target}.\n"
    + columns(rows, [:left, :left, :left, :right, :right, :right, :right, :right])
}

// On exposed ground the ground die makes no difference, so the odds are those of two dice.
fn crash_odds(risk: Risk) -> Text {
  crash = risk.odds().crash
  if risk.ground is none { "{crash}/216" } else { "{crash / 6}/36" }
}

// To a tenth, so that a single roll in 216 isn't shown as no chance at all.
fn percent(rolls: Int) -> Text { "{(F64(rolls) * 100.0 / F64(roll_count)).to_fixed(1)}%" }

// What happened to the player on a stretch.
pub fn story(leg: Leg) -> Text {
  discovery = if leg.attempt.risk.ground is none {
    "The ground die is {leg.roll.ground}: you find {description(leg.ground)}.\n"
  } else {
    ""
  }

  seconds = leg.attempt.seconds
  ending = match leg.outcome {
    :clean => "clean through in {seconds}s."
    :wobble => "a wobble! {seconds}s becomes {seconds + wobble_seconds}s."
    :crash => "CRASH!"
  }

  danger = leg.attempt.risk.danger(leg.ground)
  "{discovery}Against danger {danger} you roll {leg.roll.first}+{leg.roll.second}: {ending}"
}

table description(ground: Ground) -> Str {
  :ash      => "smooth ash"
  :cinders  => "loose cinders (danger +1)"
  :rubble   => "lava rubble (danger +2)"
  :boulders => "a field of boulders (danger +3)"
  :vent     => "a hissing steam vent (danger +4)"
}

pub fn result(course: Slope, run: Run) -> Text {
  time = run.finishing_time() else return "crashed at {course.site(run.at()).title}"
  "{run.splits.map(split => "{split}").join(" + ")} = {time}s"
}

fn columns(rows: [List<Text>], alignments: [unicode.Align]) -> Text {
  unicode.format_table(rows, alignments).trim_end()
}

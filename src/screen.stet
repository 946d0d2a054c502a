// The text that the player reads. Every line fits in 80 columns.
import unicode
import ./dice { Ground, Risk, roll_count }
import ./reach
import ./runs { Aim, Leg, Run, all_moves, wobble_seconds }
import ./scoring { time_to_beat }
import ./slope { Line, Slope, Track, stretch_count }
import ./standings { Bids, Rider, Standings }
import ./title { Need, Outlook }
import ./views { View }

pub const introduction = """
  You race steady Vesna, reckless Bruno and thrifty Tephra down a volcano.
  Late starters know the time to beat and the hazards that others have found,
  so you bid for your place. A finish scores 30, 12, 6 or 2, and a crash 0.
  Type help at any time for the rules.
  """

pub const rules = """
  THE HEAT  Four riders go down six stretches, one rider at a time. The quickest
    score 30, 12, 6 and 2 points. A tie goes to whoever posted the time first.
  A STRETCH  Pick a line, and either brake (speed -1) or gather (speed +1).
    Speed starts at 2 and stays from 1 to 5, which is from 8 to 16 m/s.
    The rim is long with grip 3, the face has grip 2, and the chute is short
    with grip 1. "At best" is your finish if all else goes flat out and clean.
  THE ROLL  Danger = speed + ground + ruts - grip, and 1 more on a bend.
    Roll two dice. Below the danger you crash, and score nothing in this heat.
    At the danger or 1 above, you wobble and lose 2s. A double six is clean.
  THE GROUND  The first sled on a line marked ? rolls a third die to expose it:
    1-2 ash +0, 3 cinders +1, 4 rubble +2, 5 boulders +3, 6 vent +4.
    The crash odds count that die too. The ground then stays for the heat.
  RUTS  Every sled cuts a rut, marked |, which saves 1s and adds 1 danger.
  THE BIDS  Before each heat, everyone makes a sealed bid and pays it in points.
    A higher bid starts later. Of equal bids, the rider with fewer points does.
  THE CHAMPION  Whoever has the most points after the last heat. A tie on points
    is broken by heats won, and you win a heat by taking its 30 points. Riders
    who are level on both share the title.
  THE TITLE  In the last heat, a title line gives each rider's worst result that
    is "sure" to make them champion, whatever the riders to come do, and the
    worst that's "alive", which does so for something that those could do.
    They may crash or post any time at all, and a shared title counts.
    If your line ends with a time, a move that can't make it is marked
    "no title", in place of the "too slow" of one that can't take the lead.
  THE RIVALS  In the last heat they ride for the title, but never give up a
    chance of the best time. They suppose that a rider to come is as likely to
    crash as to post each of nine times: those that the slope gives a 10%, 20%
    and so on to 90% chance of making. An Aim of "any" means any finish.
  TYPE  A move's number or name (6, chute gather, cg), map, standings or quit.
  """

pub fn map(course: Slope) -> Text {
  var rows: List<List<Text>> = [["", "Stretch", "Rim", "Face", "Chute"]]
  for at in 0..stretch_count {
    site = course.site(at)
    var row: List<Text> = ["{at + 1}", "{site.title}{if site.is_bend { " (bend)" } else { "" }}"]
    for line in Line.all {
      row.push("{site.length(line)}m".pad_start(4) + " " + track_text(course.track(at, line)))
    }

    rows.push(row)
  }

  columns(rows, [])
}

// Each bar is a rut.
fn track_text(track: Track) -> Text {
  ground = track.ground else return "?"
  "{ground.name} {"|".repeat(track.ruts)}"
}

// The player's six choices on the next stretch. `deadline` is the time that their title line ends
// with.
pub fn menu(view: View, run: Run, deadline: Int? = none) -> Text {
  best = time_to_beat(view.times)
  var rows: List<List<Text>> = [
    ["", "Move", "Ground", "Speed", "Time", "Crash", "", "Wobble", "At best"],
  ]
  for index, move in all_moves {
    attempt = runs.attempt(view.course, run.at(), run.speed, move)
    odds = attempt.risk.odds()
    earliest = reach.earliest_finish(view.course, run, move)
    rows.push([
      "{index + 1}",
      "{move.line.name} {move.pace.name}",
      track_text(view.course.track(run.at(), move.line)),
      "{attempt.speed}",
      "{attempt.seconds}s",
      crash_odds(attempt.risk),
      percent(odds.crash),
      percent(odds.wobble),
      if mark_for(earliest, best, deadline) is some(mark) {
        "{earliest}s {mark.label}"
      } else {
        "{earliest}s"
      },
    ])
  }

  site = view.course.site(run.at())
  bend = if site.is_bend { ", a bend" } else { "" }
  target = if best is some(time) { "{time}s to beat" } else { "no time to beat yet" }
  "Stretch {run.at() + 1}: {site.title}{bend}. Speed {run.speed}, clock {run.clock()}s, {target}.\n"
    + columns(rows, [:left, :left, :left, :right, :right, :right, :right, :right])
}

table Mark | label: Str {
  no_title | "no title"
  too_slow | "too slow"
}

// The warning for a move that can't finish before `earliest`.
fn mark_for(earliest: Int, best: Int?, deadline: Int?) -> Mark? {
  claim (result == :no_title) == (deadline is some(limit) and limit < earliest)

  if deadline is some(limit) and earliest > limit { return :no_title }
  if best is some(time) and earliest >= time { :too_slow } else { none }
}

// On exposed ground the ground die makes no difference, so the odds are those of two dice.
fn crash_odds(risk: Risk) -> Text {
  crash = risk.odds().crash
  if risk.ground is none { "{crash}/216" } else { "{crash / 6}/36" }
}

// To a tenth, so that a single roll in 216 isn't shown as no chance at all.
fn percent(rolls: Int) -> Text { "{(F64(rolls) * 100.0 / F64(roll_count)).to_fixed(1)}%" }

// What happened to the player on a stretch.
pub fn story(leg: Leg) -> Text {
  discovery = if leg.attempt.risk.ground is none {
    "The ground die is {leg.roll.ground}: you find {description(leg.ground)}.\n"
  } else {
    ""
  }

  seconds = leg.attempt.seconds
  ending = match leg.outcome {
    :clean => "clean through in {seconds}s."
    :wobble => "a wobble! {seconds}s becomes {seconds + wobble_seconds}s."
    :crash => "CRASH!"
  }

  danger = leg.attempt.risk.danger(leg.ground)
  pace = match leg.move.pace {
    :brake => "brake"
    :gather => "gather speed"
  }

  "You take the {leg.move.line.name} and {pace}.\n"
    + "{discovery}Against danger {danger} you roll {leg.roll.first}+{leg.roll.second}: {ending}"
}

table description(ground: Ground) -> Str {
  :ash      => "smooth ash"
  :cinders  => "loose cinders (danger +1)"
  :rubble   => "lava rubble (danger +2)"
  :boulders => "a field of boulders (danger +3)"
  :vent     => "a hissing steam vent (danger +4)"
}

pub fn starting_order(order: [Rider], bids: Bids, table: Standings) -> Text {
  var rows: List<List<Text>> = [["Starts", "Rider", "Bid", "Points left"]]
  for slot, rider in order {
    rows.push([ordinal(slot + 1), rider.title, "{bids[Int(rider)]}", "{table.points(rider)}"])
  }

  columns(rows, [:left, :left, :right, :right])
}

pub fn start_line(view: View, rider: Rider) -> Text {
  target = if time_to_beat(view.times) is some(time) {
    "{time}s to beat"
  } else {
    "no time to beat"
  }

  "--- {rider.title}: {ordinal(view.slot + 1)} down, {target} ---"
}

// What a run in the last heat means, for a rider who is about to start it.
pub fn title_line(outlook: Outlook) -> Text {
  var halves = List<Text>()
  if outlook.sure is some(need) { halves.push("sure {need_text(need)}") }
  if outlook.alive is some(need) and outlook.alive != outlook.sure {
    halves.push("alive {need_text(need)}")
  }

  if halves.is_empty() { "Title: out of reach." } else { "Title: {halves.join(", ")}." }
}

fn need_text(need: Need) -> Text {
  match need {
    :time(limit) => "with {limit}s or less"
    :finish => "with any finish"
    :nothing => "even with a crash"
  }
}

// A computer rider's run, with the time that they were aiming for on each stretch.
pub fn rival_legs(course: Slope, legs: [(Aim, Leg)]) -> Text {
  var rows: List<List<Text>> = [["Stretch", "Aim", "Move", "Ground", "Crash", "Danger", "Roll", ""]]
  for (aim, leg) in legs {
    rows.push([
      course.site(leg.at).title,
      match aim {
        :time(time) => "{time}s"
        :any_finish => "any"
      },
      "{leg.move.line.name} {leg.move.pace.name}",
      if leg.attempt.risk.ground is none { "? {leg.ground.name}" } else { leg.ground.name },
      crash_odds(leg.attempt.risk),
      "{leg.attempt.risk.danger(leg.ground)}",
      "{leg.roll.first}+{leg.roll.second}",
      match leg.outcome {
        :clean => ""
        :wobble => "wobble"
        :crash => "CRASH"
      },
    ])
  }

  columns(rows, [:left, :right, :left, :left, :right, :right])
}

// `view` doesn't have this run's time yet.
pub fn finish_line(view: View, rider: Rider, run: Run) -> Text {
  line = "{rider.title}: {result(view.course, run)}"
  time = run.finishing_time() else return "{line}."
  best = time_to_beat(view.times) else return "{line}, the first time on the board."
  if time < best { return "{line}, into the lead by {best - time}s!" }
  if time == best {
    "{line}, but a tie isn't enough."
  } else {
    "{line}, {time - best}s off the lead."
  }
}

// The finishers in order, and then those who crashed.
pub fn results(view: View, order: [Rider], finished: [Run]) -> Text {
  var rows: List<List<Text>> = [["", "Rider", "Run", "Points"]]
  slots = List.filled_by(order.size, slot => slot)
  for slot in slots.sorted_by(slot => -scoring.points(view.times, slot)) {
    rows.push([
      if scoring.place(view.times, slot) is some(place) { ordinal(place) } else { "out" },
      order[slot].title,
      result(view.course, finished[slot]),
      "+{scoring.points(view.times, slot)}",
    ])
  }

  columns(rows, [:left, :left, :left, :right])
}

pub fn standings_table(table: Standings) -> Text {
  var rows: List<List<Text>> = [["", "Standings", "Points", "Wins"]]
  for rider in Rider.all.sorted_by(rider => table.rank(rider)) {
    rows.push([
      ordinal(table.rank(rider)),
      rider.title,
      "{table.points(rider)}",
      "{table.wins(rider)}",
    ])
  }

  columns(rows, [:left, :left, :right, :right])
}

pub fn champions(table: Standings) -> Text {
  leaders = Rider.all.filter(rider => table.rank(rider) == 1)
  match leaders {
    [:you] => "You are the champion of the Cinders{tie_break(table, :you)}!"
    [rider] => "{rider.title} is the champion of the Cinders{tie_break(table, rider)}."
    else => {
      names = leaders.map(rider => rider.title)
      last = names.size - 1
      "{names[..last].join(", ")} and {names[last]} share the title."
    }
  }
}

// Why a sole champion won, if it wasn't on points.
fn tie_break(table: Standings, champion: Rider) -> Str {
  if table.lead(champion) == 0 { ", on heats won" } else { "" }
}

// There are only four riders.
table ordinal(number: Int) -> Str {
  1    => "1st"
  2    => "2nd"
  3    => "3rd"
  else => "4th"
}

fn result(course: Slope, run: Run) -> Text {
  time = run.finishing_time() else return "crashed at {course.site(run.at()).title}"
  "{run.splits.map(split => "{split}").join(" + ")} = {time}s"
}

fn columns(rows: [List<Text>], alignments: [unicode.Align]) -> Text {
  unicode.format_table(rows, alignments).trim_end()
}

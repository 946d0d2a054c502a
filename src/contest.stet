// Runs the contest: its heats, their auctions and each rider's run.
part proofs/contest, specs/contest

import io
import random
import ./bidding
import ./commands
import ./dice { Roll }
import ./prompts { Quit, ask, has_player_left, say }
import ./rivals
import ./runs { Aim, Leg, Move, Run }
import ./scoring { Slot, Times, rider_count }
import ./screen
import ./slope { Slope }
import ./standings { Bids, HeatsLeft, Points, Rider, Standings }
import ./tempers { Temper, temper_of }
import ./title { Outlook, Race }
import ./views { View }

type Contest { rng: random.Rng, input: io.Reader, standings: Standings }

pub fn play(heats: Int, take rng: random.Rng, take input: io.Reader) {
  // The contest is played to its end, unless the player chooses to leave.
  claim if succeeds { screen.champions called or has_player_left() }

  // Points and wins carry from heat to heat, and the title is decided from them after the last.
  claim before Contest.play_heat(playing, _) { are_carried(playing.standings) }
  claim before screen.champions(table) {
    are_carried(table) and Contest.play_heat.calls.size == max(heats, 0)
  }

  // Each heat is told how many are left, so only the last is a race for the title.
  claim before Contest.play_heat(_, left) { left == heats - Contest.play_heat.calls.size }

  var contest = Contest { rng, input, standings: Standings.new() }
  Console.print(screen.introduction)
  for heat in 1..=heats {
    // Nothing but a heat changes the standings, so each win is counted once.
    invariant are_carried(contest.standings) and Contest.play_heat.calls.size == heat - 1

    say("=== Heat {heat} of {heats} ===")
    contest.play_heat(heats - heat + 1) catch Quit(_) {
      say("You shoulder your sled and walk down.")
      return
    }

    say(screen.standings_table(contest.standings))
  }

  say(screen.champions(contest.standings))
}

fn Contest.play_heat(edit self, heats_left: HeatsLeft) {
  // The bids go by the points that the heat began with.
  claim before Contest.auction(playing, _, left) {
    playing.standings == old @standings and left == heats_left
  }

  // Each rider gets the slope as the last one left it, and the times that were really posted.
  claim before Contest.take_turn(_, view, _) {
    is_as_left(view.course) and are_as_posted(view.times)
  }

  // They go in the order that the auction gave, and each is told their true slot.
  claim before Contest.take_turn(_, view, rider) {
    view.slot == Contest.take_turn.calls.size
      and last Contest.auction returned order
      and order.get(view.slot) == rider
  }

  // In the last heat, and in no other, they're told everyone's score after the bids.
  claim before Contest.take_turn(playing, view, _) {
    last Contest.auction returned order
      and view.scores == if heats_left == 1 { playing.standings.in_order(order) } else { none }
  }

  // The champion that a title line speaks of is the one who ranks first when the heat is over.
  claim if succeeds {
    last Contest.auction returned order
      and last screen.results(view, _, _) returned _
      and if view.scores is some(scores) {
        every slot, rider in order {
          @standings.is_first(rider)
            == title.is_champion(Race { scores, times: view.times, slot }, view.times)
        }
      }
  }

  claim if succeeds { Contest.take_turn.calls.size == rider_count }

  // In a heat a rider pays their bid once, and is given the prize for their own time once.
  claim if succeeds {
    last Standings.hold_auction(_, bids, _) returned order
      and last screen.results(view, _, _) returned _
      and are_as_posted(view.times)
      and every slot, rider in order {
        @standings.points(rider)
          == (old @standings).points(rider) - bids[Int(rider)] + scoring.points(view.times, slot)
      }
  }

  // The rider who takes the 30 points gains one win, and nobody else's wins change.
  claim if succeeds {
    last Contest.auction returned order
      and last screen.results(view, _, _) returned _
      and every slot, rider in order {
        won = if scoring.points(view.times, slot) == 30 { 1 } else { 0 }
        @standings.wins(rider) == (old @standings).wins(rider) + won
      }
  }

  var view = View { course: slope.draw(edit @rng), times: [none; rider_count], slot: 0 }
  Console.print("Fresh ash covers the slope.\n{screen.map(view.course)}")
  order = @auction(view, heats_left)
  if heats_left == 1 { view.scores = @standings.in_order(order) }

  var finished = List<Run>()
  for slot, rider in order {
    invariant Contest.take_turn.calls.size == slot
    invariant is_as_left(view.course) and are_as_posted(view.times)
    invariant every Contest.take_turn(_, left, _) returned _ { left.slot < slot }

    view.slot = slot
    run = @take_turn(edit view, rider)
    view.times[slot] = run.finishing_time()
    finished.push(run)
  }

  @standings.award_heat(order, view.times)
  proof champion_ranks_first(@standings, order, view)
  say(screen.results(view, order, finished))
}

// Returns the starting order. The bids are sealed, so none is shown until all are in.
fn Contest.auction(edit self, view: View, heats_left: HeatsLeft) -> List<Rider> {
  // The player bids what they typed, and each computer rider bids by their range in NOTES.md.
  claim before Standings.hold_auction(table, bids, _) {
    last Contest.player_bid returned typed
      and bids[Int(Rider.you)] == typed
      and table == old @standings
      and bids_between(table, heats_left, bids, :vesna, 2, 6)
      and bids_between(table, heats_left, bids, :bruno, 3, 8)
      and bids_between(table, heats_left, bids, :tephra, 0, 5)
  }

  // Whatever the others bid, a computer rider never bids away its last hope.
  claim if succeeds and heats_left == 1 {
    every rider: Rider {
      if rider != :you and has_last_hope(@standings, rider, (old @standings).points(rider)) {
        has_last_hope(@standings, rider, @standings.points(rider))
      }
    }
  }

  claim if succeeds {
    last Standings.hold_auction returned order and order == result
  }

  claim if succeeds { is_permutation(result, Rider.all) }

  // Each rider pays their bid, and keeps their wins.
  claim if succeeds {
    last Standings.hold_auction(_, bids, _) returned _ and every rider: Rider {
      @standings.points(rider) == (old @standings).points(rider) - bids[Int(rider)]
        and @standings.wins(rider) == (old @standings).wins(rider)
    }
  }

  var bids: Bids = [0; rider_count]
  for rider in Rider.all {
    bids[Int(rider)] = if temper_of(rider) is some(temper) {
      bidding.bid(temper, @standings, rider, heats_left, edit @rng)
    } else {
      @player_bid(view)
    }
  }

  order = @standings.hold_auction(bids, edit @rng)
  say(screen.starting_order(order, bids, @standings))
  order
}

fn Contest.player_bid(edit self, view: View) -> Points {
  claim if succeeds { 0 <= result <= @standings.points(:you) }

  // The bid is the one that was typed, and only one that's out of reach is asked for again.
  claim if succeeds { last ask<Int> returned typed and typed == result }
  claim before ask<Int>(_, _, _, _, _) {
    every ask<Int> returned typed { typed < 0 or typed > (old @standings).points(:you) }
  }

  say("Everyone pays their bid in points, and the highest bid starts last.")
  loop {
    bid = ask(
      edit @input,
      view,
      @standings,
      "Your bid? (0 to {@standings.points(:you)})",
      commands.parse_bid,
    )
    if @standings.can_afford(:you, bid) { return bid }
    Console.print("You can't bid {bid}.")
  }
}

fn Contest.take_turn(edit self, edit view: View, rider: Rider) -> Run {
  // Nobody gets a second try.
  claim Contest.player_run.calls.size + Contest.rival_run.calls.size <= 1

  // The view goes to this rider, and their run comes back, with nothing changed on the way.
  claim before Contest.player_run(_, given) { given == old view and rider == :you }
  claim before Contest.rival_run(_, given, who, temper) {
    given == old view and who == rider and temper_of(rider) == temper
  }

  claim if succeeds {
    (last Contest.player_run(_, left) returned run and left == view and run == result)
      or (last Contest.rival_run(_, left, _, _) returned run and left == view and run == result)
  }

  if temper_of(rider) is some(temper) {
    @rival_run(edit view, rider, temper)
  } else {
    @player_run(edit view)
  }
}

fn Contest.rival_run(edit self, edit view: View, rider: Rider, temper: Temper) -> Run {
  // No die is thrown until the move has been chosen.
  claim before dice.throw(_) { rivals.decide.calls.size == dice.throw.calls.size + 1 }
  claim before Run.ride(_, _, _, roll) { is_fresh_throw(roll) }

  // Each move is the one that `decide` chose, given this rider's own temper and the heat as it
  // stands.
  claim before rivals.decide(seen, run, mood) { mood == temper and is_current(seen, run, old view) }
  claim before Run.ride(run, course, move, _) {
    last rivals.decide(seen, sled, _) returned decision
      and seen.course == course
      and sled == run
      and decision.move == move
  }

  claim result.is_over() and is_current(view, result, old view)
  claim last announce(_, who, outlook) returned _
    and who == rider
    and views.is_outlook_of(old view, Run.new(), outlook)

  var run = Run.new(), legs = List<(Aim, Leg)>()
  announce(view, rider, view.outlook(run))
  while not run.is_over() {
    invariant is_current(view, run, old view)

    decision = rivals.decide(view, run, temper)
    legs.push((decision.aim, run.ride(edit view.course, decision.move, dice.throw(edit @rng))))
  }

  Console.print(screen.rival_legs(view.course, legs))
  Console.print(screen.finish_line(view, rider, run))
  run
}

fn Contest.player_run(edit self, edit view: View) -> Run {
  // The odds that are rolled are those on the latest menu, for the move that was typed.
  claim before Run.ride(run, course, _, _) {
    last screen.menu(shown, sled, _) returned menu
      and shown.course == course
      and sled == run
      and last say(menu) returned _
  }

  claim before Run.ride(_, _, move, _) {
    ask<Move>.calls.size == Run.ride.calls.size + 1
      and last ask<Move> returned typed
      and typed == move
  }

  claim before Run.ride(_, _, _, roll) { is_fresh_throw(roll) }

  // The player is shown the heat as it stands, just as a computer rider is.
  claim before screen.menu(shown, run, _) { is_current(shown, run, old view) }
  claim before ask<Move>(_, asked, _, _, _) { last screen.menu(asked, _, _) returned _ }
  claim if succeeds { result.is_over() and is_current(view, result, old view) }

  // The title line is for the heat as it stood at the top, and every menu is marked from that line.
  claim before screen.menu(_, _, deadline) {
    last announce(_, _, outlook) returned _
      and views.is_outlook_of(old view, Run.new(), outlook)
      and deadline == outlook?.deadline()
  }

  // A later starter sees the hazards that they bid for, before they have to choose.
  claim before screen.menu(_, _, _) {
    old view.slot == 0 or any screen.map(course) returned map {
      course == old view.course and Console.print(map) called
    }
  }

  var run = Run.new()
  outlook = view.outlook(run)
  announce(view, :you, outlook)
  if view.slot > 0 { Console.print(screen.map(view.course)) }
  while not run.is_over() {
    invariant is_current(view, run, old view)

    say(screen.menu(view, run, outlook?.deadline()))
    move = ask(
      edit @input,
      view,
      @standings,
      "Your move? (1 to 6, or such as \"face brake\")",
      commands.parse_move,
    )
    Console.print(screen.story(run.ride(edit view.course, move, dice.throw(edit @rng))))
  }

  Console.print(screen.finish_line(view, :you, run))
  run
}

fn announce(view: View, rider: Rider, outlook: Outlook?) {
  claim if outlook is some(needs) {
    last screen.title_line(needs) returned line and Console.print(line) called
  }

  say(screen.start_line(view, rider))
  if outlook is some(needs) { Console.print(screen.title_line(needs)) }
}

// Runs the contest, and talks with the player.
import io
import random
import ./commands
import ./dice { Roll }
import ./rivals { Temper, View }
import ./runs { Leg, Move, Run }
import ./scoring { rider_count }
import ./screen
import ./slope
import ./standings { Bids, Points, Rider, Standings }

type Contest { rng: random.Rng, input: io.Reader, standings: Standings }

// The player has typed quit, or their input has ended.
type Quit {}

pub fn play(heats: Int, take rng: random.Rng, take input: io.Reader) {
  var contest = Contest { rng, input, standings: Standings.new() }
  Console.print(screen.introduction)
  for heat in 1..=heats {
    say("=== Heat {heat} of {heats} ===")
    contest.play_heat() catch Quit(_) {
      say("You shoulder your sled and walk down.")
      return
    }

    say(screen.standings_table(contest.standings))
  }

  say(screen.champions(contest.standings))
}

fn Contest.play_heat(edit self) {
  var view = View { course: slope.draw(edit @rng), times: [none; rider_count], slot: 0 }
  Console.print("Fresh ash covers the slope.\n{screen.map(view.course)}")
  order = @auction(view)
  var finished = List<Run>()
  for slot, rider in order {
    view.slot = slot
    run = if rivals.temper_of(rider) is some(temper) {
      @rival_run(edit view, rider, temper)
    } else {
      @player_run(edit view)
    }

    view.times[slot] = run.finishing_time()
    finished.push(run)
  }

  for slot, rider in order { @standings.award(rider, scoring.points(view.times, slot)) }
  say(screen.results(view, order, finished))
}

// Returns the starting order. The bids are sealed, so none is shown until all are in.
fn Contest.auction(edit self, view: View) -> List<Rider> {
  var bids: Bids = [0; rider_count]
  for rider in Rider.all {
    bids[Int(rider)] = if rivals.temper_of(rider) is some(temper) {
      rivals.bid(temper, @standings.points(rider), edit @rng)
    } else {
      @player_bid(view)
    }
  }

  order = @standings.hold_auction(bids, edit @rng)
  say(screen.starting_order(order, bids, @standings))
  order
}

fn Contest.player_bid(edit self, view: View) -> Points {
  claim if succeeds { @standings.can_afford(:you, result) }

  say("Everyone pays their bid in points, and the highest bid starts last.")
  loop {
    bid = @ask(view, "Your bid? (0 to {@standings.points(:you)})", commands.parse_bid)
    if @standings.can_afford(:you, bid) { return bid }
    Console.print("You can't bid {bid}.")
  }
}

fn Contest.rival_run(edit self, edit view: View, rider: Rider, temper: Temper) -> Run {
  // No die is thrown until the move has been chosen.
  claim before dice.throw(_) { rivals.decide.calls.size == dice.throw.calls.size + 1 }
  claim before Run.ride(_, _, _, roll) { is_fresh_throw(roll) }

  say(screen.start_line(view, rider))
  var run = Run.new(), legs = List<(Int, Leg)>()
  while not run.is_over() {
    invariant rivals.decide.calls.size == dice.throw.calls.size == Run.ride.calls.size

    decision = rivals.decide(view, run, temper)
    legs.push((decision.aim, run.ride(edit view.course, decision.move, dice.throw(edit @rng))))
  }

  Console.print(screen.rival_legs(view.course, legs))
  Console.print(screen.finish_line(view, rider, run))
  run
}

fn Contest.player_run(edit self, edit view: View) -> Run {
  // The odds that are rolled are those on the latest menu, for the move that was typed.
  claim before Run.ride(run, course, _, _) {
    last screen.menu(shown, sled) returned menu
      and shown.course == course
      and sled == run
      and last say(menu) returned _
  }

  claim before Run.ride(_, _, move, _) { last Contest.ask<Move> returned typed and typed == move }
  claim before Run.ride(_, _, _, roll) { is_fresh_throw(roll) }

  say(screen.start_line(view, :you))
  if view.slot > 0 { Console.print(screen.map(view.course)) }
  var run = Run.new()
  while not run.is_over() {
    invariant dice.throw.calls.size == Run.ride.calls.size

    say(screen.menu(view, run))
    move = @ask(view, "Your move? (1 to 6, or such as \"face brake\")", commands.parse_move)
    Console.print(screen.story(run.ride(edit view.course, move, dice.throw(edit @rng))))
  }

  Console.print(screen.finish_line(view, :you, run))
  run
}

// Whether this is the latest throw, just as the dice fell, with one throw for each stretch.
spec fn is_fresh_throw(roll: Roll) -> Bool {
  dice.throw.calls.size == Run.ride.calls.size + 1
    and last dice.throw returned thrown
    and thrown == roll
}

// Asks until `parse` accepts a line, and answers any requests on the way.
fn Contest.ask<T: Owned>(edit self, view: View, question: Str, parse: fn(Str) -> T?) -> T {
  loop {
    Console.print(question)
    bytes = @input.read_line() else fail Quit {}
    line = bytes.utf8_lossy()
    if parse(line) is some(answer) { return answer }
    match commands.parse_request(line) {
      some(:help) => Console.print(screen.rules)
      some(:map) => Console.print(screen.map(view.course))
      some(:standings) => Console.print(screen.standings_table(@standings))
      some(:quit) => fail Quit {}
      none =>
        Console.print("That isn't a choice here. You can also type help, map, standings or quit.")
    }
  }
}

// Prints a new paragraph.
fn say(text: Str) {
  claim Console.print("\n{text}") called

  Console.print("\n{text}")
}

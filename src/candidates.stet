// A move that a computer rider is thinking of making next.
import ./chances { Chances }
import ./reach { can_make }
import ./runs { Move, Offer, Run }
import ./slope { Slope }

// `clock` is the time that's gone, and `earliest` the best finish that the move leaves possible.
pub data Candidate { move: Move, offer: Offer, clock: Int, earliest: Int }

pub fn Candidate.new(course: Slope, run: Run, move: Move) -> Candidate {
  require not run.is_over()
  claim result.move == move
  claim every time: Int {
    can_make(course, run, move, time) == (result.earliest <= time)
  }

  Candidate {
    move,
    offer: runs.offer(course, run.at(), run.speed, move),
    clock: run.clock(),
    earliest: reach.earliest_finish(course, run, move),
  }
}

// The ways to finish the run in `time` or less that begin with this move.
pub fn Candidate.ways_to_make(self, chances: Chances, time: Int) -> Int {
  chances.ways_with(@offer, time - @clock)
}

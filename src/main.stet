// cinders [--heats N] [--seed N]
//
// Last Sled Down the Cinders, a downhill dice contest against three computer riders.
import cli
import io
import random
import ./contest
import ./runs { Run }
import ./slope { Slope }

// A hazard or a rut only comes from a ride, and a ride only from somebody's run.
claim never uses Slope.cut except [Run.ride]
claim never uses Run.ride except [contest.Contest.player_run, contest.Contest.rival_run]

type Heats = Int where it >= 1, "has to be at least 1"

// Last Sled Down the Cinders, a downhill dice contest.
data Options {
  heats: Heats = 4,  // how many heats the contest has
  seed: Int?,        // the same seed and the same choices give the same contest
}

Options is cli.Cli { heats as "--heats N", seed as "--seed N" }

fn main() -> u8 {
  options = cli.read<Options>("cinders") catch e { return cli.report(e) }
  seed = options.seed else Random.below(1_000_000_000)
  Console.print("LAST SLED DOWN THE CINDERS (seed {seed})")
  contest.play(options.heats, random.new(seed), io.stdin()) catch e {
    return io.report(1, "cinders: can't read the input: {e}")
  }

  0
}

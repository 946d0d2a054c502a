// A number for each stretch, each speed and each count of seconds up to `slowest_time`.
import ./runs { Speed, slowest_time, top_speed }
import ./slope { stretch_count }

pub type Grid { cells: List<Int> }

// Every number starts at 0.
pub fn Grid.new() -> Grid {
  Grid { cells: List.filled(stretch_count * top_speed * (slowest_time + 1), 0) }
}

pub fn Grid.get(self, at: Int, speed: Speed, seconds: Int) -> Int {
  @cells[index_of(at, speed, seconds)]
}

// Keeps the greater of `value` and the number that's there.
pub fn Grid.raise(edit self, at: Int, speed: Speed, seconds: Int, value: Int) {
  index = index_of(at, speed, seconds)
  @cells[index] = max(@cells[index], value)
}

fn index_of(at: Int, speed: Speed, seconds: Int) -> Int {
  (at * top_speed + speed - 1) * (slowest_time + 1) + seconds
}

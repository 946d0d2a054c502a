fn all_points(times: Times) -> List<Int> { [0, 1, 2, 3].map(slot => Int(points(times, slot))) }

test all_points {
  [55, 52, 60, 49]         => [6, 12, 2, 30]
  [none, 70, none, 51]     => [0, 12, 0, 30]
  [50, 50, 49, 50]         => [12, 6, 30, 2]
  [none, none, none, none] => [0, 0, 0, 0]
}

test time_to_beat {
  [55, none, 52, none]     => 52
  [none, none, none, none] => none
}

test time_to_lead {
  [55, none, 52, none]     => 51
  [none, none, none, none] => none
}

// What sets the three computer riders apart.
import ./standings { Points, Rider }

// `glory` is what a win is worth to the rider on top of its points.
pub table Temper | glory: F64 | lowest_bid: Points | highest_bid: Points {
  steady         | 5.0        | 2                  | 6
  reckless       | 30.0       | 3                  | 8
  thrifty        | 0.0        | 0                  | 5
}

// The player has no temper, and decides for themselves.
pub table temper_of(rider: Rider) -> Temper? {
  :you    => none
  :vesna  => :steady
  :bruno  => :reckless
  :tephra => :thrifty
}

// The one rule for choosing among values, which the policy and the search share.

// Returns the position of the highest value. A tie goes to the first.
pub fn first_highest(values: [F64]) -> Size {
  require not values.is_empty()

  var best = 0, top = values[0]
  for position, value in values {
    if value > top { (best, top) = (position, value) }
  }

  best
}

pub fn highest(values: [F64]) -> F64 { values[first_highest(values)] }

test first_highest {
  [-1.0]               => 0
  [1.0, 3.0, 2.0, 3.0] => 1
  [-0.0, 0.0]          => 0
}

// The one rule for choosing among values, which the policy and the search share.

// Returns the position of the highest value. A tie goes to the first.
pub fn first_highest(values: [F64]) -> Size {
  require not values.is_empty()

  claim is_first_highest(values, result)

  var best = 0, top = values[0]
  for position, value in values {
    if value > top { (best, top) = (position, value) }
  }

  best
}

// Nothing beats the value at this position, and nothing before it is as high.
pub spec fn is_first_highest(values: [F64], position: Int) -> Bool {
  0 <= position < values.size
    and (every value in values { not value > values[position] })
    and every i in 0..position { not values[i] >= values[position] }
}

pub fn highest(values: [F64]) -> F64 { values[first_highest(values)] }

test first_highest {
  [-1.0]               => 0
  [1.0, 3.0, 2.0, 3.0] => 1
  [-0.0, 0.0]          => 0
}

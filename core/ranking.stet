// The one rule for choosing among values, which the policy and the search share.

// Returns the position of the highest value. A tie goes to the first.
pub fn first_highest(values: [F64]) -> Size {
  require not values.is_empty()

  claim is_first_highest(values, result)

  var best = 0, top = values[0]
  for position, value in values {
    if value > top { (best, top) = (position, value) }
  }

  best
}

// Nothing beats the value at this position, and nothing before it is as high.
pub spec fn is_first_highest(values: [F64], position: Int) -> Bool {
  0 <= position < values.size
    and (every value in values { not value > values[position] })
    and every i in 0..position { not values[i] >= values[position] }
}

pub fn highest(values: [F64]) -> F64 { values[first_highest(values)] }

// Raises each value to the highest, if rounding could be all that parts them. `roundings` says how
// far each may be off. The smaller of the two counts, so a rough value never ties with a precise
// one that's clearly ahead.
pub fn with_ties_restored(values: [F64], roundings: [F64]) -> List<F64> {
  require not values.is_empty(), roundings.size == values.size

  claim result.size == values.size

  top = first_highest(values)
  List.filled_by(values.size, i => {
    is_tied = values[top] - values[i] <= min(roundings[i], roundings[top])
    if is_tied { values[top] } else { values[i] }
  })
}

test first_highest {
  [-1.0]               => 0
  [1.0, 3.0, 2.0, 3.0] => 1
  [-0.0, 0.0]          => 0
}

expect with_ties_restored([1.0, 3.0, 3.5], [0.5, 0.5, 0.5]) == [1.0, 3.5, 3.5]
expect with_ties_restored([1.0, 3.0, 3.5], [9.0, 9.0, 0.25]) == [1.0, 3.0, 3.5]
expect with_ties_restored([1.0, 3.0, 3.5], [9.0, 0.25, 9.0]) == [3.5, 3.0, 3.5]

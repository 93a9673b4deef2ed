// Value iteration over states, which gives the bounds that the search starts from.

pub type SweepLimit = Int where it >= 1

// Sweeping ends when the answer is known to within the tolerance, or else at the limit.
pub data Effort { tolerance: F64, max_sweeps: SweepLimit }

// Each value of the fixed point is between its items in these lists.
pub data Bracket { low: List<F64>, high: List<F64> }

// Brackets the fixed point of a Bellman step. If a sweep changed every value by at least d, then
// the next will by at least d * discount, and so on, and the same holds for at most d. So the
// bracket is right however early the sweeps end. These are known as MacQueen's bounds.
pub fn bracket(size: Size, discount: F64, effort: Effort, step: fn([F64]) -> List<F64>) -> Bracket {
  later_steps = discount / (1.0 - discount)
  var values = List.filled(size, 0.0), below = 0.0, above = 0.0
  for _ in 0..effort.max_sweeps {
    next = step(values)
    var least = F64.infinity(), most = -F64.infinity()
    for i, value in next {
      least = min(least, value - values[i])
      most = max(most, value - values[i])
    }

    (values, below, above) = (next, least * later_steps, most * later_steps)
    if above - below <= effort.tolerance { break }
  }

  Bracket { low: values.map(value => value + below), high: values.map(value => value + above) }
}

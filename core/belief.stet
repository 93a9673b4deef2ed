// Applies Bayes' rule to a belief that's followed for as long as a decision repeats.

import ./dynamics { Effects }
import ./odds { Distribution }
import ./weight { Weight }

// Has the probability of each state that's still possible. These are Weights because a long run of
// hints would round a float to 0, and a state that's only unlikely would be ruled out for good.
pub type Belief { pub readonly shares: Map<Size, Weight> }

pub fn Belief.new(odds: Distribution) -> Belief {
  Belief { shares: Map.of(odds, chance => (chance.index, Weight(chance.probability))) }
}

// Returns the belief after an action and its observation, or none if that can't be observed.
pub fn Belief.after(self, action: Effects, observation: Size) -> Belief? {
  var shares = Map<Size, Weight>()
  for state, share in @shares {
    for next in action.transitions[state] {
      hint = action.hints[next.index].first_where(hint => hint.index == observation) else continue
      path = share.times(Weight(next.probability)).times(Weight(hint.probability))
      shares[next.index] = if shares.get(next.index) is some(sum) { sum.plus(path) } else { path }
    }
  }

  total = try sum_of(shares.values())
  for _, edit share in shares { share = share.over(total) }
  Belief { shares }
}

// There's no Weight for 0, so an empty list has no sum.
fn sum_of(weights: [Weight]) -> Weight? {
  var total = try weights.first()
  for weight in weights[1..] { total = total.plus(weight) }
  total
}

// How much rounding the solver allows for, and for what. Each allowance is in proportion to a
// magnitude, which is a sum as it would be if none of its terms were negative.
//
// - `of_action` says which lower bounds tie, by the smaller of the two actions' allowances. It also
//   says when a long trial has nothing left to gain.
// - `is_alike` says which beliefs count as the same, in a circle or as the root of a trial.
// - `of_dip` keeps a point of the upper bound from being read back too low.
// - `max_rounding` says how far the bounds may cross before `uncrossed` takes it for a bug.
//
// How far the user's odds may miss a total of 1 is a rule for input, and is in odds.stet.

import ./dynamics { Dynamics }
import ./envelope { Envelope }
import ./lookahead { Prospect }
import ./odds { Distribution }
import ./weight { smallest_float }

// A step takes fewer roundings than this for each term.
const roundings_per_term = 8.0

// A limit that's wrongly passed is a panic, so it's this many times what's needed.
const room_to_spare = 8.0

// Returns how far rounding can move one step's value.
fn of_step(terms: Int, magnitude: F64) -> F64 {
  roundings_per_term * F64(terms) * max(magnitude * F64.epsilon(), smallest_float)
}

// Returns how far rounding can move the value of an action that's followed by the best of these
// plans. It has sums over the states now, the observations, and the states after each.
pub fn of_action(belief: Distribution, prospect: Prospect, plans: Envelope) -> F64 {
  var widest = 0, later_magnitude = 0.0
  for branch in prospect.branches {
    widest = max(widest, branch.belief.size)
    later_magnitude += branch.probability * plans.magnitude(branch.belief)
  }

  terms = belief.size + prospect.branches.size + widest
  of_step(terms, prospect.reward_magnitude + prospect.discount * later_magnitude)
}

// Two beliefs are alike if one step's rounding could be all that parts them, in each state.
pub fn is_alike(one: Distribution, other: Distribution) -> Bool {
  if one.size != other.size { return false }
  for i, state in one {
    allowance = of_step(one.size, state.probability)
    if state.index != other[i].index { return false }
    if not state.probability.is_near(other[i].probability, allowance) { return false }
  }

  true
}

// Returns the most that rounding can take from a value that's stored as a dip below a mean.
pub fn of_dip(state_count: Size, dip: F64) -> F64 {
  F64(state_count + 2) * F64.epsilon() * dip.abs()
}

// Returns a generous limit on how far rounding can move a bound. A step's sums have at most a term
// for each state or observation, and the errors of later steps add up as their rewards do.
pub fn max_rounding(dynamics: Dynamics) -> F64 {
  var largest_reward = 0.0
  for action in dynamics.actions {
    for reward in action.rewards { largest_reward = max(largest_reward, reward.abs()) }
  }

  horizon = 1.0 / (1.0 - dynamics.discount)
  per_step = of_step(dynamics.state_count + dynamics.observation_count, largest_reward * horizon)
  room_to_spare * per_step * horizon
}

// Bounds that have met can cross by a rounding error, and the gap is then 0. A wider crossing means
// that one of them is wrong, and a gap of 0 would pass that off as a perfect answer.
pub fn uncrossed(upper: F64, lower: F64, limit: F64) -> F64 {
  if lower - upper > limit {
    panic("the bounds crossed by more than rounding can explain")
  }

  max(upper, lower)
}

// A checked model, in which states, actions and observations are known by their positions.

import ./odds { Distribution }
import ./weight { smallest_float }

// A step takes fewer roundings than this for each term.
const roundings_per_term = 8.0

// A limit that's wrongly passed is a panic, so it's this many times what's needed.
const room_to_spare = 8.0

// What one action does. Each list has an item for every state.
pub data Effects {
  // The reward for taking the action in that state.
  rewards: List<F64>,
  // The state that comes next.
  transitions: List<Distribution>,
  // What's observed when the action ends in that state.
  hints: List<Distribution>,
}

pub spec fn Effects.has_rows(self, count: Int) -> Bool {
  @rewards.size == count and @transitions.size == count and @hints.size == count
}

pub data Dynamics {
  state_count: Size,
  observation_count: Size,
  actions: List<Effects>,
  discount: F64,
  start: Distribution,
}

// Returns how far rounding can move one step's value. `magnitude` is the sum of its terms without
// their signs.
pub fn step_rounding(terms: Int, magnitude: F64) -> F64 {
  roundings_per_term * F64(terms) * max(magnitude * F64.epsilon(), smallest_float)
}

// Two beliefs are alike if one step's rounding could be all that parts them, in each state.
pub fn is_alike(one: Distribution, other: Distribution) -> Bool {
  if one.size != other.size { return false }
  for i, state in one {
    allowance = step_rounding(one.size, state.probability)
    if state.index != other[i].index { return false }
    if not state.probability.is_near(other[i].probability, allowance) { return false }
  }

  true
}

// Returns a generous limit on how far rounding can move a bound. A step's sums have at most a term
// for each state or observation, and the errors of later steps add up as their rewards do.
pub fn Dynamics.max_rounding(self) -> F64 {
  var largest_reward = 0.0
  for action in @actions {
    for reward in action.rewards { largest_reward = max(largest_reward, reward.abs()) }
  }

  horizon = 1.0 / (1.0 - @discount)
  per_step = step_rounding(@state_count + @observation_count, largest_reward * horizon)
  room_to_spare * per_step * horizon
}

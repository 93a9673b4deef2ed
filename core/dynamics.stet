// A checked model, in which states, actions and observations are known by their positions.

import math
import ./odds { Chance, Distribution, mean }
import ./weight { smallest_float }

// A step takes fewer roundings than this for each term.
const roundings_per_term = 8.0

// A limit that's wrongly passed is a panic, so it's this many times what's needed.
const room_to_spare = 8.0

// What one action does. Each list has an item for every state.
pub data Effects {
  // The reward for taking the action in that state.
  rewards: List<F64>,
  // The state that comes next.
  transitions: List<Distribution>,
  // What's observed when the action ends in that state.
  hints: List<Distribution>,
}

pub spec fn Effects.has_rows(self, count: Int) -> Bool {
  @rewards.size == count and @transitions.size == count and @hints.size == count
}

pub data Dynamics {
  state_count: Size,
  observation_count: Size,
  actions: List<Effects>,
  discount: F64,
  start: Distribution,
}

// One observation that may follow an action, and the belief that it leads to.
pub data Branch { observation: Size, probability: F64, belief: Distribution }

// What taking an action at some belief earns at once, and all that may follow.
pub data Prospect {
  reward: F64,
  // The reward as it would be if losses counted as gains, which is the scale of its rounding.
  stakes: F64,
  discount: F64,
  branches: List<Branch>,
}

// Returns how far rounding can move one step's value. `magnitude` is the sum of its terms without
// their signs.
pub fn step_rounding(terms: Int, magnitude: F64) -> F64 {
  roundings_per_term * F64(terms) * max(magnitude * F64.epsilon(), smallest_float)
}

// Two beliefs are alike if one step's rounding could be all that parts them, in each state.
pub fn is_alike(one: Distribution, other: Distribution) -> Bool {
  if one.size != other.size { return false }
  for i, state in one {
    allowance = step_rounding(one.size, state.probability)
    if state.index != other[i].index { return false }
    if not state.probability.is_near(other[i].probability, allowance) { return false }
  }

  true
}

// Returns a generous limit on how far rounding can move a bound. A step's sums have at most a term
// for each state or observation, and the errors of later steps add up as their rewards do.
pub fn Dynamics.max_rounding(self) -> F64 {
  var largest_reward = 0.0
  for action in @actions {
    for reward in action.rewards { largest_reward = max(largest_reward, reward.abs()) }
  }

  horizon = 1.0 / (1.0 - @discount)
  per_step = step_rounding(@state_count + @observation_count, largest_reward * horizon)
  room_to_spare * per_step * horizon
}

// Returns a prospect for each action.
pub fn Dynamics.prospects(self, belief: Distribution) -> List<Prospect> {
  @actions.map(action => @prospect(action, belief))
}

// Returns a prospect for the action at each of these positions.
pub fn Dynamics.prospects_of(self, positions: [Size], belief: Distribution) -> List<Prospect> {
  positions.map(position => @prospect(@actions[position], belief))
}

fn Dynamics.prospect(self, action: Effects, belief: Distribution) -> Prospect {
  Prospect {
    reward: expected_reward(action, belief),
    stakes: belief.sum(state => state.probability * action.rewards[state.index].abs()),
    discount: @discount,
    branches: @branches(action, belief),
  }
}

// The sum is exact, so the same rewards give the same total, whatever the order of the states.
fn expected_reward(action: Effects, belief: Distribution) -> F64 {
  var total = math.ExactSum.new()
  for state in belief {
    total.add_product(state.probability, action.rewards[state.index])
  }

  total.value()
}

fn Dynamics.branches(self, action: Effects, belief: Distribution) -> List<Branch> {
  var predicted = List.filled(@state_count, 0.0)
  for state in belief {
    for next in action.transitions[state.index] {
      predicted[next.index] += state.probability * next.probability
    }
  }

  var branches = List.filled_by(@observation_count, observation => Branch {
    observation,
    probability: 0.0,
    belief: [],
  })

  for state, share in predicted {
    if share == 0.0 { continue }
    for hint in action.hints[state] {
      // A path that rounds to 0 is dropped, since it's too unlikely to change a value.
      probability = share * hint.probability
      if probability == 0.0 { continue }
      branches[hint.index].probability += probability
      branches[hint.index].belief.push(Chance { index: state, probability })
    }
  }

  branches.retain(branch => branch.probability > 0.0)
  for edit branch in branches {
    for edit state in branch.belief { state.probability /= branch.probability }
  }

  branches
}

// Returns the action's value, given the value of each belief that may follow. If those are lower
// bounds then so is the result, and likewise for upper bounds.
pub fn Prospect.value(self, value_at: fn(Distribution) -> F64) -> F64 {
  @reward + @discount * @branches.sum(branch => branch.probability * value_at(branch.belief))
}

// Returns the action's value in each state, given the value of each state that may follow.
pub fn Effects.values(self, discount: F64, next_values: [F64]) -> List<F64> {
  List.filled_by(@rewards.size, state => {
    @rewards[state] + discount * mean(@transitions[state], next_values)
  })
}

// Returns the lowest reward that repeating the action can ever lead to, from each state.
pub fn Effects.worst_rewards_ahead(self) -> List<F64> {
  var sources = List.filled(@rewards.size, List<Size>())
  for state, row in @transitions {
    for next in row { sources[next.index].push(state) }
  }

  // The lowest rewards spread back first, so each state is lowered, and taken up, once at most.
  var worst = copy @rewards
  for origin in List.filled_by(worst.size, state => state).sorted_by(state => @rewards[state]) {
    var pending: List<Size> = [origin]
    for _ in 0..worst.size {
      state = pending.pop() else break
      for source in sources[state] {
        if worst[source] <= worst[state] { continue }
        worst[source] = worst[state]
        pending.push(source)
      }
    }
  }

  worst
}

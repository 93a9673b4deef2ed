// Works out what an action earns and what may follow it, from a belief or from each state.

import math
import ./dynamics { Dynamics, Effects }
import ./odds { Chance, Distribution, mean }

// One observation that may follow an action, and the belief that it leads to.
pub data Branch { observation: Size, probability: F64, belief: Distribution }

// What taking an action at some belief earns at once, and all that may follow.
pub data Prospect {
  reward: F64,
  // The reward as it would be if losses counted as gains, which is the scale of its rounding.
  reward_magnitude: F64,
  discount: F64,
  branches: List<Branch>,
}

// Returns a prospect for each action.
pub fn prospects(dynamics: Dynamics, belief: Distribution) -> List<Prospect> {
  dynamics.actions.map(action => prospect(dynamics, action, belief))
}

// Returns a prospect for the action at each of these positions.
pub fn prospects_of(dynamics: Dynamics, positions: [Size], belief: Distribution) -> List<Prospect> {
  positions.map(position => prospect(dynamics, dynamics.actions[position], belief))
}

fn prospect(dynamics: Dynamics, action: Effects, belief: Distribution) -> Prospect {
  Prospect {
    reward: expected_reward(action, belief),
    reward_magnitude: belief.sum(state => state.probability * action.rewards[state.index].abs()),
    discount: dynamics.discount,
    branches: branches_after(dynamics, action, belief),
  }
}

// The sum is exact, so the same rewards give the same total, whatever the order of the states.
fn expected_reward(action: Effects, belief: Distribution) -> F64 {
  var total = math.ExactSum.new()
  for state in belief {
    total.add_product(state.probability, action.rewards[state.index])
  }

  total.value()
}

fn branches_after(dynamics: Dynamics, action: Effects, belief: Distribution) -> List<Branch> {
  var predicted = List.filled(dynamics.state_count, 0.0)
  for state in belief {
    for next in action.transitions[state.index] {
      predicted[next.index] += state.probability * next.probability
    }
  }

  var branches = List.filled_by(dynamics.observation_count, observation => Branch {
    observation,
    probability: 0.0,
    belief: [],
  })

  for state, share in predicted {
    if share == 0.0 { continue }
    for hint in action.hints[state] {
      // A path that rounds to 0 is dropped, since it's too unlikely to change a value.
      probability = share * hint.probability
      if probability == 0.0 { continue }
      branches[hint.index].probability += probability
      branches[hint.index].belief.push(Chance { index: state, probability })
    }
  }

  branches.retain(branch => branch.probability > 0.0)
  for edit branch in branches {
    for edit state in branch.belief { state.probability /= branch.probability }
  }

  branches
}

// Returns the action's value, given the value of each belief that may follow. If those are lower
// bounds then so is the result, and likewise for upper bounds.
pub fn Prospect.value(self, value_at: fn(Distribution) -> F64) -> F64 {
  @reward + @discount * @branches.sum(branch => branch.probability * value_at(branch.belief))
}

// Returns the action's value in each state, given the value of each state that may follow.
pub fn state_values(action: Effects, discount: F64, next_values: [F64]) -> List<F64> {
  List.filled_by(action.rewards.size, state => {
    action.rewards[state] + discount * mean(action.transitions[state], next_values)
  })
}

// Returns the lowest reward that repeating the action can ever lead to, from each state.
pub fn worst_rewards(action: Effects) -> List<F64> {
  var sources = List.filled(action.rewards.size, List<Size>())
  for state, row in action.transitions {
    for next in row { sources[next.index].push(state) }
  }

  // The lowest rewards spread back first, so each state is lowered, and taken up, once at most.
  var worst = copy action.rewards
  states = List.filled_by(worst.size, state => state)
  for origin in states.sorted_by(state => action.rewards[state]) {
    var pending: List<Size> = [origin]
    for _ in 0..worst.size {
      state = pending.pop() else break
      for source in sources[state] {
        if worst[source] <= worst[state] { continue }
        worst[source] = worst[state]
        pending.push(source)
      }
    }
  }

  worst
}

// A checked model, in which states, actions and observations are known by their positions.

import ./odds { Distribution }

// What one action does. Each list has an item for every state.
pub data Effects {
  // The reward for taking the action in that state.
  rewards: List<F64>,
  // The state that comes next.
  transitions: List<Distribution>,
  // What's observed when the action ends in that state.
  hints: List<Distribution>,
}

pub spec fn Effects.has_rows(self, count: Int) -> Bool {
  @rewards.size == count and @transitions.size == count and @hints.size == count
}

pub data Dynamics {
  state_count: Size,
  observation_count: Size,
  actions: List<Effects>,
  discount: F64,
  start: Distribution,
}

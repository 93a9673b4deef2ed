// A value that can certainly be earned from each belief. Each plane is what some plan earns.

import bytes { Bytes }
import ./dynamics { Dynamics, Effects }
import ./envelope { Envelope }
import ./lookahead { Prospect }
import ./odds { Distribution, mean }
import ./ranking { first_highest, with_ties_restored }
import ./rounding
import ./sweeps { Effort, bracket }

pub type LowerBound { plans: Envelope }

pub LowerBound is Bytes

// The first plans each repeat one action forever.
pub fn LowerBound.new(dynamics: Dynamics, effort: Effort) -> LowerBound {
  // A pass over the model works out each action's values once.
  claim lookahead.state_values.calls.size <= dynamics.actions.size * effort.max_sweeps

  planes = dynamics.actions.map(action => {
    bracket(dynamics.state_count, dynamics.discount, effort, values => {
      lookahead.state_values(action, dynamics.discount, values)
    }).low
  })

  LowerBound { plans: Envelope(planes) }
}

pub fn LowerBound.at(self, belief: Distribution) -> F64 { @plans.height(belief) }

// Returns a lower bound for each action.
pub fn LowerBound.of_actions(self, prospects: [Prospect]) -> List<F64> {
  prospects.map(prospect => prospect.value(next => @at(next)))
}

// Returns the bounds that the policy chooses by. Actions that are equally good add up their terms
// in different ways, so this undoes any lead that rounding alone could have given one.
pub fn LowerBound.for_choosing(self, belief: Distribution, prospects: [Prospect]) -> List<F64> {
  with_ties_restored(@of_actions(prospects), prospects.map(prospect => @rounding(belief, prospect)))
}

// Returns how far rounding can move an action's bound.
pub fn LowerBound.rounding(self, belief: Distribution, prospect: Prospect) -> F64 {
  rounding.of_action(belief, prospect, @plans)
}

// Adds the best plan that takes one action and then follows a known plan, if that raises the bound
// at this belief. Returns whether it did.
pub fn LowerBound.improve(
  edit self,
  dynamics: Dynamics,
  belief: Distribution,
  prospects: [Prospect],
) -> Bool {
  best = first_highest(@of_actions(prospects))

  // From other beliefs, the plan may meet an observation that's impossible from this one. Any plan
  // can follow that, so it gets the one that's best here.
  var sequels = List.filled(dynamics.observation_count, @plans.highest_plane(belief))
  for branch in prospects[best].branches {
    sequels[branch.observation] = @plans.highest_plane(branch.belief)
  }

  @add_if_better(@plan_values(dynamics.actions[best], dynamics.discount, sequels), belief)
}

// Adds the plans that repeat one action forever and raise the bound at this belief, and returns
// whether there were any. The first plans do the same, but with too few sweeps they're charged in
// every state for a cost in any, even where the task is over. These only count what can be reached.
pub fn LowerBound.improve_by_repeating(
  edit self,
  dynamics: Dynamics,
  belief: Distribution,
) -> Bool {
  horizon = 1.0 / (1.0 - dynamics.discount)
  var has_added = false
  for action in dynamics.actions {
    if mean(belief, action.rewards) * horizon <= @at(belief) { continue }
    plane = lookahead.worst_rewards(action).map(reward => reward * horizon)
    if @add_if_better(plane, belief) { has_added = true }
  }

  has_added
}

fn LowerBound.add_if_better(edit self, plane: [F64], belief: Distribution) -> Bool {
  is_better = mean(belief, plane) > @at(belief)
  if is_better { @plans.add(plane) }
  is_better
}

// Returns what's earned from each state by taking the action, and then following the plan that
// `sequels` has for the observation.
fn LowerBound.plan_values(self, action: Effects, discount: F64, sequels: [Size]) -> List<F64> {
  on_arrival = List.filled_by(action.hints.size, state => {
    action.hints[state].sum(hint => hint.probability * @plans.value(sequels[hint.index], state))
  })

  lookahead.state_values(action, discount, on_arrival)
}

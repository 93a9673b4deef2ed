// Applies Bayes' rule to a belief that's followed for as long as a decision repeats.

import bytes { Bytes }
import ./dynamics { Effects }
import ./odds { Distribution, includes }
import ./weight { Weight }

// Has the probability of each state that's still possible. These are Weights because a long run of
// hints would round a float to 0, and a state that's only unlikely would be ruled out for good.
pub type Belief { pub readonly shares: Map<Size, Weight> }

// The order of the shares is saved too, since it decides how later sums round.
pub Belief is Bytes

pub fn Belief.new(odds: Distribution) -> Belief {
  claim every state: Size { result.shares.has(state) == includes(odds, state) }

  Belief { shares: Map.of(odds, chance => (chance.index, Weight(chance.probability))) }
}

// Returns the belief after an action and its observation, or none if that can't be observed.
pub fn Belief.after(self, action: Effects, observation: Size) -> Belief? {
  claim (result is not none) == @allows(action, observation)
  claim if result is some(next) {
    every to: Size { next.shares.has(to) == @may_reach(action, to, observation) }
  }

  var shares = Map<Size, Weight>()
  for state, share in @shares {
    invariant shares.is_empty() == every earlier, _ in @shares {
      _rest.has(earlier) or not may_show(action, earlier, observation)
    }

    invariant every to: Size {
      shares.has(to) == any earlier, _ in @shares {
        not _rest.has(earlier) and is_path(action, earlier, to, observation)
      }
    }

    add_paths(edit shares, share, action, state, observation)
  }

  total = try sum_of(shares.values())
  for _, edit share in shares { share = share.over(total) }
  Belief { shares }
}

// Adds a state's share to each state that it may lead to, in the part that gives the observation.
fn add_paths(
  edit shares: Map<Size, Weight>,
  share: Weight,
  action: Effects,
  state: Size,
  observation: Size,
) {
  claim shares.is_empty() == ((old shares).is_empty() and not may_show(action, state, observation))
  claim every to: Size {
    shares.has(to) == ((old shares).has(to) or is_path(action, state, to, observation))
  }

  for next in action.transitions[state] {
    hint = action.hints[next.index].first_where(hint => hint.index == observation) else continue
    path = share.times(Weight(next.probability)).times(Weight(hint.probability))
    shares[next.index] = if shares.get(next.index) is some(sum) { sum.plus(path) } else { path }
  }
}

// There's no Weight for 0, so an empty list has no sum.
fn sum_of(weights: [Weight]) -> Weight? {
  var total = try weights.first()
  for weight in weights[1..] { total = total.plus(weight) }
  total
}

// Some state that's still possible may give the observation.
pub spec fn Belief.allows(self, action: Effects, observation: Size) -> Bool {
  any state, _ in @shares { may_show(action, state, observation) }
}

// The action can take this state to one that can give the observation.
spec fn may_show(action: Effects, state: Size, observation: Size) -> Bool {
  state < action.transitions.size and any next in action.transitions[state] {
    next.index < action.hints.size
      and any hint in action.hints[next.index] { hint.index == observation }
  }
}

// Some state that's still possible may lead to this one, which may give the observation.
pub spec fn Belief.may_reach(self, action: Effects, to: Size, observation: Size) -> Bool {
  any state, _ in @shares { is_path(action, state, to, observation) }
}

spec fn is_path(action: Effects, from: Size, to: Size, observation: Size) -> Bool {
  from < action.transitions.size
    and includes(action.transitions[from], to)
    and to < action.hints.size
    and includes(action.hints[to], observation)
}

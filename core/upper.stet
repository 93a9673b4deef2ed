// A value that no policy can beat from each belief.
//
// The best value is convex in the belief, since knowing more never hurts. So a bound at some
// beliefs gives a bound at every mix of them. This mixes one explored point at a time with the
// corners, where the state is certain, which is known as the sawtooth bound.

import bytes { Bytes }
import ./dynamics { Dynamics }
import ./envelope { Envelope }
import ./lookahead { Prospect }
import ./odds { Distribution, mean }
import ./ranking { highest }
import ./rounding { is_alike }
import ./sweeps { Effort, bracket }

// `dip` is how far the value is below the plane through the corners.
data Point { belief: Distribution, value: F64, dip: F64 }

pub type UpperBound {
  // The bound before any belief was explored.
  ceiling: Envelope,
  corners: List<F64>,
  // A point is filed under its first state, since it's no use to a belief which rules that out.
  points: List<List<Point>>,
}

pub UpperBound is Bytes

pub fn UpperBound.new(dynamics: Dynamics, effort: Effort) -> UpperBound {
  claim informed_step.calls.size <= effort.max_sweeps

  actions = dynamics.actions.size
  by_state = bracket(dynamics.state_count * actions, dynamics.discount, effort, values => {
    informed_step(dynamics, values)
  }).high

  UpperBound {
    ceiling: Envelope(List.filled_by(actions, action => {
      List.filled_by(dynamics.state_count, state => by_state[state * actions + action])
    })),
    corners: by_state.chunks(actions).map(values => highest(values)),
    points: List.filled(dynamics.state_count, List<Point>()),
  }
}

// One Bellman step for someone who's also told each state a step late, and so does at least as
// well. This is known as the fast informed bound. `values` has a row of actions for each state.
fn informed_step(dynamics: Dynamics, values: [F64]) -> List<F64> {
  actions = dynamics.actions.size
  var stepped = List<F64>(), observed = List<Size>()
  var by_observation = List.filled(dynamics.observation_count, List<F64>())
  for state in 0..dynamics.state_count {
    for action in dynamics.actions {
      for next in action.transitions[state] {
        row = values[next.index * actions..][..actions]
        for hint in action.hints[next.index] {
          edit sums = by_observation[hint.index]
          if sums.is_empty() {
            sums.grow_to(actions, 0.0)
            observed.push(hint.index)
          }

          for i, value in row { sums[i] += next.probability * hint.probability * value }
        }
      }

      later = observed.sum(observation => highest(by_observation[observation]))
      stepped.push(action.rewards[state] + dynamics.discount * later)
      for observation in observed { by_observation[observation].clear() }
      observed.clear()
    }
  }

  stepped
}

pub fn UpperBound.at(self, belief: Distribution) -> F64 {
  min(mean(belief, @corners) - @dip(belief), @ceiling.height(belief))
}

// Returns the deepest dip that any point gives the belief.
fn UpperBound.dip(self, belief: Distribution) -> F64 {
  // This is asked after every observation, and `shares` takes time for every state in the model.
  if belief.all(state => @points[state.index].is_empty()) { return 0.0 }

  shares = @shares_by_state(belief)
  var deepest = 0.0
  for state in belief {
    for point in @points[state.index] { deepest = point.deepen(deepest, shares) }
  }

  deepest
}

fn UpperBound.shares_by_state(self, belief: Distribution) -> List<F64> {
  var shares = List.filled(@corners.size, 0.0)
  for state in belief { shares[state.index] = state.probability }
  shares
}

// Returns the dip that this point gives a belief, or `deepest` if that's more. The belief gets the
// same part of the dip as the largest part of it that's a copy of the point's belief.
fn Point.deepen(self, deepest: F64, shares: [F64]) -> F64 {
  var part = 1.0
  for state in @belief {
    if part * @dip <= deepest { return deepest }
    part = min(part, shares[state.index] / state.probability)
  }

  max(part * @dip, deepest)
}

// Returns an upper bound for each action.
pub fn UpperBound.of_actions(self, prospects: [Prospect]) -> List<F64> {
  prospects.map(prospect => prospect.value(next => @at(next)))
}

// Records the best action's bound at this belief, if that lowers the bound. Returns whether it did.
pub fn UpperBound.improve(edit self, belief: Distribution, prospects: [Prospect]) -> Bool {
  @record(belief, highest(@of_actions(prospects)))
}

// If a path goes in a circle, this lowers the bound at its last belief to that of the best way out,
// or of staying in forever. Returns whether it did.
//
// Take whichever belief of the circle is worth most. Its best action either leaves, or leads to one
// that's worth no more. So it's worth at most what that action would earn if it could be repeated
// until it left. That holds for any set of beliefs.
pub fn UpperBound.improve_by_circle(edit self, dynamics: Dynamics, path: [Distribution]) -> Bool {
  var circle = List<Distribution>()
  for belief in reverse path {
    if not is_among(belief, circle) { circle.push(belief) }
  }

  if circle.size == path.size { return false }

  var best = -F64.infinity()
  for belief in circle {
    for Prospect { reward, discount, branches, .. } in lookahead.prospects(dynamics, belief) {
      exits = branches.filter(branch => not is_among(branch.belief, circle))
      each_time = reward + discount * exits.sum(exit => exit.probability * @at(exit.belief))
      best =
        max(best, each_time / (1.0 - discount + discount * exits.sum(exit => exit.probability)))
    }
  }

  @record(circle[0], best)
}

fn is_among(belief: Distribution, others: [Distribution]) -> Bool {
  others.any(other => is_alike(belief, other))
}

// Takes in a bound on the value at this belief, and returns whether it was lower than the last.
fn UpperBound.record(edit self, belief: Distribution, bound: F64) -> Bool {
  value = @padded(belief, bound)
  before = @at(belief)
  if value >= before { return false }
  if belief is [certain] { @lower_corner(certain.index, value) } else { @add_point(belief, value) }

  // A gain that's small enough is lost when the dip is rounded.
  @at(belief) < before
}

// A point's value is read back as the corners' mean less its dip. Those can be far larger than the
// value, so this adds the most that rounding them can take away. A corner is read back exactly.
fn UpperBound.padded(self, belief: Distribution, value: F64) -> F64 {
  if belief.size == 1 { return value }
  value + rounding.of_dip(@corners.size, mean(belief, @corners) - value)
}

fn UpperBound.lower_corner(edit self, state: Size, value: F64) {
  @corners[state] = value
  for edit points in @points {
    for edit point in points { point.dip = mean(point.belief, @corners) - point.value }
    points.retain(point => point.dip > 0.0)
  }
}

// An older point is dropped if the new one gives its belief as deep a dip, since that's then true
// at every belief.
fn UpperBound.add_point(edit self, belief: Distribution, value: F64) {
  added = Point { belief, value, dip: mean(belief, @corners) - value }
  first = belief[0].index
  var shares = List.filled(@corners.size, 0.0)
  for edit points in @points[..first + 1] {
    points.retain(older => {
      if older.dip > added.dip { return true }
      for state in older.belief { shares[state.index] = state.probability }
      is_needed = added.deepen(0.0, shares) < older.dip
      for state in older.belief { shares[state.index] = 0.0 }
      is_needed
    })
  }

  @points[first].push(added)
}

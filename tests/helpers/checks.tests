// Checks that several test files make of a policy.
import pomdp { Policy }
import ./plain { Problem }

// How far rounding may move a value in a problem with ordinary rewards.
pub const tolerance = 1e-9

// Returns the lower bound of the action that the policy picks.
pub fn promise(policy: Policy<Int, Int, Int>, belief: [F64]) -> F64 {
  policy.action_bounds(plain.numbered(belief))[policy.action(plain.numbered(belief))].lower
}

// The policy picks the first action with the highest lower bound, and that action's reward and the
// promises that follow it add up to that bound. If this holds at every belief, the policy earns its
// lower bound over any horizon.
pub fn expect_promise_kept(problem: Problem, policy: Policy<Int, Int, Int>, belief: [F64]) {
  action = policy.action(plain.numbered(belief))
  bounds = policy.action_bounds(plain.numbered(belief))
  expect bounds.all(other => other.lower <= bounds[action].lower)
  expect bounds[..action].all(earlier => earlier.lower < bounds[action].lower)

  var delivered = 0.0
  for state, share in belief { delivered += share * problem.rewards[action][state] }
  for observation in 0..problem.observation_count() {
    (chance, next) = problem.bayes(belief, action, observation) else continue
    delivered += problem.discount * chance * promise(policy, next)
  }

  expect delivered >= bounds[action].lower - tolerance
}

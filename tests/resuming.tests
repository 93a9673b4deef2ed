// Going on from a policy's bounds, in the tiger problem.
import pomdp
import ./helpers/tiger

test "a budget of 0 only reports" {
  solved = pomdp.solve(tiger.model(), max_backups: 100)
  again = pomdp.resume(solved.policy, max_backups: 0)
  expect (again.lower, again.upper, again.gap) == (solved.lower, solved.upper, solved.gap)
  expect again.backups == 0 and again.stop_reason == :out_of_budget
}

test "a larger budget reaches the target, and leaves the given policy as it was" {
  policy = pomdp.solve(tiger.model(), max_backups: 100).policy
  before = policy.action_bounds(tiger.even)
  solution = pomdp.resume(policy, max_backups: 10_000)
  expect solution.stop_reason == :reached_target and solution.gap <= 0.001
  expect solution.lower.is_near(19.37137, 0.0011) and solution.upper.is_near(19.37137, 0.0011)
  expect policy.action_bounds(tiger.even) == before
}

test "the gap is closed at another belief, and the next call is back at the start" {
  solved = pomdp.solve(tiger.model(), max_backups: 10_000)
  listen = solved.policy.action_bounds(tiger.left_by(0.7))[0]
  expect (listen.upper - listen.lower).is_near(7.6, 0.05)

  moved = pomdp.resume(solved.policy, 10_000, belief: [(:left, 0.7), (:right, 0.3)])
  expect moved.stop_reason == :reached_target and moved.updater.probability(:left) == 0.7
  expect moved.lower.is_near(20.02733, 0.0011) and moved.upper.is_near(20.02733, 0.0011)

  back = pomdp.resume(moved.policy, 10_000)
  expect back.backups == 0 and back.stop_reason == :reached_target
  expect back.lower.is_near(19.37137, 0.0011) and back.updater.belief() == tiger.even
}

test "the gap is closed where a state is too unlikely for a float" {
  policy = pomdp.solve(tiger.model(), max_backups: 100).policy
  belief = [(tiger.Side.left, 1.0), (:right, each(5e-324, 1e-310, 1e-20))]
  solution = pomdp.resume(policy, 10_000, belief: belief)
  expect solution.stop_reason == :reached_target and solution.updater.belief() == belief
  expect solution.lower.is_near(28.40280, 0.0011) and solution.upper.is_near(28.40280, 0.0011)
}

test "a wider target stops sooner" {
  policy = pomdp.solve(tiger.model(), max_backups: 100).policy
  solution = pomdp.resume(policy, 10_000, target_gap: 1.0)
  expect solution.stop_reason == :reached_target and 0.5 < solution.gap <= 1.0
}

test "a bad belief is refused, whatever the budget" {
  policy = pomdp.solve(tiger.model(), max_backups: 100).policy
  budget = each(0, 10_000)
  expect pomdp.resume(policy, budget, belief: [(:left, 0.7), (:right, 0.7)]) fails :bad_total(_)
  expect pomdp.resume(policy, budget, belief: []) fails :bad_total(_)
  expect pomdp.resume(policy, budget, belief: tiger.left_by(2.0)) fails :bad_probability("right", _)
}

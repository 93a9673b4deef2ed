// The policy picks the action with the highest lower bound. Ties are in ties.tests.
import pomdp
import ./helpers/tiger { Tiger }

test "the tiger policy listens until one side is two hints ahead" {
  solution = pomdp.solve(tiger.model(), max_backups: 100_000)
  expect solution.stop_reason == :reached_target and solution.gap <= 0.001
  expect solution.lower.is_near(19.3714, 0.0011) and solution.gap == solution.upper - solution.lower

  var updater = solution.updater
  for heard in [tiger.Side.left, :right, :left, :left] {
    expect solution.policy.action(updater.belief()) == :listen
    updater.update(:listen, heard)
  }

  expect solution.policy.action(updater.belief()) == :open_right
}

test "listening isn't worth its price when only this step counts and the odds are good" {
  policy = pomdp.solve(Tiger { discount: 0.0 }.model(), max_backups: 10).policy
  expect policy.action([(:left, 0.89), (:right, 0.11)]) == :listen
  expect policy.action([(:left, 0.91), (:right, 0.09)]) == :open_right
}

test "the policy refuses a belief that isn't a distribution" {
  policy = pomdp.solve(tiger.model(), max_backups: 0).policy
  expect policy.action([]) fails :bad_total(_)
  expect policy.action_bounds([(:left, 2.0), (:right, -1.0)]) fails :bad_probability("right", _)
}

test "the lower bound decides, even where another action's upper bound is higher" {
  policy = pomdp.solve(tiger.model(), max_backups: 0).policy
  belief = [(tiger.Side.left, 0.91), (:right, 0.09)]
  [listen, _, open] = policy.action_bounds(belief) else panic("there are three actions")
  expect open.lower > listen.lower and open.upper < listen.upper
  expect policy.action(belief) == :open_right
}

// What one call of `resume` does: where it searches, what it reports, and that it loosens nothing.
// That many such calls add up is in small_calls.tests, and that loading between them changes
// nothing is in saved_policies.tests.
import pomdp
import random
import ./helpers/chains { Calls, Chain }
import ./helpers/checks { tolerance }
import ./helpers/plain { Problem }
import ./helpers/tiger
import ./helpers/two_states

test "going on with a budget of 0 only reports" {
  solved = pomdp.solve(tiger.model(), max_backups: 100)
  again = pomdp.resume(solved.policy, max_backups: 0)
  expect (again.lower, again.upper, again.gap) == (solved.lower, solved.upper, solved.gap)
  expect again.backups == 0 and again.stop_reason == :out_of_budget
}

test "going on reaches the target, and leaves the given policy as it was" {
  policy = pomdp.solve(tiger.model(), max_backups: 100).policy
  before = policy.action_bounds(tiger.even)
  solution = pomdp.resume(policy, max_backups: 10_000)
  expect solution.stop_reason == :reached_target and solution.gap <= 0.001
  expect solution.lower.is_near(19.37137, 0.0011) and solution.upper.is_near(19.37137, 0.0011)
  expect policy.action_bounds(tiger.even) == before
}

test "going on closes the gap at another belief, and the next call is back at the start" {
  solved = pomdp.solve(tiger.model(), max_backups: 10_000)
  listen = solved.policy.action_bounds(tiger.left_by(0.7))[0]
  expect (listen.upper - listen.lower).is_near(7.6, 0.05)

  moved = pomdp.resume(solved.policy, 10_000, belief: [(:left, 0.7), (:right, 0.3)])
  expect moved.stop_reason == :reached_target and moved.updater.probability(:left) == 0.7
  expect moved.lower.is_near(20.02733, 0.0011) and moved.upper.is_near(20.02733, 0.0011)

  back = pomdp.resume(moved.policy, 10_000)
  expect back.backups == 0 and back.stop_reason == :reached_target
  expect back.lower.is_near(19.37137, 0.0011) and back.updater.belief() == tiger.even
}

test "going on closes the gap where a state is too unlikely for a float" {
  policy = pomdp.solve(tiger.model(), max_backups: 100).policy
  belief = [(tiger.Side.left, 1.0), (:right, each(5e-324, 1e-310, 1e-20))]
  solution = pomdp.resume(policy, 10_000, belief: belief)
  expect solution.stop_reason == :reached_target and solution.updater.belief() == belief
  expect solution.lower.is_near(28.40280, 0.0011) and solution.upper.is_near(28.40280, 0.0011)
}

test "going on stops sooner with a wider target" {
  policy = pomdp.solve(tiger.model(), max_backups: 100).policy
  solution = pomdp.resume(policy, 10_000, target_gap: 1.0)
  expect solution.stop_reason == :reached_target and 0.5 < solution.gap <= 1.0
}

test "going on refuses a bad belief, whatever the budget" {
  policy = pomdp.solve(tiger.model(), max_backups: 100).policy
  budget = each(0, 10_000)
  expect pomdp.resume(policy, budget, belief: [(:left, 0.7), (:right, 0.7)]) fails :bad_total(_)
  expect pomdp.resume(policy, budget, belief: []) fails :bad_total(_)
  expect pomdp.resume(policy, budget, belief: tiger.left_by(2.0)) fails :bad_probability("right", _)
}

test "a lone backup gains at the belief that it's given, whatever the last call left unfinished" {
  policy = pomdp.solve(tiger.model(), max_backups: each(0, 1, 3)).policy
  belief = tiger.left_by(0.99)
  before = pomdp.resume(policy, max_backups: 0, belief: belief)
  expect pomdp.resume(policy, max_backups: 1, belief: belief).gap < before.gap
}

test "going on returns an updater at the belief that it searched from" (seed: u32, calls: Calls) {
  var rng = random.new(seed)
  var chain = Chain(edit rng, max_discount: 0.3)
  for call in calls { chain = chain.after(call, edit rng) }

  for state, share in chain.root {
    expect chain.solution.updater.probability(state).is_near(share, 1e-15)
  }
}

test "going on never loosens a bound or exceeds its budget" (seed: u32, calls: Calls) {
  var rng = random.new(seed)
  var chain = Chain(edit rng, max_discount: 0.99)
  for call in calls {
    next = chain.after(call, edit rng)
    expect next.solution.backups <= call.budget
    for belief in chain.probes(edit rng) + [next.root] {
      before = chain.solution.policy.action_bounds(plain.numbered(belief))
      for action, after in next.solution.policy.action_bounds(plain.numbered(belief)) {
        expect after.lower >= before[action].lower - tolerance
        expect after.upper <= before[action].upper + tolerance
      }
    }

    chain = next
  }
}

test "with two states and a long horizon, going on closes the gap at any belief" (seed: u32) {
  var rng = random.new(seed)
  problem = plain.random_problem(edit rng, 2, 0.5 + 0.4 * rng.float())
  policy = pomdp.solve(problem.model(), rng.below(200), max_sweeps: rng.between(1, 100)).policy
  root = plain.random_odds(edit rng, 2)
  solution = pomdp.resume(policy, 100_000, belief: plain.numbered(root))
  best = two_states.best_value(Problem { ..problem, start: root })
  expect solution.lower <= best.high + tolerance and solution.upper >= best.low - tolerance
  expect solution.stop_reason == :reached_target and solution.gap <= 0.001
}

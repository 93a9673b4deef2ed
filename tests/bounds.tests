// Compares the solver with slow, plain solvers on random problems.
import pomdp
import random
import ./helpers/checks { expect_promise_kept, tolerance }
import ./helpers/plain
import ./helpers/sizes { Budget, FewSweeps }
import ./helpers/two_states

test "the best value is between the bounds" (
  seed: u32,
  max_backups: Budget,
  max_sweeps: FewSweeps,
) {
  var rng = random.new(seed)
  problem = plain.random_problem(edit rng, rng.between(1, 5), 0.3 * rng.float())
  solution = pomdp.solve(problem.model(), max_backups, target_gap: 0.0, max_sweeps: max_sweeps)
  best = problem.best_value(problem.start, 5)
  expect solution.lower <= best.high + tolerance and solution.upper >= best.low - tolerance
  expect solution.backups <= max_backups and solution.gap >= 0.0
}

test "with two states and a long horizon, the bounds close on the best value" (seed: u32) {
  var rng = random.new(seed)
  problem = plain.random_problem(edit rng, 2, 0.5 + 0.4 * rng.float())
  best = two_states.best_value(problem)
  expect best.high - best.low < 0.05
  for max_backups in [0, 5, 50, 100_000] {
    solution = pomdp.solve(problem.model(), max_backups, max_sweeps: rng.between(1, 100))
    expect solution.lower <= best.high + tolerance and solution.upper >= best.low - tolerance
    expect (solution.stop_reason == :reached_target) == (solution.gap <= 0.001)
    expect solution.gap <= 0.001 or solution.backups == max_backups < 100_000
  }
}

test "each action's value is between its bounds" (
  seed: u32,
  max_backups: Budget,
  sweeps: FewSweeps,
) {
  var rng = random.new(seed)
  problem = plain.random_problem(edit rng, rng.between(1, 5), 0.3 * rng.float())
  policy = pomdp.solve(problem.model(), max_backups, target_gap: 0.0, max_sweeps: sweeps).policy

  // The second belief is one that the search is unlikely to have explored.
  for belief in [problem.start, plain.random_odds(edit rng, problem.start.size)] {
    reported = policy.action_bounds(plain.numbered(belief))
    expect reported.map(bounds => bounds.action) == List.filled_by(problem.rewards.size, i => i)
    for bounds in reported {
      value = problem.action_value(belief, bounds.action, 4)
      expect bounds.lower <= value.high + tolerance and bounds.upper >= value.low - tolerance
    }
  }
}

test "the policy's choice promises the solution's lower bound" (seed: u32, max_backups: Budget) {
  var rng = random.new(seed)
  problem = plain.random_problem(edit rng, rng.between(1, 5), 0.99 * rng.float())
  solution = pomdp.solve(problem.model(), max_backups, max_sweeps: rng.between(1, 100))
  belief = solution.updater.belief()
  chosen = solution.policy.action_bounds(belief)[solution.policy.action(belief)]
  expect chosen.lower >= solution.lower - tolerance
}

test "following the policy earns the lower bound" (seed: u32, max_backups: Budget) {
  var rng = random.new(seed)
  problem = plain.random_problem(edit rng, rng.between(1, 5), 0.4 * rng.float())
  solution = pomdp.solve(problem.model(), max_backups)
  earned = problem.earnings(problem.start, 7, belief => {
    [solution.policy.action(plain.numbered(belief)) catch e { panic("{e}") }]
  })

  expect earned.high >= solution.lower - tolerance and earned.low <= solution.upper + tolerance
}

test "each step keeps the policy's promise" (
  seed: u32,
  max_backups: Budget,
  max_sweeps: FewSweeps,
) {
  var rng = random.new(seed)
  problem = plain.random_problem(edit rng, rng.between(2, 6), 0.99 * rng.float())
  policy = pomdp.solve(problem.model(), max_backups, max_sweeps: max_sweeps).policy
  for _ in 0..10 {
    expect_promise_kept(problem, policy, plain.random_odds(edit rng, problem.start.size))
  }
}

test "so it does where the search goes in circles" (seed: u32) {
  var rng = random.new(seed)
  problem = plain.circling_problem(edit rng, rng.between(2, 6), 0.999)
  policy = pomdp.solve(problem.model(), max_backups: 300, max_sweeps: 1).policy
  for _ in 0..10 {
    expect_promise_kept(problem, policy, plain.random_odds(edit rng, problem.start.size))
  }
}

test "a search only gives up for precision when the gap is a rounding error" (seed: u32) {
  var rng = random.new(seed)
  problem = plain.random_problem(edit rng, rng.between(1, 4), 0.6 * rng.float())
  solution = pomdp.solve(problem.model(), max_backups: 500, target_gap: 0.0)
  expect solution.stop_reason == :out_of_budget or solution.gap < 1e-12
}

// `solve` and `action_bounds` panic if the bounds cross by more than `max_rounding` allows.
test "no scale of reward or discount causes a panic or an overflow" (seed: u32, budget: Budget) {
  var rng = random.new(seed)
  problem = plain.extreme_problem(edit rng)
  solution = pomdp.solve(problem.model(), budget, 0.0, max_sweeps: [1, 5, 1000][rng.below(3)])
  expect solution.gap.is_finite() and solution.gap >= 0.0
  for belief in [problem.start, plain.random_odds(edit rng, problem.start.size)] {
    for bounds in solution.policy.action_bounds(plain.numbered(belief)) {
      expect (bounds.upper - bounds.lower).is_finite() and bounds.lower <= bounds.upper
    }
  }
}

// A huge penalty is the usual way to forbid an action.
test "a forbidden action doesn't disturb the others' values" (seed: u32) {
  set_time_limit(120s)  // A few problems need thousands of backups, with or without the penalty.
  var rng = random.new(seed)
  allowed = plain.random_problem(edit rng, rng.between(1, 3), 0.8 * rng.float())
  penalized = plain.Problem {
    ..allowed,
    transitions: [allowed.transitions[0]] + allowed.transitions,
    hints: [allowed.hints[0]] + allowed.hints,
    rewards: [List.filled(allowed.start.size, -1e30)] + allowed.rewards,
  }

  expected = pomdp.solve(allowed.model(), max_backups: 1_000_000, target_gap: 0.05)
  solution = pomdp.solve(penalized.model(), max_backups: 1_000_000, target_gap: 0.05)
  expect solution.lower <= expected.upper + tolerance
    and solution.upper >= expected.lower - tolerance
  expect solution.gap <= 0.05 and solution.policy.action(solution.updater.belief()) != 0
}

// One sweep leaves wide gaps, and so long trials.
test "the best value is between the bounds where the search goes in circles" (seed: u32) {
  var rng = random.new(seed)
  problem = plain.circling_problem(edit rng, 2, 0.96)
  best = two_states.best_value(problem)
  solution = pomdp.solve(problem.model(), max_backups: 1000, target_gap: 1e-6, max_sweeps: 1)
  expect solution.lower <= best.high + tolerance and solution.upper >= best.low - tolerance
}

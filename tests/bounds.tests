// The best value is between the bounds, and so is each action's, after any going on and loading
// too.
import pomdp
import random
import ./helpers/chains { Calls, Chain }
import ./helpers/checks { tolerance }
import ./helpers/guessing
import ./helpers/plain
import ./helpers/sizes { Budget, FewSweeps }
import ./helpers/tiger
import ./helpers/two_states

test "the best value is between the bounds" (
  seed: u32,
  max_backups: Budget,
  max_sweeps: FewSweeps,
) {
  var rng = random.new(seed)
  problem = plain.random_problem(edit rng, rng.between(1, 5), 0.3 * rng.float())
  solution = pomdp.solve(problem.model(), max_backups, target_gap: 0.0, max_sweeps: max_sweeps)
  best = problem.best_value(problem.start, 5)
  expect solution.lower <= best.high + tolerance and solution.upper >= best.low - tolerance
  expect solution.backups <= max_backups and solution.gap >= 0.0
}

test "with two states and a long horizon, the bounds close on the best value" (seed: u32) {
  var rng = random.new(seed)
  problem = plain.random_problem(edit rng, 2, 0.5 + 0.4 * rng.float())
  best = two_states.best_value(problem)
  expect best.high - best.low < 0.05
  for max_backups in [0, 5, 50, 100_000] {
    solution = pomdp.solve(problem.model(), max_backups, max_sweeps: rng.between(1, 100))
    expect solution.lower <= best.high + tolerance and solution.upper >= best.low - tolerance
    expect (solution.stop_reason == :reached_target) == (solution.gap <= 0.001)
    expect solution.gap <= 0.001 or solution.backups == max_backups < 100_000
  }
}

test "each action's value is between its bounds" (
  seed: u32,
  max_backups: Budget,
  sweeps: FewSweeps,
) {
  var rng = random.new(seed)
  problem = plain.random_problem(edit rng, rng.between(1, 5), 0.3 * rng.float())
  policy = pomdp.solve(problem.model(), max_backups, target_gap: 0.0, max_sweeps: sweeps).policy

  // The second belief is one that the search is unlikely to have explored.
  for belief in [problem.start, plain.random_odds(edit rng, problem.start.size)] {
    reported = policy.action_bounds(plain.numbered(belief))
    expect reported.map(bounds => bounds.action) == List.filled_by(problem.rewards.size, i => i)
    for bounds in reported {
      value = problem.action_value(belief, bounds.action, 4)
      expect bounds.lower <= value.high + tolerance and bounds.upper >= value.low - tolerance
    }
  }
}

// `solve` and `action_bounds` panic if the bounds cross by more than `max_rounding` allows.
test "no scale of reward or discount causes a panic or an overflow" (seed: u32, budget: Budget) {
  var rng = random.new(seed)
  problem = plain.extreme_problem(edit rng)
  solution = pomdp.solve(problem.model(), budget, 0.0, max_sweeps: [1, 5, 1000][rng.below(3)])
  expect solution.gap.is_finite() and solution.gap >= 0.0
  for belief in [problem.start, plain.random_odds(edit rng, problem.start.size)] {
    for bounds in solution.policy.action_bounds(plain.numbered(belief)) {
      expect (bounds.upper - bounds.lower).is_finite() and bounds.lower <= bounds.upper
    }
  }
}

// A huge penalty is the usual way to forbid an action.
test "a forbidden action doesn't disturb the others' values" (seed: u32) {
  set_time_limit(120s)  // A few problems need thousands of backups, with or without the penalty.
  var rng = random.new(seed)
  allowed = plain.random_problem(edit rng, rng.between(1, 3), 0.8 * rng.float())
  penalized = plain.Problem {
    ..allowed,
    transitions: [allowed.transitions[0]] + allowed.transitions,
    hints: [allowed.hints[0]] + allowed.hints,
    rewards: [List.filled(allowed.start.size, -1e30)] + allowed.rewards,
  }

  expected = pomdp.solve(allowed.model(), max_backups: 1_000_000, target_gap: 0.05)
  solution = pomdp.solve(penalized.model(), max_backups: 1_000_000, target_gap: 0.05)
  expect solution.lower <= expected.upper + tolerance
    and solution.upper >= expected.lower - tolerance
  expect solution.gap <= 0.05 and solution.policy.action(solution.updater.belief()) != 0
}

// One sweep leaves wide gaps, and so long trials.
test "the best value is between the bounds where the search goes in circles" (seed: u32) {
  var rng = random.new(seed)
  problem = plain.circling_problem(edit rng, 2, 0.96)
  best = two_states.best_value(problem)
  solution = pomdp.solve(problem.model(), max_backups: 1000, target_gap: 1e-6, max_sweeps: 1)
  expect solution.lower <= best.high + tolerance and solution.upper >= best.low - tolerance
}

test "after going on and loading, the best value and each action's are between their bounds" (
  seed: u32,
  calls: Calls,
) {
  var rng = random.new(seed)
  var chain = Chain(edit rng, max_discount: 0.3)
  for call in calls { chain = chain.after(call, edit rng) }

  Chain { problem, root, solution } = chain
  best = problem.best_value(root, 5)
  expect solution.lower <= best.high + tolerance and solution.upper >= best.low - tolerance

  elsewhere = plain.random_odds(edit rng, root.size)
  for bounds in solution.policy.action_bounds(plain.numbered(elsewhere)) {
    value = problem.action_value(elsewhere, bounds.action, 4)
    expect bounds.lower <= value.high + tolerance and bounds.upper >= value.low - tolerance
  }
}

// `resume` and `action_bounds` panic if the bounds cross by more than rounding can explain.
test "no scale of reward or discount causes a panic or an overflow in going on or loading" (
  seed: u32,
  calls: Calls,
) {
  var rng = random.new(seed)
  problem = plain.extreme_problem(edit rng)
  solution = pomdp.solve(problem.model(), rng.below(20), 0.0, [1, 5, 1000][rng.below(3)])
  var chain = Chain { root: problem.start, problem, solution }
  for call in calls { chain = chain.after(call, edit rng) }

  expect chain.solution.gap.is_finite() and chain.solution.gap >= 0.0
  for belief in chain.probes(edit rng) {
    for bounds in chain.solution.policy.action_bounds(plain.numbered(belief)) {
      expect (bounds.upper - bounds.lower).is_finite() and bounds.lower <= bounds.upper
    }
  }
}

// Listening is best at even odds, so it's worth the published value. A door earns -45 on average,
// and then the problem starts again.
test "the bounds of the tiger problem's actions close on their known values" {
  max_backups = each(0, 10, 100, 300, 100_000)
  for bounds in pomdp.solve(tiger.model(), max_backups).policy.action_bounds(tiger.even) {
    value = if bounds.action == :listen { 19.3714 } else { -45.0 + 0.95 * 19.3714 }
    expect bounds.lower <= value + 0.00005 and bounds.upper >= value - 0.00005
    expect max_backups < 100_000 or bounds.upper - bounds.lower <= 0.001
  }
}

test "the largest rewards that are accepted don't overflow" {
  prize = each(-4.9e299, 4.9e299)
  solution = pomdp.solve(guessing.model([0, 1, 2], prize, discount: 0.5), max_backups: 50)
  for bound in [solution.lower, solution.upper] { expect (bound / prize).is_near(2.0 / 3.0, 1e-12) }
}

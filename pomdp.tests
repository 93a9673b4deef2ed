// These look at the bounds as the search left them, before a crossing is hidden by `uncrossed`.
import random
import ./core/lookahead
import ./tests/helpers/checks { tolerance }
import ./tests/helpers/plain { Problem }
import ./tests/helpers/sizes { LargeBudget, Sweeps }
import ./tests/helpers/tiger

// Returns the furthest that an upper bound is below its lower bound at this belief.
fn crossing(policy: Policy<Int, Int, Int>, odds: [F64]) -> F64 {
  belief = policy.model.states.distribution(plain.numbered(odds))
  bounds.Bounds { lower, upper } = policy.search.bounds
  var furthest = lower.at(belief) - upper.at(belief)
  for prospect in lookahead.prospects(policy.model.dynamics.value, belief) {
    furthest = max(furthest, lower.of_actions([prospect])[0] - upper.of_actions([prospect])[0])
  }

  furthest
}

test "the bounds cross only by rounding" (seed: u32, max_backups: LargeBudget, max_sweeps: Sweeps) {
  var rng = random.new(seed)
  problem = plain.random_problem(edit rng, rng.between(1, 6), 0.95 * rng.float())
  policy = solve(problem.model(), max_backups, 0.0, max_sweeps).policy
  expect crossing(policy, problem.start) <= tolerance
  for _ in 0..10 {
    expect crossing(policy, plain.random_odds(edit rng, problem.start.size)) <= tolerance
  }
}

test "the bounds cross only by rounding where the search goes in circles" (seed: u32) {
  var rng = random.new(seed)
  problem = plain.circling_problem(edit rng, rng.between(1, 6), 0.999)
  policy = solve(problem.model(), 500, 0.0, max_sweeps: [1, 1000][rng.below(2)]).policy
  expect crossing(policy, problem.start) <= 100.0 * tolerance
}

test "the crossing that's let pass in an ordinary problem is tiny" {
  expect 0.0 < solve(tiger.model(), max_backups: 0).policy.max_rounding < 1e-8
}

// Adds a state that can't be reached, which leaves the start's value as it was.
fn with_distant_reward(problem: Problem, reward: F64) -> Problem {
  stay = List.filled(problem.start.size, 0.0) + [1.0]
  Problem {
    start: problem.start + [0.0],
    transitions: problem.transitions.map(rows => rows.map(row => row + [0.0]) + [stay]),
    hints: problem.hints.map(rows => rows + [rows[0]]),
    rewards: problem.rewards.map(row => row + [reward]),
    discount: problem.discount,
  }
}

// After one sweep, every state's bound is still on the scale of the distant reward.
fn expect_undisturbed(problem: Problem, reward: F64) {
  expected = solve(problem.model(), max_backups: 200)
  disturbed = with_distant_reward(problem, reward)
  solution = solve(disturbed.model(), max_backups: 2000, max_sweeps: 1)
  expect solution.lower <= expected.upper + tolerance
    and solution.upper >= expected.lower - tolerance
  expect crossing(solution.policy, disturbed.start) <= tolerance
}

test "a huge reward elsewhere doesn't round a bound past the best value" (seed: u32) {
  var rng = random.new(seed)
  problem = plain.random_problem(edit rng, rng.between(2, 3), 0.6 * rng.float())
  expect_undisturbed(problem, [1e15, 1e30, -1e15, -1e30][rng.below(4)])
}

// The first reported a gap of 0 at 1.941, where 1.951 can be earned. The others' bounds crossed, by
// 0.09 and by 1e14.
test "the upper bound isn't lost to rounding in three problems where it once was" {
  (seed, discount, reward) = each((269, 0.1, 1e30), (13, 0.6, 1e15), (5, 0.6, 1e30))
  var rng = random.new(seed)
  expect_undisturbed(plain.random_problem(edit rng, 2, discount), reward)
}

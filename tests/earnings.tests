// Following the policy earns at least its lower bound, after any going on and loading too.
import pomdp
import random
import ./helpers/chains { Calls, Chain }
import ./helpers/checks { expect_promise_kept, promise, tolerance }
import ./helpers/plain
import ./helpers/sizes { Budget, FewSweeps }

test "the policy's choice promises the solution's lower bound" (seed: u32, max_backups: Budget) {
  var rng = random.new(seed)
  problem = plain.random_problem(edit rng, rng.between(1, 5), 0.99 * rng.float())
  solution = pomdp.solve(problem.model(), max_backups, max_sweeps: rng.between(1, 100))
  belief = solution.updater.belief()
  chosen = solution.policy.action_bounds(belief)[solution.policy.action(belief)]
  expect chosen.lower >= solution.lower - tolerance
}

test "following the policy earns the lower bound" (seed: u32, max_backups: Budget) {
  var rng = random.new(seed)
  problem = plain.random_problem(edit rng, rng.between(1, 5), 0.4 * rng.float())
  solution = pomdp.solve(problem.model(), max_backups)
  earned = problem.earnings(problem.start, 7, belief => {
    [solution.policy.action(plain.numbered(belief)) catch e { panic("{e}") }]
  })

  expect earned.high >= solution.lower - tolerance and earned.low <= solution.upper + tolerance
}

test "each step keeps the policy's promise" (
  seed: u32,
  max_backups: Budget,
  max_sweeps: FewSweeps,
) {
  var rng = random.new(seed)
  problem = plain.random_problem(edit rng, rng.between(2, 6), 0.99 * rng.float())
  policy = pomdp.solve(problem.model(), max_backups, max_sweeps: max_sweeps).policy
  for _ in 0..10 {
    expect_promise_kept(problem, policy, plain.random_odds(edit rng, problem.start.size))
  }
}

test "each step keeps the policy's promise where the search goes in circles" (seed: u32) {
  var rng = random.new(seed)
  problem = plain.circling_problem(edit rng, rng.between(2, 6), 0.999)
  policy = pomdp.solve(problem.model(), max_backups: 300, max_sweeps: 1).policy
  for _ in 0..10 {
    expect_promise_kept(problem, policy, plain.random_odds(edit rng, problem.start.size))
  }
}

test "after going on and loading, following the policy earns the lower bound" (
  seed: u32,
  calls: Calls,
) {
  var rng = random.new(seed)
  var chain = Chain(edit rng, max_discount: 0.3)
  for call in calls { chain = chain.after(call, edit rng) }

  earned = chain.problem.earnings(chain.root, 7, belief => {
    [chain.solution.policy.action(plain.numbered(belief)) catch e { panic("{e}") }]
  })

  expect earned.high >= chain.solution.lower - tolerance
}

test "after going on and loading, each step keeps the policy's promise" (seed: u32, calls: Calls) {
  var rng = random.new(seed)
  var chain = Chain(edit rng, max_discount: 0.99)
  for call in calls { chain = chain.after(call, edit rng) }

  policy = chain.solution.policy
  expect promise(policy, chain.root) >= chain.solution.lower - tolerance
  for belief in chain.probes(edit rng) { expect_promise_kept(chain.problem, policy, belief) }
}

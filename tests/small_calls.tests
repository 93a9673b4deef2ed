// Going on again and again at one belief, in small calls, adds up to what one large call does.
import pomdp { Model, Policy, Solution }
import random
import ./helpers/plain
import ./helpers/sizes { SmallBudget }
import ./helpers/tiger { Move, Side, Tiger }

// Goes on while it's out of budget, and gives up once it has made `limit` backups in all.
fn in_small_calls(
  model: Model<Side, Move, Side>,
  budget: Size,
  limit: Size,
  restarts: Bool = false,
) -> Solution<Side, Move, Side> {
  var solution = pomdp.solve(model, budget, target_gap: 0.01), total = solution.backups
  while solution.stop_reason == :out_of_budget and total + budget <= limit {
    policy = if restarts { Policy.load(solution.policy.save(), model) } else { solution.policy }
    solution = pomdp.resume(policy, budget, target_gap: 0.01)
    expect solution.backups <= budget
    total += solution.backups
  }

  solution
}

test "the tiger reaches its target in small calls, with or without restarts" {
  budget = each(10, 1)
  solution = in_small_calls(tiger.model(), budget, limit: 10_000)
  expect solution.stop_reason == :reached_target
  expect solution.lower <= 19.371375 and solution.upper >= 19.371365

  restarted = in_small_calls(tiger.model(), budget, limit: 10_000, restarts: true)
  expect (restarted.lower, restarted.upper) == (solution.lower, solution.upper)
  expect restarted.policy.save() == solution.policy.save()
}

test "the tiger reaches its target in small calls at a discount of 0.99" {
  solution = in_small_calls(Tiger { discount: 0.99 }.model(), budget: 50, limit: 50_000)
  expect solution.stop_reason == :reached_target
  expect solution.lower <= 106.0965 and solution.upper >= 106.0955
}

// Each call has its own budget, up to `most`. It may follow a restart, and a report on another
// belief, and it may take its belief from the last solution, which can move that by a rounding.
test "small calls at any belief reach the gap that one large call does" (
  seed: u32,
  most: SmallBudget,
) {
  var rng = random.new(seed)
  problem = plain.random_problem(edit rng, rng.between(1, 4), 0.99 * rng.float())
  model = problem.model()
  begun = pomdp.solve(model, rng.below(5), max_sweeps: [1, 1000][rng.below(2)]).policy
  root = plain.numbered(plain.random_odds(edit rng, problem.start.size))
  target = pomdp.resume(begun, 150, target_gap: 1e-9, belief: root).gap + 1e-9

  var solution = pomdp.resume(begun, 0, target, root), total = 0
  while solution.stop_reason == :out_of_budget and total < 10_000 {
    var policy = solution.policy
    if rng.below(4) == 0 { policy = Policy.load(policy.save(), model) }
    if rng.below(4) == 0 { policy = pomdp.resume(policy, max_backups: 0).policy }
    budget = rng.between(1, most)
    belief = if rng.below(2) == 0 { root } else { solution.updater.belief() }
    solution = pomdp.resume(policy, budget, target, belief)
    expect solution.backups <= budget
    total += solution.backups
  }

  expect solution.stop_reason == :reached_target
}

// At the higher discounts, a whole trial would take thousands of backups, or millions.
test "small calls leave just what one large call does" (seed: u32, most: SmallBudget) {
  var rng = random.new(seed)
  discount = [0.5, 0.95, 0.9999, 0.999999999][rng.below(4)]
  problem = plain.circling_problem(edit rng, rng.between(1, 4), discount)
  model = problem.model()
  begun = pomdp.solve(model, rng.below(5), max_sweeps: [1, 1000][rng.below(2)]).policy
  root = plain.numbered(plain.random_odds(edit rng, problem.start.size))
  target = [0.0, 0.001][rng.below(2)]

  var small = pomdp.resume(begun, 0, target, root), total = 0
  while small.stop_reason == :out_of_budget and total < 200 {
    policy = if rng.below(4) == 0 { Policy.load(small.policy.save(), model) } else { small.policy }
    small = pomdp.resume(policy, rng.between(1, most), target, root)
    total += small.backups
  }

  large = pomdp.resume(begun, total, target, root)
  expect (small.stop_reason, total) == (large.stop_reason, large.backups)
  expect small.policy.save() == large.policy.save()
}

// The earlier calls have wider targets, which mustn't be mistaken for the limit of floats.
test "small calls with a target of 0 end, and only at a rounding error" (budget: SmallBudget) {
  var solution = pomdp.solve(Tiger { discount: each(0.3, 0.6) }.model(), max_backups: 0)
  for target in [3.0, 1.0, 0.1, 1e-3, 1e-6, 0.0] {
    for _ in 0..10_000 {
      solution = pomdp.resume(solution.policy, budget, target)
      if solution.stop_reason != :out_of_budget { break }
    }

    expect solution.stop_reason != :out_of_budget and solution.gap <= max(target, 1e-12)
  }
}

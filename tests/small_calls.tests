// Small calls add up to what one large call can do.
import pomdp { Model, Policy, Solution }
import ./tiger { Move, Side }

// Goes on while it's out of budget, and gives up once it has made `limit` backups in all.
fn in_small_calls(
  model: Model<Side, Move, Side>,
  budget: Size,
  limit: Size,
  restarts: Bool = false,
) -> Solution<Side, Move, Side> {
  var solution = pomdp.solve(model, budget, target_gap: 0.01), total = solution.backups
  while solution.stop_reason == :out_of_budget and total + budget <= limit {
    policy = if restarts { Policy.load(solution.policy.save(), model) } else { solution.policy }
    solution = pomdp.resume(policy, budget, target_gap: 0.01)
    expect solution.backups <= budget
    total += solution.backups
  }

  solution
}

test "the tiger reaches its target in small calls, with or without restarts" {
  budget = each(10, 1)
  solution = in_small_calls(tiger.model(), budget, limit: 10_000)
  expect solution.stop_reason == :reached_target
  expect solution.lower <= 19.371375 and solution.upper >= 19.371365

  restarted = in_small_calls(tiger.model(), budget, limit: 10_000, restarts: true)
  expect (restarted.lower, restarted.upper) == (solution.lower, solution.upper)
  expect restarted.policy.save() == solution.policy.save()
}

test "so it does at a discount of 0.99" {
  solution = in_small_calls(tiger.model(discount: 0.99), budget: 50, limit: 50_000)
  expect solution.stop_reason == :reached_target
  expect solution.lower <= 106.0965 and solution.upper >= 106.0955
}

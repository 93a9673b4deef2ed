// A call keeps to its limits on backups and sweeps, and says why it stopped.
import pomdp { Model }
import random
import ./helpers/plain
import ./helpers/tiger { Tiger }

// This shows the solver's work from outside, by how far that has moved the bounds.
//
// The start earns 0 forever. Two states that it never reaches earn 1 and -1, which is all that
// keeps the bounds apart. Each sweep or backup multiplies them by the discount, so at 0.5 they
// begin at 2 and -2, and are halved each time.
fn standstill(start: [(Int, F64)], discount: F64 = 0.5) -> Model<Int, Char, Char> {
  rewards = [0.0, 0.0, 1.0, -1.0]
  Model.new(
    states: [0, 1, 2, 3],
    actions: ['a'],
    observations: ['.'],
    start: start,
    transition: (state, _) => [(state, 1.0)],
    observation: (_, _) => [('.', 1.0)],
    reward: (state, _) => rewards[state],
    discount: discount,
  )
}

test "each bound shows exactly as many sweeps and backups as were allowed" {
  certain: List<(Int, F64)> = [(0, 1.0)]
  unsure: List<(Int, F64)> = [(0, 0.5), (1, 0.5)]
  (max_sweeps, max_backups) = (each(1, 2, 30), each(0, 1, 2, 7))
  solution = pomdp.solve(standstill(each(certain, unsure)), max_backups, 0.0, max_sweeps)
  distance = 2.0 * 0.5.powi(max_sweeps + max_backups)
  expect (solution.lower / distance).is_near(-1.0, 1e-9)
  expect (solution.upper / distance).is_near(1.0, 1e-9)
  expect solution.backups == max_backups and solution.stop_reason == :out_of_budget
}

test "going on shows exactly as many more backups as were allowed, and no sweeps" {
  (first, second) = (each(0, 3), each(0, 1, 2, 7))
  unsure: List<(Int, F64)> = [(0, 0.5), (1, 0.5)]
  policy = pomdp.solve(standstill(unsure), first, 0.0, max_sweeps: 2).policy
  solution = pomdp.resume(policy, second, target_gap: 0.0)
  distance = 2.0 * 0.5.powi(2 + first + second)
  expect (solution.lower / distance).is_near(-1.0, 1e-9)
  expect (solution.upper / distance).is_near(1.0, 1e-9)
  expect solution.backups == second and solution.stop_reason == :out_of_budget
}

test "1,000 sweeps are allowed by default" {
  solution = pomdp.solve(standstill([(0, 1.0)], discount: 0.999), max_backups: 0)
  expect solution.upper.is_near(1000.0 * 0.999.powi(1000), 1e-6)
}

test "with a target of 0, the tiger stops where floats can't close the gap" {
  solution = pomdp.solve(tiger.from_readme.model(), max_backups: 1_000_000, target_gap: 0.0)
  expect solution.stop_reason == :out_of_precision and solution.backups == 1586
  for bound in [solution.lower, solution.upper] { expect bound.is_near(19.37137, 0.000005) }
}

test "a trial that's far deeper than any budget doesn't hold up a call" {
  var solution = pomdp.solve(Tiger { discount: 1.0 - 1e-16 }.model(), max_backups: 1)
  for _ in 0..100 {
    solution = pomdp.resume(solution.policy, max_backups: 1)
    expect solution.backups == 1
  }
}

test "a discount that's nearly 1 still stops at the budget" {
  solution = pomdp.solve(Tiger { discount: 1.0 - each(1e-9, 1e-16) }.model(), max_backups: 50)
  expect solution.backups == 50 and solution.stop_reason == :out_of_budget
  expect solution.gap.is_finite() and solution.lower < 0.0 < solution.upper
}

test "a search only gives up for precision when the gap is a rounding error" (seed: u32) {
  var rng = random.new(seed)
  problem = plain.random_problem(edit rng, rng.between(1, 4), 0.6 * rng.float())
  solution = pomdp.solve(problem.model(), max_backups: 500, target_gap: 0.0)
  expect solution.stop_reason == :out_of_budget or solution.gap < 1e-12
}

test "a target of 0 doesn't use up an endless budget, even at a discount near 1" {
  model = tiger.played_once(0.999999999, accuracy: each(0.7, 0.8, 0.85, 0.9))
  solution = pomdp.solve(model, max_backups: 1 << 50, target_gap: 0.0)
  expect solution.backups < 10_000 and solution.gap < 1e-11
}

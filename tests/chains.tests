// Takes random problems through chains of calls that go on, save and load, and compares what's
// left with the plain solvers.
import pomdp { Policy, Solution }
import random { Rng }
import ./helpers/checks { expect_promise_kept, promise, tolerance }
import ./helpers/plain { Problem }
import ./helpers/sizes { Budget }
import ./helpers/two_states

// One call of `resume`. It may follow a restart, where the model has another starting belief.
data Call { budget: Budget, restarts: Bool, has_belief: Bool }

type Calls = List<Call> where it.size <= 4

// The problem's start is the one that the policy was last solved or loaded with, and `root` is the
// belief that the solution is for.
data Chain { problem: Problem, root: List<F64>, solution: Solution<Int, Int, Int> }

fn Chain.new(edit rng: Rng, max_discount: F64) -> Chain {
  problem = plain.random_problem(edit rng, rng.between(1, 5), max_discount * rng.float())
  solution = pomdp.solve(problem.model(), rng.below(20), 0.0, max_sweeps: rng.between(1, 20))
  Chain { root: problem.start, problem, solution }
}

fn Chain.after(self, call: Call, edit rng: Rng) -> Chain {
  var problem = @problem, policy = @solution.policy
  if call.restarts {
    problem.start = plain.random_odds(edit rng, problem.start.size)
    policy = Policy.load(policy.save(), problem.model())
  }

  if not call.has_belief {
    return Chain { root: problem.start, problem, solution: pomdp.resume(policy, call.budget, 0.0) }
  }

  root = plain.random_odds(edit rng, problem.start.size)
  Chain { problem, root, solution: pomdp.resume(policy, call.budget, 0.0, plain.numbered(root)) }
}

// Returns the root, every certain belief, and some that are unlikely to have been explored.
fn Chain.probes(self, edit rng: Rng) -> List<List<F64>> {
  size = @root.size
  corners = List.filled_by(size, state => plain.sure_of(state, size))
  corners + List.filled_by(5, _ => plain.random_odds(edit rng, size)) + [@root]
}

test "going on never loosens a bound or exceeds its budget" (seed: u32, calls: Calls) {
  var rng = random.new(seed)
  var chain = Chain(edit rng, max_discount: 0.99)
  for call in calls {
    next = chain.after(call, edit rng)
    expect next.solution.backups <= call.budget
    for belief in chain.probes(edit rng) + [next.root] {
      before = chain.solution.policy.action_bounds(plain.numbered(belief))
      for action, after in next.solution.policy.action_bounds(plain.numbered(belief)) {
        expect after.lower >= before[action].lower - tolerance
        expect after.upper <= before[action].upper + tolerance
      }
    }

    chain = next
  }
}

test "the best value stays between the bounds, and the policy earns the lower" (
  seed: u32,
  calls: Calls,
) {
  var rng = random.new(seed)
  var chain = Chain(edit rng, max_discount: 0.3)
  for call in calls { chain = chain.after(call, edit rng) }

  Chain { problem, root, solution } = chain
  for state, share in root {
    expect solution.updater.probability(state).is_near(share, 1e-15)
  }

  best = problem.best_value(root, 5)
  expect solution.lower <= best.high + tolerance and solution.upper >= best.low - tolerance

  earned = problem.earnings(root, 7, belief => {
    [solution.policy.action(plain.numbered(belief)) catch e { panic("{e}") }]
  })

  expect earned.high >= solution.lower - tolerance

  elsewhere = plain.random_odds(edit rng, root.size)
  for bounds in solution.policy.action_bounds(plain.numbered(elsewhere)) {
    value = problem.action_value(elsewhere, bounds.action, 4)
    expect bounds.lower <= value.high + tolerance and bounds.upper >= value.low - tolerance
  }
}

test "each step still keeps the policy's promise" (seed: u32, calls: Calls) {
  var rng = random.new(seed)
  var chain = Chain(edit rng, max_discount: 0.99)
  for call in calls { chain = chain.after(call, edit rng) }

  policy = chain.solution.policy
  expect promise(policy, chain.root) >= chain.solution.lower - tolerance
  for belief in chain.probes(edit rng) { expect_promise_kept(chain.problem, policy, belief) }
}

test "saving and loading between calls changes nothing" (seed: u32, budgets: [Budget; 3]) {
  var rng = random.new(seed)
  var chain = Chain(edit rng, max_discount: 0.99)
  var unsaved = chain.solution, saved = chain.solution
  for budget in budgets {
    loaded = Policy.load(saved.policy.save(), chain.problem.model())
    for belief in chain.probes(edit rng).map(odds => plain.numbered(odds)) {
      expect loaded.action(belief) == unsaved.policy.action(belief)
      expect loaded.action_bounds(belief) == unsaved.policy.action_bounds(belief)
    }

    root = plain.numbered(plain.random_odds(edit rng, chain.root.size))
    saved = pomdp.resume(loaded, budget, 0.0, root)
    unsaved = pomdp.resume(unsaved.policy, budget, 0.0, root)
    expect (saved.lower, saved.upper) == (unsaved.lower, unsaved.upper)
    expect (saved.backups, saved.stop_reason) == (unsaved.backups, unsaved.stop_reason)
    expect saved.policy.save() == unsaved.policy.save()
  }
}

test "with two states and a long horizon, going on closes the gap at any belief" (seed: u32) {
  var rng = random.new(seed)
  problem = plain.random_problem(edit rng, 2, 0.5 + 0.4 * rng.float())
  policy = pomdp.solve(problem.model(), rng.below(200), max_sweeps: rng.between(1, 100)).policy
  root = plain.random_odds(edit rng, 2)
  solution = pomdp.resume(policy, 100_000, belief: plain.numbered(root))
  best = two_states.best_value(Problem { ..problem, start: root })
  expect solution.lower <= best.high + tolerance and solution.upper >= best.low - tolerance
  expect solution.stop_reason == :reached_target and solution.gap <= 0.001
}

// `resume` and `action_bounds` panic if the bounds cross by more than rounding can explain.
test "no scale of reward or discount makes a chain panic or overflow" (seed: u32, calls: Calls) {
  var rng = random.new(seed)
  problem = plain.extreme_problem(edit rng)
  solution = pomdp.solve(problem.model(), rng.below(20), 0.0, [1, 5, 1000][rng.below(3)])
  var chain = Chain { root: problem.start, problem, solution }
  for call in calls { chain = chain.after(call, edit rng) }

  expect chain.solution.gap.is_finite() and chain.solution.gap >= 0.0
  for belief in chain.probes(edit rng) {
    for bounds in chain.solution.policy.action_bounds(plain.numbered(belief)) {
      expect (bounds.upper - bounds.lower).is_finite() and bounds.lower <= bounds.upper
    }
  }
}

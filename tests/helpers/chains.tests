// Takes a random problem through a chain of calls that go on, save and load.
import pomdp { Policy, Solution }
import random { Rng }
import ./plain { Problem }
import ./sizes { Budget }

// One call of `resume`. It may follow a restart, where the model has another starting belief.
pub data Call { budget: Budget, restarts: Bool, has_belief: Bool }

pub type Calls = List<Call> where it.size <= 4

// The problem's start is the one that the policy was last solved or loaded with, and `root` is the
// belief that the solution is for.
pub data Chain { problem: Problem, root: List<F64>, solution: Solution<Int, Int, Int> }

pub fn Chain.new(edit rng: Rng, max_discount: F64) -> Chain {
  problem = plain.random_problem(edit rng, rng.between(1, 5), max_discount * rng.float())
  solution = pomdp.solve(problem.model(), rng.below(20), 0.0, max_sweeps: rng.between(1, 20))
  Chain { root: problem.start, problem, solution }
}

pub fn Chain.after(self, call: Call, edit rng: Rng) -> Chain {
  var problem = @problem, policy = @solution.policy
  if call.restarts {
    problem.start = plain.random_odds(edit rng, problem.start.size)
    policy = Policy.load(policy.save(), problem.model())
  }

  if not call.has_belief {
    return Chain { root: problem.start, problem, solution: pomdp.resume(policy, call.budget, 0.0) }
  }

  root = plain.random_odds(edit rng, problem.start.size)
  Chain { problem, root, solution: pomdp.resume(policy, call.budget, 0.0, plain.numbered(root)) }
}

// Returns the root, every certain belief, and some that are unlikely to have been explored.
pub fn Chain.probes(self, edit rng: Rng) -> List<List<F64>> {
  size = @root.size
  corners = List.filled_by(size, state => plain.sure_of(state, size))
  corners + List.filled_by(5, _ => plain.random_odds(edit rng, size)) + [@root]
}

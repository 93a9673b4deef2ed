// Random small problems as full tables, and the textbook's formulas for them. Nothing here uses the
// package's arithmetic.
import pomdp { Model }
import random { Rng }

// Each table is indexed by the action, and then by the state.
pub data Problem {
  start: List<F64>,
  transitions: List<List<List<F64>>>,
  hints: List<List<List<F64>>>,
  rewards: List<List<F64>>,
  discount: F64,
}

pub fn sure_of(outcome: Int, count: Size) -> List<F64> {
  List.filled_by(count, other => if other == outcome { 1.0 } else { 0.0 })
}

// About a third of the outcomes are impossible.
pub fn random_odds(edit rng: Rng, size: Size) -> List<F64> {
  var weights = List.filled_by(size, _ => if rng.below(3) == 0 { 0.0 } else { rng.float() })
  weights[rng.below(size)] += 0.5
  total = weights.sum()
  weights.map(weight => weight / total)
}

pub fn random_problem(edit rng: Rng, states: Size, discount: F64) -> Problem {
  actions = rng.between(1, 3)
  observations = rng.between(1, 3)
  Problem {
    start: random_odds(edit rng, states),
    transitions: List.filled_by(actions, _ => random_table(edit rng, states, states)),
    hints: List.filled_by(actions, _ => random_table(edit rng, states, observations)),
    rewards: List.filled_by(actions, _ => List.filled_by(states, _ => 20.0 * rng.float() - 10.0)),
    discount,
  }
}

// Its beliefs often come round again, since many of its steps are sure, show nothing or are free.
pub fn circling_problem(edit rng: Rng, states: Size, discount: F64) -> Problem {
  var problem = random_problem(edit rng, states, discount)
  for action in 0..problem.rewards.size {
    for state in 0..states {
      next = if rng.below(2) == 0 { state } else { rng.below(states) }
      if rng.below(4) > 0 { problem.transitions[action][state] = sure_of(next, states) }
      if rng.below(2) == 0 { problem.hints[action][state] = problem.hints[action][0] }
      if rng.below(2) == 0 { problem.rewards[action][state] = 0.0 }
    }
  }

  problem
}

// Mixes two scales of reward, from the smallest that's accepted to the largest.
pub fn extreme_problem(edit rng: Rng) -> Problem {
  discount = [0.0, 1e-300, 0.5, 0.99, 1.0 - 1e-9, 1.0 - 1e-16][rng.below(6)]
  var problem = random_problem(edit rng, rng.between(1, 5), discount)
  scales = [0.0, 1e-323, 1e-310, 1.0, 1e15, 0.99e299 * (1.0 - discount)]
  two_scales = [scales[rng.below(6)], scales[rng.below(6)]]
  for edit rewards in problem.rewards {
    for edit reward in rewards { reward *= two_scales[rng.below(2)] }
  }

  problem
}

fn random_table(edit rng: Rng, rows: Size, columns: Size) -> List<List<F64>> {
  List.filled_by(rows, _ => random_odds(edit rng, columns))
}

pub fn numbered(odds: [F64]) -> List<(Int, F64)> { List.filled_by(odds.size, i => (i, odds[i])) }

pub fn Problem.observation_count(self) -> Size { @hints[0][0].size }

pub fn Problem.model(self) -> Model<Int, Int, Int> {
  Model.new(
    states: List.filled_by(@start.size, i => i),
    actions: List.filled_by(@rewards.size, i => i),
    observations: List.filled_by(@observation_count(), i => i),
    start: numbered(@start),
    transition: (state, action) => numbered(@transitions[action][state]),
    observation: (state, action) => numbered(@hints[action][state]),
    reward: (state, action) => @rewards[action][state],
    discount: @discount,
  )
}

// Returns the observation's probability and the belief that it leads to, unless it's impossible.
pub fn Problem.bayes(self, belief: [F64], action: Int, observation: Int) -> (F64, List<F64>)? {
  var joint = List.filled(belief.size, 0.0)
  for state, share in belief {
    for next, step in @transitions[action][state] {
      joint[next] += share * step * @hints[action][next][observation]
    }
  }

  total = joint.sum()
  if total == 0.0 { none } else { (total, joint.map(share => share / total)) }
}

pub data Range { low: F64, high: F64 }

// Says what's earned from a belief by the best of the actions that `allowed` gives at each step. It
// tries every history of `depth` steps, and takes the worst and the best reward for the rest.
pub fn Problem.earnings(
  self,
  belief: [F64],
  depth: Size,
  allowed: fn([F64]) -> List<Int>,
) -> Range {
  rewards = @rewards.flat_map(row => row)
  tail = @discount.powi(depth) / (1.0 - @discount)
  head = @earned_within(belief, depth, allowed)
  Range {
    low: head + tail * (rewards.min() else 0.0),
    high: head + tail * (rewards.max() else 0.0),
  }
}

// Says what the best policy earns from a belief, looking `depth` steps ahead.
pub fn Problem.best_value(self, belief: [F64], depth: Size) -> Range {
  @earnings(belief, depth, _ => List.filled_by(@rewards.size, i => i))
}

// Says what's earned by taking this action first, and following the best policy after it.
pub fn Problem.action_value(self, belief: [F64], action: Int, depth: Size) -> Range {
  var now = 0.0
  for state, share in belief { now += share * @rewards[action][state] }

  var value = Range { low: now, high: now }
  for observation in 0..@observation_count() {
    (chance, next) = @bayes(belief, action, observation) else continue
    later = @best_value(next, depth)
    value.low += @discount * chance * later.low
    value.high += @discount * chance * later.high
  }

  value
}

fn Problem.earned_within(self, belief: [F64], depth: Size, allowed: fn([F64]) -> List<Int>) -> F64 {
  if depth == 0 { return 0.0 }
  var best = -F64.infinity()
  for action in allowed(belief) {
    var total = 0.0
    for state, share in belief { total += share * @rewards[action][state] }
    for observation in 0..@observation_count() {
      (chance, next) = @bayes(belief, action, observation) else continue
      total += @discount * chance * @earned_within(next, depth - 1, allowed)
    }

    best = max(best, total)
  }

  best
}

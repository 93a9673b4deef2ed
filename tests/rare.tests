// An event that almost never happens still counts, if enough is at stake.
import pomdp { Model }
import random
import ./helpers/checks { tolerance }
import ./helpers/plain { Problem }
import ./helpers/sizes { Budget }

type Machine = sound | failed
type Pace = fast | careful

// Running fast earns 10, but its risk costs 100,000 a step on average. Being careful earns 1.
fn risky(odds: F64, start: [(Machine, F64)]) -> Model<Machine, Pace, Bool> {
  Model.new(
    states: Machine.all,
    actions: Pace.all,
    observations: [false],
    start: start,
    transition: (_, pace) => [(:sound, 1.0), (:failed, if pace == :fast { odds } else { 0.0 })],
    observation: (_, _) => [(false, 1.0)],
    reward: (machine, pace) => {
      if machine == :failed { -1e5 / odds } else if pace == :fast { 10.0 } else { 1.0 }
    },
    discount: 0.5,
  )
}

test "a rare and costly failure is worth avoiding" {
  model = risky(odds: each(1e-10, 1e-20, 1e-290), start: [(:sound, 1.0)])
  solution = pomdp.solve(model, max_backups: each(0, 50), target_gap: 0.0)
  expect solution.lower.is_near(2.0, tolerance) and solution.upper.is_near(2.0, tolerance)
  expect solution.policy.action([(:sound, 1.0)]) == :careful

  fast = solution.policy.action_bounds([(:sound, 1.0)])[0]
  for bound in [fast.lower, fast.upper] { expect bound.is_near(10.0 + 0.5 * (2.0 - 1e5), 1e-4) }
}

test "a rare and costly failure counts if it may already have happened" {
  odds = each(1e-10, 1e-20, 1e-290)
  model = risky(odds, start: [(:sound, 1.0), (:failed, odds)])
  solution = pomdp.solve(model, max_backups: each(0, 50), target_gap: 0.0)
  chosen = solution.policy.action_bounds(solution.updater.belief())[1]
  for bound in [solution.lower, solution.upper, chosen.lower, chosen.upper] {
    expect bound.is_near(2.0 - 1e5, 1e-4)
  }
}

// A coin is tossed at each step. Betting pays on heads and costs twice that on tails, so it's only
// worth it after a glimpse of heads. That's rare, but adds 50 to each later step on average.
test "a rare observation is worth waiting for" {
  odds = each(1e-10, 1e-20, 1e-290)
  toss: List<(Bool, F64)> = [(false, 0.5), (true, 0.5)]
  model = Model<Bool, Bool, Bool>.new(
    states: [false, true],
    actions: [false, true],
    observations: [false, true],
    start: toss,
    transition: (_, _) => toss,
    observation: (is_heads, _) => [(false, 1.0), (true, if is_heads { odds } else { 0.0 })],
    reward: (is_heads, bets) => if not bets {
      0.0
    } else if is_heads {
      100.0 / odds
    } else {
      -200.0 / odds
    },
    discount: 0.5,
  )

  // The first plan that bets does so forever, and each backup only halves its loss of up to 1e292.
  solution = pomdp.solve(model, max_backups: 2000, target_gap: 1e-7)
  waiting = solution.policy.action_bounds(toss)[0]
  for bound in [solution.lower, solution.upper, waiting.lower, waiting.upper] {
    expect bound.is_near(50.0, 1e-6)
  }
}

// A rare state that's added to a problem, and that leads back to its start.
data RareEvent {
  odds: F64,
  // Each action reaches it from each state with this part of `odds`.
  exposures: List<List<F64>>,
  // Each action earns this in it, divided by `odds`.
  stakes: List<F64>,
  // Whether it has an observation to itself.
  has_alarm: Bool,
}

fn RareEvent.added_to(self, problem: Problem) -> Problem {
  actions = problem.rewards.size
  alarm = List.filled(problem.observation_count(), 0.0) + [1.0]
  Problem {
    start: problem.start + [0.0],
    transitions: List.filled_by(actions, action => {
      List.filled_by(problem.start.size, state => {
        problem.transitions[action][state] + [@odds * @exposures[action][state]]
      }) + [problem.start + [0.0]]
    }),
    hints: problem.hints.map(rows => {
      rows.map(row => row + [0.0]) + [if @has_alarm { alarm } else { rows[0] + [0.0] }]
    }),
    rewards: List.filled_by(actions, action => problem.rewards[action] + [@stakes[action] / @odds]),
    discount: problem.discount,
  }
}

// Returns an ordinary problem of the same value, where the event's average is part of each reward.
fn RareEvent.averaged_into(self, problem: Problem) -> Problem {
  best_stake = @stakes.max() else panic("there's an action")
  var averaged = copy problem
  for action, edit rewards in averaged.rewards {
    for state, edit reward in rewards {
      reward += problem.discount * @exposures[action][state] * best_stake
    }
  }

  averaged
}

test "the bounds count a rare event as its average" (seed: u32, budget: Budget, has_alarm: Bool) {
  var rng = random.new(seed)
  problem = plain.random_problem(edit rng, rng.between(1, 4), 0.3 * rng.float())

  // With no alarm there's no telling when to act, so every action has the same stake.
  stake = 200.0 * rng.float() - 100.0
  event = RareEvent {
    odds: 0.1.powi(rng.between(13, 290)),
    exposures: problem.rewards.map(row => row.map(_ => rng.float())),
    stakes: problem.rewards.map(_ => if has_alarm { stake * rng.float() } else { stake }),
    has_alarm,
  }

  max_sweeps = if rng.below(2) == 0 { rng.between(1, 5) } else { 1000 }
  solution = pomdp.solve(event.added_to(problem).model(), budget, 0.0, max_sweeps)
  averaged = event.averaged_into(problem)
  best = averaged.best_value(problem.start, 5)
  expect solution.lower <= best.high + tolerance and solution.upper >= best.low - tolerance
  for bounds in solution.policy.action_bounds(solution.updater.belief()) {
    value = averaged.action_value(problem.start, bounds.action, 4)
    expect bounds.lower <= value.high + tolerance and bounds.upper >= value.low - tolerance
  }
}

type Fruit = green | ripe | over
type Chore = wait | pick

// Waiting ripens green fruit with this chance, and picking ends the task.
fn orchard(
  start: [(Fruit, F64)],
  chance: F64,
  if_green: F64,
  if_ripe: F64,
) -> Model<Fruit, Chore, Bool> {
  Model<Fruit, Chore, Bool>.new(
    states: Fruit.all,
    actions: Chore.all,
    observations: [false],
    start: start,
    transition: (fruit, chore) => if chore == :pick {
      [(:over, 1.0)]
    } else if fruit == :green {
      [(:green, 1.0 - chance), (:ripe, chance)]
    } else {
      [(fruit, 1.0)]
    },
    observation: (_, _) => [(false, 1.0)],
    reward: (fruit, chore) => if chore == :pick {
      [if_green, if_ripe, 0.0][Int(fruit)]
    } else {
      0.0
    },
    discount: 0.99,
  )
}

// In these two, each wait barely moves the belief, but the search mustn't take that for a circle.
test "a rare state's odds count as they grow, however small they stay" {
  model = orchard([(:green, 1.0)], chance: 1e-20, if_green: 0.0, if_ripe: 1e20)
  solution = pomdp.solve(model, max_backups: 100_000)
  expect solution.stop_reason == :reached_target
  expect solution.lower <= 36.603235 and solution.upper >= 36.603225
}

test "a slight drift in even odds counts, if enough is at stake" {
  model = orchard([(:green, 0.5), (:ripe, 0.5)], chance: 1e-7, if_green: -1e7, if_ripe: 1e7)
  solution = pomdp.solve(model, max_backups: 100_000)
  expect solution.stop_reason == :reached_target
  expect solution.lower <= 36.603055 and solution.upper >= 36.603045
}

// The updater follows Bayes' rule, reports what's impossible, and never loses an unlikely state.
import pomdp { Model, UpdateError, Updater }
import random
import ./helpers/plain
import ./helpers/tiger { Tiger }

test "two hints that agree make one side much likelier" {
  var updater = Updater(tiger.model())
  expect updater.belief() == tiger.even
  updater.update(:listen, :left)
  expect updater.probability(:left).is_near(0.85, 1e-15)
  updater.update(:listen, :left)
  expect updater.probability(:left).is_near(0.7225 / 0.745, 1e-15)
  updater.update(:open_right, :left)
  expect updater.belief() == tiger.even
}

test "an impossible observation is reported, and leaves the belief unchanged" {
  var updater = Updater(Tiger { accuracy: 1.0 }.model())
  updater.update(:listen, :left)
  expect updater.update(:listen, :right) fails :impossible_observation
  expect updater.belief() == [(:left, 1.0)] and updater.probability(:right) == 0.0
  expect updater.update(:listen, :left) succeeds
}

test "an action or an observation that wasn't declared is reported" {
  var rng = random.new(1)
  var updater = Updater(plain.random_problem(edit rng, 3, 0.9).model())
  before = updater.belief()
  expect updater.update(9, 0) fails :undeclared_action
  expect updater.update(0, 9) fails :undeclared_observation
  expect updater.belief() == before and updater.probability(9) == 0.0
}

test "each failure of an update says what's wrong" {
  expect "{UpdateError.impossible_observation}"
    == "the model says that this observation is impossible here"
  expect "{UpdateError.undeclared_action}" == "the model doesn't have this action"
  expect "{UpdateError.undeclared_observation}" == "the model doesn't have this observation"
}

test "copies of an updater each follow their own belief, with one policy" {
  solution = pomdp.solve(tiger.model(), max_backups: 10_000)
  var first = copy solution.updater, second = copy solution.updater
  for _ in 0..2 { first.update(:listen, :left) }
  second.update(:listen, :right)
  expect first.probability(:left).is_near(0.9698, 0.00005)
  expect second.probability(:left).is_near(0.15, 1e-15)
  expect solution.updater.probability(:left) == 0.5
  expect solution.policy.action(first.belief()) == :open_right
  expect solution.policy.action(second.belief()) == :listen
}

test "the belief can be replaced, but only by a distribution" {
  var updater = Updater(tiger.model())
  updater.set_belief([(:right, 0.75), (:left, 0.25)])
  expect updater.set_belief([(:left, 0.5)]) fails :bad_total(_)
  expect updater.belief() == [(:left, 0.25), (:right, 0.75)]
}

test "thousands of hints are undone by as many for the other side" {
  var updater = Updater(tiger.model())
  for _ in 0..3000 { updater.update(:listen, :left) }
  expect updater.probability(:right) == 5e-324
  for _ in 0..3000 { updater.update(:listen, :right) }
  expect updater.probability(:right).is_near(0.5, 1e-9)
}

// A machine that may be cracked, and cracks at each step with odds of `wear`. It sounds quiet ('.')
// or noisy ('~'), or it leaks ('!').
fn machine(
  start: [(Bool, F64)],
  if_cracked: [(Char, F64)],
  if_sound: [(Char, F64)] = [('.', 1.0)],
  wear: F64 = 0.0,
) -> Model<Bool, Char, Char> {
  Model<Bool, Char, Char>.new(
    states: [false, true],
    actions: ['a'],
    observations: ['.', '~', '!'],
    start: start,
    transition: (is_cracked, _) => [(is_cracked, 1.0), (true, wear)],
    observation: (is_cracked, _) => if is_cracked { copy if_cracked } else { copy if_sound },
    reward: (_, _) => 0.0,
    discount: 0.5,
  )
}

test "an observation that's less likely than the smallest float is still possible" {
  model = machine([(false, 1.0), (true, 1e-300)], if_cracked: [('.', 1.0), ('!', 1e-300)])
  var updater = Updater(model)
  updater.update('a', '!')
  expect updater.belief() == [(true, 1.0)]
}

test "the smallest odds keep an observation possible, wherever they're given" {
  tiny = each(5e-324, 1e-310, 1e-305)
  (at_start, in_transition, in_hint) = each((tiny, 0.0, 1.0), (0.0, tiny, 1.0), (tiny, tiny, tiny))
  start: List<(Bool, F64)> = [(false, 1.000009), (true, at_start)]
  model = machine(start, if_cracked: [('.', 1.0 - in_hint), ('!', in_hint)], wear: in_transition)
  var updater = Updater(model)
  if each(false, true) { updater.set_belief(start) }
  updater.update('a', '!')
  expect updater.belief() == [(true, 1.0)]
}

test "a state that's too unlikely for a float shows as the smallest, and survives being set" {
  var updater = Updater(tiger.model())
  for _ in 0..3000 { updater.update(:listen, :left) }
  expect updater.belief() == [(:left, 1.0), (:right, 5e-324)]
  updater.set_belief(updater.belief())
  expect updater.belief() == [(:left, 1.0), (:right, 5e-324)]
  expect pomdp.solve(tiger.model(), max_backups: 100).policy.action(updater.belief()) == :open_right
}

test "the updater agrees with Bayes' rule on full tables" (seed: u32) {
  var rng = random.new(seed)
  problem = plain.random_problem(edit rng, rng.between(1, 5), 0.9)
  var updater = Updater(problem.model()), belief = problem.start
  for _ in 0..20 {
    action = rng.below(problem.rewards.size)
    observation = rng.below(problem.observation_count())
    if problem.bayes(belief, action, observation) is some((_, next)) {
      updater.update(action, observation)
      belief = next
    } else {
      expect updater.update(action, observation) fails :impossible_observation
    }

    for state, share in belief { expect updater.probability(state).is_near(share, 1e-12) }
    possible = plain.numbered(belief).filter(((_, share)) => share > 0.0)
    expect updater.belief() == possible.map(((state, _)) => (state, updater.probability(state)))
  }
}

// A sound machine is quiet twice as often as a cracked one, and only a cracked one can leak.
test "after a long quiet spell, a leak is still possible in a belief that's set from a list" {
  model = machine(
    start: [(false, 0.5), (true, 0.5)],
    if_cracked: [('.', 0.4), ('~', 0.5), ('!', 0.1)],
    if_sound: [('.', 0.8), ('~', 0.2)],
  )

  var running = Updater(model)
  for _ in 0..1100 { running.update('a', '.') }

  var other = Updater(model)
  other.set_belief(running.belief())
  expect other.update('a', '!') succeeds
  expect other.belief() == [(true, 1.0)]
}

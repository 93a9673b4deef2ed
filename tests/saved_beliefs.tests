// A saved belief comes back exactly as it was, and only with the same states.
import pomdp { Model, Updater }
import random { Rng }
import ./helpers/plain
import ./helpers/tiger { Tiger }

test "odds that are too small for a float survive a restart" {
  var running = Updater(tiger.model())
  for _ in 0..1000 { running.update(:listen, :left) }

  var restarted = Updater(tiger.model())
  restarted.restore_belief(running.save_belief())
  for _ in 0..1000 { restarted.update(:listen, :right) }
  for side in tiger.Side.all { expect restarted.probability(side).is_near(0.5, 1e-9) }
}

fn certain_of_left() -> List<u8> {
  var updater = Updater(Tiger { accuracy: 1.0 }.model())
  updater.update(:listen, :left)
  updater.save_belief()
}

test "a state that was ruled out is still ruled out in the restored belief" {
  var updater = Updater(Tiger { accuracy: 1.0 }.model())
  updater.restore_belief(certain_of_left())
  expect updater.update(:listen, :right) fails :impossible_observation
  expect updater.belief() == [(:left, 1.0)]
}

test "a belief is restored into a model whose odds have changed" {
  var updater = Updater(tiger.model())
  updater.restore_belief(certain_of_left())
  expect updater.probability(:left) == 1.0 and updater.probability(:right) == 0.0
}

// Has nothing in common with the tiger, unless its states print the same.
fn idle(states: [Text]) -> Updater<Text, Char, Char> {
  Updater(
    Model<Text, Char, Char>.new(
      states: states,
      actions: ['a'],
      observations: ['.'],
      start: [(states[states.size - 1], 1.0)],
      transition: (state, _) => [(state, 1.0)],
      observation: (_, _) => [('.', 1.0)],
      reward: (_, _) => 0.0,
      discount: 0.5,
    )
  )
}

test "a belief is restored into any model whose states print the same" {
  var updater = idle(["left", "right"])
  updater.restore_belief(certain_of_left())
  expect updater.belief() == [("left", 1.0)]
}

test "a belief that was saved with other states is refused, and the updater's is unchanged" {
  names = each("left right middle", "left", "right left", "left Right", "lef tright", "leftright")
  var updater = idle(names.words().map(name => "{name}"))
  before = updater.belief()
  expect updater.restore_belief(certain_of_left()) fails :differs(:states)
  expect updater.belief() == before
}

fn wander(edit updater: Updater<Int, Int, Int>, problem: plain.Problem, seed: u32) {
  var rng = random.new(seed)
  for _ in 0..10 {
    (action, observation) =
      (rng.below(problem.rewards.size), rng.below(problem.observation_count()))
    updater.update(action, observation) catch :impossible_observation {}
  }
}

test "a restored belief goes on exactly as the saved one does" (seed: u32, past: u32, future: u32) {
  var rng = random.new(seed)
  problem = plain.random_problem(edit rng, rng.between(1, 8), 0.9)
  var running = Updater(problem.model()), restarted = Updater(problem.model())
  wander(edit running, problem, past)
  restarted.restore_belief(running.save_belief())
  expect restarted.belief() == running.belief()

  wander(edit running, problem, future)
  wander(edit restarted, problem, future)
  expect restarted.belief() == running.belief()
}

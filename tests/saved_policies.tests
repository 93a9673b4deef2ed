// A saved policy comes back exactly as it was, and only with the same model.
import pomdp { Model, Policy, Solution }
import random
import ./helpers/chains { Chain }
import ./helpers/plain
import ./helpers/sizes { Budget }
import ./helpers/tiger { Move, Side, Tiger }

fn solved() -> Solution<Side, Move, Side> { pomdp.solve(tiger.model(), max_backups: 100) }

fn loaded() -> Policy<Side, Move, Side> { Policy.load(solved().policy.save(), tiger.model()) }

test "a loaded policy gives exactly the same action and bounds" {
  belief = tiger.left_by(each(0.5, 0.7, 0.97, 0.0))
  expect loaded().action(belief) == solved().policy.action(belief)
  expect loaded().action_bounds(belief) == solved().policy.action_bounds(belief)
}

test "a loaded policy reports what the solve did" {
  first = solved()
  expect first.lower.is_near(7.518, 0.0005) and first.upper.is_near(38.680, 0.0005)
  again = pomdp.resume(loaded(), max_backups: 0)
  expect (again.lower, again.upper, again.gap) == (first.lower, first.upper, first.gap)
  expect again.backups == 0 and again.stop_reason == :out_of_budget
}

test "a loaded policy goes on exactly as one that was never saved" {
  policy = loaded()
  later = pomdp.resume(policy, max_backups: 10_000)
  expect later.stop_reason == :reached_target
  expect later.lower.is_near(19.37137, 0.0011) and later.upper.is_near(19.37137, 0.0011)

  unsaved = pomdp.resume(solved().policy, max_backups: 10_000)
  expect (later.lower, later.upper, later.backups)
    == (unsaved.lower, unsaved.upper, unsaved.backups)

  listen = policy.action_bounds(tiger.even)[0]
  expect listen.lower.is_near(7.518, 0.0005) and listen.upper.is_near(38.680, 0.0005)

  brief = pomdp.resume(policy, max_backups: 7)
  expect brief.backups == 7 and brief.stop_reason == :out_of_budget
}

fn verdict(changed: Tiger, saved_with: Tiger = Tiger {}) -> Text {
  saved = pomdp.solve(saved_with.model(), max_backups: 100).policy.save()
  _ = Policy.load(saved, changed.model()) catch :differs(part) { return part.name }
  "loads"
}

test "a policy doesn't load with a changed tiger" {
  expect verdict(Tiger { listening_cost: 1.0000001 }) == "rewards"
  expect verdict(Tiger { listening_cost: 1.0000001, discount: 0.96 }) == "discount"
  expect verdict(Tiger { states: [:right, :left] }) == "states"
  expect verdict(Tiger { accuracy: 0.86 }) == "observation_odds"
}

// Each change is added to those before it.
test "a refusal to load names the first part of the model that differs" {
  var changed = Tiger {}
  expect verdict(changed) == "loads"
  changed.listening_cost = 2.0
  expect verdict(changed) == "rewards"
  changed.accuracy = 0.9
  expect verdict(changed) == "observation_odds"
  changed.after_opening = tiger.left_by(0.4)
  expect verdict(changed) == "transition_odds"
  changed.discount = 0.5
  expect verdict(changed) == "discount"
  changed.observations = [:right, :left]
  expect verdict(changed) == "observations"
  changed.actions = [:listen, :open_left]
  expect verdict(changed) == "actions"
  changed.states = [:right, :left]
  expect verdict(changed) == "states"
}

fn next_up(positive: F64) -> F64 { F64.from_bits(positive.bits() + 1) }

test "the smallest change in a model's number keeps a policy from loading" {
  expect verdict(Tiger { listening_cost: next_up(1.0) }) == "rewards"
  expect verdict(Tiger { accuracy: next_up(0.85) }) == "observation_odds"
  expect verdict(Tiger { discount: next_up(0.95) }) == "discount"

  to_left = Tiger { after_opening: [(:left, 1.0)] }
  for other in [[(Side.left, 1.0), (:right, 5e-324)].list(), tiger.left_by(0.0)] {
    expect verdict(Tiger { after_opening: other }, saved_with: to_left) == "transition_odds"
  }
}

test "a policy loads whatever odds of 0 are listed, and whatever sign a 0 has" {
  to_left = Tiger { after_opening: [(:left, 1.0)], listening_cost: 0.0, discount: 0.0 }
  padded = Tiger {
    after_opening: [(:right, 0.0), (:left, 1.0)],
    listening_cost: -0.0,
    discount: -0.0,
  }

  expect verdict(padded, saved_with: to_left) == "loads"
}

test "a policy loads with another start and reordered odds, and goes on from that start" {
  changed = Tiger { start: [(:left, 1.0)], after_opening: [(:right, 0.5), (:left, 0.5)] }
  solution = pomdp.resume(Policy.load(solved().policy.save(), changed.model()), max_backups: 10_000)
  expect solution.stop_reason == :reached_target and solution.updater.belief() == [(:left, 1.0)]
  expect solution.lower.is_near(28.40280, 0.0011) and solution.upper.is_near(28.40280, 0.0011)
}

test "a refusal to load says why" {
  expect "{pomdp.LoadError.damaged}" == "the saved bytes are damaged"
  expect "{pomdp.LoadError.differs(:states)}"
    == "these bytes were saved with another model: the states differ"
}

// Adding 0.1, 0.2 and 0.3 in that order gives more than adding them in reverse.
test "a policy loads with reordered odds in which a state is listed three times" {
  listed: List<(Side, F64)> = [(:left, 0.1), (:left, 0.2), (:left, 0.3), (:right, 0.4)]
  expect verdict(Tiger { after_opening: listed.reversed() }, Tiger { after_opening: listed })
    == "loads"
}

type Machine = good | worn
type Sound = quiet | rattle

// The action's upper bound comes out a rounding below its lower, which mustn't be taken for a bug.
test "a loaded policy still allows for bounds that cross by a rounding" {
  model = Model<Machine, Char, Sound>.new(
    states: Machine.all,
    actions: ['a'],
    observations: Sound.all,
    start: [(:good, 1.0)],
    transition: (_, _) => [(:good, 0.2), (:worn, 0.8)],
    observation: (machine, _) => match machine {
      :good => [(:quiet, 0.5), (:rattle, 0.5)]
      :worn => [(:quiet, 0.9), (:rattle, 0.1)]
    },
    reward: (machine, _) => if machine == :good { 1.0 } else { -5.0 },
    discount: 0.9,
  )

  policy = Policy.load(pomdp.solve(model, max_backups: 100).policy.save(), model)
  [bounds] = policy.action_bounds([(:good, 1.0)]) else panic("there's one action")
  expect bounds.lower.is_near(-33.2, 1e-12) and bounds.upper == bounds.lower
}

test "a policy loads with items of another type that print the same" {
  even: List<(Text, F64)> = [("left", 0.5), ("right", 0.5)]
  in_words = Model<Text, Text, Text>.new(
    states: ["left", "right"],
    actions: ["listen", "open_left", "open_right"],
    observations: ["left", "right"],
    start: even,
    transition: (side, move) => if move == "listen" { [(side, 1.0)] } else { even },
    observation: (side, move) => if move == "listen" {
      [(side, 0.85), (if side == "left" { "right" } else { "left" }, 0.15)]
    } else {
      even
    },
    reward: (side, move) => {
      if move == "listen" { -1.0 } else if move == "open_{side}" { -100.0 } else { 10.0 }
    },
    discount: 0.95,
  )

  saved = pomdp.solve(tiger.from_readme.model(), max_backups: 10_000).policy.save()
  policy = Policy.load(saved, in_words)
  expect policy.action(even) == "listen"
  expect policy.action([("left", 0.97), ("right", 0.03)]) == "open_right"
}

test "saving and loading between calls changes nothing" (seed: u32, budgets: [Budget; 3]) {
  var rng = random.new(seed)
  var chain = Chain(edit rng, max_discount: 0.99)
  var unsaved = chain.solution, saved = chain.solution
  for budget in budgets {
    loaded = Policy.load(saved.policy.save(), chain.problem.model())
    for belief in chain.probes(edit rng).map(odds => plain.numbered(odds)) {
      expect loaded.action(belief) == unsaved.policy.action(belief)
      expect loaded.action_bounds(belief) == unsaved.policy.action_bounds(belief)
    }

    root = plain.numbered(plain.random_odds(edit rng, chain.root.size))
    saved = pomdp.resume(loaded, budget, 0.0, root)
    unsaved = pomdp.resume(unsaved.policy, budget, 0.0, root)
    expect (saved.lower, saved.upper) == (unsaved.lower, unsaved.upper)
    expect (saved.backups, saved.stop_reason) == (unsaved.backups, unsaved.stop_reason)
    expect saved.policy.save() == unsaved.policy.save()
  }
}

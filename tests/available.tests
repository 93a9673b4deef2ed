// The policy picks the best of a list of available actions. Ties within a list are in ties.tests.
import pomdp { ActionBounds, AvailableError, Model, Policy }
import random { Rng }
import ./helpers/checks { tolerance }
import ./helpers/plain { Problem }
import ./helpers/sizes { Budget }
import ./helpers/tiger { Move, Side, Tiger }

const doors: List<Move> = [:open_left, :open_right]

fn solved() -> Policy<Side, Move, Side> { pomdp.solve(tiger.model(), max_backups: 10_000).policy }

fn rounded<Action: Owned + Shown>(reported: [ActionBounds<Action>]) -> List<Text> {
  reported.map(bounds => "{bounds.action} {bounds.lower.to_fixed(3)} to {bounds.upper.to_fixed(3)}")
}

test "when listening isn't available, the policy opens the safer door" {
  policy = solved()
  expect policy.action_among(tiger.left_by(0.7), doors) == :open_right
  expect policy.action_among(tiger.left_by(0.3), doors) == :open_left
  expect rounded(policy.action_bounds_among(tiger.left_by(0.7), doors))
    == ["open_left -48.598 to -48.597", "open_right -4.598 to -4.597"]
}

test "a list of actions is for one decision" {
  (policy, belief) = (solved(), tiger.left_by(0.97))
  expect policy.action_among(belief, [:listen, :open_left]) == :listen
  expect rounded(policy.action_bounds_among(belief, [:listen, :open_left]))
    == ["listen 24.385 to 25.178", "open_left -78.298 to -78.297"]

  expect policy.action_among(belief, [:open_left]) == :open_left
  expect rounded(policy.action_bounds_among(belief, [:open_left]))
    == ["open_left -78.298 to -78.297"]

  expect policy.action(belief) == :open_right
}

test "an action that's listed twice counts once" {
  (policy, belief) = (solved(), tiger.left_by(0.7))
  listed: List<Move> = [:open_right, :listen, :open_right]
  expect policy.action_among(belief, listed) == :listen
  expect rounded(policy.action_bounds_among(belief, listed))
    == ["listen 19.713 to 27.355", "open_right -4.598 to -4.597"]
}

test "listing every action is the same as giving no list" {
  policy = solved()
  for (left, move) in [(0.5, Move.listen), (0.7, :listen), (0.97, :open_right), (0.0, :open_left)] {
    belief = tiger.left_by(left)
    expect policy.action_among(belief, Move.all) == move and policy.action(belief) == move
    expect policy.action_bounds_among(belief, Move.all) == policy.action_bounds(belief)
  }
}

test "an empty list of actions is refused" {
  policy = solved()
  expect policy.action_among(tiger.even, []) fails :none_available
  expect policy.action_bounds_among(tiger.even, []) fails :none_available
}

test "a refusal names the first listed action that the model doesn't have" {
  policy = pomdp.solve(Tiger { actions: [:listen] }.model(), max_backups: 10_000).policy
  listed: List<Move> = [:listen, :open_right, :open_left]
  expect policy.action_among(tiger.even, listed) fails :undeclared_action("open_right")
  expect policy.action_bounds_among(tiger.even, listed) fails :undeclared_action("open_right")
}

test "a bad belief is refused before the list is looked at" {
  policy = pomdp.solve(Tiger { actions: [:listen] }.model(), max_backups: 10_000).policy
  listed = each(List<Move>(), [:listen], [:open_left])
  expect policy.action_among([(:left, 0.7), (:right, 0.7)], listed) fails :bad_total(_)
  expect policy.action_bounds_among([(:left, 0.7), (:right, 0.7)], listed) fails :bad_total(_)
  expect policy.action_among(tiger.left_by(2.0), listed) fails :bad_probability("right", _)
  expect policy.action_bounds_among(tiger.left_by(2.0), listed) fails :bad_probability("right", _)
}

test "lists leave the saved policy as it was, and a loaded one gives the same answers" {
  policy = solved()
  saved = policy.save()
  lists: List<List<Move>> = [doors, [:listen, :open_left], [:open_left], Move.all]
  for listed in lists + [[:open_right, :listen, :open_right]] {
    for left in [0.0, 0.3, 0.5, 0.7, 0.97] {
      _ = policy.action_among(tiger.left_by(left), listed)
      _ = policy.action_bounds_among(tiger.left_by(left), listed)
    }
  }

  for belief in [tiger.even, [(:left, 0.7), (:right, 0.7)]] {
    expect policy.action_among(belief, []) fails _
    expect policy.action_bounds_among(belief, []) fails _
  }

  expect policy.save() == saved

  loaded = Policy.load(saved, tiger.model())
  for belief in [tiger.left_by(0.7), tiger.left_by(0.3)] {
    expect loaded.action_among(belief, doors) == policy.action_among(belief, doors)
    expect loaded.action_bounds_among(belief, doors) == policy.action_bounds_among(belief, doors)
  }
}

test "a refusal says what's wrong with the list" {
  expect "{AvailableError.none_available}" == "the list of available actions is empty"
  refusal = AvailableError.undeclared_action("repair")
  expect "{refusal}" == "repair is listed as available, but the model doesn't have it"
}

type Goods = whole | apart | mended | gone
type Deal = sell | scrap | mend

// Each deal leads to one state, and earns this much.
table outcome(goods: Goods, deal: Deal) -> (Goods, F64) {
  :gone             | _      => (:gone, 0.0)
  :apart            | :sell  => (:gone, 0.0)
  _                 | :sell  => (:gone, 100.0)
  _                 | :scrap => (:gone, 10.0)
  :whole            | :mend  => (:apart, 0.0)
  :apart or :mended | :mend  => (:mended, 0.0)
}

test "a list gets a poor choice among unexplored actions, until going on explores them" {
  model = Model<Goods, Deal, Bool>.new(
    states: Goods.all,
    actions: Deal.all,
    observations: [false],
    start: [(:whole, 1.0)],
    transition: (goods, deal) => [(outcome(goods, deal).0, 1.0)],
    observation: (_, _) => [(false, 1.0)],
    reward: (goods, deal) => outcome(goods, deal).1,
    discount: 0.95,
  )

  solved = pomdp.solve(model, max_backups: 1000)
  expect solved.lower.is_near(100.0, 1e-9) and solved.upper.is_near(100.0, 1e-9)

  (whole, listed) = ([(Goods.whole, 1.0)], [Deal.scrap, :mend])
  expect solved.policy.action_among(whole, listed) == :scrap
  expect rounded(solved.policy.action_bounds_among(whole, listed))
    == ["scrap 10.000 to 10.000", "mend 9.500 to 90.250"]

  explored = pomdp.resume(solved.policy, max_backups: 1000, belief: [(:apart, 1.0)]).policy
  expect explored.action_among(whole, listed) == :mend
  expect rounded(explored.action_bounds_among(whole, listed))
    == ["scrap 10.000 to 10.000", "mend 90.250 to 90.250"]
}

// Each action is like one of the problem's own, and a third of them are exact copies, which tie.
fn with_more_actions(problem: Problem, edit rng: Rng) -> Problem {
  originals = List.filled_by(rng.between(1, 6), _ => rng.below(problem.rewards.size))
  Problem {
    ..problem,
    transitions: originals.map(action => problem.transitions[action]),
    hints: originals.map(action => problem.hints[action]),
    rewards: originals.map(action => {
      factor = if rng.below(3) == 0 { 1.0 } else { rng.float() }
      problem.rewards[action].map(reward => factor * reward)
    }),
  }
}

// It's in any order, and may have repeats.
fn random_list(edit rng: Rng, actions: Size) -> List<Int> {
  List.filled_by(rng.between(1, 6), _ => rng.below(actions))
}

test "the choice and the bounds for a list agree with the report on every action" (
  seed: u32,
  budget: Budget,
) {
  var rng = random.new(seed)
  drawn = plain.random_problem(edit rng, rng.between(1, 5), 0.95 * rng.float())
  problem = with_more_actions(drawn, edit rng)
  policy = pomdp.solve(problem.model(), budget).policy
  for _ in 0..10 {
    belief = plain.numbered(plain.random_odds(edit rng, problem.start.size))
    listed = random_list(edit rng, problem.rewards.size)
    by_hand = policy.action_bounds(belief).filter(bounds => listed.has(bounds.action))
    reported = policy.action_bounds_among(belief, listed)
    expect reported.map(bounds => bounds.action) == by_hand.map(bounds => bounds.action)
    for i, bounds in reported {
      expect (bounds.lower - by_hand[i].lower).abs() <= tolerance
      expect (bounds.upper - by_hand[i].upper).abs() <= tolerance
    }

    best = reported.first_where(bounds => reported.all(other => other.lower <= bounds.lower))
    expect best?.action == policy.action_among(belief, listed)
  }
}

test "a listed action's value is between its bounds, with every action available later" (
  seed: u32,
  budget: Budget,
) {
  var rng = random.new(seed)
  problem = plain.random_problem(edit rng, rng.between(1, 5), 0.3 * rng.float())
  policy = pomdp.solve(problem.model(), budget, target_gap: 0.0).policy
  belief = plain.random_odds(edit rng, problem.start.size)
  listed = random_list(edit rng, problem.rewards.size)
  for bounds in policy.action_bounds_among(plain.numbered(belief), listed) {
    value = problem.action_value(belief, bounds.action, 4)
    expect bounds.lower <= value.high + tolerance and bounds.upper >= value.low - tolerance
  }
}

test "at any scale, the choice is listed, and a full list is the same as none" (
  seed: u32,
  budget: Budget,
) {
  var rng = random.new(seed)
  problem = with_more_actions(plain.extreme_problem(edit rng), edit rng)
  policy = pomdp.solve(problem.model(), budget, 0.0, max_sweeps: [1, 5, 1000][rng.below(3)]).policy
  for _ in 0..10 {
    belief = plain.numbered(plain.random_odds(edit rng, problem.start.size))
    listed = random_list(edit rng, problem.rewards.size)
    expect listed.has(policy.action_among(belief, listed))

    var full = listed + List.filled_by(problem.rewards.size, action => action)
    rng.shuffle(edit full)
    expect policy.action_among(belief, full) == policy.action(belief)
    expect policy.action_bounds_among(belief, full) == policy.action_bounds(belief)
  }
}

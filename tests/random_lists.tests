// Compares choosing from a list with going down the full report by hand, on random problems.
import pomdp
import random { Rng }
import ./helpers/checks { tolerance }
import ./helpers/plain { Problem }
import ./helpers/sizes { Budget }

// Each action is like one of the problem's own, and a third of them are exact copies, which tie.
fn with_more_actions(problem: Problem, edit rng: Rng) -> Problem {
  originals = List.filled_by(rng.between(1, 6), _ => rng.below(problem.rewards.size))
  Problem {
    ..problem,
    transitions: originals.map(action => problem.transitions[action]),
    hints: originals.map(action => problem.hints[action]),
    rewards: originals.map(action => {
      factor = if rng.below(3) == 0 { 1.0 } else { rng.float() }
      problem.rewards[action].map(reward => factor * reward)
    }),
  }
}

// It's in any order, and may have repeats.
fn random_list(edit rng: Rng, actions: Size) -> List<Int> {
  List.filled_by(rng.between(1, 6), _ => rng.below(actions))
}

test "a list picks from the full report" (seed: u32, budget: Budget) {
  var rng = random.new(seed)
  drawn = plain.random_problem(edit rng, rng.between(1, 5), 0.95 * rng.float())
  problem = with_more_actions(drawn, edit rng)
  policy = pomdp.solve(problem.model(), budget).policy
  for _ in 0..10 {
    belief = plain.numbered(plain.random_odds(edit rng, problem.start.size))
    listed = random_list(edit rng, problem.rewards.size)
    by_hand = policy.action_bounds(belief).filter(bounds => listed.has(bounds.action))
    reported = policy.action_bounds_among(belief, listed)
    expect reported.map(bounds => bounds.action) == by_hand.map(bounds => bounds.action)
    for i, bounds in reported {
      expect (bounds.lower - by_hand[i].lower).abs() <= tolerance
      expect (bounds.upper - by_hand[i].upper).abs() <= tolerance
    }

    best = reported.first_where(bounds => reported.all(other => other.lower <= bounds.lower))
    expect best?.action == policy.action_among(belief, listed)
  }
}

test "a listed action's value is between its bounds, with every action available later" (
  seed: u32,
  budget: Budget,
) {
  var rng = random.new(seed)
  problem = plain.random_problem(edit rng, rng.between(1, 5), 0.3 * rng.float())
  policy = pomdp.solve(problem.model(), budget, target_gap: 0.0).policy
  belief = plain.random_odds(edit rng, problem.start.size)
  listed = random_list(edit rng, problem.rewards.size)
  for bounds in policy.action_bounds_among(plain.numbered(belief), listed) {
    value = problem.action_value(belief, bounds.action, 4)
    expect bounds.lower <= value.high + tolerance and bounds.upper >= value.low - tolerance
  }
}

test "at any scale, the choice is listed, and a full list is the same as none" (
  seed: u32,
  budget: Budget,
) {
  var rng = random.new(seed)
  problem = with_more_actions(plain.extreme_problem(edit rng), edit rng)
  policy = pomdp.solve(problem.model(), budget, 0.0, max_sweeps: [1, 5, 1000][rng.below(3)]).policy
  for _ in 0..10 {
    belief = plain.numbered(plain.random_odds(edit rng, problem.start.size))
    listed = random_list(edit rng, problem.rewards.size)
    expect listed.has(policy.action_among(belief, listed))

    var full = listed + List.filled_by(problem.rewards.size, action => action)
    rng.shuffle(edit full)
    expect policy.action_among(belief, full) == policy.action(belief)
    expect policy.action_bounds_among(belief, full) == policy.action_bounds(belief)
  }
}

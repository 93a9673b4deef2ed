// Actions that are equally good tie, however their sums round, and the first one declared wins.
import pomdp { Model, Policy }
import random { Rng }
import ./helpers/checks
import ./helpers/guessing
import ./helpers/plain { Problem, sure_of }
import ./helpers/sizes { Budget }
import ./helpers/tiger { Round, Side }

type Duty = wait | listen

test "a hint that tells nothing doesn't put a later action ahead" {
  odds = F64(each(1..100)) / 100.0
  model = Model<Char, Duty, Bool>.new(
    states: ['x'],
    actions: Duty.all,
    observations: [false, true],
    start: [('x', 1.0)],
    transition: (_, _) => [('x', 1.0)],
    observation: (_, duty) => match duty {
      :wait => [(false, 1.0)]
      :listen => [(false, odds), (true, 1.0 - odds)]
    },
    reward: (_, _) => -5.0,
    discount: 0.95,
  )

  expect pomdp.solve(model, max_backups: 1000).policy.action([('x', 1.0)]) == :wait
}

// Declares each action a second time. Its twin also shows the toss of a bent coin, which tells
// nothing, so the two are equally good at every belief.
fn with_twins(problem: Problem, edit rng: Rng) -> Problem {
  unseen = List.filled(problem.observation_count(), 0.0)
  heads = rng.float()
  plain_hints = problem.hints.map(rows => rows.map(row => row + unseen))
  tossed_hints = problem.hints.map(rows => rows.map(row => {
    row.map(odds => odds * heads) + row.map(odds => odds * (1.0 - heads))
  }))

  Problem {
    ..problem,
    transitions: problem.transitions + problem.transitions,
    hints: if rng.below(2) == 0 { plain_hints + tossed_hints } else { tossed_hints + plain_hints },
    rewards: problem.rewards + problem.rewards,
  }
}

test "an action never loses to an equally good one that's declared later" (
  seed: u32,
  budget: Budget,
) {
  var rng = random.new(seed)
  var problem = plain.random_problem(edit rng, rng.between(1, 8), 0.99 * rng.float())
  scale = [1e-200, 1.0, 1e200][rng.below(3)]
  for edit rewards in problem.rewards {
    for edit reward in rewards { reward *= scale }
  }

  policy = pomdp.solve(with_twins(problem, edit rng).model(), budget, target_gap: 0.0).policy
  for _ in 0..10 {
    belief = plain.numbered(plain.random_odds(edit rng, problem.start.size))
    chosen = policy.action(belief)
    expect chosen < problem.rewards.size
    bounds = policy.action_bounds(belief)
    expect bounds[chosen].lower == bounds[chosen + problem.rewards.size].lower
  }
}

test "an action never loses to an equally good later one when a better one isn't available" (
  seed: u32,
  budget: Budget,
) {
  var rng = random.new(seed)
  problem = plain.random_problem(edit rng, rng.between(1, 8), 0.99 * rng.float())
  policy = pomdp.solve(with_twins(problem, edit rng).model(), budget, target_gap: 0.0).policy
  for _ in 0..10 {
    belief = plain.numbered(plain.random_odds(edit rng, problem.start.size))
    for action in 0..problem.rewards.size {
      twins = [action + problem.rewards.size, action]
      expect policy.action_among(belief, twins) == action
      bounds = policy.action_bounds_among(belief, twins)
      expect bounds[0].lower == bounds[1].lower
    }
  }
}

// The first action earns 0 on average, but its stakes make its sums round by far more than `lead`.
test "a real lead isn't taken for a tie, whatever is at stake in another action" {
  (stake, lead) = (each(1.0, 1e15, 1e30), each(1e-200, 1e-12, 5.0))
  toss = [0.5, 0.5, 0.0].list()
  safe = [0.0, 0.0, 1.0].list()
  problem = Problem {
    start: safe,
    transitions: [[safe, safe, toss], [safe, safe, safe]],
    hints: List.filled(2, List.filled(3, [1.0].list())),
    rewards: [[stake, -stake, 0.0], [stake, -stake, lead]],
    discount: 0.5,
  }

  policy = pomdp.solve(problem.model(), max_backups: 0, target_gap: 0.0, max_sweeps: 2000).policy
  expect policy.action(plain.numbered(safe)) == 1
}

test "states that the belief rules out don't widen a tie" {
  model = Model<Int, Duty, Bool>.new(
    states: List.filled_by(10_000, i => i),
    actions: Duty.all,
    observations: [false],
    start: [(0, 1.0)],
    transition: (state, _) => [(state, 1.0)],
    observation: (_, _) => [(false, 1.0)],
    reward: (_, duty) => if duty == :wait { 1.0 } else { 1.0 + 1e-13 },
    discount: 0.5,
  )

  expect pomdp.solve(model, max_backups: 0).policy.action([(0, 1.0)]) == :listen
}

type Race = wins | loses | over
type Bet = lay | back

fn betting(bets: [Bet]) -> Policy<Race, Bet, Bool> {
  model = Model<Race, Bet, Bool>.new(
    states: Race.all,
    actions: bets,
    observations: [false],
    start: [(:wins, 0.3), (:loses, 0.7)],
    transition: (_, _) => [(:over, 1.0)],
    observation: (_, _) => [(false, 1.0)],
    reward: (race, bet) => (if bet == :back { 1.0 } else { -1.0 }) * [7.0, -3.0, 0.0][Int(race)],
    discount: 0.95,
  )

  pomdp.solve(model, max_backups: 100).policy
}

test "the two sides of a fair bet tie, and the slightest edge still wins" {
  bets = each([Bet.lay, :back], [Bet.back, :lay])
  policy = betting(bets)
  fair = [(Race.wins, 0.3), (:loses, 0.7)]
  expect policy.action(fair) == bets[0] and policy.action_among(fair, Bet.all) == bets[0]
  for bounds in [policy.action_bounds(fair), policy.action_bounds_among(fair, Bet.all)] {
    expect bounds[0].lower == bounds[1].lower
  }

  expect policy.action([(:wins, 0.300001), (:loses, 0.699999)]) == :back
}

type Call = listen | guess(Side)

test "hints that cancel, in any order, leave the guesses tied" {
  model = Model<Round, Call, Side>.new(
    states: [:behind(:left), :behind(:right), :over],
    actions: [:listen, :guess(:left), :guess(:right)],
    observations: Side.all,
    start: [(:behind(:left), 0.5), (:behind(:right), 0.5)],
    transition: (round, call) => [(if call == :listen { round } else { :over }, 1.0)],
    observation: (round, _) => match round {
      :behind(:left) => [(:left, 0.9), (:right, 0.1)]
      :behind(:right) => [(:left, 0.1), (:right, 0.9)]
      :over => tiger.even
    },
    reward: (round, call) => match round {
      :behind(side) => if call == :guess(side) { 1.0 } else { -1.0 }
      :over => 0.0
    },
    discount: 0.95,
  )

  solution = pomdp.solve(model, max_backups: 10_000)
  var updater = solution.updater
  for hint in each("llrr", "lrlr", "lrrl", "rllr", "rlrl", "rrll").chars {
    updater.update(:listen, if hint == 'l' { :left } else { :right })
  }

  expect solution.policy.action(updater.belief()) == :guess(:left)
}

// Returns gains and losses that are worth exactly 0 at these whole-number odds.
fn fair_stakes(weights: [Int], edit rng: Rng) -> List<F64> {
  var stakes = List.filled(weights.size, 0)
  for state in 1..weights.size {
    (other, units) = (rng.below(state), rng.between(1, 3) * [-1, 1][rng.below(2)])
    stakes[state] += units * weights[other]
    stakes[other] -= units * weights[state]
  }

  stakes.map(stake => F64(stake))
}

// Each of two bets pays in two steps. It leads from each state to one of its own, which pays the
// second part and may be seen, and then to the last state, where the game is over.
fn two_bets(start: [F64], now: [List<F64>], later: [List<F64>], is_seen: Bool) -> Problem {
  (size, discount) = (start.size, 0.95)
  count = 3 * size + 1
  second_parts = (later[0] + later[1]).map(amount => amount / discount)
  hints = List.filled_by(count, state => sure_of(if is_seen { state % size } else { 0 }, size))
  Problem {
    start: start + List.filled(count - size, 0.0),
    transitions: List.filled_by(2, bet => List.filled_by(count, state => {
      sure_of(if state < size { (bet + 1) * size + state } else { count - 1 }, count)
    })),
    hints: [hints, hints],
    rewards: now.map(amounts => amounts + second_parts + [0.0]),
    discount,
  }
}

test "bets of equal worth tie however their gains and losses cancel, and a lead wins" (
  seed: u32,
  is_seen: Bool,
) {
  var rng = random.new(seed)
  weights = List.filled_by(rng.between(2, 5), _ => rng.between(1, 99))
  start = weights.map(weight => F64(weight) / F64(weights.sum()))
  (worth, scale) = ([0.0, 0.001, 1.0][rng.below(3)], [1e-200, 0.1, 1.0, 1e200][rng.below(4)])

  // The stakes are settled now or later, and a loan now may be paid back later.
  var now = List<List<F64>>(), later = List<List<F64>>()
  for _ in 0..2 {
    stakes = fair_stakes(weights, edit rng)
    (part_now, loan) = ([0.0, 1.0][rng.below(2)], [0.0, 0.0, 30.0][rng.below(3)])
    now.push(stakes.map(stake => scale * (worth + part_now * stake + loan)))
    later.push(stakes.map(stake => scale * ((1.0 - part_now) * stake - loan)))
  }

  even = two_bets(start, now, later, is_seen)
  belief = plain.numbered(even.start)
  policy = pomdp.solve(even.model(), rng.below(10), target_gap: 0.0).policy
  expect policy.action(belief) == 0 and policy.action_among(belief, [1, 0]) == 0
  expect policy.action_bounds(belief)[0].lower == policy.action_bounds(belief)[1].lower

  for edit amount in now[1] { amount += scale * 1e-9 }
  uneven = two_bets(start, now, later, is_seen)
  expect pomdp.solve(uneven.model(), rng.below(10), target_gap: 0.0).policy.action(belief) == 1
}

test "actions that differ only in which state has which reward tie, and the first is chosen" {
  doors = each([0, 1, 2], [1, 2, 0], [2, 0, 1], [2, 1, 0])
  model = guessing.model(doors, prize: each(0.2, 0.7, 1.0, 10.0), discount: each(0.0, 0.9))
  solution = pomdp.solve(model, max_backups: each(0, 20))
  expect solution.policy.action(solution.updater.belief()) == doors[0]
}

test "a tie for the lead goes to the first of the leaders" {
  policy = pomdp.solve(guessing.model([0, 2, 1], prize: 1.0, discount: 0.9), max_backups: 20).policy
  expect policy.action([(0, 0.2), (1, 0.4), (2, 0.4)]) == 2
  expect policy.action([(0, 0.2), (1, 0.4 + 1e-12), (2, 0.4)]) == 1
}

type Search = check(Int) | guess(Int)

// A prize is in one of four boxes. A check is right 85% of the time, and a guess hides it afresh.
fn four_boxes() -> Model<Int, Search, Bool> {
  boxes = [0, 1, 2, 3]
  quarters = boxes.map(box => (box, 0.25))
  Model.new(
    states: boxes,
    actions: boxes.map(box => Search.check(box)) + boxes.map(box => Search.guess(box)),
    observations: [true, false],
    start: quarters,
    transition: (prize, search) => if search is :check(_) { [(prize, 1.0)] } else { quarters },
    observation: (prize, search) => match search {
      :check(box) => [(box == prize, 0.85), (box != prize, 0.15)]
      :guess(_) => [(false, 1.0)]
    },
    reward: (prize, search) => match search {
      :check(_) => -0.5
      :guess(box) => if box == prize { 10.0 } else { -20.0 }
    },
    discount: 0.9,
  )
}

test "actions that mirror each other tie, though their sums round differently" {
  solution = pomdp.solve(four_boxes(), max_backups: 0)
  belief = solution.updater.belief()
  checks = solution.policy.action_bounds(belief)[..4].map(bounds => bounds.lower)
  expect checks.all(lower => lower == checks[0])
  expect solution.policy.action(belief) == :check(0)
}

test "a tie goes to the first action declared, and not the first listed" {
  policy = pomdp.solve(tiger.model(), max_backups: 10_000).policy
  expect policy.action_among(tiger.even, [:open_right, :open_left]) == :open_left
}

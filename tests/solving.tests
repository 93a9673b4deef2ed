import pomdp { Model }
import ./helpers/tiger { Tiger }

test "the tiger policy listens until one side is two hints ahead" {
  solution = pomdp.solve(tiger.model(), max_backups: 100_000)
  expect solution.stop_reason == :reached_target and solution.gap <= 0.001
  expect solution.lower.is_near(19.3714, 0.0011) and solution.gap == solution.upper - solution.lower

  var updater = solution.updater
  for heard in [tiger.Side.left, :right, :left, :left] {
    expect solution.policy.action(updater.belief()) == :listen
    updater.update(:listen, heard)
  }

  expect solution.policy.action(updater.belief()) == :open_right
}

// Listening is best at even odds, so it's worth the published value. A door earns -45 on average,
// and then the problem starts again.
test "the bounds of the tiger problem's actions close on their known values" {
  max_backups = each(0, 10, 100, 300, 100_000)
  for bounds in pomdp.solve(tiger.model(), max_backups).policy.action_bounds(tiger.even) {
    value = if bounds.action == :listen { 19.3714 } else { -45.0 + 0.95 * 19.3714 }
    expect bounds.lower <= value + 0.00005 and bounds.upper >= value - 0.00005
    expect max_backups < 100_000 or bounds.upper - bounds.lower <= 0.001
  }
}

test "listening isn't worth its price when only this step counts and the odds are good" {
  policy = pomdp.solve(Tiger { discount: 0.0 }.model(), max_backups: 10).policy
  expect policy.action([(:left, 0.89), (:right, 0.11)]) == :listen
  expect policy.action([(:left, 0.91), (:right, 0.09)]) == :open_right
}

test "the policy refuses a belief that isn't a distribution" {
  policy = pomdp.solve(tiger.model(), max_backups: 0).policy
  expect policy.action([]) fails :bad_total(_)
  expect policy.action_bounds([(:left, 2.0), (:right, -1.0)]) fails :bad_probability("right", _)
}

// A prize is behind one of three doors, and is hidden again after each guess. Nothing is learned.
fn guessing(doors: [Int], prize: F64, discount: F64) -> Model<Int, Int, Bool> {
  thirds: List<(Int, F64)> = [(0, 1.0 / 3.0), (1, 1.0 / 3.0), (2, 1.0 / 3.0)]
  Model.new(
    states: [0, 1, 2],
    actions: doors,
    observations: [false],
    start: thirds,
    transition: (_, _) => thirds,
    observation: (_, _) => [(false, 1.0)],
    reward: (hidden, guess) => if hidden == guess { prize } else { -0.1 },
    discount: discount,
  )
}

test "actions that differ only in which state has which reward tie, and the first is chosen" {
  doors = each([0, 1, 2], [1, 2, 0], [2, 0, 1], [2, 1, 0])
  model = guessing(doors, prize: each(0.2, 0.7, 1.0, 10.0), discount: each(0.0, 0.9))
  solution = pomdp.solve(model, max_backups: each(0, 20))
  expect solution.policy.action(solution.updater.belief()) == doors[0]
}

test "a tie for the lead goes to the first of the leaders" {
  policy = pomdp.solve(guessing([0, 2, 1], prize: 1.0, discount: 0.9), max_backups: 20).policy
  expect policy.action([(0, 0.2), (1, 0.4), (2, 0.4)]) == 2
  expect policy.action([(0, 0.2), (1, 0.4 + 1e-12), (2, 0.4)]) == 1
}

type Search = check(Int) | guess(Int)

// A prize is in one of four boxes. A check is right 85% of the time, and a guess hides it afresh.
fn four_boxes() -> Model<Int, Search, Bool> {
  boxes = [0, 1, 2, 3]
  quarters = boxes.map(box => (box, 0.25))
  Model.new(
    states: boxes,
    actions: boxes.map(box => Search.check(box)) + boxes.map(box => Search.guess(box)),
    observations: [true, false],
    start: quarters,
    transition: (prize, search) => if search is :check(_) { [(prize, 1.0)] } else { quarters },
    observation: (prize, search) => match search {
      :check(box) => [(box == prize, 0.85), (box != prize, 0.15)]
      :guess(_) => [(false, 1.0)]
    },
    reward: (prize, search) => match search {
      :check(_) => -0.5
      :guess(box) => if box == prize { 10.0 } else { -20.0 }
    },
    discount: 0.9,
  )
}

test "actions that mirror each other tie, though their sums round differently" {
  solution = pomdp.solve(four_boxes(), max_backups: 0)
  belief = solution.updater.belief()
  checks = solution.policy.action_bounds(belief)[..4].map(bounds => bounds.lower)
  expect checks.all(lower => lower == checks[0])
  expect solution.policy.action(belief) == :check(0)
}

test "the lower bound decides, even where another action's upper bound is higher" {
  policy = pomdp.solve(tiger.model(), max_backups: 0).policy
  belief = [(tiger.Side.left, 0.91), (:right, 0.09)]
  [listen, _, open] = policy.action_bounds(belief) else panic("there are three actions")
  expect open.lower > listen.lower and open.upper < listen.upper
  expect policy.action(belief) == :open_right
}

test "a discount that's nearly 1 still stops at the budget" {
  solution = pomdp.solve(Tiger { discount: 1.0 - each(1e-9, 1e-16) }.model(), max_backups: 50)
  expect solution.backups == 50 and solution.stop_reason == :out_of_budget
  expect solution.gap.is_finite() and solution.lower < 0.0 < solution.upper
}

test "the largest rewards that are accepted don't overflow" {
  prize = each(-4.9e299, 4.9e299)
  solution = pomdp.solve(guessing([0, 1, 2], prize, discount: 0.5), max_backups: 50)
  for bound in [solution.lower, solution.upper] { expect (bound / prize).is_near(2.0 / 3.0, 1e-12) }
}

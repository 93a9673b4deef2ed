// Choosing among the actions that are available, in the tiger problem.
import pomdp { AvailableError, Policy }
import ./tiger { Move, Side }

const doors: List<Move> = [:open_left, :open_right]

fn solved() -> Policy<Side, Move, Side> { pomdp.solve(tiger.model(), max_backups: 10_000).policy }

test "when it can't listen, it opens the safer door" {
  policy = solved()
  expect policy.action_among(tiger.left_by(0.7), doors) == :open_right
  expect policy.action_among(tiger.left_by(0.3), doors) == :open_left
}

test "a list is for one decision" {
  (policy, belief) = (solved(), tiger.left_by(0.97))
  expect policy.action_among(belief, [:listen, :open_left]) == :listen
  expect policy.action_among(belief, [:open_left]) == :open_left
  expect policy.action(belief) == :open_right
}

test "an action that's listed twice counts once" {
  (policy, belief) = (solved(), tiger.left_by(0.7))
  listed: List<Move> = [:open_right, :listen, :open_right]
  expect policy.action_among(belief, listed) == :listen
}

test "a tie goes to the first action declared, and not the first listed" {
  expect solved().action_among(tiger.even, [:open_right, :open_left]) == :open_left
}

test "listing every action is the same as giving no list" {
  policy = solved()
  for (left, move) in [(0.5, Move.listen), (0.7, :listen), (0.97, :open_right), (0.0, :open_left)] {
    belief = tiger.left_by(left)
    expect policy.action_among(belief, Move.all) == move and policy.action(belief) == move
  }
}

test "an empty list is refused" {
  policy = solved()
  expect policy.action_among(tiger.even, []) fails :none_available
}

test "a refusal names the first listed action that the model doesn't have" {
  policy = pomdp.solve(tiger.model(actions: [:listen]), max_backups: 10_000).policy
  listed: List<Move> = [:listen, :open_right, :open_left]
  expect policy.action_among(tiger.even, listed) fails :undeclared_action("open_right")
}

test "a bad belief is refused before the list is looked at" {
  policy = pomdp.solve(tiger.model(actions: [:listen]), max_backups: 10_000).policy
  listed = each(List<Move>(), [:listen], [:open_left])
  expect policy.action_among([(:left, 0.7), (:right, 0.7)], listed) fails :bad_total(_)
  expect policy.action_among(tiger.left_by(2.0), listed) fails :bad_probability("right", _)
}

test "a refusal says what's wrong with the list" {
  expect "{AvailableError.none_available}" == "the list of available actions is empty"
  refusal = AvailableError.undeclared_action("repair")
  expect "{refusal}" == "repair is listed as available, but the model doesn't have it"
}

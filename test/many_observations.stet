// Checks that a large, sparse model with many observations takes time in line with its size, in
// each call that a user can make.
import pomdp { Model, Policy, Updater }

const state_count = 300_000

// This is many times what's needed, and far less than visiting every state for each observation.
const time_limit = 20s

// A cart starts anywhere on a ring, and moves one or two places at a time. It sees which stretch of
// the ring it's in, but not where in that stretch.
fn ring(stretch: Int) -> Model<Int, Int, Int> {
  places = List.filled_by(state_count, place => place)
  Model.new(
    states: places,
    actions: [1, 2],
    observations: places[..state_count / stretch],
    start: places.map(place => (place, 1.0 / F64(state_count))),
    transition: (place, step) => [((place + step) % state_count, 1.0)],
    observation: (place, _) => [(place / stretch, 1.0)],
    reward: (place, step) => F64((place * place + step) % 7),
    discount: 0.5,
  )
}

fn is_quick(stretch: Int) -> Bool {
  began = Clock.monotonic()
  model = ring(stretch)
  solved = pomdp.solve(model, max_backups: 5, target_gap: 0.0, max_sweeps: 10)
  loaded = Policy.load(solved.policy.save(), model)
  solution = pomdp.resume(loaded, max_backups: 5, target_gap: 0.0, belief: solved.updater.belief())
  var updater = Updater(model)
  updater.restore_belief(solution.updater.save_belief())
  bounds = solution.policy.action_bounds(updater.belief())
  listed = List.filled_by(1_000_000, i => 2 - i % 2)
  is_same_with_list = solution.policy.action_bounds_among(updater.belief(), listed) == bounds
    and solution.policy.action_among(updater.belief(), listed)
      == solution.policy.action(updater.belief())

  updater.update(solution.policy.action(updater.belief()), 7)
  took = Clock.monotonic() - began
  Console.print("Stretches of {stretch}: {bounds}, in {took}")
  solved.backups == 5
    and solution.backups == 5
    and updater.belief().size == stretch
    and is_same_with_list
    and took < time_limit
}

fn main() -> u8 {
  if is_quick(stretch: 3) and is_quick(stretch: 1) { 0 } else { 1 }
}

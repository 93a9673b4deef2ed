// Odds are accepted if their total, as written in decimals, is within 0.00001 of 1.
import pomdp { Model, ModelError, OddsError }
import random
import ./helpers/plain

const certain: List<(Int, F64)> = [(0, 1.0)]

fn model_with(
  start: [(Int, F64)] = certain,
  transition: [(Int, F64)] = certain,
  observation: [(Int, F64)] = certain,
) -> Model<Int, Int, Int> {
  Model<Int, Int, Int>.new(
    states: [0, 1, 2],
    actions: [0],
    observations: [0, 1, 2],
    start: start,
    transition: (_, _) => copy transition,
    observation: (_, _) => copy observation,
    reward: (_, _) => 0.0,
    discount: 0.5,
  )
}

type Use = start | transition | observation | set_belief | resume | ask | ask_among

fn is_accepted(odds: [(Int, F64)], use: Use) -> Bool {
  var solution = pomdp.solve(model_with(), max_backups: 0)
  {
    match use {
      :start => _ = model_with(start: odds)
      :transition => _ = model_with(transition: odds)
      :observation => _ = model_with(observation: odds)
      :set_belief => solution.updater.set_belief(odds)
      :resume => _ = pomdp.resume(solution.policy, max_backups: 0, belief: odds)
      :ask => _ = solution.policy.action(odds)
      :ask_among => _ = solution.policy.action_bounds_among(odds, [0])
    }
  } catch ModelError.bad_odds(_, :bad_total(_)) | OddsError.bad_total(_) {
    return false
  }

  true
}

test "odds that miss 1 by exactly 0.00001 are accepted, wherever they're given" {
  use = each(Use.all)
  expect is_accepted(plain.numbered([0.66667, 0.16667, 0.16667]), use)
  expect is_accepted(plain.numbered([0.33333, 0.33333, 0.33333]), use)
  expect is_accepted(plain.numbered([0.5, each(0.49999, 0.50001)]), use)
}

test "odds that miss it by a little more are refused for their total" {
  expect not is_accepted(plain.numbered([0.5, each(0.499989, 0.500011)]), each(Use.all))
}

type Places = Int where 5 <= it <= 15

// The odds are whole counts of their last decimal place, so their total is known exactly. It's at
// the limit on either side, or one count from it. Items may be listed many times.
test "odds are accepted just when their decimals are within 0.00001 of 1" (
  seed: u32,
  places: Places,
  use: Use,
) {
  var rng = random.new(seed)
  (one, limit) = (Int(10).pow(places), Int(10).pow(places - 5))
  miss = [-limit, limit][rng.below(2)] + rng.between(-1, 1)
  cuts = List.filled_by(rng.below(30), _ => rng.between(0, one + miss)) + [0, one + miss]
  sorted = cuts.sorted()
  odds = List.filled_by(cuts.size - 1, i => {
    (rng.below(3), "{sorted[i + 1] - sorted[i]}e-{places}".to_float() else panic("it's a number"))
  })

  expect is_accepted(odds, use) == (miss.abs() <= limit)
}

// Checks that a large, sparse model with many observations is solved in time that follows its size.
import pomdp { Model }

const places = 300_000

// This is many times what's needed, and far less than visiting every state for each observation.
const time_limit = 20s

// A cart starts anywhere on a ring, moves one or two places at a time, and sees where it is.
fn ring() -> Model<Int, Int, Int> {
  all_places = List.filled_by(places, place => place)
  Model.new(
    states: all_places,
    actions: [1, 2],
    observations: all_places,
    start: all_places.map(place => (place, 1.0 / F64(places))),
    transition: (place, step) => [((place + step) % places, 1.0)],
    observation: (place, _) => [(place, 1.0)],
    reward: (place, step) => F64((place * place + step) % 7),
    discount: 0.5,
  )
}

fn main() -> u8 {
  began = Clock.monotonic()
  solution = pomdp.solve(ring(), max_backups: 5, target_gap: 0.0, max_sweeps: 10)
  took = Clock.monotonic() - began
  Console.print("{solution.lower} to {solution.upper}, in {took}")
  if solution.backups == 5 and took < time_limit { 0 } else { 1 }
}

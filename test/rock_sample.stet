// Runs the solver on RockSample(7, 8), a standard problem with 12,545 states (Smith and Simmons,
// 2004). A rover earns 10 for sampling a good rock and for leaving by the east side, and its sensor
// gets noisier with distance.
import pomdp { Model, Policy, Solution }

const side = 7
const rocks = [(2, 0), (0, 1), (3, 1), (6, 3), (2, 4), (3, 4), (5, 5), (1, 6)]
const layouts = 1 << rocks.size

// Bit n of `good` says whether rock n is worth sampling.
data Rover { x: Int, y: Int, good: Int }

type Order = move(Int, Int) | sample | check(Int)
type Reading = nothing | good | bad

const gone = Rover { x: side, y: 0, good: 0 }

fn Rover.rock_here(self) -> Int? { rocks.find((@x, @y)) }

fn Rover.is_good(self, rock: Int) -> Bool { (@good & (1 << rock)) != 0 }

// Returns where the order leaves the rover, and what it earns.
fn Rover.obey(self, order: Order) -> (Rover, F64) {
  if self == gone { return (gone, 0.0) }
  match order {
    :move(east, _) if @x + east == side => (gone, 10.0)
    :move(east, north) if @x + east < 0 or not 0 <= @y + north < side => (gone, -100.0)
    :move(east, north) => (Rover { ..self, x: @x + east, y: @y + north }, 0.0)
    :sample => {
      rock = @rock_here() else return (gone, -100.0)
      (Rover { ..self, good: @good & ~(1 << rock) }, if @is_good(rock) { 10.0 } else { -10.0 })
    }
    :check(_) => (self, 0.0)
  }
}

fn Rover.readings(self, order: Order) -> List<(Reading, F64)> {
  :check(rock) = order else return [(:nothing, 1.0)]
  distance = F64(@x - rocks[rock].0).hypot(F64(@y - rocks[rock].1))
  accuracy = (1.0 + (-distance / 20.0).exp2()) / 2.0
  seems_good = if @is_good(rock) { accuracy } else { 1.0 - accuracy }
  [(:good, seems_good), (:bad, 1.0 - seems_good)]
}

fn rock_sample() -> Model<Rover, Order, Reading> {
  on_map = List.filled_by(side * side * layouts, i => {
    Rover { x: i / layouts / side, y: i / layouts % side, good: i % layouts }
  })

  steps: List<Order> = [:move(0, 1), :move(1, 0), :move(0, -1), :move(-1, 0), :sample]
  Model.new(
    states: on_map + [gone],
    actions: steps + List.filled_by(rocks.size, rock => Order.check(rock)),
    observations: Reading.all,
    start: List.filled_by(layouts, good => (Rover { x: 0, y: 3, good }, 1.0 / F64(layouts))),
    transition: (rover, order) => [(rover.obey(order).0, 1.0)],
    observation: (rover, order) => rover.readings(order),
    reward: (rover, order) => rover.obey(order).1,
    discount: 0.95,
  )
}

// Saves the policy, loads it with a model that's built anew, and goes on from both.
fn survives_restart(solved: Solution<Rover, Order, Reading>) -> Bool {
  saved = solved.policy.save()
  model = rock_sample()
  began = Clock.monotonic()
  loaded = Policy.load(saved, model)
  Console.print("Loaded {saved.size.with_commas()} bytes in {Clock.monotonic() - began}")

  start = solved.updater.belief()
  later = pomdp.resume(loaded, max_backups: 100)
  unsaved = pomdp.resume(solved.policy, max_backups: 100)
  loaded.action_bounds(start) == solved.policy.action_bounds(start)
    and later.backups == 100
    and later.gap < solved.gap
    and later.policy.save() == unsaved.policy.save()
}

// The best published policies earn a little over 21, and driving straight out earns 7.35.
fn main() -> u8 {
  began = Clock.monotonic()
  solution = pomdp.solve(rock_sample(), max_backups: 1000)
  Console.print("{solution.lower} to {solution.upper}, in {Clock.monotonic() - began}")
  is_right = solution.backups == 1000 and 19.0 < solution.lower and 21.0 < solution.upper < 26.0
  if is_right and survives_restart(solution) { 0 } else { 1 }
}

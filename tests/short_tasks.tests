// A task that ends in a few steps is quick to solve, however near 1 the discount is.
import pomdp { Model }
import random
import ./helpers/tiger { Side }

test "the tiger, played once, reaches its target at a discount near 1" {
  (discount, best) = each((0.999999, 5.15989), (0.999999999, 5.15992))
  solution = pomdp.solve(tiger.played_once(discount), max_backups: 10_000)
  expect solution.stop_reason == :reached_target
  expect solution.lower <= best + 0.000005 and solution.upper >= best - 0.000005
}

test "the tiger, played once with noisier hints, still listens after three of them" {
  solution = pomdp.solve(tiger.played_once(0.999999, accuracy: 0.7), max_backups: 10_000)
  expect solution.stop_reason == :reached_target
  expect solution.lower <= -2.937145 and solution.upper >= -2.937155

  var updater = solution.updater
  for _ in 0..3 { updater.update(:listen, :left) }
  expect solution.policy.action(updater.belief()) == :listen
}

type Place = room(Int, Side) | over
type Move = listen | open(Side) | forward | back | wait

// The tiger, played once, with the doors in the last of a row of rooms.
data Game {
  // How often a hint is right, when the tiger is on the left and when it's on the right.
  accuracies: [F64; 2] = [0.85, 0.85],
  // How often listening gives no hint.
  silence: F64 = 0.0,
  rooms: Int = 1,
  listening_cost: F64 = 1.0,
  // What any other move costs, unless it opens a door.
  step_cost: F64 = 1.0,
}

fn Game.next(self, place: Place, move: Move) -> Place {
  :room(room, side) = place else return :over
  match move {
    :open(_) if room == @rooms - 1 => :over
    :forward if room < @rooms - 1 => :room(room + 1, side)
    :back if room > 0 => :room(room - 1, side)
    else => place
  }
}

fn Game.hints(self, place: Place, move: Move) -> List<(Text, F64)> {
  :room(_, side) = place else return [("nothing", 1.0)]
  if move != :listen { return [("nothing", 1.0)] }
  left = if side == :left { @accuracies[0] } else { 1.0 - @accuracies[1] }
  heard = 1.0 - @silence
  [("left", heard * left), ("right", heard * (1.0 - left)), ("nothing", @silence)]
}

fn Game.reward(self, place: Place, move: Move) -> F64 {
  :room(room, side) = place else return 0.0
  match move {
    :listen => -@listening_cost
    :open(door) if room == @rooms - 1 => if door == side { -100.0 } else { 10.0 }
    else => -@step_cost
  }
}

fn Game.model(self, discount: F64) -> Model<Place, Move, Text> {
  Model<Place, Move, Text>.new(
    states: List.filled_by(2 * @rooms, i => Place.room(i / 2, Side.all[i % 2])) + [:over],
    actions: [:listen, :open(:left), :open(:right), :forward, :back, :wait],
    observations: ["left", "right", "nothing"],
    start: [(:room(0, :left), 0.5), (:room(0, :right), 0.5)],
    transition: (place, move) => [(@next(place, move), 1.0)],
    observation: (place, move) => @hints(place, move),
    reward: (place, move) => @reward(place, move),
    discount: discount,
  )
}

fn expect_solved(game: Game, best: F64) {
  solution = pomdp.solve(game.model(discount: 0.999999999), max_backups: 10_000)
  expect solution.stop_reason == :reached_target
  expect solution.lower <= best + 0.000005 and solution.upper >= best - 0.000005
}

// A hint still costs 1 on average.
test "a short game is solved quickly if listening mostly gives no hint" {
  expect_solved(Game { silence: 0.75, listening_cost: 0.25 }, best: 5.15992)
}

test "a short game is solved quickly if waiting is free" {
  expect_solved(Game { step_cost: 0.0 }, best: 5.15992)
}

test "a short game is solved quickly if no one action, repeated, would end it" {
  expect_solved(Game { rooms: 3 }, best: 3.15992)
}

// Works out the best plain total, from the last hint back. Each value is for a count of hints of
// left among those heard, and is weighted by the odds of hearing them in one order.
fn Game.best_total(self) -> F64 {
  [left, right] = @accuracies
  most_hints = 100
  var later = List.filled(most_hints + 2, -F64.infinity())
  for heard in reverse 0..=most_hints {
    later = List.filled_by(heard + 1, lefts => {
      on_left = 0.5 * left.powi(lefts) * (1.0 - left).powi(heard - lefts)
      on_right = 0.5 * (1.0 - right).powi(lefts) * right.powi(heard - lefts)
      opening = 10.0 * max(on_left, on_right) - 100.0 * min(on_left, on_right)
      fee = (on_left + on_right) * @listening_cost / (1.0 - @silence)
      best = max(opening, later[lefts] + later[lefts + 1] - fee)
      if @step_cost == 0.0 { max(best, 0.0) } else { best }
    })
  }

  later[0] - @step_cost * F64(@rooms - 1)
}

type Nines = Int where 7 <= it <= 12

test "any short game is solved on one budget, with any count of nines" (seed: u32, nines: Nines) {
  set_time_limit(120s)  // Free moves between three rooms can take 20,000 backups.
  var rng = random.new(seed)
  accuracy = 0.8 + 0.15 * rng.float()
  game = Game {
    accuracies: [accuracy, if rng.below(2) == 0 { accuracy } else { 0.8 + 0.15 * rng.float() }],
    silence: [0.0, 0.3, 0.6][rng.below(3)],
    rooms: rng.between(1, 3),
    listening_cost: 0.5 + rng.float(),
    step_cost: [0.0, 1e-4, 1.0][rng.below(3)],
  }

  solution = pomdp.solve(game.model(1.0 - 0.1.powi(nines)), max_backups: 50_000, target_gap: 0.25)
  expect solution.stop_reason == :reached_target
  best = game.best_total()
  expect solution.lower <= best + 0.001 and solution.upper >= best - 0.001
}

// The classic example: a tiger is behind one of two doors, and listening gives a noisy hint.
// Opening a door starts a new round.
import pomdp { Model }

pub type Side = left | right
pub type Move = listen | open_left | open_right

pub const even: List<(Side, F64)> = [(:left, 0.5), (:right, 0.5)]

pub fn left_by(left: F64) -> List<(Side, F64)> { [(:left, left), (:right, 1.0 - left)] }

pub table reward(tiger: Side, move: Move) -> F64 {
  _      | :listen     => -1.0
  :left  | :open_left  => -100.0
  :right | :open_right => -100.0
  _      | _           => 10.0
}

// The tiger problem, with whatever a test changes in it.
pub data Tiger {
  states: List<Side> = [:left, :right],
  actions: List<Move> = [:listen, :open_left, :open_right],
  observations: List<Side> = [:left, :right],
  discount: F64 = 0.95,
  start: List<(Side, F64)> = even,
  after_opening: List<(Side, F64)> = even,
  accuracy: F64 = 0.85,
  // The odds of a wrong hint, if they aren't worked out from the accuracy.
  error_rate: F64? = none,
  listening_cost: F64 = 1.0,
}

// README.md writes 0.15, which is a rounding away from 1 - 0.85, and so makes another model.
pub const from_readme = Tiger { error_rate: 0.15 }

pub fn Tiger.model(self) -> Model<Side, Move, Side> {
  Model.new(
    states: @states,
    actions: @actions,
    observations: @observations,
    start: @start,
    transition: (side, move) => if move == :listen { [(side, 1.0)] } else { @after_opening },
    observation: (side, move) => if move == :listen { @hints(side) } else { even },
    reward: (side, move) => if move == :listen { -@listening_cost } else { reward(side, move) },
    discount: @discount,
  )
}

fn Tiger.hints(self, side: Side) -> List<(Side, F64)> {
  other: Side = if side == :left { :right } else { :left }
  [(side, @accuracy), (other, @error_rate else (1.0 - @accuracy))]
}

// Returns the tiger problem with nothing changed.
pub fn model() -> Model<Side, Move, Side> { Tiger {}.model() }

pub type Round = behind(Side) | over

// The tiger, played once. Opening a door ends the game, and nothing is earned after that.
pub fn played_once(discount: F64, accuracy: F64 = 0.85) -> Model<Round, Move, Side> {
  Model<Round, Move, Side>.new(
    states: [:behind(:left), :behind(:right), :over],
    actions: Move.all,
    observations: Side.all,
    start: [(:behind(:left), 0.5), (:behind(:right), 0.5)],
    transition: (round, move) => [(if move == :listen { round } else { :over }, 1.0)],
    observation: (round, _) => match round {
      :behind(tiger) => left_by(if tiger == :left { accuracy } else { 1.0 - accuracy })
      :over => even
    },
    reward: (round, move) => if round is :behind(tiger) { reward(tiger, move) } else { 0.0 },
    discount: discount,
  )
}

// A prize is behind one of three doors, and is hidden again after each guess. Nothing is learned.
import pomdp { Model }

pub fn model(doors: [Int], prize: F64, discount: F64) -> Model<Int, Int, Bool> {
  thirds: List<(Int, F64)> = [(0, 1.0 / 3.0), (1, 1.0 / 3.0), (2, 1.0 / 3.0)]
  Model.new(
    states: [0, 1, 2],
    actions: doors,
    observations: [false],
    start: thirds,
    transition: (_, _) => thirds,
    observation: (_, _) => [(false, 1.0)],
    reward: (hidden, guess) => if hidden == guess { prize } else { -0.1 },
    discount: discount,
  )
}

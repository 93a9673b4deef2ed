// The tiger problem by position. The actions are to listen, to open the left door and to open the
// right one, and state 0 has the tiger on the left.
import ../../core/dynamics { Dynamics, Effects }
import ../../core/odds { Chance, Distribution }

pub fn left_by(probability: F64) -> Distribution {
  [Chance { index: 0, probability }, Chance { index: 1, probability: 1.0 - probability }].filter(
    chance => chance.probability > 0.0
  )
}

pub fn tiger(accuracy: F64 = 0.85, discount: F64 = 0.95) -> Dynamics {
  even = List.filled(2, left_by(0.5))
  Dynamics {
    state_count: 2,
    observation_count: 2,
    actions: [
      Effects {
        rewards: [-1.0, -1.0],
        transitions: [left_by(1.0), left_by(0.0)],
        hints: [left_by(accuracy), left_by(1.0 - accuracy)],
      },
      Effects { rewards: [-100.0, 10.0], transitions: even, hints: even },
      Effects { rewards: [10.0, -100.0], transitions: even, hints: even },
    ],
    discount,
    start: left_by(0.5),
  }
}

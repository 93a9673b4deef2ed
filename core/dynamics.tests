import ./samples { left_by, tiger }

test "listening branches on what's heard" {
  listen = tiger(accuracy: 0.75).prospects(left_by(0.5))[0]
  expect listen.branches == [
    Branch { observation: 0, probability: 0.5, belief: left_by(0.75) },
    Branch { observation: 1, probability: 0.5, belief: left_by(0.25) },
  ]
}

test "an impossible observation has no branch" {
  listen = tiger(accuracy: 1.0).prospects(left_by(0.0))[0]
  expect listen.branches == [Branch { observation: 1, probability: 1.0, belief: left_by(0.0) }]
}

test "an action's value is its reward and the discounted value of what follows" {
  dynamics = tiger(discount: 0.5)
  values = dynamics.prospects(left_by(0.75)).map(prospect => prospect.value(_ => 8.0))
  expect values[0].is_near(3.0, 1e-12) and values[1..] == [-68.5, -13.5]
  expect dynamics.actions[1].values(0.5, [4.0, 8.0]) == [-97.0, 13.0]
}

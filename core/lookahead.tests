import ../tests/helpers/tiger_tables { left_by, tiger }

test "listening branches on what's heard" {
  listen = prospects(tiger(accuracy: 0.75), left_by(0.5))[0]
  expect listen.branches == [
    Branch { observation: 0, probability: 0.5, belief: left_by(0.75) },
    Branch { observation: 1, probability: 0.5, belief: left_by(0.25) },
  ]
}

test "an impossible observation has no branch" {
  listen = prospects(tiger(accuracy: 1.0), left_by(0.0))[0]
  expect listen.branches == [Branch { observation: 1, probability: 1.0, belief: left_by(0.0) }]
}

test "an action's value is its reward and the discounted value of what follows" {
  dynamics = tiger(discount: 0.5)
  values = prospects(dynamics, left_by(0.75)).map(prospect => prospect.value(_ => 8.0))
  expect values[0].is_near(3.0, 1e-12) and values[1..] == [-68.5, -13.5]
  expect state_values(dynamics.actions[1], 0.5, [4.0, 8.0]) == [-97.0, 13.0]
}

test "the worst reward ahead is the lowest that any path reaches" (rewards: [i8; 5], links: u32) {
  // Each state leads to those whose bit is set in its part of `links`, or else to itself.
  transitions = List.filled_by(5, from => {
    linked = List.filled_by(5, to => to).filter(to => ((links >> (5 * from + to)) & 1) == 1)
    targets = if linked.is_empty() { [from].list() } else { linked }
    targets.map(to => Chance { index: to, probability: 1.0 / F64(targets.size) })
  })

  action = Effects { rewards: rewards.map(reward => F64(reward)), transitions, hints: [] }
  var expected = copy action.rewards
  for _ in 0..5 {
    for from, row in transitions {
      for next in row { expected[from] = min(expected[from], expected[next.index]) }
    }
  }

  expect worst_rewards(action) == expected
}

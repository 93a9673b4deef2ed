import ../tests/helpers/tiger_tables { left_by, tiger }

const effort = Effort { tolerance: 1e-9, max_sweeps: 1000 }

fn LowerBound.back_up(edit self, dynamics: Dynamics, belief: Distribution) -> Bool {
  @improve(dynamics, belief, lookahead.prospects(dynamics, belief))
}

test "the tiger's first lower bound is that of listening forever" {
  expect LowerBound(tiger(), effort).at(left_by(each(0.0, 0.5, 1.0))).is_near(-20.0, 1e-9)
}

test "a backup finds that a safe door is worth opening, and a second finds no more" {
  var lower = LowerBound(tiger(), effort)
  expect lower.back_up(tiger(), left_by(1.0))
  expect lower.at(left_by(1.0)).is_near(10.0 + 0.95 * -20.0, 1e-9)
  expect lower.at(left_by(0.5)).is_near(-20.0, 1e-9)
  expect not lower.back_up(tiger(), left_by(1.0))
}

test "with perfect hearing, backups reach the value of listening and opening in turn" {
  dynamics = tiger(accuracy: 1.0, discount: 0.5)
  var lower = LowerBound(dynamics, effort)
  for _ in 0..30 {
    for left in [0.0, 1.0, 0.5] { _ = lower.back_up(dynamics, left_by(left)) }
  }

  expect lower.at(left_by(0.5)).is_near((-1.0 + 0.5 * 10.0) / (1.0 - 0.25), 1e-12)
}

test "a backup never lowers the lower bound anywhere" (points: List<u8>, probe: u8) {
  var lower = LowerBound(tiger(), effort)
  for point in points {
    before = lower.at(left_by(F64(probe) / 255.0))
    _ = lower.back_up(tiger(), left_by(F64(point) / 255.0))
    expect lower.at(left_by(F64(probe) / 255.0)) >= before
  }
}

import ../tests/helpers/tiger_tables { left_by, tiger }

const effort = Effort { tolerance: 1e-9, max_sweeps: 1000 }

// Someone who's told each state a step late can listen and open the safe door in turn.
const informed_listening = (-1.0 + 0.95 * 10.0) / (1.0 - 0.95 * 0.95)

test "the first upper bound is what someone earns who's told each state a step late" {
  upper = UpperBound(tiger(), effort)
  expect upper.at(left_by(0.5)).is_near(informed_listening, 1e-8)
  expect upper.at(left_by(1.0)).is_near(10.0 + 0.95 * informed_listening, 1e-8)
}

fn flat(level: F64) -> UpperBound {
  UpperBound { ceiling: Envelope([[level, level]]), corners: [level, level], points: [[], []] }
}

test "a point lowers the bound along straight lines to the corners" {
  var upper = flat(10.0)
  upper.add_point(left_by(0.5), 2.0)
  expect [0.0, 0.25, 0.5, 0.875, 1.0].map(left => upper.at(left_by(left)))
    == [10.0, 6.0, 2.0, 8.0, 10.0]

  upper.lower_corner(0, 4.0)
  expect [0.25, 0.5, 0.75, 1.0].map(left => upper.at(left_by(left))) == [6.0, 2.0, 3.0, 4.0]
}

test "a point's dip may be due to a rare state, so a belief with less of that gets less of it" {
  rare = 0.5.powi(each(60, 1000))
  var upper = flat(10.0)
  upper.add_point(left_by(rare), 2.0)
  expect [rare, rare / 4.0, 0.0].map(left => upper.at(left_by(left))) == [2.0, 8.0, 10.0]
}

test "a point is dropped only when it's no longer the best anywhere" {
  var upper = flat(10.0)
  upper.add_point(left_by(0.25), 7.0)
  upper.add_point(left_by(0.75), 5.0)
  upper.add_point(left_by(0.5), 2.0)
  expect upper.points[0].map(point => point.value) == [5.0, 2.0]
}

// Rounding is allowed for, since a dip is worked out again when a corner moves.
test "a backup never raises the upper bound anywhere" (points: List<u8>, probe: u8) {
  var upper = UpperBound(tiger(), effort)
  for point in points {
    belief = left_by(F64(point) / 255.0)
    before = upper.at(left_by(F64(probe) / 255.0))
    _ = upper.improve(belief, lookahead.prospects(tiger(), belief))
    expect upper.at(left_by(F64(probe) / 255.0)) <= before + 1e-12
  }
}

test "a circle is worth its best way out, however near 1 the discount is" {
  // Listening tells nothing, so it leads back to the same belief, and the doors lead to even odds.
  dynamics = tiger(accuracy: 0.5, discount: 0.999999999)
  var upper = flat(1000.0)
  expect not upper.improve_by_circle(dynamics, [left_by(0.25), left_by(0.75)])
  expect upper.improve_by_circle(dynamics, [left_by(0.75), left_by(0.75)])
  expect upper.at(left_by(0.75)).is_near(0.75 * 10.0 - 0.25 * 100.0 + 1000.0, 1e-5)
}

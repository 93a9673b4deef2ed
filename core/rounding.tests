import sim
import tasks
import ../tests/helpers/tiger_tables { tiger }

test "bounds that cross by a rounding error are reported as equal" {
  expect uncrossed(20.0, 19.0, max_rounding(tiger())) == 20.0
  expect uncrossed(19.0 - 1e-12, 19.0, max_rounding(tiger())) == 19.0
}

test "bounds that cross by more than rounding cause a panic" {
  sim.allow_panics(1)
  limit = max_rounding(tiger())
  expect tasks.isolated(() => uncrossed(19.0 - 1e-6, 19.0, limit)) fails tasks.StopReport { .. }
}

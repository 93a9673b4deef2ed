import sim
import tasks
import ./core/samples { tiger }

test "bounds that cross by a rounding error are reported as equal" {
  expect uncrossed(20.0, 19.0, tiger().max_rounding()) == 20.0
  expect uncrossed(19.0 - 1e-12, 19.0, tiger().max_rounding()) == 19.0
}

test "a wider crossing isn't hidden" {
  sim.allow_panics(1)
  limit = tiger().max_rounding()
  expect tasks.isolated(() => uncrossed(19.0 - 1e-6, 19.0, limit)) fails tasks.StopReport { .. }
}

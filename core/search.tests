import ../tests/helpers/tiger_tables { tiger }

// The tiger problem's published value is 19.3714, to four places.
test "the bounds close in on the tiger problem's known value" {
  dynamics = tiger()
  outcome = run(dynamics, 100_000, 0.001, 1000)
  expect outcome.stop_reason == :reached_target
    and outcome.search.bounds.gap(dynamics.start) <= 0.001
  expect outcome.search.bounds.lower.at(dynamics.start) <= 19.37145
  expect outcome.search.bounds.upper.at(dynamics.start) >= 19.37135
}

test "a small budget is spent exactly, even in the middle of a trial" {
  budget = each(0, 1, 2, 3, 10, 57)
  outcome = run(tiger(), budget, 0.001, 1000)
  expect outcome.backups == budget and outcome.stop_reason == :out_of_budget
}

test "nothing is explored if the starting bounds meet the target" {
  outcome = run(tiger(), 100, 200.0, 1000)
  expect outcome.backups == 0 and outcome.stop_reason == :reached_target
}

test "a target of 0 doesn't use up an endless budget" {
  dynamics = tiger(discount: each(0.0, 0.3, 0.5, 0.6))
  outcome = run(dynamics, 1 << 50, 0.0, 1000)
  expect outcome.backups < 10_000 and outcome.search.bounds.gap(dynamics.start) < 1e-12
}

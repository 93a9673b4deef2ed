import system { FakeLog, FakeStdout }

test "the demo's plan runs, inspects when in doubt, and repairs when sure" {
  var stdout = FakeStdout.new()
  code = with Console = edit stdout, Log = FakeLog.new() { main() }
  expect code == 0
  expect stdout.out.utf8_lossy() == """
    The plan earns at least 127.69.
    After 2209 backups, the gap is 0.0100.
    0% worn: run, quiet
    3% worn: run, looks_worn
      That can't happen, so the belief stays as it was.
    3% worn: run, rattle
    19% worn: run, rattle
    48% worn: inspect, looks_worn
    100% worn: repair, looks_good

    """
}

test "a worn machine that can't be repaired is inspected" {
  policy = pomdp.solve(upkeep(discount: 0.95), max_backups: 10_000, target_gap: 0.01).policy
  worn = [(Machine.worn, 1.0)]
  expect policy.action(worn) == :repair
  expect policy.action_among(worn, [:run, :inspect]) == :inspect
  reported = policy.action_bounds_among(worn, [:run, :inspect]).map(bounds => {
    "{bounds.action} {bounds.lower.to_fixed(3)} to {bounds.upper.to_fixed(3)}"
  })

  expect reported == ["run 72.236 to 72.247", "inspect 76.236 to 76.247"]
}

test "small calls add up at a discount of 0.999, and the plan inspects when in doubt" {
  var solution = pomdp.solve(upkeep(discount: 0.999), max_backups: 50, target_gap: 100.0)
  for _ in 1..10_000 {
    if solution.stop_reason != :out_of_budget { break }
    solution = pomdp.resume(solution.policy, max_backups: 50, target_gap: 100.0)
  }

  expect solution.stop_reason == :reached_target
  expect solution.lower <= 5918.45 and solution.upper >= 5918.35
  expect solution.policy.action([(:good, 0.7), (:worn, 0.3)]) == :inspect
}

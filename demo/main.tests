import system { FakeLog, FakeStdout }

test "the plan runs, inspects when in doubt, and repairs when sure" {
  var stdout = FakeStdout.new()
  code = with Console = edit stdout, Log = FakeLog.new() { main() }
  expect code == 0
  expect stdout.out.utf8_lossy() == """
    The plan earns at least 127.69.
    After 2208 backups, the gap is 0.0100.
    0% worn: run, quiet
    3% worn: run, looks_worn
      That can't happen, so the belief stays as it was.
    3% worn: run, rattle
    19% worn: run, rattle
    48% worn: inspect, looks_worn
    100% worn: repair, looks_good

    """
}

test "a worn machine that can't be repaired is inspected" {
  model = Model.new(
    states: Machine.all,
    actions: Job.all,
    observations: Hint.all,
    start: [(Machine.good, 1.0)],
    transition: transition,
    observation: observation,
    reward: reward,
    discount: 0.95,
  )

  policy = pomdp.solve(model, max_backups: 10_000, target_gap: 0.01).policy
  worn = [(Machine.worn, 1.0)]
  expect policy.action(worn) == :repair
  expect policy.action_among(worn, [:run, :inspect]) == :inspect
  reported = policy.action_bounds_among(worn, [:run, :inspect]).map(bounds => {
    "{bounds.action} {bounds.lower.to_fixed(3)} to {bounds.upper.to_fixed(3)}"
  })

  expect reported == ["run 72.236 to 72.247", "inspect 76.236 to 76.247"]
}

import system { FakeLog, FakeStdout }

test "the plan runs, inspects when in doubt, and repairs when sure" {
  var stdout = FakeStdout.new()
  code = with Console = edit stdout, Log = FakeLog.new() { main() }
  expect code == 0
  expect stdout.out.utf8_lossy() == """
    The plan earns at least 127.69.
    After 2208 backups, the gap is 0.0100.
    0% worn: run, quiet
    3% worn: run, looks_worn
      That can't happen, so the belief stays as it was.
    3% worn: run, rattle
    19% worn: run, rattle
    48% worn: inspect, looks_worn
    100% worn: repair, looks_good

    """
}

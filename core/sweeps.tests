// One state earns 1 forever, and the other earns nothing until it turns into the first, which it
// does with even odds. At a discount of 0.5 they're worth 2 and 2/3.
fn bracket_after(max_sweeps: SweepLimit, tolerance: F64) -> Bracket {
  bracket(2, 0.5, Effort { tolerance, max_sweeps }, v => [1.0 + 0.5 * v[0], 0.25 * (v[0] + v[1])])
}

test "the bracket is right however early the sweeps end" {
  found = bracket_after(each(1..12), 0.0)
  expect found.low[0] <= 2.0 <= found.high[0] and found.low[1] <= 2.0 / 3.0 <= found.high[1]
}

test "the sweeps end once the bracket is within the tolerance" {
  found = bracket_after(Int.max_value(), 0.001)
  expect 0.0001 < found.high[1] - found.low[1] <= 0.001
}

// Actions that are equally good tie, however their sums round, and the first one declared wins.
import pomdp { Model }

type Duty = wait | listen

test "a hint that tells nothing doesn't put a later action ahead" {
  odds = F64(each(1..100)) / 100.0
  model = Model<Char, Duty, Bool>.new(
    states: ['x'],
    actions: Duty.all,
    observations: [false, true],
    start: [('x', 1.0)],
    transition: (_, _) => [('x', 1.0)],
    observation: (_, duty) => match duty {
      :wait => [(false, 1.0)]
      :listen => [(false, odds), (true, 1.0 - odds)]
    },
    reward: (_, _) => -5.0,
    discount: 0.95,
  )

  expect pomdp.solve(model, max_backups: 1000).policy.action([('x', 1.0)]) == :wait
}

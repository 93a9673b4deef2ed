# pomdp
A Stet package that computes a policy for a repeating decision whose true state is hidden, which is known as a POMDP. You list the states, actions and observations, with their probabilities and rewards. It explores the beliefs that can be reached, and returns a policy, a belief updater, and the gap between what the policy is sure to earn on average and what any policy could.

## Using it
Add it to your project with `stet add PATH/TO/THIS/FOLDER local/pomdp`. Here a tiger is behind one of two doors, and you can pay to listen before you open one.

```stet
import local/pomdp { Model }

type Side = left | right
type Move = listen | open_left | open_right

const even: List<(Side, F64)> = [(:left, 0.5), (:right, 0.5)]

table observation(tiger: Side, move: Move) -> List<(Side, F64)> {
  :left  | :listen => [(:left, 0.85), (:right, 0.15)]
  :right | :listen => [(:left, 0.15), (:right, 0.85)]
  _      | _       => even
}

table reward(tiger: Side, move: Move) -> F64 {
  _      | :listen     => -1.0
  :left  | :open_left  => -100.0
  :right | :open_right => -100.0
  _      | _           => 10.0
}

fn main() {
  model = Model.new(
    states: Side.all,
    actions: Move.all,
    observations: Side.all,
    start: even,
    transition: (tiger, move) => if move == :listen { [(tiger, 1.0)] } else { even },
    observation: observation,
    reward: reward,
    discount: 0.95,
  )

  solution = pomdp.solve(model, max_backups: 10_000)
  Console.print("{solution.lower.to_fixed(2)}, gap {solution.gap.to_fixed(3)}")  // 19.37, gap 0.001

  var updater = solution.updater
  while solution.policy.action(updater.belief()) == :listen { updater.update(:listen, :left) }
  Console.print("{solution.policy.action(updater.belief())}")  // open_right
}
```

demo/main.stet plans the upkeep of a machine, and handles an impossible observation.

| Call | What it does |
|-|-|
| `Model.new(…)` | Checks the model, and fails with a `ModelError` that says where it's wrong. |
| `solve(model, max_backups, target_gap = 0.001, max_sweeps = 1000)` | Returns `policy`, `updater`, `lower`, `upper`, `gap`, `backups` and `stop_reason`. The bounds and the gap are for the starting belief. |
| `policy.action(belief)` | Returns the action with the highest lower bound. A tie goes to the first one declared. |
| `policy.action_bounds(belief)` | Returns each action's lower and upper bound. |
| `updater.update(action, observation)` | Applies Bayes' rule, or fails with `:impossible_observation` and changes nothing. |
| `updater.belief()`, `updater.probability(state)` | Read the belief. |
| `updater.set_belief(belief)` | Replaces it, as after a restart. |

- **States, actions and observations** can be variants, `data` records, Ints, Texts or any other keys that can be printed.
- **Odds and beliefs** are lists of `(item, probability)`. Leave out what's impossible.
- **`transition` and `reward`** are given the state in which the action is taken, and **`observation`** the state in which it ends. If a reward depends on the next state, give its average.
- **A backup** updates both bounds at one belief. `solve` stops with `:reached_target`, `:out_of_budget` or, if floats can't close the gap any further, `:out_of_precision`. The bounds hold in each case, so read `gap` to see how good the policy is known to be.
- **A tie** is two lower bounds that differ by no more than one step's rounding, and `action_bounds` reports them as equal. Actions that mirror each other needn't tie once the search has explored one more than another, since it's then sure of more from that one.
- **The starting bounds** take at most `max_sweeps` passes over the model each, before the first backup. If that's too few, a large reward anywhere in the model loosens them in every state, and backups may barely mend that. At a discount of 0.99, a reward of 1e9 in a state that can't be reached left a gap of 2e6 after 10,000 backups, and 10,000 passes closed it. So raise `max_sweeps` if the gap stays wide, whether the reason is `:out_of_budget` or `:out_of_precision`.

## Speed
The method is heuristic search value iteration. Later backups cost more than early ones, and each may keep a float for every state. The upper bound usually settles last, so a policy is often better than its gap suggests. On RockSample(7, 8), with 12,545 states and 13 actions, one core gave these results:

| Backups | Lower | Upper | Time |
|-:|-:|-:|-:|
| 0 | 7.35 | 27.70 | 1 s |
| 1,000 | 19.56 | 25.23 | 5 s |
| 5,000 | 20.67 | 24.55 | 43 s |

## What's proved
These cover the calls that don't panic. They're proved for any model whose states, actions and observations are Ints. Other types run the same generic code, but the package's proofs don't cover yours.
- **The limits.** The search ends. It works on each bound exactly as many times as the backups it reports, and that's within the budget. Each starting bound takes at most `max_sweeps` passes.
- **The report.** `lower` and `upper` are the bounds that the search left at the starting belief, with `upper` raised to `lower` if they crossed. `gap` is their difference, and isn't negative. The reason is `:reached_target` exactly when the gap is within the target. The whole budget was spent after `:out_of_budget`, and the last backup reported no gain after `:out_of_precision`. Whether the bounds are right is only tested.
- **The choice.** No action has a higher lower bound than the policy's choice, as `action_bounds` reports them, and no action declared before it has one as high. Every action is reported. Working out those bounds, and which of them count as equal, is only tested.
- **Impossible observations.** A declared action and observation are refused as impossible exactly when no state in the belief can lead to that observation. This goes by the odds that you wrote, where anything above 0 is possible. A belief keeps exactly the states that are still possible, from the start, after `set_belief` and after each update. Each of them is reported with a probability above 0, so passing `belief()` to `set_belief` loses none. The probabilities are otherwise only tested.
- **Failures change nothing.** An `update` or a `set_belief` that fails leaves the belief as it was.
- **Bad beliefs.** The policy and `set_belief` refuse a belief with an undeclared state, or a negative or NaN probability. The only other refusal is for its total, and that check is only tested.
- **Bad models.** A model is refused for an empty list, a repeated or undeclared item, a negative or NaN probability, a bad discount or a reward that can't be added up. The only other refusal is for the total of some odds, and that check is only tested. An accepted model keeps your rewards and discount exactly.

## What's checked at run time
- If `solve` or `action_bounds` finds an upper bound further below its lower bound than rounding can explain, it panics, since that's a bug in this package. The allowance grows with the model's largest reward and as the discount nears 1, so one huge penalty makes this check loose.
- Indexes into the tables are in range.

## What's only tested
- The best value is between the bounds, each action's value is between its own, and the policy earns its lower bound. These are compared with plain, independent solvers on random problems, and with the tiger problem's published value. They're also tried with rare states and observations whose odds go down to 1e-290, with stakes to match. They hold apart from rounding, which grows with the rewards and as the discount nears 1.
- Actions whose lower bounds differ only by rounding tie, and a real lead still wins.
- The bounds don't cross by more than rounding, even with a huge reward elsewhere in the model.
- The updater agrees with Bayes' rule, and a probability as small as 5e-324 isn't rounded to 0 when it's stored.
- Odds are refused if their total is too far from 1, and a refusal names the right place.
- Accepted models don't cause a panic or an overflow, from the smallest rewards to the largest.

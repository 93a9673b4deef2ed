# pomdp
A Stet package that computes a policy for a repeating decision whose true state is hidden, which is known as a POMDP. You list the states, actions and observations, with their probabilities and rewards. It explores the beliefs that can be reached, and returns a policy, a belief updater, and the gap between what the policy is sure to earn on average and what any policy could.

## Using it
Add it to your project with `stet add PATH/TO/THIS/FOLDER local/pomdp`. Here a tiger is behind one of two doors, and you can pay to listen before you open one.

```stet
import local/pomdp { Model }

type Side = left | right
type Move = listen | open_left | open_right

const even: List<(Side, F64)> = [(:left, 0.5), (:right, 0.5)]

table observation(tiger: Side, move: Move) -> List<(Side, F64)> {
  :left  | :listen => [(:left, 0.85), (:right, 0.15)]
  :right | :listen => [(:left, 0.15), (:right, 0.85)]
  _      | _       => even
}

table reward(tiger: Side, move: Move) -> F64 {
  _      | :listen     => -1.0
  :left  | :open_left  => -100.0
  :right | :open_right => -100.0
  _      | _           => 10.0
}

fn tiger_model() -> Model<Side, Move, Side> {
  Model.new(
    states: Side.all,
    actions: Move.all,
    observations: Side.all,
    start: even,
    transition: (tiger, move) => if move == :listen { [(tiger, 1.0)] } else { even },
    observation: observation,
    reward: reward,
    discount: 0.95,
  )
}

fn main() {
  solution = pomdp.solve(tiger_model(), max_backups: 10_000)
  Console.print("{solution.lower.to_fixed(2)}, gap {solution.gap.to_fixed(3)}")  // 19.37, gap 0.001

  var updater = solution.updater
  while solution.policy.action(updater.belief()) == :listen { updater.update(:listen, :left) }
  Console.print("{solution.policy.action(updater.belief())}")  // open_right
}
```

demo/main.stet plans the upkeep of a machine, and handles an impossible observation.

| Call | What it does |
|-|-|
| `Model.new(…)` | Checks the model, and fails with a `ModelError` that says where it's wrong. |
| `solve(model, max_backups, target_gap = 0.001, max_sweeps = 1000)` | Returns `policy`, `updater`, `lower`, `upper`, `gap`, `backups` and `stop_reason`. The bounds and the gap are for the starting belief. |
| `resume(policy, max_backups, target_gap = 0.001, belief = none)` | Goes on from the policy's bounds, and returns a new solution for that belief. |
| `policy.action(belief)` | Returns the action with the highest lower bound. A tie goes to the first one declared. |
| `policy.action_bounds(belief)` | Returns each action's lower and upper bound. |
| `policy.action_among(belief, available)`, `policy.action_bounds_among(belief, available)` | Do the same for just the listed actions. A bad list fails with an `AvailableError`. |
| `policy.save()`, `Policy.load(bytes, model)` | Turn a policy into bytes and back. Loading fails with a `LoadError`. |
| `updater.update(action, observation)` | Applies Bayes' rule, or fails with `:impossible_observation` and changes nothing. |
| `updater.belief()`, `updater.probability(state)` | Read the belief. |
| `updater.set_belief(belief)` | Replaces it, as after news from outside the model. |
| `updater.save_belief()`, `updater.restore_belief(bytes)` | Turn it into bytes and back, with its exact odds. Restoring fails with a `LoadError`, and then changes nothing. |

- **States, actions and observations** can be variants, `data` records, Ints, Texts or any other keys that can be printed. No two states, two actions or two observations may print the same, since saved bytes know them by how they print. Such a model fails with `:declared_twice`, as if the item were repeated.
- **Odds and beliefs** are lists of `(item, probability)`. Leave out what's impossible. Their total, as you wrote them in decimals, has to be within 0.00001 of 1.
- **`transition` and `reward`** are given the state in which the action is taken, and **`observation`** the state in which it ends. If a reward depends on the next state, give its average.
- **A backup** updates both bounds at one belief. Deep in a search, it may also look at the last few beliefs, to see whether they go in a circle. `solve` stops with `:reached_target`, `:out_of_budget` or, if floats can't close the gap any further, `:out_of_precision`. The bounds hold in each case, so read `gap` to see how good the policy is known to be.
- **A tie** is two lower bounds that differ by no more than one step's rounding, and `action_bounds` reports them as equal. Gains and losses each count at their own size, however they cancel in that step, so the two sides of a fair bet tie. The allowance is about 2e-15 of that size for each state and observation in the step, by whichever of the two actions rounds less.
- **That's the limit of a tie.** A belief that rounding has moved further than that, as a long run of updates can, needn't tie. Nor need a fair bet tie with an action that has far less at stake, or with another whose gains and losses only cancel in later steps. Actions that mirror each other needn't tie once the search has explored one more than another, since it's then sure of more from that one.
- **The starting bounds** take at most `max_sweeps` passes over the model each, before the first backup. If that's too few, a large reward anywhere in the model loosens them in every state, and backups may barely mend that. At a discount of 0.99, a reward of 1e9 in a state that can't be reached left a gap of over 1e6 after 10,000 backups, and 10,000 passes closed it. So raise `max_sweeps` if the gap stays wide, whether the reason is `:out_of_budget` or `:out_of_precision`.

## When some actions aren't available
Give the policy a list of the actions that you can take now, and it picks the best of those. Here there's no time to listen.

```stet
fn in_a_hurry() {
  policy = pomdp.solve(tiger_model(), max_backups: 10_000).policy
  belief = [(Side.left, 0.7), (:right, 0.3)]
  doors = [Move.open_left, :open_right]
  Console.print("{policy.action_among(belief, doors)}")  // open_right
  for bounds in policy.action_bounds_among(belief, doors) {
    Console.print("{bounds.action} {bounds.lower.to_fixed(1)}")  // open_left -48.6, open_right -4.6
  }
}
```

- **The list is for this one decision,** and the policy doesn't remember it. **The bounds still count on every action being available at later steps,** so you may earn less than the lower bound if an action stays unavailable. If one is gone for good, solve a model without it.
- **The list's order doesn't matter,** and an action that's listed twice counts once. The bounds come in the order declared, and a tie goes to the first one declared.
- **Ties are judged among the listed actions,** so a bound can differ by a rounding from the one that `action_bounds` reports. With every action listed, the answers are exactly those with no list.
- **An empty list** fails with `:none_available`. One with an action that the model doesn't have fails with `:undeclared_action(name)`, for the first such action on the list. A bad belief fails with its `OddsError` before the list is looked at.

## Saving, and going on
A policy and a belief each turn into bytes, which you store. Here the same tiger is followed across a restart.

```stet
import io
import local/pomdp { Model, Policy, Updater }

fn before_restart() {
  solution = pomdp.solve(tiger_model(), max_backups: 100)
  var updater = solution.updater
  updater.update(:listen, :left)
  io.save("tiger.policy", solution.policy.save())
  io.save("tiger.belief", updater.save_belief())
}

fn after_restart() {
  model = tiger_model()
  policy = Policy.load(io.read("tiger.policy"), model)
  var updater = Updater.new(model)
  updater.restore_belief(io.read("tiger.belief"))

  // Tighten the bounds at the belief that matters now, and keep that work too.
  solution = pomdp.resume(policy, max_backups: 10_000, belief: updater.belief())
  io.save("tiger.policy", solution.policy.save())
  Console.print("{solution.lower.to_fixed(2)}, gap {solution.gap.to_fixed(3)}")  // 21.44, gap 0.001
  Console.print("{solution.policy.action(updater.belief())}")  // listen
}
```

- **A policy loads only with the same model,** though the starting belief may differ. Otherwise it fails with `:differs(part)`, for the first that differs of `:states`, `:actions`, `:observations`, `:discount`, `:transition_odds`, `:observation_odds` and `:rewards`. Items are the same if they print the same, in the same order. Any change in a number that the model keeps counts, but listing odds in another order or with zeros doesn't.
- **A belief only needs the same states,** so you can re-estimate the odds and rewards. Otherwise it fails with `:differs(:states)`.
- **Damaged bytes** fail with `:damaged`. That covers bytes that are empty, cut short, extended, changed in any one byte or of the other kind. Wider damage has to get past a 64-bit checksum.
- **Forgery isn't caught.** Anyone can work out the checksum, and forged bytes can give wrong answers or cause a panic. So only load bytes from a place that you trust.
- **`resume`** searches from the belief that you give, or else from the starting belief of the model that the policy was solved or loaded with. The bounds, gap, stop reason and new updater are for that belief. Its budget and `backups` count this call alone, and the policy that you gave it stays as it was.
- **Small calls add up.** Going on again and again at one belief, with any budget of 1 or more, reaches any target that one large call can, apart from rounding. With one target, they make the same backups as that call would. The policy remembers where its search had got to, and saves that too. It remembers one search, so a backup for another belief makes it start that search afresh, and small calls that take turns between beliefs may stall.
- **`resume` makes no sweeps,** so choose `max_sweeps` and `target_gap` with care in the first `solve`, where both limit the work on the starting bounds.
- **Keep your own updater** after `resume`, as above. The solution's updater begins from a list of floats, so it lacks any odds that are too small for one.

## Speed
The method is heuristic search value iteration. Later backups cost more than early ones, and each may keep a float for every state. The upper bound usually settles last, so a policy is often better than its gap suggests. On RockSample(7, 8), with 12,545 states and 13 actions, one core gave these results:

| Backups | Lower | Upper | Time |
|-:|-:|-:|-:|
| 0 | 7.35 | 27.70 | 1 s |
| 1,000 | 19.56 | 25.23 | 5 s |
| 5,000 | 20.67 | 24.55 | 43 s |

The policy saves as 73 MB after 1,000 backups, and 283 MB after 5,000. Loading those took 0.07 s and 0.24 s, not counting reading the file or building the model, on a faster machine that solved them in 2 s and 20 s. The starting belief saves as 4.7 KB. `resume` copies the policy's bounds at its first backup, so leave room for both in memory.

**A task that never ends may be slow at a discount near 1.** Each extra 9 can multiply its work by ten or more. The demo's machine reaches a gap of 0.01 in about 2,000 backups at 0.95, 36,000 at 0.99 and 1.6 million at 0.999.

**A task that ends in a few steps isn't,** so you can give 0.999999 to get its plain total. Have it end in a state that stays as it is and earns 0. The tiger, played once, takes 159 backups at 0.99, and 213 at 0.999999 or 0.999999999. Moves that cost nothing take more, since the search has to rule out making them forever. If they can wander among many beliefs, as on a large map, the gap may still be slow to close, so give each move a cost.

## What's proved
The proofs cover calls that don't panic, on any model whose states, actions and observations are Ints. Other types run the same generic code, but the package's proofs don't cover yours.

Three things that these rules rest on are only tested:
- **The numbers:** whether the bounds and probabilities are right, and which lower bounds are close enough to tie.
- **The check that odds add up to 1.** Any call that takes odds may refuse them for their total, and the proofs don't say when.
- **Recognizing a model.** Saved bytes hold a SHA-256 fingerprint of the model, or of just its states for a belief. That it matches the same model and no other isn't proved.

These are the rules:
- **The limits.** The search ends. It reports exactly how many backups it made, and that's within the budget. Each starting bound takes at most `max_sweeps` passes. `resume` makes no sweeps, and `Policy.load` makes no sweeps or backups.
- **The report.** `lower` and `upper` are the returned policy's own bounds at the starting belief, with `upper` raised to `lower` if they crossed. `gap` is their difference, and isn't negative.
- **The reason for stopping.** It's `:reached_target` exactly when the gap is within the target, and `:out_of_budget` only when the whole budget was spent. That `:out_of_precision` means floats can't close the gap is only tested.
- **Going on.** `resume` begins with the given policy's bounds, and keeps its model. The three rules above hold for it too, at the belief that you give or else the model's start. If the bounds already meet the target, it makes no backup, and with no backups they stay the same. That it never loosens a bound, and that small calls add up, are only tested.
- **Saving.** Bytes that come back as they were saved are never refused as damaged. They're accepted exactly when the fingerprints match, and the policy's bounds or the belief are then exactly as they were.
- **The choice.** `action_bounds` reports every action. The policy picks the one with the highest lower bound in that report, and the first declared if several are equal.
- **The choice from a list.** `action_bounds_among` reports each listed action once, in the order declared, and no other. `action_among` picks from that report in the same way, so you always get an action that you listed. With every action listed, the action and the bounds are exactly those with no list.
- **Bad lists.** The belief is checked first. A list is then refused exactly when it's empty or has an undeclared action. The check of the list gives an empty one its own failure, and otherwise names the first undeclared action. That this failure reaches you unchanged is only tested.
- **Impossible observations.** After a declared action, a declared observation is refused as impossible exactly when no state in the belief can lead to it. This goes by the odds that you wrote, where anything above 0 is possible.
- **Unlikely states aren't lost.** A belief has exactly the states that are still possible, at the start, after `set_belief` and after each update. Each is reported with a probability above 0, so passing `belief()` to `set_belief` loses none.
- **Failures change nothing.** An `update`, a `set_belief` or a `restore_belief` that fails leaves the belief as it was.
- **Bad beliefs.** The policy, `resume` and `set_belief` refuse a belief with an undeclared state, or a negative or NaN probability. The only other refusal is for its total.
- **Bad models.** A model is refused if it has no states, actions or observations, an item that's repeated, prints like another of its kind or is undeclared, a negative or NaN probability, a bad discount or a reward that can't be added up. The only other refusal is for the total of some odds. An accepted model keeps your rewards and discount exactly.

## What's checked at run time
- If `solve`, `resume`, `action_bounds` or `action_bounds_among` finds an upper bound further below its lower bound than rounding can explain, it panics, since that's a bug in this package. The allowance grows with the model's largest reward and as the discount nears 1, so one huge penalty makes this check loose.
- Indexes into the tables are in range.

## What's only tested
- The best value is between the bounds, each action's value is between its own, and the policy earns its lower bound. These are compared with plain, independent solvers on random problems, and with the tiger problem's published value. They're also tried with rare states and observations whose odds go down to 1e-290, with stakes to match. They hold apart from rounding, which grows with the rewards and as the discount nears 1.
- After chains of going on, saving and loading on random problems, the best value is still between the bounds, the policy still earns its lower bound, and no action's bounds have loosened by more than rounding. Saving and loading between calls changes no answer.
- Calls with budgets as small as 1 reach the gap that one large call does, and leave the same policy, on random problems and beliefs, with saving and loading in between.
- Random games that end in a few steps are solved on one budget with 7 to 12 nines in the discount, and their plain total is between the bounds.
- Damaged bytes are refused. That's tried with every shorter beginning, every added byte and every change to one byte, for a policy and a belief.
- Items of other types that print the same are refused, and saved bytes are refused once the items are reordered.
- A refusal to load names the first part that differs, and bytes from an earlier run still load.
- Actions whose lower bounds differ only by rounding tie, even where gains and losses cancel, and a real lead still wins. They also tie when a better action is left off the list.
- A listed action's bounds match those with no list, apart from rounding, and its value is between them. Asking with a list doesn't change what the policy saves.
- The bounds don't cross by more than rounding, even with a huge reward elsewhere in the model.
- The updater agrees with Bayes' rule, and a probability as small as 5e-324 isn't rounded to 0 when it's stored.
- The order in which odds are listed never changes a number.
- Odds with up to 15 decimal places are refused just when their total is more than 0.00001 from 1, and a refusal names the right place.
- Accepted models don't cause a panic or an overflow, from the smallest rewards to the largest.

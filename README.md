# pomdp
This Stet package decides what to do when you can't see the true state of things. A maintenance system, for instance, can't see whether a machine is worn. It only hears noisy hints, and has to choose again and again whether to run, inspect or repair. Such a problem is known as a POMDP.

You describe the hidden states, your actions, what you may observe, and the odds and rewards. The package gives you two things:
- An **updater** keeps your **belief**, which is the odds that you'd give each state after what you've seen.
- A **policy** picks an action for any belief. It comes with bounds that say how near the best it's known to be.

## Getting started
Add the package to your project with `stet add PATH/TO/THIS/FOLDER local/pomdp`. In this example, a tiger is behind one of two doors, and you can pay to listen before you open one. Save it as src/main.stet, and run `stet run src/main.stet`.

```stet
import local/pomdp { Model }

type Side = left | right
type Move = listen | open_left | open_right

const even: List<(Side, F64)> = [(:left, 0.5), (:right, 0.5)]

table observation(tiger: Side, move: Move) -> List<(Side, F64)> {
  :left  | :listen => [(:left, 0.85), (:right, 0.15)]
  :right | :listen => [(:left, 0.15), (:right, 0.85)]
  _      | _       => even
}

table reward(tiger: Side, move: Move) -> F64 {
  _      | :listen     => -1.0
  :left  | :open_left  => -100.0
  :right | :open_right => -100.0
  _      | _           => 10.0
}

fn tiger_model() -> Model<Side, Move, Side> {
  Model.new(
    states: Side.all,
    actions: Move.all,
    observations: Side.all,
    start: even,
    transition: (tiger, move) => if move == :listen { [(tiger, 1.0)] } else { even },
    observation: observation,
    reward: reward,
    discount: 0.95,
  )
}

fn main() {
  solution = pomdp.solve(tiger_model(), max_backups: 10_000)
  Console.print("{solution.lower.to_fixed(2)}, gap {solution.gap.to_fixed(3)}")  // 19.37, gap 0.001

  // Keep hearing the tiger on the left, until the policy opens a door.
  var updater = solution.updater
  while solution.policy.action(updater.belief()) == :listen { updater.update(:listen, :left) }
  Console.print("{solution.policy.action(updater.belief())}")  // open_right
}
```

So the policy earns at least 19.37 on average, and no policy earns more than 0.001 above that. For another example, demo/main.stet plans the upkeep of a machine, and handles an impossible observation.

## Everyday use
### Describing a problem
`Model.new` checks your description, and fails with a `ModelError` that says where it's wrong.
- **States, actions and observations** can be variants, `data` records, Ints, Texts or any other keys that can be printed. You need at least one of each.
- **Odds and beliefs** are lists of `(item, probability)` that add up to 1. Leave out what's impossible.
- **`transition` and `reward`** are given the state in which the action is taken, and **`observation`** is given the state in which it ends. If a reward depends on the next state, give its average.
- **The discount** is at least 0 and below 1. The first reward counts in full, and each later one is multiplied by the discount once more.

### Solving it
`solve(model, max_backups, target_gap = 0.001, max_sweeps = 1000)` returns a solution with a `policy` and an `updater`. From the starting belief, the policy earns at least the solution's `lower` on average, and no policy earns more than its `upper`. The difference is its `gap`.

The solver first works out rough bounds, in at most `max_sweeps` passes over the model for each. It then explores the beliefs that can be reached, and makes **backups**, each of which updates both bounds at one belief. The solution's `backups` counts those, and not the sweeps.

Its `stop_reason` is `:reached_target`, `:out_of_budget` or, if floats can't close the gap any further, `:out_of_precision`. The bounds hold in each case, so read `gap` to see how good the policy is known to be.

### Acting on it
| Call | What it does |
|-|-|
| `policy.action(belief)` | It returns the action with the highest lower bound. A tie goes to the first one declared. |
| `policy.action_bounds(belief)` | It returns each action's lower and upper bound. |
| `updater.update(action, observation)` | It applies Bayes' rule, or fails with `:impossible_observation` and changes nothing. |
| `updater.belief()`, `updater.probability(state)` | These read the belief. |
| `updater.set_belief(belief)` | It replaces the belief, as after news from outside the model. |

A bad belief fails with an `OddsError`. To follow several machines with one policy, give each its own copy of the updater.

### When some actions aren't available
Give the policy a list of the actions that you can take now, and it picks the best of those. In this `main` for the example above, there's no time to listen.

```stet
fn main() {
  policy = pomdp.solve(tiger_model(), max_backups: 10_000).policy
  belief = [(Side.left, 0.7), (:right, 0.3)]
  doors = [Move.open_left, :open_right]
  Console.print("{policy.action_among(belief, doors)}")  // open_right
  for bounds in policy.action_bounds_among(belief, doors) {
    Console.print("{bounds.action} {bounds.lower.to_fixed(1)}")  // open_left -48.6, open_right -4.6
  }
}
```

The list is for this one decision, and the policy doesn't remember it. Its order doesn't matter, and an action that's listed twice counts once. The bounds come in the order declared.

A bad list fails with an `AvailableError`. That's `:none_available` if it's empty, or `:undeclared_action(name)` for the first action on it that the model doesn't have. A bad belief is refused before the list is looked at.

### Saving, and going on
A policy and a belief each turn into bytes, which you store wherever you like. `resume(policy, max_backups, target_gap = 0.001, belief = none)` goes on from a policy's bounds. This `main` follows the same tiger across a restart.

```stet
fn main() {
  first = pomdp.solve(tiger_model(), max_backups: 100)
  var running = copy first.updater
  running.update(:listen, :left)
  (saved_policy, saved_belief) = (first.policy.save(), running.save_belief())

  // After the restart, build the model again and bring both back.
  model = tiger_model()
  policy = pomdp.Policy.load(saved_policy, model)
  var updater = pomdp.Updater.new(model)
  updater.restore_belief(saved_belief)

  // Tighten the bounds at the belief that matters now.
  solution = pomdp.resume(policy, max_backups: 10_000, belief: updater.belief())
  Console.print("{solution.lower.to_fixed(2)}, gap {solution.gap.to_fixed(3)}")  // 21.44, gap 0.001
  Console.print("{solution.policy.action(updater.belief())}")  // listen
}
```

- **`resume` returns a new solution** for the belief that you give. With none, it always goes by the start of the model that the policy was solved or loaded with. Its budget and `backups` count this call alone, and the policy that you gave it stays as it was.
- **Small calls add up,** since a policy remembers where its search had got to, and saves that too. At one belief and with one target, they make the same backups as one large call would.
- **A policy loads only with the same model,** though the start may differ, and odds may be listed in another order or with zeros. Otherwise the `LoadError` is `:differs(part)`, for the first that differs of `:states`, `:actions`, `:observations`, `:discount`, `:transition_odds`, `:observation_odds` and `:rewards`.
- **A belief only needs the same states,** so you can re-estimate the odds and rewards. Otherwise it fails with `:differs(:states)`.
- **Damaged bytes** fail with `:damaged`, as do bytes of the other kind.

## Limits
### Models
- The total of some odds, as you wrote them in decimals, has to be within 0.00001 of 1.
- No two states, two actions or two observations may print the same, since saved bytes know them by how they print and by their order. Such a model fails with `:declared_twice`.
- The bounds hold apart from rounding, which grows with the rewards and as the discount nears 1.

### Lists of actions
- **A list can get a poor choice if the search never explored the listed actions,** even at a gap of 0. If selling a machine for 100 is best, the search needn't find that mending it is worth 90. Offered only mending and scrapping for 10, the policy may then scrap it. The sign is that `action_bounds_among` gives a listed action a wide gap.

  To mend that, call `resume` at the beliefs that the action leads to, and ask the new policy. You get each belief by updating a copy of your updater with the action and an observation that may follow. Going on at the present belief does nothing if its gap is already closed.
- **The bounds count on every action being available at later steps,** so you may earn less than the lower bound if an action stays unavailable. If one is gone for good, solve a model without it.

### Ties
- Two lower bounds tie if they differ by no more than one step's rounding, and are then reported as equal. That's about 2e-15 of the amounts at stake, for each state and observation that's possible in the step, by whichever of the two actions rounds less. Gains and losses each count at their own size, so the two sides of a fair bet tie.
- A fair bet needn't tie with an action that has far less at stake, such as doing nothing. Nor need actions tie whose gains and losses only cancel in later steps.
- Actions needn't tie at a belief that rounding has moved further, as a long run of updates can.
- Actions that mirror each other needn't tie once the search has explored one more than another, since it's then sure of more from that one.
- With a list, ties are judged among the listed actions, so a bound can differ by a rounding from the one that `action_bounds` reports.

### Saving and going on
- Any change in a number that the model keeps stops a policy from loading.
- Bytes that are empty, cut short, extended or changed in any one byte are always refused, but wider damage is left to a 64-bit checksum.
- **Forgery isn't caught.** Anyone can work out the checksum, and forged bytes can give wrong answers or cause a panic. So only load bytes from a place that you trust.
- A policy remembers one search, and a backup for another belief makes it start afresh. So small calls that take turns between beliefs may stall.
- Keep your own updater after `resume`, as above. The solution's updater begins from a list of floats, so it lacks any odds that are too small for one.

### Speed and memory
The method is heuristic search value iteration. Later backups cost more than early ones, and each may keep a float for every state. Deep in a search, one may also look at the last few beliefs, to see whether they go in a circle. The upper bound usually settles last, so a policy is often better than its gap suggests. On RockSample(7, 8), with 12,545 states and 13 actions, one core gave these results:

| Backups | Lower | Upper | Time | Saved size |
|-:|-:|-:|-:|-:|
| 0 | 7.35 | 27.70 | 1 s | |
| 1,000 | 19.56 | 25.23 | 5 s | 73 MB |
| 5,000 | 20.67 | 24.55 | 43 s | 283 MB |

A machine about twice as fast loaded those bytes in 0.07 s and 0.24 s, not counting reading the file or building the model. The starting belief saves as 4.7 KB.

- **`resume` copies the policy's bounds** at its first backup, so leave room for both in memory.
- **A task that never ends may be slow at a discount near 1.** Each extra 9 can multiply its work by ten or more. The demo's machine reaches a gap of 0.01 in about 2,000 backups at 0.95, 36,000 at 0.99 and 1.6 million at 0.999.
- **A task that ends in a few steps doesn't slow down that way,** so you can give 0.999999 to get its plain total. Have it end in a state that stays as it is and earns 0. The tiger, played once, takes 159 backups at 0.99, and 213 at 0.999999 or 0.999999999.
- **Moves that cost nothing take more backups,** since the search has to rule out making them forever. If they can wander among many beliefs, as on a large map, even a short task may be slow, so give each move a cost.
- **Too few sweeps can leave a gap that backups barely mend,** since a large reward anywhere then loosens the bounds in every state. At a discount of 0.99, a reward of 1e9 in a state that can't be reached left a gap of over 1e6 after 10,000 backups, and 10,000 sweeps closed it. So raise `max_sweeps` if the gap stays wide, whether the reason is `:out_of_budget` or `:out_of_precision`.
- **`resume` makes no sweeps,** so choose `max_sweeps` and `target_gap` with care in the first `solve`, where both limit the work on the starting bounds.

## What's proved
The proofs cover calls that don't panic, on any model whose states, actions and observations are Ints. Other types run the same generic code, but aren't covered. **The numbers are only tested:** whether the bounds and probabilities are right, which bounds tie, and which totals count as 1.

- **The search ends, and keeps to its limits.** It reports exactly how many backups it made, and that's within the budget. Each starting bound takes at most `max_sweeps` passes. `resume` makes no sweeps, and `Policy.load` makes no sweeps or backups.
- **A solution reports its policy's own bounds** at the belief that was searched from, with `upper` raised to `lower` if they crossed. `gap` is their difference, and isn't negative.
- **The reason for stopping** is `:reached_target` exactly when the gap is within the target, and `:out_of_budget` only when the whole budget was spent.
- **`resume` begins with the given policy's bounds,** and keeps its model. If the bounds already meet the target, it makes no backup, and with no backups they stay the same.
- **The policy picks the highest lower bound** that `action_bounds` reports, and the first declared if several are equal. That report has every action.
- **With a list, you always get an action that you listed,** picked in the same way from `action_bounds_among`. That reports each listed action once, in the order declared, and no other. With every action listed, the answers are exactly those with no list.
- **An observation is refused as impossible** exactly when no state in the belief can lead to it, if it and the action were declared. This goes by the odds that you wrote, where anything above 0 is possible.
- **Unlikely states aren't lost.** A belief has exactly the states that are still possible, at the start, after `set_belief` and after each update. Each is reported with a probability above 0, so passing `belief()` to `set_belief` loses none.
- **A failure leaves the belief as it was,** in `update`, `set_belief` and `restore_belief`.
- **Bytes that come back as they were saved are never refused as damaged.** They hold a SHA-256 fingerprint of the model, or of its states for a belief, and are accepted exactly when that matches. The policy's bounds or the belief are then exactly as they were.
- **A model is refused** if it has no states, actions or observations, an item that's repeated, prints like another of its kind or is undeclared, a negative or NaN probability, a bad discount or a reward that can't be added up. An accepted model keeps your rewards and discount exactly.
- **A belief is refused** by the policy, `resume` and `set_belief` if it has an undeclared state, or a negative or NaN probability. The only other refusal of a model or a belief is for the total of some odds.
- **A list is refused** exactly when it's empty or has an undeclared action, once the belief has passed. The check of the list gives an empty one its own failure, and otherwise names the first undeclared action.

## What's checked at run time
If an upper bound is further below its lower bound than rounding can explain, the call that would report it panics, since that's a bug in this package. The allowance grows with the model's largest reward and as the discount nears 1, so one huge penalty makes this check loose. Indexes into the tables are checked too.

## What's only tested
`stet prove` checks the proofs, and `stet test --scripts` runs the tests and two large models. The files named here are in tests/, unless a path is given. Those in tests/helpers/ have no tests, only shared problems, checks and plain, independent solvers.

- **bounds.tests, rare.tests and ./pomdp.tests:** The best value and each action's are between their bounds, after going on and loading too. They're compared with the plain solvers on random problems, with odds down to 1e-290, and with the tiger's published value. The bounds only cross by rounding, and no size of reward causes a panic or an overflow.
- **earnings.tests and choosing.tests:** The policy earns its lower bound, and makes the tiger's known choices.
- **ties.tests:** Lower bounds that differ only by rounding tie, with or without a list, and a real lead still wins.
- **available.tests:** A listed action's bounds hold, and match those with no list apart from rounding. A bad list's failure reaches you unchanged.
- **stopping.tests:** `:out_of_precision` means that floats can't close the gap.
- **going_on.tests and small_calls.tests:** Going on never loosens a bound by more than rounding, and budgets as small as 1 add up to one large call.
- **short_tasks.tests:** Games that end in a few steps are solved on one budget, with 7 to 12 nines in the discount.
- **updating.tests:** The updater agrees with Bayes' rule, and keeps odds as small as 5e-324.
- **saved_policies.tests, saved_beliefs.tests and names.tests:** A fingerprint matches the same model and no other, and a refusal names the first part that differs. Saving and loading between calls changes no answer.
- **damage.tests and old_bytes.tests:** Damaged bytes are refused, and those from earlier releases still load.
- **totals.tests, ./core/odds.tests and ./model.tests:** Odds are refused just when their total is more than 0.00001 from 1, their order never changes a number, and a refusal names the right place.

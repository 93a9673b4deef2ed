# Notes

## Rules that must always hold
1. The best value that any policy could earn is between the two bounds, apart from rounding. So is each action's value between its own, however rare the events that decide it. That's still so after any loading and going on.
2. Following the policy earns at least the lower bound, on average, after any loading and going on too.
3. The policy picks the action with the highest lower bound, and a tie goes to the first one declared, even when gains and losses cancel.
4. With a list of the available actions, it picks that way among those alone, whatever order I list them in, so I always get one that I listed. With every action listed, the action and the bounds are exactly those that I get without a list.
5. An observation is reported as impossible exactly when the model rules it out, and then my belief is unchanged.
6. The solver never makes more backups than I allowed, nor more sweeps. Going on counts that call's backups alone, and makes no sweeps. Loading makes neither.
7. A model that makes no sense is refused, and I'm told where it's wrong.
8. A saved policy or belief comes back exactly as it was, or is refused. A refusal leaves my belief unchanged.
9. Going on never loosens any action's bounds at any belief, apart from rounding, and the policy that I gave it stays as it was.
10. Going on again and again at one belief, with any budget of 1 or more, reaches any target that one large call can, apart from rounding. That's so with saving and loading between the calls too.

## Other rules
- An action's lower bound looks one step ahead. It's the action's expected reward now, plus the discounted lower bound at each belief that it may lead to. So every action has one at every belief.
- Only a tie with the highest lower bound is reported as equal. If rounding puts an action's upper bound below its lower bound, those two are reported as equal too.
- A reward is refused if earning it forever would come to more than 1e300 either way.
- A state may print like an action or an observation, and an action like an observation.
- Accepted odds are scaled to a total of 1. A total that misses the limit of 0.00001 by less than 1e-15 may be accepted, since floats can't tell it from the limit. An item that's listed more than once gets the exact sum of its chances, whatever their order.
- An undeclared action or observation gets its own failure from `update`, and leaves the belief unchanged. An undeclared state has a probability of 0.
- `belief()` lists the possible states in the order declared. One that's too unlikely for a float shows as 5e-324, the smallest float, and the updater still remembers its odds. Passing that list to `set_belief` keeps the state at 5e-324.
- The same calls always give the same solution. Two calls with different beliefs or targets needn't match one call with both budgets.
- A call may end partway through a search, so a small call may leave the bounds at its own belief as they were. Beliefs that differ only by rounding count as the same one for carrying that search on.
- Going on refuses a bad belief even with a budget of 0. An empty list is a bad belief, and doesn't stand for the start.
- Loading looks for damage before it compares models. It compares odds after scaling, and 0 and -0 are the same number.

# Notes

## Open questions
- **What is an action's lower bound?** Here it's the action's expected reward now, plus the discounted lower bound at each belief that it may lead to. So every action has one at every belief, even an action that the search never preferred.
- **What is a tie?** Here a lower bound ties with the highest if one step's rounding could be all that parts them, and it's then reported as equal. That's about 2e-15 of the size of the terms that make up the bound, for each state and observation that's possible in that step, by whichever of the two actions rounds less. A real lead that small is lost. The alternative is to compare floats exactly, and let rounding choose between equal actions. Of two actions that mirror each other, the later one still wins if the search has raised its bound further. Calling those a tie too would take a tolerance as wide as the gap.
- **What counts as a backup?** Here it's one update of both bounds at one belief. Working out the starting bounds, before any belief is explored, isn't counted, and has a limit of its own.
- **How much work may go into the starting bounds?** Here it's 1,000 passes by default, whatever the discount. From about 0.99 that can leave a wide gap, as README.md describes. The alternative is a default that grows with the discount and the rewards, which would make the time before the first backup hard to foresee.
- **Where is the gap measured?** Here it's at the starting belief.

## Rules that must always hold
1. The best value that any policy could earn is between the two bounds, apart from rounding. So is each action's value between its own, however rare the events that decide it.
2. Following the policy earns at least the lower bound, on average.
3. The policy picks the action with the highest lower bound, and a tie goes to the first one declared.
4. An observation is reported as impossible exactly when the model rules it out, and then my belief is unchanged.
5. The solver never makes more backups than I allowed, nor more sweeps.
6. A model that makes no sense is refused, and I'm told where it's wrong.

## Other rules
- Odds have to add up to 1 to within 0.00001, and are then scaled to 1. An item that's listed twice gets the sum of its chances.
- A model needs at least one state, action and observation, none of them repeated, and a discount of at least 0 and below 1.
- A reward is refused if earning it forever would come to more than 1e300 either way.
- A reward is earned when the action is taken, so the first one isn't discounted.
- An undeclared action or observation gets its own failure from `update`, and leaves the belief unchanged. An undeclared state has a probability of 0.
- `belief()` lists each state that's still possible, in the order declared. One that's too unlikely for a float shows as 5e-324, the smallest float, and the updater still remembers its odds. Passing that list to `set_belief` keeps the state possible, at 5e-324.
- If rounding puts an upper bound below its lower bound, the two are reported as equal.
- The same model and limits always give the same solution.

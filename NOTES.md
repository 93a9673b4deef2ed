# Notes

## Open questions
- **Should a fair bet tie with doing nothing?** It needn't, because the allowance for a tie is still that of whichever action rounds less, and an action that earns exactly 0 has none. So a bet that rounds to 5.6e-17 beats a pass that's declared first. Going by the other action would tie them, but would also let a bet with huge stakes swallow a real lead.
- **Should stakes count where they only cancel in later steps?** They don't. The allowance counts this step's rewards, and the later plan's value in each next state, which is already a net amount. Two bets that are equal only by what's settled after that may not tie. Counting those would take a second float for every state of every plan.

## Rules that must always hold
1. The best value that any policy could earn is between the two bounds, apart from rounding. So is each action's value between its own, however rare the events that decide it. That's still so after any loading and going on.
2. Following the policy earns at least the lower bound, on average, after any loading and going on too.
3. The policy picks the action with the highest lower bound, and a tie goes to the first one declared, even when gains and losses cancel. With a list of the available actions, it picks that way among those, whatever order I list them in.
4. An observation is reported as impossible exactly when the model rules it out, and then my belief is unchanged.
5. The solver never makes more backups than I allowed, nor more sweeps. Going on counts that call's backups alone, and makes no sweeps. Loading makes neither.
6. A model that makes no sense is refused, and I'm told where it's wrong.
7. A saved policy or belief comes back exactly as it was, or is refused. A refusal leaves my belief unchanged.
8. Going on never loosens any action's bounds at any belief, apart from rounding, and the policy that I gave it stays as it was.
9. When I give a list, the action that I get is always one that I listed.
10. With every action listed, the action and the bounds are exactly those that I get without a list.
11. Going on again and again at one belief, with any budget of 1 or more, reaches any target that one large call can, apart from rounding. That's so with saving and loading between the calls too.

## Other rules
- An action's lower bound looks one step ahead. It's the action's expected reward now, plus the discounted lower bound at each belief that it may lead to. So every action has one at every belief.
- A lower bound ties with the highest, or with the highest on my list if I give one, if one step's rounding could be all that parts them. That's about 2e-15 of the size of the terms that make up the bound, for each state and observation that's possible in that step, by whichever of the two actions rounds less. Gains and losses each count at their own size. A belief that rounding has moved further than that needn't tie. Actions that mirror each other get no more allowance.
- Sweeps aren't backups, and have a limit of their own. It's 1,000 by default, whatever the discount.
- When the best plan ends in a few steps, more nines in the discount don't multiply the backups that it needs. README.md gives the exceptions, which are free moves among many beliefs and too few sweeps.
- Solving measures its gap at the starting belief. Going on measures it at the belief that I give, or else at the starting belief of the model that the policy was solved or loaded with. Giving a belief doesn't change that default for later calls.
- Odds have to add up to 1 to within 0.00001, as I wrote them in decimals, and are then scaled to 1. Floats can't tell that limit from a total less than 1e-15 beyond it, which may be accepted too. An item that's listed more than once gets the exact sum of its chances, whatever their order, even where that moves an answer by a rounding.
- A model needs at least one state, action and observation, none of them repeated, and a discount of at least 0 and below 1. Two states, two actions or two observations that print the same count as repeated, but a state may print like an action.
- A reward is refused if earning it forever would come to more than 1e300 either way.
- A reward is earned when the action is taken, so the first one isn't discounted.
- An undeclared action or observation gets its own failure from `update`, and leaves the belief unchanged. An undeclared state has a probability of 0.
- `belief()` lists each state that's still possible, in the order declared. One that's too unlikely for a float shows as 5e-324, the smallest float, and the updater still remembers its odds. Passing that list to `set_belief` keeps the state possible, at 5e-324.
- If rounding puts an upper bound below its lower bound, the two are reported as equal.
- The same calls always give the same solution, with or without saving and loading between them. Two calls needn't match one call with both budgets.
- A call may end partway through a search that the next one carries on, so a small call may leave the bounds at its own belief as they were. Beliefs that differ only by rounding count as the same one for going on.
- A policy loads only with the same model. The refusal names the first that differs of the states, actions, observations, discount, transition odds, observation odds and rewards. The starting belief may differ.
- States, actions and observations are the same if they print the same, in the same order. Numbers are compared exactly, as the model keeps them, so odds are compared after scaling. 0 and -0 are the same number.
- A belief is restored into any updater with the same states.
- Bytes that are empty, cut short, extended, changed in any one byte or of the other kind are refused as damaged, before any model is compared.
- Going on refuses a bad belief as the policy does, even with a budget of 0. An empty list is a bad belief, and doesn't stand for the start.
- A list of available actions is for one decision, and the policy doesn't remember it. The bounds still count on every action being available at later steps.
- With a list, ties are judged among the listed actions alone, so a lower bound can differ by a rounding from the one that I get without a list.
- With a list, the bounds are for the listed actions alone, in the order declared. An action that's listed twice counts once.
- An empty list of actions is refused, and doesn't stand for every action. A list with an undeclared action gets another failure, which names the first such action on the list. A bad belief is refused before the list is looked at.

# Reviews

## 2027-01-09, of 278f63a
I called the package from programs that aren't committed.
- **4,000 random problems,** half of them built from a known answer, with rare events and penalties down to -1e100. Each was solved, saved, loaded, gone on from, and asked with and without a list. No bound missed a known answer or loosened, and no list got a wrong choice or report.
- **Odd input:** empty and blank names, infinite and NaN odds, bad lists with bad beliefs, and cut, doubled or swapped bytes. All were handled as README.md says.
- **One argument at a time:** the discount up to 0.999999, the budget of each call, a constant added to the rewards, and up to 20,000 states, 3,000 actions or 5,000 observations.

### Bugs, worst first
**1. Going on in small budgets stops making progress for good, with a wide gap.**
- **Input:** README.md's tiger. Call `solve(model, 10, 0.01)`, and then `resume(solution.policy, 10, 0.01)` on each new solution while the reason is `:out_of_budget`, as a program would that works a little between decisions.
- **Right answer:** the gap closes. SPEC.md has the package improve the bounds, and README.md says that going on closes the gap. NOTES.md lets two calls differ from one, but here further work is worth nothing at all. One call reaches this target in 650 backups.
- **What it did:** after 100,000 calls and a million backups, the bounds were 19.37 and 34.40. The policy's saved bytes never changed after call 370. Every call still spent its budget and said `:out_of_budget`, so the loop never ends.
- **A higher discount stalls larger budgets, and can leave the wrong action.** The demo's machine at 0.999 runs at 10% worn and inspects at 30% when one call solves it. Stalled as below, it inspects at 10% and repairs at 30%. Each row had a million backups in all:

| Model | Discount | Backups a call | Last call to change anything | Stuck at | Best value |
|-|-:|-:|-:|-|-:|
| Tiger | 0.95 | 10 | 370 | 19.37 to 34.40 | 19.37 |
| Tiger | 0.99 | 50 | 1,779 | 106.10 to 169.82 | 106.10 |
| Machine | 0.999 | 50 | 221 | -787 to 7,048 | 5,918 |
| Machine | 0.9999 | 100 | 490 | -9,781 to 70,457 | over 59,100 |

**2. A tie goes to the later action when gains and losses cancel.**
- **Input:** states `wins`, `loses` and `over`, one observation, a discount of 0.95, and the actions `lay` and then `back`. Both lead to `over`, which earns 0. `back` earns 7 in `wins` and -3 in `loses`, and `lay` earns -7 and 3. Solve it, and ask at `wins` 0.3 and `loses` 0.7.
- **Right answer:** `lay`, with equal lower bounds. Both are worth 0, and SPEC.md gives a tie to the first declared. NOTES.md allows about 2e-15 of the size of a bound's terms, which here are 2.1 and -2.1 for both actions.
- **What it did:** `action` and `action_among` chose `back`, and the lower bounds were -5.6e-17 and 5.6e-17. With 1 added to those four rewards, they tie and it chooses `lay`.
- **The updater's own beliefs meet it too.** In a game that ends with a guess of left or right for 1 or -1, hear left, left, right and right with an accuracy of 0.9. It guesses right, though left is declared first.

**3. Odds that miss 1 by exactly 0.00001 are sometimes refused.** This one is minor.
- **Input:** a starting belief of 0.66667, 0.16667 and 0.16667, which is 2/3, 1/6 and 1/6 to five places. Or 0.5 and 0.49999.
- **Right answer:** accepted, since NOTES.md asks for a total of 1 "to within 0.00001". Three of 0.33333 are accepted.
- **What it did:** refused them, with "the probabilities add up to 1.00001, and not to 1" and the same for 0.9999899999999999.

### For the owner to decide
- **Should a discount near 1 be this slow?** The demo's two-state machine reaches a gap of 0.01 in 35,000 backups at 0.99, and in 1.5 million (9 s) at 0.999. At 0.9999, one call hadn't finished after 9 minutes. README.md's section on speed gives no warning.
- **Should the starting bounds have a cheaper form?** With a budget of 0, `solve` took 18 s on a dense model with 400 states and 400 observations, and 19 s on 10 states with 3,000 actions. The time grew with the cube of the first size and the square of the second, which "passes over the model" doesn't suggest.
- **Should states that print alike be refused?** README.md says that they count as the same. With two that both print as "pump", declared in the other order, `restore_belief` succeeded and took a certain state's probability from 1 to 0.
- **Should the default sweeps follow the discount?** As README.md warns, a reward of 1e9 in a state that can't be reached left the tiger at 0.99 with a gap of 1e6 after 10,000 backups. Its actions were still right at the four beliefs that I tried, but `resume` can't add the missing sweeps.
- **Is a checksum enough?** As README.md warns, a policy with a changed bit and a new checksum can load without complaint. That matters only if saved bytes come from someone else.

# Reviews

## 2027-01-09, of 278f63a
I called the package from programs that aren't committed.
- **4,000 random problems,** half of them built from a known answer, with rare events and penalties down to -1e100. Each was solved, saved, loaded, gone on from, and asked with and without a list. No bound missed a known answer or loosened, and no list got a wrong choice or report.
- **Odd input:** empty and blank names, infinite and NaN odds, bad lists with bad beliefs, and cut, doubled or swapped bytes. All were handled as README.md says.
- **One argument at a time:** the discount up to 0.999999, the budget of each call, a constant added to the rewards, and up to 20,000 states, 3,000 actions or 5,000 observations.

### Bugs, worst first
**1. Going on in small budgets stops making progress for good, with a wide gap.**
- **Input:** README.md's tiger. Call `solve(model, 10, 0.01)`, and then `resume(solution.policy, 10, 0.01)` on each new solution while the reason is `:out_of_budget`, as a program would that works a little between decisions.
- **Right answer:** the gap closes. SPEC.md has the package improve the bounds, and README.md says that going on closes the gap. NOTES.md lets two calls differ from one, but here further work is worth nothing at all. One call reaches this target in 650 backups.
- **What it did:** after 100,000 calls and a million backups, the bounds were 19.37 and 34.40. The policy's saved bytes never changed after call 370. Every call still spent its budget and said `:out_of_budget`, so the loop never ends.
- **A higher discount stalls larger budgets, and can leave the wrong action.** The demo's machine at 0.999 runs at 10% worn and inspects at 30% when one call solves it. Stalled as below, it inspects at 10% and repairs at 30%. Each row had a million backups in all:

| Model | Discount | Backups a call | Last call to change anything | Stuck at | Best value |
|-|-:|-:|-:|-|-:|
| Tiger | 0.95 | 10 | 370 | 19.37 to 34.40 | 19.37 |
| Tiger | 0.99 | 50 | 1,779 | 106.10 to 169.82 | 106.10 |
| Machine | 0.999 | 50 | 221 | -787 to 7,048 | 5,918 |
| Machine | 0.9999 | 100 | 490 | -9,781 to 70,457 | over 59,100 |

**2. A tie goes to the later action when gains and losses cancel.**
- **Input:** states `wins`, `loses` and `over`, one observation, a discount of 0.95, and the actions `lay` and then `back`. Both lead to `over`, which earns 0. `back` earns 7 in `wins` and -3 in `loses`, and `lay` earns -7 and 3. Solve it, and ask at `wins` 0.3 and `loses` 0.7.
- **Right answer:** `lay`, with equal lower bounds. Both are worth 0, and SPEC.md gives a tie to the first declared. NOTES.md allows about 2e-15 of the size of a bound's terms, which here are 2.1 and -2.1 for both actions.
- **What it did:** `action` and `action_among` chose `back`, and the lower bounds were -5.6e-17 and 5.6e-17. With 1 added to those four rewards, they tie and it chooses `lay`.
- **The updater's own beliefs meet it too.** In a game that ends with a guess of left or right for 1 or -1, hear left, left, right and right with an accuracy of 0.9. It guesses right, though left is declared first.

**3. Odds that miss 1 by exactly 0.00001 are sometimes refused.** This one is minor.
- **Input:** a starting belief of 0.66667, 0.16667 and 0.16667, which is 2/3, 1/6 and 1/6 to five places. Or 0.5 and 0.49999.
- **Right answer:** accepted, since NOTES.md asks for a total of 1 "to within 0.00001". Three of 0.33333 are accepted.
- **What it did:** refused them, with "the probabilities add up to 1.00001, and not to 1" and the same for 0.9999899999999999.

### For the owner to decide
- **Should a discount near 1 be this slow?** The demo's two-state machine reaches a gap of 0.01 in 35,000 backups at 0.99, and in 1.5 million (9 s) at 0.999. At 0.9999, one call hadn't finished after 9 minutes. README.md's section on speed gives no warning.
- **Should the starting bounds have a cheaper form?** With a budget of 0, `solve` took 18 s on a dense model with 400 states and 400 observations, and 19 s on 10 states with 3,000 actions. The time grew with the cube of the first size and the square of the second, which "passes over the model" doesn't suggest.
- **Should states that print alike be refused?** README.md says that they count as the same. With two that both print as "pump", declared in the other order, `restore_belief` succeeded and took a certain state's probability from 1 to 0.
- **Should the default sweeps follow the discount?** As README.md warns, a reward of 1e9 in a state that can't be reached left the tiger at 0.99 with a gap of 1e6 after 10,000 backups. Its actions were still right at the four beliefs that I tried, but `resume` can't add the missing sweeps.
- **Is a checksum enough?** As README.md warns, a policy with a changed bit and a new checksum can load without complaint. That matters only if saved bytes come from someone else.

## 2027-01-09, of a2bcc7e
The code is the same as in the review above, so its bugs and questions still stand. I looked where it didn't, from programs that aren't committed and that add the package as README.md says.
- **What the policy really earns,** worked out by following it on 8,481 small random problems, half of them after loading and going on. It was always between the bounds, even with one sweep, odds of 1e-200 or penalties of -1e30.
- **The reason for stopping,** on 12,000 such problems. `:out_of_precision` never came with a gap above a billionth of the value.
- **Tasks that end,** at discounts from 0.95 to 0.999999999, and wear models with a bell-shaped or a perfect sensor.
- **Saving and sharing.** Swapped states were refused when they were records, tuples, lists or long texts that look alike. 64 tasks that went on from one policy got the same bytes as calls made one at a time. A development build saved the same bytes as an optimized one.
- **README.md's examples** print what they say, and `stet release` passes on a copy. Going on still closed the tiger's gap after a first `target_gap` as wide as 1e9.

### Bugs
**1. A task that ends in a few steps takes minutes, or gets nothing from its budget, when the discount is near 1.**
- **Input:** README.md's tiger, played once. Add a state `over`, which both doors lead to, and which stays as it is, earns 0 and gives even hints. A discount of 1 is refused, so someone who wants the plain total would give one such as 0.999999. Solve it with the default target and sweeps.
- **Right answer:** 5.160, in well under a second. The best plan opens a door once one side is three hints ahead, which takes about five steps, so the discount hardly matters. The package itself closes the gap in 55 backups, even at 0.999999999, if `resume` is pointed by hand at the 11 beliefs from five hints left to five hints right, in turn, with a budget of 1 and a target of 0.
- **What it did:** each extra 9 made one call ten times as long, for the same answer:

| Discount | Budget | Backups made | Bounds | Time and memory |
|-:|-:|-:|-|-|
| 0.99 | 10,000 | 188 | 4.857 to 4.858 | 0.4 ms |
| 0.999999 | 10,000 | 10,000 | 2.575 to 7.281 | 15 ms |
| 0.999999 | 10 million | 1.7 million | 5.160 | 3 s |
| 0.99999999 | 1 billion | 172 million | 5.160 | 5 minutes, 2.4 GB |
| 0.999999999 | 100 | 100 | 2.575 to 7.281 | 0.3 ms |
| 0.999999999 | 50 million | 50 million | the same, to every digit | 80 s, 2.7 GB |

- **An ordinary budget can leave the wrong action.** With hints that are right 70% of the time, a discount of 0.999999 and 10,000 backups, it opens right after three hints of left, for 1.97. Listening again is worth 3.47. It does say `:out_of_budget`, with a wide gap.
- **A large model meets it sooner.** test/rock_sample.stet's model at 0.9999 had exactly the same bounds, 34.82 to 49.93, after 1,000, 5,000 and 10,000 backups. At 0.999, 5,000 backups gave 48.38 to 49.28.
- **How it differs from the review above:** its stall needed many small calls, and its slow machine never ends, so it really has a long horizon. This is one call, on a task with a short one.

### For the owner to decide
- **Should the search be able to explore the actions on a list?** A policy with a gap of 0 can choose far worse than it might from a list, even at the starting belief. That follows the ticket's rule of the highest lower bound, and `action_bounds_among` shows the wide bounds, but README.md doesn't warn of it.
  - Take the states `whole`, `apart`, `mended` and `gone`, with one observation, a discount of 0.95 and a start of `whole`. `sell` earns 100, or 0 when apart, and `scrap` earns 10. Both lead to `gone`, where nothing earns or changes. `mend` earns 0, and goes from `whole` to `apart` to `mended`, where it stays.
  - If I can't sell today, `action_among` scraps for 10. Mending is worth 90.25, but its bounds are 9.5 to 90.25. `resume` at that belief makes no backup, even with a target of 0. Going on from `apart` puts it right, but I have to work that belief out.
  - On 1,566 random problems that were solved to the target, leaving out the best action gave a choice that was worse than another on the list by over 0.01 in 45.
- **Should `resume` take an updater's exact belief?** As README.md warns, the updater that it returns lacks odds that are too small for a float. After 450 hints of left, going on, and then 440 of right, my own updater was 99.999997% sure of left. The solution's was as sure of right, with no warning. After 400 hints they agreed.
- **Should `update` take longer for an observation that's declared later?** On a dense model with 1,000 states and 5,000 observations, one update took 0.02 s for the first observation, and 4 s for the last.

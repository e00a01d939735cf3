# Reviews

## 2027-01-09, of commit 3f943c5
I found one small bug, in memory use, and no wrong order, cost, run or refusal. Below, an item is written (kind, earlier, later), and a switch between widths costs the difference.

### What I tried
All of it was from a program that imports the package.
- 5,000 random shifts against a model of my own that tries every order. They mixed all of a live queue's calls, with ties, free switches, and the largest costs, limits and numbers.
- A backlog that grew to about 12,000 widths with limits of 5, with changes and named items between replans. Each replan was proven best.
- Both of the README's examples, and a release for each of 16 types of kind, such as optionals, lists, Decimals and records.
- Queues built from a known good order, limits on each side of the exact search's reach, some 200 repeating queues, and larger budgets.
- Five slips in a scratch copy of `plan`, `add`, `run_first`, `change_kind` and the search behind `run`. The prover refused each.

### Bug
**1. A repeating queue can take twice the memory that the README allows.**
- Input: item i is (i mod 37, 2, 50), every switch costs 1, and the budget is the default.
- Right answer: under 1 KB an item, since README.md says that "a repeating queue takes under 1 KB an item to solve exactly".
- What it did: the plan is proven best, but takes about 1.9 KB an item, which is 194 MB for 100,000 items and 1,905 MB for a million. With 10,000 items, it runs out of memory under test/memory.stet's own limit. (i mod 30, 2, 30) takes 125 MB for 100,000.

### For the owner to decide
README.md or NOTES.md names each of these gaps, and each could hurt a user. The worst is first.

1. **After a replan, a wrong color often can't be corrected** (question 1 in NOTES.md). Set up for 50, add (10, 3, 3), (50, 3, 3), (10, 3, 3) and (50, 3, 3), and replan. Changing item 0 to 50 is refused as `out_of_order`, though the order 0, 1, 3, 2 would allow it. Replanning doesn't help, and goes on counting the wrong color. With 30 random items waiting and every switch costing 1, this share of 300 random changes was refused after a replan:

   | Colors | Limits | Refused |
   |-:|-:|-:|
   | 8 | 2 | 10% |
   | 8 | 5 | 28% |
   | 8 | 10 | 44% |
   | 4 | 10 | 64% |

2. **With many kinds and wide limits, a plan can cost many times what a plain order does.** Take 2,000 items with no limits, where item i has the width (37i + 1000) mod 2000.
   - Give every fiftieth `later: 0`, and the plan costs 74,667. Running item 0, then the other rush orders by rising width, then the rest by falling width is allowed, and costs 4,997. The README's table only says that a sort is "not allowed" there.
   - If a switch costs the distance around a circle, the plan saves nothing and costs 73,963, where a sort costs 1,999.
   - It shows in short queues too. Shuffle 200 kinds that form 10 equal families, with no limits, and let a switch cost 1 within a family and 100 between two. The plan cost 3,070, where running each family together costs 1,090.
3. **A large budget can use up a machine's memory on a short queue,** and the README suggests a larger budget. 60 different widths with no limits take 0.2 GB with the default, 2 GB with 20,000 and 4.8 GB with 50,000, for the same unproven cost. At that rate a budget of 1,000,000 needs about 100 GB, which I didn't run.
4. **After a change, a kind's items may not have run in their order of arrival** (question 2 in NOTES.md). Add (10, 1, 1) and (50, 1, 1), run item 1, and change item 0 to 50. That's accepted, so the 50s run as 1, 0.

The owner has already settled two more, which behave as described. A queue whose original cost doesn't fit is refused, though another order is cheap. And looser limits can cost more: 1,000 items of 3 kinds in rotation take 33 switches with limits of 31, and 40 with limits of 32. That's 21% more, where the README's example is 9%.

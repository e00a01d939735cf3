# Reviews

## 2027-01-09, of commit 3f943c5
I found one small bug, in memory use, and no wrong order, cost, run or refusal. Below, an item is written (kind, earlier, later), and a switch between widths costs the difference.

### What I tried
All of it was from a program that imports the package.
- 5,000 random shifts against a model of my own that tries every order. They mixed all of a live queue's calls, with ties, free switches, and the largest costs, limits and numbers.
- A backlog that grew to about 12,000 widths with limits of 5, with changes and named items between replans. Each replan was proven best.
- Both of the README's examples, and a release for each of 16 types of kind, such as optionals, lists, Decimals and records.
- Queues built from a known good order, limits on each side of the exact search's reach, some 200 repeating queues, and larger budgets.
- Five slips in a scratch copy of `plan`, `add`, `run_first`, `change_kind` and the search behind `run`. The prover refused each.

### Bug
**1. A repeating queue can take twice the memory that the README allows.**
- Input: item i is (i mod 37, 2, 50), every switch costs 1, and the budget is the default.
- Right answer: under 1 KB an item, since README.md says that "a repeating queue takes under 1 KB an item to solve exactly".
- What it did: the plan is proven best, but takes about 1.9 KB an item, which is 194 MB for 100,000 items and 1,905 MB for a million. With 10,000 items, it runs out of memory under test/memory.stet's own limit. (i mod 30, 2, 30) takes 125 MB for 100,000.

### For the owner to decide
README.md or NOTES.md names each of these gaps, and each could hurt a user. The worst is first.

1. **After a replan, a wrong color often can't be corrected** (question 1 in NOTES.md). Set up for 50, add (10, 3, 3), (50, 3, 3), (10, 3, 3) and (50, 3, 3), and replan. Changing item 0 to 50 is refused as `out_of_order`, though the order 0, 1, 3, 2 would allow it. Replanning doesn't help, and goes on counting the wrong color. With 30 random items waiting and every switch costing 1, this share of 300 random changes was refused after a replan:

   | Colors | Limits | Refused |
   |-:|-:|-:|
   | 8 | 2 | 10% |
   | 8 | 5 | 28% |
   | 8 | 10 | 44% |
   | 4 | 10 | 64% |

2. **With many kinds and wide limits, a plan can cost many times what a plain order does.** Take 2,000 items with no limits, where item i has the width (37i + 1000) mod 2000.
   - Give every fiftieth `later: 0`, and the plan costs 74,667. Running item 0, then the other rush orders by rising width, then the rest by falling width is allowed, and costs 4,997. The README's table only says that a sort is "not allowed" there.
   - If a switch costs the distance around a circle, the plan saves nothing and costs 73,963, where a sort costs 1,999.
   - It shows in short queues too. Shuffle 200 kinds that form 10 equal families, with no limits, and let a switch cost 1 within a family and 100 between two. The plan cost 3,070, where running each family together costs 1,090.
3. **A large budget can use up a machine's memory on a short queue,** and the README suggests a larger budget. 60 different widths with no limits take 0.2 GB with the default, 2 GB with 20,000 and 4.8 GB with 50,000, for the same unproven cost. At that rate a budget of 1,000,000 needs about 100 GB, which I didn't run.
4. **After a change, a kind's items may not have run in their order of arrival** (question 2 in NOTES.md). Add (10, 1, 1) and (50, 1, 1), run item 1, and change item 0 to 50. That's accepted, so the 50s run as 1, 0.

The owner has already settled two more, which behave as described. A queue whose original cost doesn't fit is refused, though another order is cheap. And looser limits can cost more: 1,000 items of 3 kinds in rotation take 33 switches with limits of 31, and 40 with limits of 32. That's 21% more, where the README's example is 9%.

## 2027-01-09, of commit c683244
I looked where the review above didn't. I found one bug, in time, and no wrong order, cost or claim to be best. Items are written as above, and numbered from 0.

### What I tried
All of it was from programs that import the package.
- 1,020 queues of 70 to 300 items and 2 to 5 kinds, against an exact model of my own. They had limits on one side only, rush orders, mixed limits, and switches that are free, one-way or all but forbidden. Of the 647 plans that weren't called best, 643 made at least 90% of the best saving, and the worst made two thirds, as README.md says.
- 300 shapes of queue, each at 10,000 and 80,000 items. None took over 7 s or 260 MB.
- Times with one thing changed: the number of kinds, kinds that differ only in their high bits, a wide stretch in a tight queue, and a named item that jumps a million others.
- The same 150 drawn plans and shifts in a native, a JavaScript and a Wasm build. Their answers were identical.
- Eight tasks that share a live queue through `shared_state`, with a `switch_cost` that sometimes panics. All 4,000 items ran once, within their limits.
- A million items with Text kinds, among as many refused calls, which stayed within 200 KB. Also borrowed kinds, and replanning a copy of a queue.
- Replanning twice, and replanning between batches of arrivals.

### Bug
**1. With more than 256 kinds, a plan can take minutes where seconds would do.**
- Input: K color names in a list, from "RAL 1000" up. A switch costs the distance between the two names in that list, and `switch_cost` looks each up with `names.find`. There are 100,000 items, and item i is (name number i³ mod 10,007 mod K, 5, 5).
- Right answer: seconds, and about as many for 257 kinds as for 256. README.md gives 55 s for ten times as many items with 630,000 kinds, and no page mentions 256. The last column shows the same plan's time if the caller first puts every pair's cost in a Map, counting the time to fill it.
- What it did: each plan is proven best, but one more kind makes it 18 times slower. Even with just 2,000 items, `switch_cost` is called 69,000 times for K = 256, and 6.1 million times for K = 257, which has only 66,000 pairs. NOTES.md says that a pair may be asked about "more than once", but not that the time hangs on it.

  | K | Time | With the caller's own Map |
  |-:|-:|-:|
  | 256 | 4 s | |
  | 257 | 72 s | 9 s |
  | 1,000 | 245 s | 11 s |

### For the owner to decide
README.md says that tight limits cut the sorted blocks short, and that too wide a span rules out the exact search. It doesn't say that a replan can bring either about.

1. **With wide limits, replanning as items arrive can leave a dearer order than replanning once.** Add 1,000 items, where item i is (i³ mod 1,009 mod K, L, L), and run none. The same orders are then allowed however often you replan, so unforeseen arrivals don't explain this. One more replan didn't improve any of these.

   | K | L | One replan at the end | Also replanned after every | Then costs |
   |-:|-:|-:|-:|-:|
   | 100 | 200 | 495 | 50 | 893 |
   | 100 | 250 | 396 | 300 | 692 |
   | 4 | 17 | 119, proven best | 500 | 129, not proven |

   - Of 32 such queues with 100 or more widths, 7 came out dearer, and the first two rows are the worst.
   - It shows on a running line too. Take 2,000 items of (i³ mod 10,007 mod 1,000, 100, 100), fill the queue to 300, replan, run 50, and repeat. The shift costs 29,264. Sorting blocks of 101 by hand needs less foresight, and costs 19,758. The README's long shift is only 3% above the best.
2. **A second replan can withdraw "proven best", with nothing changed.** With K = 4 and L = 16 above, the first replan costs 128 and is proven best. The next leaves that order, and isn't. With L = 15 both are. README.md only warns of limits above 31, and a larger budget doesn't help: with L = 20 and a replan after 500 items, the last one costs 108 even with a budget of 1,000,000, where the best is 105.

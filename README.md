# changeover

A Stet package that reorders a queue to bring similar items together and cut switching costs, while no item moves more than a set number of places. A paint line, say, loses time whenever the color changes, but no customer should fall far down the queue.

Add it to your project with `stet add PATH/TO/THIS/FOLDER shop/changeover`.

```stet
import shop/changeover { Cost, Item }

fn purge_seconds(_from: Text, to: Text) -> Cost { if to == "white" { 90 } else { 30 } }

fn main() {
  colors: List<Text> = ["white", "red", "white", "red", "blue", "red"]
  items = colors.map(color => Item { kind: color, earlier: 2, later: 1 })
  plan = changeover.plan(items, purge_seconds)

  Console.print("{plan.order}")  // [0, 2, 1, 3, 5, 4]
  Console.print(plan.arrange(colors).join(" "))  // white white red red red blue
  Console.print("{plan.runs.size} runs, {plan.saving} s saved")  // 3 runs, 150 s saved
  Console.print("{plan.is_proven_best}")  // true
}
```

demo/main.stet is a longer example, with a rush order. If items keep arriving while the line runs, use [a live queue](#a-live-queue), since planning afresh forgets how far each one has slipped.

## What goes in and comes out
`plan(items, switch_cost, budget = 2_000)` takes:
- **`items`**, in their original order. Each has a `kind`, which is anything that can be a Map's key, and how many places it may move `earlier` and `later`. Give a rush order `later: 0`. If the line is already set up for some kind, start the queue with an extra item of that kind and `later: 0`.
- **`switch_cost(from, to)`**, a whole number that isn't negative. It may differ by direction. Staying with a kind is free, and so is the first item.
- **`budget`**, for the exact search (see below).

| A plan's | Is |
|-|-|
| `order` | The items' original positions, in the new order |
| `runs` | Each stretch of one kind, as its `kind` and its places `start..end` in the new order |
| `cost`, `saving` | What the new order's switches cost, and how much less that is than the original's |
| `is_proven_best` | Whether the exact search finished, so that no allowed order is cheaper |
| `arrange(values)` | Your own list, put in the new order |

It fails only with `CostOverflow`, if the original order's cost doesn't fit in an Int.

## A live queue
A live queue numbers items from 0 as they arrive. An item's place is how many ran before it, and its limits always compare that with its number, however often you replan.

```stet
import shop/changeover { Cost, Item, LiveQueue }

fn width_cost(from: Int, to: Int) -> Cost { (from - to).abs() }

fn main() {
  var queue = LiveQueue<Int>.new(set_up: 50)
  for width in [10, 50, 10, 50] { queue.add(Item { kind: width, earlier: 3, later: 3 }) }

  replan = queue.replan(width_cost)
  Console.print("{replan.order} saves {replan.saving}")  // [1, 3, 0, 2] saves 120
  if queue.run_first() is some(number) { Console.print("ran {number}") }  // ran 1

  // A car arrives, and an operator departs from the plan.
  queue.add(Item { kind: 30, earlier: 3, later: 3 })
  queue.run(2) catch refusal { Console.print("{refusal}") }  // an earlier item of its kind is waiting
  queue.run(4)
  Console.print("{queue.order()}")  // [3, 0, 2]

  // A customer changes their mind.
  queue.change_kind(2, 60)
  Console.print("{queue.replan(width_cost).order}")  // [0, 3, 2]
}
```

The waiting items always have a *standing order*, which is *allowed*: it runs them all next, each within its limits and each kind in order of arrival.

| Call | What it does |
|-|-|
| `LiveQueue<Kind>.new(set_up = none)` | Opens an empty queue. `set_up` is the kind that the line is already set up for |
| `add(item)` | Puts an item at the end of the standing order, and returns its number |
| `order()`, `waiting_count()` | The standing order as numbers, and its size |
| `replan(switch_cost, budget = 2_000)` | Replaces the standing order with the cheapest allowed one that it finds |
| `run_first()` | Runs the first item and returns its number, or none if nothing is waiting |
| `run(number)` | Runs that item next, or fails with a `Refusal` |
| `change_kind(number, kind)` | Gives a waiting item another kind, or fails with a `ChangeRefusal` |

**`replan`** searches as `plan` does, with the standing order as the original. It returns a `Replan`, which has a plan's fields, but whose `order` is numbers. Its `cost` includes the switch from the kind that ran last, or else from the set-up kind, so `switch_cost` may be asked about that kind too. It fails with `CostOverflow` if the standing order's cost doesn't fit in an Int. With the default budget or more, no allowed order that keeps every item within 5 places of its standing place is cheaper, and it's proven best if no waiting item was given a limit above 5.

A replan that isn't proven best also searches from the waiting items' order of arrival, if that's allowed. So it costs no more than it would with the same budget if they stood in that order, however often you've replanned. It isn't called best just because that search finished.

**`run`** is refused for the first of these reasons that applies. If it's accepted, the others keep their standing order if that's still allowed. Otherwise they get one that is, which may cost more, so it's worth replanning.

| `Refusal` | Means |
|-|-|
| `not_waiting` | The item has run, or hasn't arrived |
| `too_early` | It would run earlier than its limit allows |
| `behind_its_kind` | An earlier item of its kind is waiting |
| `strands_others` | The other waiting items would be left with no allowed order |

**`change_kind`** leaves the item its number and limits, and from then on it counts as its new kind. The standing order stays if it's still allowed. Otherwise the waiting items get one that is, without a look at costs, so it's worth replanning. Items that have already run make no difference, even if a later one had that kind. Giving an item the kind that it has changes nothing.

| `ChangeRefusal` | Means |
|-|-|
| `not_waiting` | The item has run, or hasn't arrived |
| `out_of_order` | No allowed order would be left, since the items of that kind couldn't all run in order of arrival and within everyone's limits. That only happens once an item has run ahead of one that's still waiting |

A refusal from any of these calls changes nothing.

**A whole shift may cost more than the best order in hindsight, or even than the order of arrival,** since arrivals can't be foreseen. On a line that's set up for 14, running widths 20 and 10 the other way round saves 2. If another 10 arrives once they've run, the shift costs 24, where the order of arrival costs 16. In a longer shift, 480 cars with 20 widths and limits of 5, seen 30 at a time and replanned after every 5, cost 1,049. The best in hindsight is 1,018, and the order of arrival costs 3,192.

**Time and memory depend on the waiting items,** and not on how many have run. `add` and `run_first` take constant time on average, and `run` looks at the items that stand ahead of the one named, or at all of them if it isn't waiting. `change_kind` looks through them once, which takes about 5 ms for a million. If it needs a new standing order it also sorts them, and takes 0.1 to 0.2 s. A replan takes about as long as `plan` does for the waiting items, or twice that if it also searches from their order of arrival. It frees the room that a burst of arrivals left behind.

| Waiting | Kinds | Limits | Time for a replan |
|-:|-:|-:|-:|
| 30 | 30 | 2 | 0.01 ms |
| 30 | 20 | 5 | 0.6 ms |
| 30 | 20 | 10 | 0.15 s |
| 30 | 20 | 1,000 | 0.35 s |
| 1,000,000 | 8 | 5 | 13 s |

## How it searches
It tries an exact search first, which may keep `budget` partial orders for each item, on average, and a thousand times that in one burst. With the default, it always finishes if no limit is above 5, however long the queue. With a short queue or few kinds it often finishes with limits of 10 or 20. Whatever the budget, it isn't tried if the items that may still be waiting or may go next at some place span more than 63 positions, as they do in a long, mixed queue with limits above 31 each way. A single item with no limit can be enough.

**Whatever the budget, up to 2,000 items take at most 2 GB.** The exact search gives up once it holds a little over 1 GB, as it does when its budget runs out. A longer queue may take as much again for each further 2,048 items that the search reaches, which is more than the default budget ever needs.

Otherwise it takes the cheapest of these, and doesn't call it best:
- **Several greedy orders,** the best of which is improved by simulated annealing. On 185 varied queues that could also be solved exactly, that alone made at least 90% of the best saving nine times in ten, and two thirds of it at worst.
- **The best order with every limit above 5 cut to 5,** from a second exact search. Annealing starts from this one if it beats the greedy ones. A budget below the default skips it.
- **Sorted blocks.** It lines the kinds up by their switching costs, splits the queue into blocks within which the items may go anywhere, and sorts those up and down in turn.
- **An operator's habit.** It starts with the first item, and then always runs the one that's cheapest to switch to, among those with which some allowed order goes on. Ties go to the earliest.

### Looser limits
**With the default budget or more, a plan never costs more than the best order with your limits cut to 5.** So there's no need to plan twice, and if your limits are 5 or less, lifting some of them can't cost you anything. Within that bound, looser limits can still give a dearer plan, if they put the exact search out of reach. One queue with 20 kinds cost 9% more with limits of 7 than with 6. If a plan isn't proven best and your limits are a little above 5, try a larger `budget`.

### Many kinds and wide limits
**With up to 2,000 items, any costs and limits, and the default budget, a plan costs at most a quarter more than the habit.** In a longer queue, the search's own habit only compares the kinds that are due soonest, and fewer the longer it is.

Say that the kinds are widths, by any names, a switch costs the difference, and every item has a limit of L each way. Then the sorted blocks are what a planner gets by sorting blocks of L + 1 items by hand. On 120 drawn queues of 100 to 2,000 items, with limits from 6 to none, no plan cost more than that. 53 cost the same, and on average they cost 10% less.

That stops holding where the kinds don't lie on one line, or where tight limits on some items cut the blocks short. A plan may then be no better than the habit, which can cost several times what the best order does. These are for 2,000 different widths and no limits:

| A switch costs | Items with `later: 0` | Plan | One plain sort |
|-|-|-:|-:|
| the difference, or its square | none | 1,999 | 1,999 |
| 30 more than the difference | none | 61,969 | 61,969 |
| the difference, but only going narrower | none | 0 | 0 |
| the difference, up to 100 | none | 2,197 | 1,999 |
| the distance around a circle | none | 1,999 | 1,999 |
| the distance on a grid of 50 by 40 | none | 2,574 | 1,999, row by row |
| the difference | one in the middle | 3,997 | not allowed |
| the difference | every fiftieth | 14,527 | not allowed, but 4,997 with the rush orders first |

### Time and memory
**With up to 2,000 kinds, you needn't put your costs in a table,** however slow `switch_cost` is. A plan or a replan keeps one of its own, of up to 32 MB, and takes at most about twice as long as it would with yours, counting the time to fill it. With more kinds, the same pair may be asked about thousands of times. The table has a price if your costs are as quick as a subtraction: with 2,000 kinds, a long queue takes about a quarter longer than it would without one.

A plan that isn't proven best includes the search with limits cut to 5, which is often most of its time. To save that, pass a budget below the default, and go without the bound above.

These queues are random, except where it says otherwise.

| Items | Kinds | Limits | Proven best | Time | Memory |
|-:|-:|-:|-|-:|-:|
| 60 | 60 | none | no | 0.3 s | 210 MB |
| 1,000 | 8 | 5 | yes | 0.01 s | under 15 MB |
| 1,000 | 8 | 20 | no | 0.5 s | 90 MB |
| 1,000 | 8 | 50 | no | 0.05 s | under 15 MB |
| 2,000 | 2,000 widths | none | no | 2 s | 35 MB |
| 1,000,000 | 8 | 3 | yes | 1.4 s | 80 MB |
| 1,000,000 | 8 | 5 | yes | 11 s | 80 MB |
| 1,000,000 | 8 | 5, and no deadline for every fiftieth | no | 14 s | 200 MB |
| 1,000,000 | 8 | 50 | no | 16 s | 190 MB |
| 1,000,000 | 10, in rotation | 5 | yes | 30 to 50 s, by the costs | up to 460 MB |
| 1,000,000 | 2,000 | 50 | no | 180 s | 310 MB |
| 1,000,000 | 630,000 | 5 | yes | 55 s | 100 MB |
| 1,000,000 | 630,000 | none | no | 125 s | 300 MB |

## What's proved, checked and tested
Below, an order is *allowed* if it keeps your limits and the order of each kind. One order *beats* another if it's cheaper, or if it costs the same and moves the items fewer places in all. For a replan, moves are counted from the standing order that it replaces.

**Proved of `plan`,** for every queue, limit and budget:
- Every item comes back exactly once, none moves beyond its limits, and items of one kind keep their order.
- The order costs no more than the original. If nothing is saved, it is the original.
- An order is called best only if a finished exact search returned it. Then no allowed order beats it.
- With the default budget or more, no allowed order that moves each item at most 5 places beats the plan.
- The runs, the cost and the saving are those of the order that's returned.
- `CostOverflow` is reported exactly when the original cost doesn't fit.
- `plan` always ends, and never panics.
- `arrange` puts each value where the order says. Given a plan from `plan` and a list of the right size, it doesn't panic.

**Proved of a live queue,** after any mix of calls:
- No item is lost or runs twice, each runs within its limits, and the standing order is always allowed.
- No item runs while an earlier one of its kind is waiting. But a waiting item may be changed to the kind of a later one that has already run, so a change can put a kind out of order over the whole shift.
- `add` puts the next number at the end of the standing order, `run_first` runs its first item, and an accepted `run` runs the one that's named. Nothing else adds or runs an item.
- A replan costs no more than the order that it replaces, and leaves that alone if nothing is saved. Its order, runs, cost and saving are those of the new standing order, counting the switch from the kind that the line is on.
- If a replan is called best, no allowed order beats it.
- With the default budget or more, no allowed order that moves each item at most 5 places beats a replan, even one that isn't called best.
- `CostOverflow` is reported exactly when the standing order's cost doesn't fit.
- `run` is refused exactly when no allowed order starts with that item, and gives the first reason that applies. If it's accepted, the others keep their standing order whenever that's still allowed.
- `change_kind` is refused exactly when the item isn't waiting or no allowed order would be left, and says which. Otherwise it changes that item's kind and no other's, keeps the standing order whenever that's still allowed, and later calls count the item as its new kind.
- A refusal changes nothing.
- `replan`, `run` and `change_kind` always end, and neither they nor `run_first` ever panic.

**Where the proofs stop:**
- They cover kinds that are Ints or Texts, with any table of costs. `arrange` is covered for a list of Texts, with Int kinds and a flat cost. The same code serves other types and cost functions, but is only proved for yours if a claim of your own relies on it. That proof takes a few minutes the first time.
- They say nothing about time or memory. A long queue can run out of memory.
- A `switch_cost` that panics or never ends does the same to `plan` and `replan`. `add` would panic after 2^63 items.
- They assume what Stet's own libraries claim.

`stet add` still counts this package's panics, guards and loops, since it doesn't read claims. Within the bounds above, none of those in `plan` or a live queue can stop or hang a program.

**Also checked on every call of `plan` or `replan`,** whatever the kinds and costs: that the order has each item once, keeps the limits and the order of each kind, and costs no more than the one that it replaces. The call would panic otherwise. The proofs above don't rest on these checks. Nothing checks at run time that an order is the best, or as cheap as the best with limits cut to 5.

**Only tested:**
- That the exact search finishes within its budget when it should, so that a plan with limits of up to 5 is called best. A `plan` that called nothing best would meet the proofs.
- How much is saved by moving items more than 5 places, or with a budget below the default, in a plan that isn't called best. That includes the comparisons with sorting by hand and with the habit, which test/widths.stet and test/habit.stet make on drawn queues.
- That `switch_cost` is only asked about two different kinds that are in the queue.
- That the same call gives the same plan.
- That a change of kind which needs a new standing order takes about as long as a sort.
- That a replan with no limit above 5 is called best, and that it asks `switch_cost` about no kinds but the waiting ones and the one that the line is on.
- That a replan costs no more than one from the order of arrival, which test/replans.stet tries on drawn shifts.
- That a live queue's time and memory don't grow as items run. test/long_shift.stet runs a million within 200 KB, with and without changes of kind, and test/long_backlog.stet times changes in a long backlog.
- That a repeating queue takes under 1 KB an item to solve exactly. The test has at most 12 kinds, and a queue with 37 can take 2 KB.
- That up to 2,000 items take at most 2 GB, which test/large_budget.stet tries in a native build.
- That a slow `switch_cost` takes little longer than a table would, which test/slow_costs.stet times.
- That free switches don't make the other search many times slower.

The tests also compare plans with two slow models. One tries every order of a short queue, and the other solves queues of hundreds of items with few kinds and limits of up to 31. shifts.tests runs any mix of a live queue's calls beside a third, which remembers the whole shift and tries every order.

## Changing it
The rules are stated in rules.stet and in the claims of `plan` and live.stet, and the lemmas are in proofs/. An importer has to prove a `proved require` again if it's on a `pub fn`, so such functions are `internal`. For the same reason the package has no `must not panic` line, which no importer whose costs might overflow could meet. test/importer.sh releases an importing program. After changing a claim, also run slow/importer_with_claim.sh, which the gate leaves out. After changing a search, run slow/more_habits.sh and slow/many_replans.stet too.

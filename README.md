# changeover

This Stet package reorders a queue to bring similar items together and cut switching costs, while no item moves more than a set number of places. A paint line, say, loses time whenever the color changes, but no customer should fall far down the queue.

Add it to your project with `stet add PATH/TO/THIS/FOLDER shop/changeover`.

## Plan a queue
```stet
import shop/changeover { Cost, Item }

fn purge_seconds(_from: Text, to: Text) -> Cost { if to == "white" { 90 } else { 30 } }

fn main() {
  colors: List<Text> = ["white", "red", "white", "red", "blue", "red"]
  items = colors.map(color => Item { kind: color, earlier: 2, later: 1 })
  plan = changeover.plan(items, purge_seconds)

  Console.print("{plan.order}")  // [0, 2, 1, 3, 5, 4]
  Console.print(plan.arrange(colors).join(" "))  // white white red red red blue
  Console.print("{plan.runs.size} runs, {plan.saving} s saved")  // 3 runs, 150 s saved
  Console.print("{plan.is_proven_best}")  // true
}
```

Each item has a `kind`, which is anything that can be a Map's key, and says how many places it may move `earlier` and `later`. Give a rush order `later: 0`, and use `Int.max_value()` for no limit. An order is *allowed* if it keeps every item within its limits, and the items of each kind in their order of arrival.

Your cost function returns a whole number that isn't negative, and it may differ by direction. Staying with a kind is free, and so is the first item. If the line is already set up for some kind, start the queue with an extra item of that kind and `later: 0`.

| A plan's | Is |
|-|-|
| `order` | The items' original positions, in the new order |
| `runs` | Each stretch of one kind, as its `kind` and its places `start..end` in the new order |
| `cost`, `saving` | What the new order's switches cost, and how much less that is than the original's |
| `is_proven_best` | Whether the exact search finished, so that no allowed order is cheaper |
| `arrange(values)` | Your own list, with one value for each item, put in the new order |

`plan` fails only with `CostOverflow`, if the original order's cost doesn't fit in an Int. There's a longer example in demo/main.stet.

## Keep a live queue
If items keep arriving while the line runs, use a live queue, since planning afresh forgets how far each item has slipped.

```stet
import shop/changeover { Cost, Item, LiveQueue }

fn width_cost(from: Int, to: Int) -> Cost { (from - to).abs() }

fn main() {
  var queue = LiveQueue<Int>.new(set_up: 50)
  for width in [10, 50, 10, 50] { queue.add(Item { kind: width, earlier: 3, later: 3 }) }

  replan = queue.replan(width_cost)
  Console.print("{replan.order} saves {replan.saving}")  // [1, 3, 0, 2] saves 120
  if queue.run_first() is some(number) { Console.print("ran {number}") }  // ran 1

  // A car arrives, and an operator departs from the plan.
  queue.add(Item { kind: 30, earlier: 3, later: 3 })
  queue.run(2) catch refusal { Console.print("{refusal}") }  // an earlier item of its kind is waiting
  queue.run(4)
  Console.print("{queue.order()}")  // [3, 0, 2]

  // A customer changes their mind.
  queue.change_kind(2, 60)
  Console.print("{queue.replan(width_cost).order}")  // [0, 3, 2]
}
```

The queue numbers items from 0 as they arrive. An item's place is how many ran before it, and its limits always compare that with its number. The waiting items have a *standing order*, which is always allowed.

| Call | What it does |
|-|-|
| `new(set_up = none)` | Opens an empty queue, on a line that may be set up for some kind |
| `add(item)` | Puts an item at the end of the standing order, and returns its number |
| `order()`, `waiting_count()` | Return the standing order as numbers, and its size |
| `replan(switch_cost)` | Plans with the standing order as the original, and replaces it |
| `run_first()` | Runs the first item and returns its number, or none if nothing is waiting |
| `run(number)` | Runs that item next, or fails with a `Refusal` |
| `change_kind(number, kind)` | Gives a waiting item another kind, or fails with a `ChangeRefusal` |

A replan has a plan's fields, but its `order` is the items' numbers. Its cost includes the switch from the kind that ran last, or else from the set-up kind.

After `run` or `change_kind`, the standing order stays if it's still allowed. Otherwise the queue picks one that is, without a look at costs, so it's worth replanning. A call is refused for the first of these reasons that applies.

| Reason | From | Means |
|-|-|-|
| `not_waiting` | both | The item has run, or hasn't arrived |
| `too_early` | `run` | It would run earlier than its limit allows |
| `behind_its_kind` | `run` | An earlier item of its kind is waiting |
| `strands_others` | `run` | The other waiting items would have no allowed order |
| `out_of_order` | `change_kind` | With that kind, the waiting items would have no allowed order |

Three things may surprise you:
- **A shift can cost more than the order of arrival,** even if each replan is best, since arrivals can't be foreseen.
- **A second replan can withdraw "proven best" with nothing changed,** even with limits of 16, since the first one's moves can put the exact search out of reach. The order is then no dearer.
- **A change ignores items that have run.** A waiting item may take the kind of a later one that has already run, so that kind ends up out of order over the whole shift.

## How good a plan is
The package tries an exact search first. `plan` and `replan` take a `budget` as their last argument, which is how many partial orders that search may keep for each item, on average. With the default of 2,000, it always finishes if no limit is above 5, however long the queue. With a short queue or few kinds, it often finishes with limits of 10 or 20. No budget helps if the items that could take some place span more than 63 positions. That happens in a long, mixed queue with limits above 31, and one item with no limit can be enough.

Otherwise you get the cheapest of several greedy, annealed and sorted orders, which isn't called best. With the default budget, you can still rely on these bounds:
- A plan costs no more than the best order with your limits cut to 5.
- With up to 2,000 items, it costs at most a quarter more than an operator's habit. That starts with the first item, and always runs the cheapest next one with which some allowed order goes on.
- If those items are widths, a switch costs the difference and every limit is L, it costs at most a quarter more than sorting blocks of L + 1 items up and down in turn.
- With any budget, a replan costs no more than it would if the waiting items stood in their order of arrival, whenever that's allowed.

Within those bounds, looser limits can give a dearer plan, and with many kinds and wide limits a plan can cost several times what the best order does. If your limits are a little above 5, try a larger budget. A budget below the default saves time, but gives up the first bound, and 0 skips the exact search.

## Time and memory
These times are for random queues and a quick cost function.

| Items | Kinds | Limits | Proven best | Time | Memory |
|-:|-:|-:|-|-:|-:|
| 60 | 60 | none | no | 0.3 s | 210 MB |
| 1,000 | 8 | 5 | yes | 0.01 s | under 15 MB |
| 1,000 | 8 | 20 | no | 0.5 s | 90 MB |
| 2,000 | 2,000 | none | no | 2 to 4 s | 35 MB |
| 1,000,000 | 8 | 5 | yes | 11 s | 80 MB |
| 1,000,000 | 8 | 50 | no | 16 s | 190 MB |
| 1,000,000 | 2,000 | 50 | no | 180 s | 310 MB |

- **Up to 2,000 items take at most 2 GB, whatever the budget.** The exact search gives up at a little over 1 GB, and may take as much again for each further 2,048 items.
- **A repeating queue can take more than 1 KB an item.** If item i has the kind i mod 37, may move 2 places earlier and 50 later, and every switch costs 1, then 100,000 items take about 2 KB each.
- **With up to 2,000 kinds, you needn't put slow costs in a table.** Each call keeps its own, of up to 32 MB, and takes at most about twice as long as filling and using yours would. With more kinds, a pair may be asked about thousands of times.
- **A live queue's time and memory depend on the waiting items,** and not on how many have run. `add` and `run_first` take constant time on average, and `run` looks at the items ahead of the one named, or at all of them if it isn't waiting. `change_kind` looks through them all, and sorts them if it needs a new order. A replan takes as long as a plan, or up to twice that if it isn't proven best.

## What's proved
One order *beats* another if it's cheaper, or costs the same and moves the items fewer places in all. These hold of every plan and replan, whatever the queue, limits and budget:
- Every item comes back exactly once, in an allowed order.
- That order costs no more than the original, and is the original if nothing is saved.
- The runs, the cost and the saving are those of that order.
- If it's called best, no allowed order beats it. `plan` only calls it best if a finished exact search returned it.
- With the default budget or more, no allowed order that moves each item at most 5 places beats it.
- The call ends, doesn't panic, and fails exactly when the original's cost doesn't fit.

`arrange` is proved to put each value where a plan's order says, and not to panic on a plan from `plan` and a list of the right size. These hold of a live queue, after any mix of calls:
- No item is lost or runs twice, and none runs outside its limits or while an earlier one of its kind is waiting.
- `add`, `run_first`, `run` and `change_kind` do what the table of calls says, and nothing else adds an item, runs one or changes its kind. The standing order stays after a `run` or a change whenever it's still allowed.
- `run` and `change_kind` are refused exactly when a reason above applies, and give the first. They always end, and neither they nor `run_first` panic.
- A call that fails changes nothing, and nor does giving an item the kind that it has.

The proofs cover kinds that are Ints or Texts, with any table of costs, and `arrange` for a list of Texts, with Int kinds and a flat cost. They assume what Stet's own libraries claim. Your own types and costs are only proved if a claim of yours relies on them, which takes a few minutes the first time. But every plan and replan also checks that its order is allowed and no dearer than the original, and panics if not. A cost function that panics or never ends does the same to its call, and `add` would panic after 2^63 items. `stet add` counts more places that could panic, because it doesn't read claims.

## What's only tested
- It's only tested that the exact search finishes when it should, so that a plan with limits of up to 5 is called best.
- So is how much a plan that isn't called best saves, beyond the proved bounds. That includes the habit, the sorted blocks and the order of arrival.
- So is that the same call gives the same plan, and that your function is only asked about two different kinds, each in the queue or on the line.
- Nothing about time or memory is proved, and a long queue can run out of memory. The table of times and the 2 KB were measured by hand, and scripts test the other bounds. Repeating queues with up to 12 kinds are tested to take under 1 KB an item.

The tests also compare plans and whole shifts with slow models that try every order.

## Changing it
| To follow | Read |
|-|-|
| The rules | NOTES.md, rules.stet, and the claims in changeover.stet and live.stet |
| A plan | planner.stet turns items into jobs, and solver.stet chooses exact.stet or else heuristics.stet |
| A replan | live.stet, then set_up.stet for the first switch and arrival.stet for the second search |

The lemmas are in proofs/. A function with a `proved require` is `internal`, since importers would have to prove that again for a `pub fn`. The package has no `must not panic` line either, since an importer whose costs might overflow couldn't meet it.

Run `stet prove --thorough`, and then `stet test --thorough --scripts`. After changing a claim or a search, also run the scripts in slow/.

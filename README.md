# changeover

A Stet package that reorders a queue to bring similar items together and cut switching costs, while no item moves more than a set number of places. A paint line, say, loses time whenever the color changes, but no customer should fall far down the queue.

Add it to your project with `stet add PATH/TO/THIS/FOLDER shop/changeover`.

```stet
import shop/changeover { Cost, Item }

fn purge_seconds(_from: Text, to: Text) -> Cost { if to == "white" { 90 } else { 30 } }

fn main() {
  colors: List<Text> = ["white", "red", "white", "red", "blue", "red"]
  items = colors.map(color => Item { kind: color, earlier: 2, later: 1 })
  plan = changeover.plan(items, purge_seconds)

  Console.print("{plan.order}")  // [0, 2, 1, 3, 5, 4]
  Console.print(plan.arrange(colors).join(" "))  // white white red red red blue
  Console.print("{plan.runs.size} runs, {plan.saving} s saved")  // 3 runs, 150 s saved
  Console.print("{plan.is_proven_best}")  // true
}
```

demo/main.stet is a longer example, with a rush order.

## What goes in and comes out
`plan(items, switch_cost, budget = 2_000)` takes:
- **`items`**, in their original order. Each has a `kind`, which is anything that can be a Map's key, and how many places it may move `earlier` and `later`. Give a rush order `later: 0`. If the line is already set up for some kind, start the queue with an extra item of that kind and `later: 0`.
- **`switch_cost(from, to)`**, a whole number that isn't negative. It may differ by direction. Staying with a kind is free, and so is the first item.
- **`budget`**, for the exact search (see below).

| A plan's | Is |
|-|-|
| `order` | The items' original positions, in the new order |
| `runs` | Each stretch of one kind, as its `kind` and its places `start..end` in the new order |
| `cost`, `saving` | What the new order's switches cost, and how much less that is than the original's |
| `is_proven_best` | Whether the exact search finished, so that no allowed order is cheaper |
| `arrange(values)` | Your own list, put in the new order |

It fails only with `CostOverflow`, if the original order's cost doesn't fit in an Int.

## How it searches
It tries an exact search first, which may keep `budget` partial orders for each item, on average, and a thousand times that in one burst. With the default, it always finishes if no limit is above 5, however long the queue. With a short queue or few kinds it often finishes with limits of 10 or 20. Whatever the budget, it isn't tried if the items that may still be waiting or may go next at some place span more than 63 positions, as they do in a long, mixed queue with limits above 31 each way. A single item with no limit can be enough.

Otherwise it builds several greedy orders. With the default budget or more, it also searches exactly with every limit above 5 cut to 5. It improves the best of all these by simulated annealing. On 185 varied queues that could also be solved exactly, that made at least 90% of the best saving nine times in ten, and two thirds of it at worst. With a hundred kinds or more and no limits, its order can cost several times what the best does, or far more.

So looser limits can give a dearer plan, as with 7 against 6, if they put the exact search out of reach. But **with the default budget or more, a plan never costs more than the best order with your limits cut to 5.** If a plan isn't proven best, try a larger `budget`.

These queues are random, except where it says otherwise.

| Items | Kinds | Limits | Proven best | Time | Memory |
|-:|-:|-:|-|-:|-:|
| 60 | 60 | none | no | 0.5 s | 250 MB |
| 1,000 | 8 | 5 | yes | 0.01 s | under 15 MB |
| 1,000 | 8 | 20 | no | 0.6 s | 90 MB |
| 1,000 | 8 | 50 | no | 0.06 s | under 15 MB |
| 1,000,000 | 8 | 3 | yes | 1.6 s | 80 MB |
| 1,000,000 | 8 | 5 | yes | 10 s | 80 MB |
| 1,000,000 | 10, in rotation | 5 | yes | 50 s | 460 MB |
| 1,000,000 | 8 | 50 | no | 4 s | 190 MB |
| 1,000,000 | 630,000 | 5 | yes | 60 s | 100 MB |
| 1,000,000 | 630,000 | none | no | 70 s | 300 MB |

## What's proved, checked and tested
**Proved,** for every queue, limit and budget:
- Every item comes back exactly once, none moves beyond its limits, and items of one kind keep their order. This is proved of the searches themselves, and doesn't rest on a check of their answer.
- The order costs no more than the original. If nothing is saved, it is the original.
- An order is called best only if a finished exact search returned it. Then no order that your limits allow is cheaper by your costs, and none that's as cheap moves the items fewer places in all.
- With the default budget or more, no order that keeps your limits and moves no item more than 5 places is cheaper than the plan, and none that's as cheap moves the items fewer places in all.
- The runs, the cost and the saving are those of the order that's returned.
- `CostOverflow` is reported exactly when the original cost doesn't fit.
- `plan` always ends, and never panics.
- `arrange` puts each value where the order says. It doesn't panic on a plan from `plan` and a list of the right size, which is proved for a list of Texts, Int kinds and a flat cost.

**Where the proofs stop:**
- They're for kinds that are Ints or Texts, with any table of costs. The same code serves other kinds and cost functions, but it's only proved for those if a claim of your own relies on it. That takes about a minute the first time.
- A `switch_cost` that panics or never ends does the same to `plan`, and a long enough queue runs out of memory. They say nothing about how long a call takes.
- They assume what Stet's own libraries claim.

`stet add` still counts this package's panics, guards and loops, since it doesn't read claims. Within the bounds above, none of those in `plan` can stop or hang a program.

**Also checked on every call,** whatever the kinds and costs: that the order has each item once, keeps the limits and the order of each kind, and costs no more than the original. `plan` would panic otherwise. Nothing checks at run time that an order is the best.

**Only tested:**
- That the exact search finishes when it should, as with limits of up to 5, and how much the other search saves. A `plan` that never moved anything, and called nothing best, would meet the proofs.
- That `switch_cost` is only asked about two different kinds that are in the queue.
- That the same call gives the same plan.
- That a repeating queue takes under 1 KB an item to solve exactly, and that free switches don't make the other search many times slower.

The tests also compare plans with two slow models. One tries every order of a short queue, and the other solves queues of hundreds of items with few kinds and limits of up to 31.

## Changing it
The rules are stated in rules.stet and in `plan`'s claims, and the lemmas are in proofs/. An importer has to prove a `proved require` again if it's on a `pub fn`, so such functions are `internal`. For the same reason the package has no `must not panic` line, which no importer whose costs might overflow could meet. test/importer.sh releases an importing program. After changing a claim, also run slow/importer_with_claim.sh, which the gate leaves out.

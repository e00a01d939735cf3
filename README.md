# changeover

A Stet package that reorders a queue to bring similar items together and cut switching costs, while no item moves more than a set number of places. A paint line, say, loses time whenever the color changes, but no customer should fall far down the queue.

Add it to your project with `stet add PATH/TO/THIS/FOLDER shop/changeover`.

```stet
import shop/changeover { Cost, Item }

fn purge_seconds(_from: Text, to: Text) -> Cost { if to == "white" { 90 } else { 30 } }

fn main() {
  colors: List<Text> = ["white", "red", "white", "red", "blue", "red"]
  items = colors.map(color => Item { kind: color, earlier: 2, later: 1 })
  plan = changeover.plan(items, purge_seconds)

  Console.print("{plan.order}")  // [0, 2, 1, 3, 5, 4]
  Console.print(plan.arrange(colors).join(" "))  // white white red red red blue
  Console.print("{plan.runs.size} runs, {plan.saving} s saved")  // 3 runs, 150 s saved
  Console.print("{plan.is_proven_best}")  // true
}
```

demo/main.stet is a longer example, with a rush order.

## What goes in and comes out
`plan(items, switch_cost, budget = 2_000)` takes:
- **`items`**, in their original order. Each has a `kind`, which is anything that can be a Map's key, and how many places it may move `earlier` and `later`. Give a rush order `later: 0`. If the line is already set up for some kind, start the queue with an extra item of that kind and `later: 0`.
- **`switch_cost(from, to)`**, a whole number that isn't negative. It may differ by direction. Staying with a kind is free, and so is the first item.
- **`budget`**, for the exact search (see below).

| A plan's | Is |
|-|-|
| `order` | The items' original positions, in the new order |
| `runs` | Each stretch of one kind, as its `kind` and its places `start..end` in the new order |
| `cost`, `saving` | What the new order's switches cost, and how much less that is than the original's |
| `is_proven_best` | Whether the exact search finished, so that no allowed order is cheaper |
| `arrange(values)` | Your own list, put in the new order |

It fails only with `CostOverflow`, if the original order's cost doesn't fit in an Int.

## How it searches
It tries an exact search first, which may keep `budget` partial orders for each item, on average, and a thousand times that in one burst. With the default, it always finishes if no limit is above 5, however long the queue. With a short queue or few kinds it often finishes with limits of 10 or 20. Whatever the budget, it isn't tried if the items that may still be waiting or may go next at some place span more than 63 positions, as they do in a long, mixed queue with limits above 31 each way.

Otherwise it builds several greedy orders, and improves the best by simulated annealing. On twelve random queues that could also be solved exactly, that made at least 96% of the best saving, and cost at most 18% more than the best order.

| Items | Kinds | Limits | Proven best | Time | Memory |
|-:|-:|-:|-|-:|-:|
| 1,000 | 8 | 5 | yes | 0.01 s | under 15 MB |
| 1,000 | 8 | 50 | no | 0.03 s | under 15 MB |
| 1,000,000 | 8 | 3 | yes | 1.4 s | 120 MB |
| 1,000,000 | 8 | 5 | yes | 10 s | 125 MB |
| 1,000,000 | 8 | 50 | no | 3 s | 190 MB |
| 1,000,000 | 630,000 | 5 | yes | 45 s | 130 MB |
| 1,000,000 | 630,000 | none | no | 40 s | 290 MB |

## What's proved, checked and tested
The proofs are for kinds that are Ints or Texts, with any table of costs.

**Checked on every call.** The searches aren't proved, so `plan` checks their answer, and would panic rather than return a bad one. It's proved that no plan gets past that check unless:
- Every item is in it exactly once.
- No item moves beyond its limits.
- Items of one kind keep their order.
- It costs no more than the original order.

**Proved,** for every call that returns:
- The runs, the cost and the saving are those of the order that's returned.
- An order is called best only if it's the one that a finished exact search returned.
- `CostOverflow` is reported exactly when the original cost doesn't fit.

**Only tested:**
- That the exact search's order really is the cheapest. It's compared with trying every order of small queues.
- That the searches never trip the check or panic, and that limits of 5 are always solved exactly.
- How good the other orders are, and `arrange`.

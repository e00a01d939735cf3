// Plans long queues. `plan` panics if an order breaks a rule, so this only has to look at whether
// it's proven best, and at how much of the cost it saves.
import changeover { Cost, Item, Places }
import random

data Case { size: Size, kinds: Size, limit: Places, is_exact: Bool, min_percent_saved: Int }

const cases = [
  Case { size: 1_000_000, kinds: 8, limit: 3, is_exact: true, min_percent_saved: 50 },
  Case { size: 20_000, kinds: 20_000, limit: 5, is_exact: true, min_percent_saved: 40 },
  Case { size: 1_000_000, kinds: 8, limit: 50, is_exact: false, min_percent_saved: 90 },
  Case { size: 20_000, kinds: 20_000, limit: 20_000, is_exact: false, min_percent_saved: 60 },
]

// Only the last digits count, so no kind can make this overflow.
fn switch_cost(from: Int, to: Int) -> Cost {
  (a, b) = (from.floor_mod(10), to.floor_mod(10))
  1 + (a * 7 + b * 13 + a * b) % 10
}

fn main() -> u8 {
  var rng = random.new(1)
  for case in cases {
    items = List.filled_by(case.size, _ => Item {
      kind: rng.below(case.kinds),
      earlier: case.limit,
      later: case.limit,
    })

    start = Clock.monotonic()
    plan = changeover.plan(items, switch_cost)
    percent_saved = 100 * plan.saving / (plan.cost + plan.saving)
    Console.print("{case}: saved {percent_saved}% in {Clock.monotonic() - start}")
    if plan.is_proven_best != case.is_exact or percent_saved < case.min_percent_saved { return 1 }
  }

  0
}

// Plans a queue for a line that's already set up for some kind.

import ./changeover { CostOverflow, Plan, runs_of }
import ./rules { Cost, Item }

// This is `plan`, but the costs include the switch from `current_kind` to the first item.
pub fn plan_after<Kind: Key + Copy>(
  current_kind: Kind?,
  items: [Item<Kind>],
  switch_cost: pure fn(Kind, Kind) -> Cost,
  budget: Size,
) -> Plan<Kind> fails CostOverflow {
  // An empty queue needs no switch, and is best whatever the budget.
  if current_kind is some(kind) and not items.is_empty() {
    // An extra item that can't move stands for the set-up.
    plan = changeover.plan([Item { kind, earlier: 0, later: 0 }] + items, switch_cost, budget)
    order = plan.order[1..].map(index => index - 1)
    Plan { ..plan, order, runs: runs_of(order.map(index => items[index].kind)) }
  } else {
    changeover.plan(items, switch_cost, budget)
  }
}

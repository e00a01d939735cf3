// Plans a queue for a line that's already set up for some kind.

part proofs/set_up

import ./changeover { CostOverflow, Plan }
import ./planner { is_cheap_for_items, is_true_report, make_plan, runs_of }
import ./rules { Cost, Item, cost_from, is_original, keeps_rules, movement, moves_at_most }

// The line was set up before any item arrived, and those are numbered from 0.
const set_up_number = -1

// This is `make_plan`, but the costs include the switch from `current_kind` to the first item.
// `numbers` has each item's number, which says in which order they arrived.
pub fn plan_after<Kind: Key + Copy>(
  current_kind: Kind?,
  items: [Item<Kind>],
  numbers: [Int],
  switch_cost: pure fn(Kind, Kind) -> Cost,
  budget: Size,
) -> Plan<Kind> fails CostOverflow {
  spec as_given = cost_from(current_kind, items.map(item => item.kind), switch_cost)

  claim never panics
  claim terminates
  claim fails == (as_given > Int.max_value())
  claim if succeeds { keeps_rules(items, result.order) }
  claim if succeeds { is_true_report(result, current_kind, items, switch_cost) }
  claim if succeeds {
    is_cheap_for_items(
      current_kind, items, result.order, result.cost, result.is_proven_best, switch_cost, budget,
    )
  }

  claim if succeeds and result.saving == 0 { is_original(result.order) }

  // An empty queue needs no switch, and is best whatever the budget.
  if current_kind is some(kind) and not items.is_empty() {
    // An extra item that can't move stands for the set-up.
    padded = [Item { kind, earlier: 0, later: 0 }] + items
    plan = make_plan(padded, switch_cost, budget, [set_up_number] + numbers)
    proof starts_with_padding(padded, items, plan.order)
    order = plan.order[1..].map(index => index - 1)
    prove plan.order == after_padding(order)
    proof padding_changes_nothing(padded, items, order)
    proof stays_cheap(current_kind, padded, items, plan, order, switch_cost, budget)
    Plan { ..plan, order, runs: runs_of(order.map(index => items[index].kind)) }
  } else {
    make_plan(items, switch_cost, budget, numbers)
  }
}

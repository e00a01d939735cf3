// Plans a queue for a line that's already set up for some kind.

part proofs/set_up

import ./changeover { CostOverflow, Plan, are_runs_of, default_budget }
import ./planner { is_unbeaten, make_plan, runs_of }
import ./rules { Cost, Item, cost_from, is_original, keeps_rules, movement, moves_at_most }

// The line was set up before any item arrived, and those are numbered from 0.
const set_up_number = -1

// This is `make_plan`, but the costs include the switch from `current_kind` to the first item.
pub fn plan_after<Kind: Key + Copy>(
  current_kind: Kind?,
  items: [Item<Kind>],
  numbers: [Int],
  switch_cost: pure fn(Kind, Kind) -> Cost,
  budget: Size,
) -> Plan<Kind> fails CostOverflow {
  spec as_given = cost_from(current_kind, items.map(item => item.kind), switch_cost)

  claim never panics
  claim terminates
  claim fails == (as_given > Int.max_value())
  claim if succeeds { keeps_rules(items, result.order) }
  claim if succeeds {
    result.cost <= as_given and result.saving == as_given - result.cost
  }

  claim if succeeds and result.saving == 0 { is_original(result.order) }
  claim if succeeds {
    kinds_run = result.order.map(index => items[index].kind)
    result.cost == cost_from(current_kind, kinds_run, switch_cost)
      and are_runs_of(result.runs, kinds_run)
  }

  claim if succeeds {
    is_unbeaten_after(current_kind, items, result, switch_cost, budget)
  }

  // An empty queue needs no switch, and is best whatever the budget.
  if current_kind is some(kind) and not items.is_empty() {
    // An extra item that can't move stands for the set-up.
    padded = [Item { kind, earlier: 0, later: 0 }] + items
    plan = make_plan(padded, switch_cost, budget, [set_up_number] + numbers)
    proof starts_with_padding(padded, items, plan.order)
    order = plan.order[1..].map(index => index - 1)
    prove plan.order == after_padding(order)
    proof padding_changes_nothing(padded, items, order)
    prove every other: List<Int> {
      if keeps_rules(items, other) and is_searched(other, plan.is_proven_best, budget) {
        (plan.cost, movement(order))
          <= (
            cost_from(current_kind, other.map(index => items[index].kind), switch_cost),
            movement(other),
          )
      }
    } by {
      stays_unbeaten(current_kind, padded, items, plan, other, switch_cost, budget)
    }

    Plan { ..plan, order, runs: runs_of(order.map(index => items[index].kind)) }
  } else {
    make_plan(items, switch_cost, budget, numbers)
  }
}

// Of the allowed orders that were searched, none is cheaper, or is as cheap and moves the items
// less.
pub spec fn is_unbeaten_after<Kind: Equal>(
  current_kind: Kind?,
  items: [Item<Kind>],
  plan: Plan<Kind>,
  switch_cost: pure fn(Kind, Kind) -> Cost,
  budget: Int,
) -> Bool {
  every other: List<Int> {
    if keeps_rules(items, other) and is_searched(other, plan.is_proven_best, budget) {
      kinds = other.map(index => items[index].kind)
      (plan.cost, movement(plan.order))
        <= (cost_from(current_kind, kinds, switch_cost), movement(other))
    }
  }
}

// A plan is sure to be as good as this order, if the order is allowed.
pub spec fn is_searched(order: [Int], is_proven_best: Bool, budget: Int) -> Bool {
  is_proven_best or (budget >= default_budget and moves_at_most(order, 5))
}

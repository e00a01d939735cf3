// Carries what's proved of the jobs back to the caller's items and costs.

part of planner

spec fn original_cost_of<Kind: Equal>(
  items: [Item<Kind>],
  switch_cost: pure fn(Kind, Kind) -> Cost,
) -> Int {
  rules.switching_cost(items.map(item => item.kind), switch_cost)
}

// `switch_cost` doesn't panic for any two of these kinds.
spec fn always_returns<Kind: Equal>(
  kinds: [Kind],
  switch_cost: pure fn(Kind, Kind) -> Cost,
) -> Bool {
  every from in kinds {
    every to in kinds { from == to or call_cost(switch_cost, from, to) returns _ }
  }
}

// Going from one job to another costs what going from the one item to the other does, if it doesn't
// panic. That's enough to add up an order, even for an importer whose costs may panic.
spec fn agree_where_priced<Kind: Equal>(
  jobs: [Job],
  items: [Item<Kind>],
  cost: pure fn(Int, Int) -> Cost,
  switch_cost: pure fn(Kind, Kind) -> Cost,
) -> Bool {
  jobs.size == items.size and every a, from in items {
    every b, to in items {
      if has_cost(jobs[a].kind, jobs[b].kind, cost) {
        (from.kind == to.kind or call_cost(switch_cost, from.kind, to.kind) returns _)
          and cost_after(jobs[a].kind, jobs[b].kind, cost)
            == if from.kind == to.kind { 0 } else { switch_cost(from.kind, to.kind) }
      }
    }
  }
}

// They agree, and no switch panics.
spec fn are_priced_alike<Kind: Equal>(
  jobs: [Job],
  items: [Item<Kind>],
  cost: pure fn(Int, Int) -> Cost,
  switch_cost: pure fn(Kind, Kind) -> Cost,
) -> Bool {
  agree_where_priced(jobs, items, cost, switch_cost)
    and always_returns(items.map(item => item.kind), switch_cost)
    and every from in jobs {
      every to in jobs { has_cost(from.kind, to.kind, cost) }
    }
}

proof fn only_original_is_still(order: [Int]) {
  claim (rules.movement(order) == 0) == is_original(order)

  if order.size > 0 { only_original_is_still(order[..order.size - 1]) }
}

proof fn same_cost<Kind: Equal>(
  jobs: [Job],
  items: [Item<Kind>],
  order: [Int],
  cost: pure fn(Int, Int) -> Cost,
  switch_cost: pure fn(Kind, Kind) -> Cost,
) {
  require agree_where_priced(jobs, items, cost, switch_cost), has_costs(jobs, order, cost)
  claim order_cost(jobs, order, cost) == rules.cost_of_order(items, order, switch_cost)

  if order.size > 0 {
    same_cost(jobs, items, order[..order.size - 1], cost, switch_cost)
  }
}

proof fn same_original_cost<Kind: Equal>(
  jobs: [Job],
  items: [Item<Kind>],
  cost: pure fn(Int, Int) -> Cost,
  switch_cost: pure fn(Kind, Kind) -> Cost,
) {
  require is_queue(jobs), jobs.size <= 1 << 48, agree_where_priced(jobs, items, cost, switch_cost)
  require has_costs(jobs, original_of(jobs), cost)
  claim order_cost(jobs, original_of(jobs), cost) == original_cost_of(items, switch_cost)

  same_cost(jobs, items, original_of(jobs), cost, switch_cost)
  prove original_of(jobs).map(index => items[index].kind) == items.map(item => item.kind)
}

proof fn stays_cheap<Kind: Equal>(
  jobs: [Job],
  items: [Item<Kind>],
  found: Found,
  cost: pure fn(Int, Int) -> Cost,
  switch_cost: pure fn(Kind, Kind) -> Cost,
  budget: Size,
) {
  spec total = order_cost(jobs, found.order, cost)

  require are_jobs_of(jobs, items), are_priced_alike(jobs, items, cost, switch_cost)
  require is_cheap_for_jobs(jobs, found, cost, budget)

  claim is_cheap_for_items(none, items, found.order, total, found.is_exact, switch_cost, budget)

  prove every other: List<Int> {
    if keeps_rules(items, other) {
      order_cost(jobs, other, cost) == rules.cost_of_order(items, other, switch_cost)
    }
  } by {
    same_cost(jobs, items, other, cost, switch_cost)
  }
}

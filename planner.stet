// Turns the caller's items into jobs for the searches, and what those find into a Plan.

part proofs/planner

import ./changeover { CostOverflow, Plan, Run, are_runs_of, default_budget }
import ./cost_table { CostTable, by_number }
import ./exact
import ./jobs {
  Job, Queue, are_jobs_of, cost_after, fits, has_cost, is_queue, kind_count, order_cost,
  original_of, queue_of,
}
import ./rules {
  Cost, Item, call_cost, cost_from, is_original, keeps_rules, movement, moves_at_most,
}
import ./score { cost_of, has_costs }
import ./solver { Found, is_cheap_for_jobs }

data Solution { order: List<Int>, is_exact: Bool, cost: i128, original_cost: Int }

// The plan's cost, saving and runs are those of its order, on a line that may already be on some
// kind. This says nothing about how cheap the order is, but that it's no dearer than the original.
pub spec fn is_true_report<Kind: Equal>(
  plan: Plan<Kind>,
  current_kind: Kind?,
  items: [Item<Kind>],
  switch_cost: pure fn(Kind, Kind) -> Cost,
) -> Bool {
  if not keeps_rules(items, plan.order) { return false }
  kinds_run = plan.order.map(index => items[index].kind)
  plan.cost == cost_from(current_kind, kinds_run, switch_cost)
    and plan.saving
      == cost_from(current_kind, items.map(item => item.kind), switch_cost) - plan.cost
    and plan.saving >= 0
    and are_runs_of(plan.runs, kinds_run)
}

// If the order is called best, no allowed order is cheaper, or is as cheap and moves the items
// less. With the default budget, that's so anyway of those that move each item at most 5 places.
pub spec fn is_cheap_for_items<Kind: Equal>(
  current_kind: Kind?,
  items: [Item<Kind>],
  order: [Int],
  cost: Int,
  is_proven_best: Bool,
  switch_cost: pure fn(Kind, Kind) -> Cost,
  budget: Int,
) -> Bool {
  every other: List<Int> {
    if keeps_rules(items, other)
        and (is_proven_best or (budget >= default_budget and moves_at_most(other, 5))) {
      kinds = other.map(index => items[index].kind)
      (cost, movement(order)) <= (cost_from(current_kind, kinds, switch_cost), movement(other))
    }
  }
}

// A live queue's items needn't stand in their order of arrival, so it also passes their `numbers`.
internal fn make_plan<Kind: Key + Copy>(
  items: [Item<Kind>],
  switch_cost: pure fn(Kind, Kind) -> Cost,
  budget: Size,
  numbers: [Int]? = none,
) -> Plan<Kind> fails CostOverflow {
  from items

  claim never panics
  claim terminates
  claim fails == (original_cost_of(items, switch_cost) > Int.max_value())
  claim if succeeds { keeps_rules(items, result.order) }
  claim if succeeds { is_true_report(result, none, items, switch_cost) }
  claim if succeeds {
    is_cheap_for_items(
      none, items, result.order, result.cost, result.is_proven_best, switch_cost, budget,
    )
  }

  claim if succeeds and result.saving == 0 { is_original(result.order) }
  claim if succeeds and result.is_proven_best {
    last exact.search returned best and best == some(result.order)
  }

  Queue { jobs, kinds } = queue_of(items)
  Solution { order, is_exact, cost, original_cost } = solve_as_jobs(
    jobs,
    (from, to) => by_number(kinds, from, to, switch_cost),
    items,
    switch_cost,
    budget,
    numbers,
  )

  // These two checks are proved to pass. They stay for the callers whom the proofs don't cover,
  // such as one whose kinds have a faulty `==` of their own.
  if not rules.is_allowed(items, order) { panic("the search found an order that isn't allowed") }
  if cost > original_cost {
    panic("the search found an order that costs more than the original")
  }

  Plan {
    runs: runs_of(order.map(index => items[index].kind)),
    order,
    cost: Int(cost),
    saving: original_cost - Int(cost),
    is_proven_best: is_exact,
  }
}

// This is apart from `make_plan` so that `cost` has a name. Only the proof reads `switch_cost`. It
// shows that solving the jobs solves the items.
fn solve_as_jobs<Kind: Key + Copy>(
  jobs: [Job],
  cost: pure fn(Int, Int) -> Cost,
  items: [Item<Kind>],
  switch_cost: pure fn(Kind, Kind) -> Cost,
  budget: Size,
  numbers: [Int]?,
) -> Solution fails CostOverflow {
  proved require are_jobs_of(jobs, items)
  claim never panics
  claim terminates
  claim if agree_where_priced(jobs, items, cost, switch_cost) {
    fails == (original_cost_of(items, switch_cost) > Int.max_value())
      and if succeeds {
        keeps_rules(items, result.order)
          and result.cost == rules.cost_of_order(items, result.order, switch_cost)
          and result.original_cost == original_cost_of(items, switch_cost)
      }
  }

  claim if succeeds and are_priced_alike(jobs, items, cost, switch_cost) {
    (is_original(result.order) or result.cost < result.original_cost)
      and is_cheap_for_items(
        none, items, result.order, result.cost, result.is_exact, switch_cost, budget,
      )
  }

  claim if succeeds and result.is_exact {
    last exact.search returned best and best == some(result.order)
  }

  var table = CostTable.new(Size(kind_count(jobs)))
  total = cost_of(jobs, jobs.map(job => job.index), edit table, cost)
  proof if agree_where_priced(jobs, items, cost, switch_cost) {
    same_original_cost(jobs, items, cost, switch_cost)
  }

  original_cost = Int.of(total) else fail CostOverflow {}
  found = solver.search(jobs, items, numbers, edit table, cost, budget)
  new_cost = cost_of(jobs, found.order, edit table, cost)

  // Only an importer whose costs may panic needs this step.
  proof if agree_where_priced(jobs, items, cost, switch_cost) {
    same_cost(jobs, items, found.order, cost, switch_cost)
  }

  proof if are_priced_alike(jobs, items, cost, switch_cost) {
    stays_cheap(jobs, items, found, cost, switch_cost, budget)
  }

  proof only_original_is_still(original_of(jobs))
  Solution { order: found.order, is_exact: found.is_exact, cost: new_cost, original_cost }
}

internal fn runs_of<Kind: Equal + Copy>(kinds: [Kind]) -> List<Run<Kind>> {
  claim are_runs_of(result, kinds)

  var runs = List<Run<Kind>>(), start = 0
  for place, kind in kinds {
    if place + 1 == kinds.size or kinds[place + 1] != kind {
      runs.push(Run { kind, start, end: place + 1 })
      start = place + 1
    }
  }

  runs
}

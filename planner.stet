// Turns the caller's items into jobs for the searches, and what those find into a Plan.

part proofs/planner

import ./changeover { CostOverflow, Plan, Run, are_runs_of, default_budget }
import ./cost_table { CostTable, by_number }
import ./exact
import ./heuristics { beats_cut_orders, cut_budget, cut_limit }
import ./jobs {
  Job, Queue, are_jobs_of, cost_after, fits, has_cost, is_queue, kind_count, order_cost,
  original_of, queue_of,
}
import ./rules { Cost, Item, call_cost, is_original }
import ./score { cost_of, has_costs, is_as_good }
import ./solver { Found }

data Solution { order: List<Int>, is_exact: Bool, cost: i128, original_cost: Int }

// The order keeps the rules, and saves something or else leaves the queue alone. An exact one is
// best, and with enough of a budget, any is as good as the best with the limits cut.
spec fn is_answer<Kind: Equal>(
  items: [Item<Kind>],
  solution: Solution,
  switch_cost: pure fn(Kind, Kind) -> Cost,
  budget: Size,
) -> Bool {
  order = solution.order
  is_priced(items, solution, switch_cost)
    and (is_original(order) or solution.cost < solution.original_cost)
    and (if solution.is_exact { rules.is_best(items, order, switch_cost) })
    and if budget >= cut_budget {
      rules.is_unbeaten_within(items, order, switch_cost, cut_limit)
    }
}

spec fn is_priced<Kind: Equal>(
  items: [Item<Kind>],
  solution: Solution,
  switch_cost: pure fn(Kind, Kind) -> Cost,
) -> Bool {
  rules.keeps_rules(items, solution.order)
    and solution.cost == rules.cost_of_order(items, solution.order, switch_cost)
    and solution.original_cost == original_cost_of(items, switch_cost)
}

spec fn original_cost_of<Kind: Equal>(
  items: [Item<Kind>],
  switch_cost: pure fn(Kind, Kind) -> Cost,
) -> Int {
  rules.switching_cost(items.map(item => item.kind), switch_cost)
}

// `switch_cost` doesn't panic for any two of these kinds.
spec fn always_returns<Kind: Equal>(
  kinds: [Kind],
  switch_cost: pure fn(Kind, Kind) -> Cost,
) -> Bool {
  every from in kinds {
    every to in kinds { from == to or call_cost(switch_cost, from, to) returns _ }
  }
}

// The cost, the saving and the runs are those of the plan's order.
spec fn is_report_of<Kind: Equal>(
  plan: Plan<Kind>,
  items: [Item<Kind>],
  switch_cost: pure fn(Kind, Kind) -> Cost,
) -> Bool {
  rules.keeps_rules(items, plan.order)
    and plan.cost == rules.cost_of_order(items, plan.order, switch_cost)
    and plan.saving == original_cost_of(items, switch_cost) - plan.cost
    and plan.saving >= 0
    and are_runs_of(plan.runs, plan.order.map(index => items[index].kind))
}

internal spec fn is_unbeaten<Kind: Equal>(
  plan: Plan<Kind>,
  items: [Item<Kind>],
  switch_cost: pure fn(Kind, Kind) -> Cost,
  budget: Size,
) -> Bool {
  rules.keeps_rules(items, plan.order)
    and plan.cost == rules.cost_of_order(items, plan.order, switch_cost)
    and (if plan.is_proven_best { rules.is_best(items, plan.order, switch_cost) })
    and if budget >= default_budget { rules.is_unbeaten_within(items, plan.order, switch_cost, 5) }
}

// A live queue's items needn't stand in their order of arrival, so it also passes their `numbers`.
internal fn make_plan<Kind: Key + Copy>(
  items: [Item<Kind>],
  switch_cost: pure fn(Kind, Kind) -> Cost,
  budget: Size,
  numbers: [Int]? = none,
) -> Plan<Kind> fails CostOverflow {
  from items

  claim never panics
  claim terminates
  claim fails == (original_cost_of(items, switch_cost) > Int.max_value())
  claim if succeeds { rules.keeps_rules(items, result.order) }
  claim if succeeds { is_report_of(result, items, switch_cost) }
  claim if succeeds { is_unbeaten(result, items, switch_cost, budget) }
  claim if succeeds and result.saving == 0 { is_original(result.order) }
  claim if succeeds and result.is_proven_best {
    last exact.search returned found and found == some(result.order)
  }

  Queue { jobs, kinds } = queue_of(items)
  Solution { order, is_exact, cost, original_cost } = solve_as_jobs(
    jobs,
    (from, to) => by_number(kinds, from, to, switch_cost),
    items,
    switch_cost,
    budget,
    numbers,
  )

  // These two checks are proved to pass. They stay for the callers whom the proofs don't cover,
  // such as one whose kinds have a faulty `==` of their own.
  if not rules.is_allowed(items, order) { panic("the search found an order that isn't allowed") }
  if cost > original_cost {
    panic("the search found an order that costs more than the original")
  }

  Plan {
    runs: runs_of(order.map(index => items[index].kind)),
    order,
    cost: Int(cost),
    saving: original_cost - Int(cost),
    is_proven_best: is_exact,
  }
}

// This is apart from `make_plan` so that `cost` has a name. Only the proof reads `switch_cost`. It
// shows that solving the jobs solves the items.
fn solve_as_jobs<Kind: Key + Copy>(
  jobs: [Job],
  cost: pure fn(Int, Int) -> Cost,
  items: [Item<Kind>],
  switch_cost: pure fn(Kind, Kind) -> Cost,
  budget: Size,
  numbers: [Int]?,
) -> Solution fails CostOverflow {
  proved require are_jobs_of(jobs, items)
  claim never panics
  claim terminates
  claim if agree_where_priced(jobs, items, cost, switch_cost) {
    fails == (original_cost_of(items, switch_cost) > Int.max_value())
      and if succeeds { is_priced(items, result, switch_cost) }
  }

  claim if succeeds and are_priced_alike(jobs, items, cost, switch_cost) {
    is_answer(items, result, switch_cost, budget)
  }

  claim if succeeds and result.is_exact {
    last exact.search returned found and found == some(result.order)
  }

  var table = CostTable.new(Size(kind_count(jobs)))
  total = cost_of(jobs, jobs.map(job => job.index), edit table, cost)
  proof if agree_where_priced(jobs, items, cost, switch_cost) {
    same_original_cost(jobs, items, cost, switch_cost)
  }

  original_cost = Int.of(total) else fail CostOverflow {}
  Found { order, is_exact } = solver.search(jobs, items, numbers, edit table, cost, budget)
  solution = Solution {
    cost: cost_of(jobs, order, edit table, cost),
    order,
    is_exact,
    original_cost,
  }

  // Only an importer whose costs may panic needs this step.
  proof if agree_where_priced(jobs, items, cost, switch_cost) {
    same_cost(jobs, items, solution.order, cost, switch_cost)
  }

  proof if are_priced_alike(jobs, items, cost, switch_cost) {
    same_answer(jobs, items, solution, cost, switch_cost, budget)
  }

  solution
}

internal fn runs_of<Kind: Equal + Copy>(kinds: [Kind]) -> List<Run<Kind>> {
  claim are_runs_of(result, kinds)

  var runs = List<Run<Kind>>(), start = 0
  for place, kind in kinds {
    if place + 1 == kinds.size or kinds[place + 1] != kind {
      runs.push(Run { kind, start, end: place + 1 })
      start = place + 1
    }
  }

  runs
}

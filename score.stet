// Works out what an order costs, and which of two is better.

import ./cost_table { CostTable }
import ./jobs { Job, fits, has_cost, last_kind, order_cost }
import ./rules { Cost }

// The order is cheaper than the other, or is as cheap and moves the jobs no more.
pub spec fn is_as_good(
  jobs: [Job],
  order: [Int],
  other: [Int],
  cost: pure fn(Int, Int) -> Cost,
) -> Bool {
  (order_cost(jobs, order, cost), rules.movement(order))
    <= (order_cost(jobs, other, cost), rules.movement(other))
}

// None of the order's switches panics.
pub spec fn has_costs(jobs: [Job], order: [Int], cost: pure fn(Int, Int) -> Cost) -> Bool {
  (every index in order { 0 <= index < jobs.size }) and every place in 1..order.size {
    has_cost(jobs[order[place - 1]].kind, jobs[order[place]].kind, cost)
  }
}

// Returns the cheaper order, or if they cost the same, the one that moves the jobs less.
internal fn better(
  jobs: [Job],
  take first: List<Int>,
  take second: List<Int>,
  edit table: CostTable,
  cost: pure fn(Int, Int) -> Cost,
) -> List<Int> {
  proved require fits(jobs, first), fits(jobs, second), table.is_for(cost)
  claim never panics
  claim table.is_for(cost)
  claim fits(jobs, result)
  claim is_as_good(jobs, result, first, cost) and is_as_good(jobs, result, second, cost)

  first_score = (cost_of(jobs, first, edit table, cost), movement_of(first))
  second_score = (cost_of(jobs, second, edit table, cost), movement_of(second))
  if first_score <= second_score { first } else { second }
}

fn movement_of(order: [Int]) -> i128 {
  claim never panics
  claim result == rules.movement(order)

  var total: i128 = 0
  for place, index in order { total += (i128(place) - index).abs() }

  total
}

internal fn cost_of(
  jobs: [Job],
  order: [Int],
  edit table: CostTable,
  cost: pure fn(Int, Int) -> Cost,
) -> i128 {
  proved require fits(jobs, order), table.is_for(cost)
  claim never panics
  claim table.is_for(cost)
  claim result == order_cost(jobs, order, cost) and has_costs(jobs, order, cost)

  var total: i128 = 0, last: Int? = none
  for place, index in order {
    // The cost so far is that of the jobs so far.
    invariant total == order_cost(jobs, order[..place], cost)
    invariant last == last_kind(jobs, order[..place]) and has_costs(jobs, order[..place], cost)

    kind = jobs[index].kind
    if last is some(from) { total += table.get_or_store(from, kind, cost) }
    last = kind
  }

  total
}

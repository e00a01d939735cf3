// Chooses between the searches.

import ./arrival
import ./blocks
import ./cost_table { CostTable }
import ./exact
import ./heuristics { beats_cut_orders, cut_budget }
import ./jobs { Job, are_jobs_of, fits, original_of }
import ./rules { Cost, Item }
import ./score { is_as_good }

pub data Found { order: List<Int>, is_exact: Bool }

// The order is as good as the original. An exact one is best, and with enough of a budget, any is
// as good as the best with the limits cut. planner.stet turns this into `is_cheap_for_items`.
pub spec fn is_cheap_for_jobs(
  jobs: [Job],
  found: Found,
  cost: pure fn(Int, Int) -> Cost,
  budget: Int,
) -> Bool {
  fits(jobs, found.order)
    and is_as_good(jobs, found.order, original_of(jobs), cost)
    and (if found.is_exact { exact.is_best(jobs, found.order, cost) })
    and if budget >= cut_budget { beats_cut_orders(jobs, found.order, cost) }
}

// The searches only see the jobs. The items say where the blocks end, and `numbers`, which only a
// live queue has, says in which order they arrived.
internal fn search<Kind: Key + Copy>(
  jobs: [Job],
  items: [Item<Kind>],
  numbers: [Int]?,
  edit table: CostTable,
  cost: pure fn(Int, Int) -> Cost,
  budget: Size,
) -> Found {
  proved require are_jobs_of(jobs, items), table.is_for(cost)
  claim never panics
  claim terminates
  claim table.is_for(cost) and is_cheap_for_jobs(jobs, result, cost, budget)
  claim if result.is_exact {
    last exact.search returned found and found == some(result.order)
  }

  if exact.search(jobs, edit table, cost, budget) is some(order) {
    return Found { order, is_exact: true }
  }

  var order = heuristics.search(jobs, blocks.split_as_given(items, jobs), edit table, cost, budget)
  if numbers is some(arrived) {
    order = arrival.search_again(order, jobs, items, arrived, edit table, cost, budget)
  }

  // Even an exact search from the order of arrival may not move the items least from where they
  // stand.
  Found { order, is_exact: false }
}

// Gives a live queue a second search, from the order in which its items arrived. Earlier replans
// use up many items' limits in one direction, which cuts the sorted blocks short and can put the
// exact search out of reach.

import ./blocks
import ./cost_table { CostTable }
import ./exact
import ./heuristics
import ./jobs { Job, are_jobs_of, fits, in_order, moved_fits }
import ./rules { Cost, Item }
import ./score { better, is_as_good }

// Returns `best`, unless a search from the order of arrival finds a better order. `numbers` has
// each item's number, and a lower one arrived earlier.
internal fn search_again<Kind: Key + Copy>(
  take best: List<Int>,
  jobs: [Job],
  items: [Item<Kind>],
  numbers: [Int],
  edit table: CostTable,
  cost: pure fn(Int, Int) -> Cost,
  budget: Size,
) -> List<Int> {
  proved require are_jobs_of(jobs, items), fits(jobs, best), table.is_for(cost)
  claim never panics
  claim terminates
  claim table.is_for(cost) and fits(jobs, result) and is_as_good(jobs, result, best, cost)

  if numbers.is_sorted() { return best }
  start = order_of_arrival(numbers)
  if not rules.is_allowed(items, start) { return best }

  // The kinds keep their numbers, so that no cost is asked about twice.
  moved = in_order(jobs, start)
  order = exact.search(moved, edit table, cost, budget) else {
    block_ends = blocks.split(items, start)
    proof blocks.suit_the_jobs(block_ends, items, jobs, start, moved)
    heuristics.search(moved, block_ends, edit table, cost, budget)
  }

  proof moved_fits(jobs, start, moved, order)
  better(jobs, best, order.map(place => start[place]), edit table, cost)
}

fn order_of_arrival(numbers: [Int]) -> List<Int> {
  claim never panics
  claim terminates

  List.filled_by(numbers.size, at => at).sorted_by(at => numbers[at])
}

// Finds a good order for a queue that the exact search can't finish, by taking the best of several
// other searches.

import ./blocks { are_blocks_of }
import ./cost_table { CostTable }
import ./exact
import ./greedy
import ./improve
import ./jobs {
  Job, fits, is_narrowed, is_queue, order_cost, original_of, with_limits_cut, without_long_jumps,
}
import ./rules { Cost }
import ./score { better, is_as_good }

// With its limits cut to `cut_limit`, no queue takes more than `cut_budget` to search exactly.
pub const cut_limit = 5
pub const cut_budget = 2_000

// No order would be better if every limit were cut to `cut_limit`.
pub spec fn beats_cut_orders(jobs: [Job], order: [Int], cost: pure fn(Int, Int) -> Cost) -> Bool {
  every other: List<Int> {
    if fits(jobs, other) and rules.moves_at_most(other, cut_limit) {
      is_as_good(jobs, order, other, cost)
    }
  }
}

// `block_ends` is from `blocks.split`.
internal fn search(
  jobs: [Job],
  block_ends: [Int],
  edit table: CostTable,
  cost: pure fn(Int, Int) -> Cost,
  budget: Size,
) -> List<Int> {
  proved require is_queue(jobs), is_narrowed(jobs), are_blocks_of(block_ends, jobs)
  proved require table.is_for(cost)
  claim never panics
  claim terminates
  claim table.is_for(cost)
  claim fits(jobs, result) and is_as_good(jobs, result, original_of(jobs), cost)
  claim if budget >= cut_budget {
    beats_cut_orders(jobs, result, cost)
  } else {
    best_cut_order never called
  }

  // These searches ask far more questions than there are pairs of kinds.
  table.fill(cost)
  var best = best_greedy_order(jobs, edit table, cost)
  if budget >= cut_budget {
    cut = best_cut_order(jobs, edit table, cost)
    best = better(jobs, best, cut, edit table, cost)
  }

  annealed = improve.anneal(jobs, best, table, cost)
  best = better(jobs, best, annealed, edit table, cost)

  // These are poor starts for annealing, which seldom finds its way out of them.
  sorted = best_sorted_order(jobs, block_ends, edit table, cost)
  best = better(jobs, best, sorted, edit table, cost)
  by_habit = greedy.follow_habit(jobs, table, cost)
  best = better(jobs, best, by_habit, edit table, cost)

  // Tidying never adds to the cost, but now and then it adds to the movement.
  tidied = improve.tidy(jobs, best, table, cost)
  better(jobs, best, tidied, edit table, cost)
}

// One wide limit can put the exact search out of reach of a whole queue. This is what it would have
// found with narrower ones.
fn best_cut_order(
  jobs: [Job],
  edit table: CostTable,
  cost: pure fn(Int, Int) -> Cost,
) -> List<Int> {
  proved require is_queue(jobs), table.is_for(cost)
  claim never panics
  claim terminates
  claim table.is_for(cost)
  claim fits(jobs, result) and beats_cut_orders(jobs, result, cost)

  cut = with_limits_cut(jobs, cut_limit)

  // An order's cost doesn't depend on the jobs' windows.
  prove every order: List<Int> {
    order_cost(cut, order, cost) == order_cost(jobs, order, cost)
  }

  exact.search(cut, edit table, cost, exact.unlimited, exact.unlimited)
    else panic("with narrow limits and no budget to run out, the exact search finishes")
}

// No rule suits every queue, so this tries several. It returns the original order if none is
// cheaper.
fn best_greedy_order(
  jobs: [Job],
  edit table: CostTable,
  cost: pure fn(Int, Int) -> Cost,
) -> List<Int> {
  proved require is_queue(jobs), is_narrowed(jobs), table.is_for(cost)
  claim never panics
  claim terminates
  claim table.is_for(cost)
  claim fits(jobs, result) and is_as_good(jobs, result, original_of(jobs), cost)

  // A job that's pulled far forward delays all those that it passes. That can leave a long stretch
  // with no room to move, so a greedy order is often better with less freedom.
  limited = without_long_jumps(jobs)
  var variants: List<[Job]> = [jobs]
  if limited != jobs { variants.push(limited) }

  var best = jobs.map(job => job.index)
  for variant in variants {
    for rule in greedy.Rule.all {
      order = greedy.build(variant, table, cost, rule)
      best = better(jobs, best, order, edit table, cost)
    }
  }

  best
}

// Nothing says which end of the range of kinds is the better one to start at, so this tries both.
fn best_sorted_order(
  jobs: [Job],
  block_ends: [Int],
  edit table: CostTable,
  cost: pure fn(Int, Int) -> Cost,
) -> List<Int> {
  proved require is_queue(jobs), are_blocks_of(block_ends, jobs), table.is_for(cost)
  claim never panics
  claim terminates
  claim table.is_for(cost)
  claim fits(jobs, result)

  distances = blocks.kind_distances(jobs, table, cost)
  rising = blocks.sort(jobs, block_ends, distances, starts_rising: true)
  falling = blocks.sort(jobs, block_ends, distances, starts_rising: false)
  better(jobs, rising, falling, edit table, cost)
}

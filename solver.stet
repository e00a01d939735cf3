// Chooses between the searches.

import ./costs { Costs }
import ./exact
import ./greedy
import ./improve
import ./jobs { Job, is_queue, queue_of, without_long_jumps }
import ./rules { Cost, Item }

pub data Solution { order: List<Int>, is_exact: Bool }

pub fn solve<Kind: Key + Copy>(
  items: [Item<Kind>],
  switch_cost: pure fn(Kind, Kind) -> Cost,
  budget: Size,
) -> Solution {
  queue = queue_of(items)
  costs = Costs.new(queue.kinds, switch_cost)
  solve_jobs(queue.jobs, (from, to) => costs.between(from, to, switch_cost), budget)
}

fn solve_jobs(jobs: [Job], cost: pure fn(Int, Int) -> Cost, budget: Size) -> Solution {
  proved require is_queue(jobs)

  if exact.search(jobs, cost, budget) is some(order) { return Solution { order, is_exact: true } }
  Solution { order: improve.anneal(jobs, best_greedy_order(jobs, cost), cost), is_exact: false }
}

// No rule suits every queue, so this tries each. It returns the original order if none is cheaper.
fn best_greedy_order(jobs: [Job], cost: pure fn(Int, Int) -> Cost) -> List<Int> {
  proved require is_queue(jobs)

  // A job that's pulled far forward delays all those that it passes. That can leave a long stretch
  // with no room to move, so a greedy order is often better with less freedom.
  limited = without_long_jumps(jobs)
  var variants: List<[Job]> = [jobs]
  if limited != jobs { variants.push(limited) }

  var best = jobs.map(job => job.index), best_cost = cost_of(jobs, best, cost)
  for variant in variants {
    for rule in greedy.Rule.all {
      order = greedy.build(variant, cost, rule)
      order_cost = cost_of(jobs, order, cost)
      if order_cost < best_cost { (best, best_cost) = (order, order_cost) }
    }
  }

  best
}

fn cost_of(jobs: [Job], order: [Int], cost: pure fn(Int, Int) -> Cost) -> i128 {
  rules.total_cost(order.map(index => jobs[index].kind), cost)
}

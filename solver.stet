// Chooses between the searches.

part proofs/solver

import ./costs { Costs }
import ./exact
import ./greedy
import ./improve
import ./jobs {
  Job, Queue, cost_after, fits, is_narrowed, is_queue, last_kind, order_cost, queue_of,
  without_long_jumps,
}
import ./rules { Cost, Item, is_original }

pub data Solution { order: List<Int>, is_exact: Bool }

// The order keeps the rules, and saves something or else leaves the queue alone. An exact one is
// best.
pub spec fn is_answer<Kind: Equal>(
  items: [Item<Kind>],
  solution: Solution,
  switch_cost: pure fn(Kind, Kind) -> Cost,
) -> Bool {
  order = solution.order
  rules.keeps_rules(items, order)
    and (is_original(order)
      or rules.cost_of_order(items, order, switch_cost)
        < rules.switching_cost(items.map(item => item.kind), switch_cost))
    and if solution.is_exact { rules.is_best(items, order, switch_cost) }
}

// `switch_cost` doesn't panic for any two of these kinds.
pub spec fn always_returns<Kind: Equal>(
  kinds: [Kind],
  switch_cost: pure fn(Kind, Kind) -> Cost,
) -> Bool {
  every from in kinds {
    every to in kinds { from == to or ask(switch_cost, from, to) returns _ }
  }
}

fn ask<Kind>(switch_cost: pure fn(Kind, Kind) -> Cost, from: Kind, to: Kind) -> Cost {
  switch_cost(from, to)
}

pub fn solve<Kind: Key + Copy>(
  items: [Item<Kind>],
  switch_cost: pure fn(Kind, Kind) -> Cost,
  budget: Size,
) -> Solution {
  claim never panics
  claim terminates
  claim if always_returns(items.map(item => item.kind), switch_cost) {
    is_answer(items, result, switch_cost)
  }

  Queue { jobs, kinds } = queue_of(items)
  costs = Costs.new(kinds, switch_cost)
  solve_for(items, switch_cost, jobs, (from, to) => costs.between(from, to, switch_cost), budget)
}

// Only the proof reads the caller's items and costs. It shows that solving the jobs solves those.
fn solve_for<Kind: Key + Copy>(
  items: [Item<Kind>],
  switch_cost: pure fn(Kind, Kind) -> Cost,
  jobs: [Job],
  cost: pure fn(Int, Int) -> Cost,
  budget: Size,
) -> Solution {
  proved require is_queue(jobs), is_narrowed(jobs)
  proved require every order: List<Int> { fits(jobs, order) == rules.keeps_rules(items, order) }
  claim never panics
  claim terminates
  claim if are_priced_alike(jobs, items, cost, switch_cost) {
    is_answer(items, result, switch_cost)
  }

  solution = solve_jobs(jobs, cost, budget)
  proof if are_priced_alike(jobs, items, cost, switch_cost) {
    same_answer(jobs, items, solution, cost, switch_cost)
  }

  solution
}

fn solve_jobs(jobs: [Job], cost: pure fn(Int, Int) -> Cost, budget: Size) -> Solution {
  proved require is_queue(jobs), is_narrowed(jobs)
  claim never panics
  claim terminates
  claim fits(jobs, result.order) and is_worth_it(jobs, result.order, cost)
  claim if result.is_exact { exact.is_best(jobs, result.order, cost) }

  if exact.search(jobs, cost, budget) is some(order) {
    proof best_is_worth_it(jobs, order, cost)
    return Solution { order, is_exact: true }
  }

  order = improve.anneal(jobs, best_greedy_order(jobs, cost), cost)
  original = jobs.map(job => job.index)
  is_cheaper = cost_of(jobs, order, cost) < cost_of(jobs, original, cost)
  Solution { order: if is_cheaper { order } else { original }, is_exact: false }
}

// No rule suits every queue, so this tries each. It returns the original order if none is cheaper.
fn best_greedy_order(jobs: [Job], cost: pure fn(Int, Int) -> Cost) -> List<Int> {
  proved require is_queue(jobs), is_narrowed(jobs)
  claim never panics
  claim terminates
  claim fits(jobs, result)

  // A job that's pulled far forward delays all those that it passes. That can leave a long stretch
  // with no room to move, so a greedy order is often better with less freedom.
  limited = without_long_jumps(jobs)
  var variants: List<[Job]> = [jobs]
  if limited != jobs { variants.push(limited) }

  var best = jobs.map(job => job.index), best_cost = cost_of(jobs, best, cost)
  proof original_fits(jobs)
  for variant in variants {
    for rule in greedy.Rule.all {
      order = greedy.build(variant, cost, rule)
      new_cost = cost_of(jobs, order, cost)
      if new_cost < best_cost { (best, best_cost) = (order, new_cost) }
    }
  }

  best
}

fn cost_of(jobs: [Job], order: [Int], cost: pure fn(Int, Int) -> Cost) -> i128 {
  proved require fits(jobs, order)
  claim never panics
  claim result == order_cost(jobs, order, cost)

  var total: i128 = 0, last: Int? = none
  for place, index in order {
    // The cost so far is that of the jobs so far.
    invariant total == order_cost(jobs, order[..place], cost)
    invariant last == last_kind(jobs, order[..place])

    kind = jobs[index].kind
    if last is some(from) { total += cost(from, kind) }
    last = kind
  }

  total
}

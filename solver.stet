// Chooses between the searches.

import ./exact
import ./jobs { Job, queue_of }
import ./rules { Cost, Item }

// With more kinds than this, a table of every switch would take longer to fill than it saves.
const max_tabled_kinds = 256

pub data Solution { order: List<Int>, is_exact: Bool }

pub fn solve<Kind: Key + Copy>(
  items: [Item<Kind>],
  switch_cost: pure fn(Kind, Kind) -> Cost,
  budget: Size,
) -> Solution {
  queue = queue_of(items)
  kinds = queue.kinds
  if kinds.size > max_tabled_kinds {
    return solve_jobs(queue.jobs, (from, to) => cost_between(kinds, from, to, switch_cost), budget)
  }

  costs = List.filled_by(kinds.size * kinds.size, cell => {
    cost_between(kinds, cell / kinds.size, cell % kinds.size, switch_cost)
  })

  solve_jobs(queue.jobs, (from, to) => costs[from * kinds.size + to], budget)
}

fn cost_between<Kind>(
  kinds: [Kind],
  from: Int,
  to: Int,
  switch_cost: pure fn(Kind, Kind) -> Cost,
) -> Cost {
  if from == to { 0 } else { switch_cost(kinds[from], kinds[to]) }
}

fn solve_jobs(jobs: [Job], cost: pure fn(Int, Int) -> Cost, budget: Size) -> Solution {
  if exact.search(jobs, cost, budget) is some(order) { return Solution { order, is_exact: true } }
  Solution { order: jobs.map(job => job.index), is_exact: false }
}

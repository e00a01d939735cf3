// Improves an order by simulated annealing. At first it accepts some moves that cost more, so that
// it can get out of a local optimum, and it accepts fewer as it cools. Tidying then puts back
// the jobs that were moved for nothing.

import random
import ./cost_table { CostTable }
import ./jobs { Job, fits, is_narrowed, is_queue, kind_count }
import ./run_list { Judge, RunList, Slots }
import ./rules { Cost }

// An order with many runs gets fewer rounds, to stay near this much work.
const total_work = 40_000_000
const min_rounds = 30
const max_rounds = 1_000

// The temperature at the start, as a share of a typical switch's cost. It was chosen by comparing
// results with the exact search's.
const first_temperature = 0.5

// The seed is fixed, so that a queue always gets the same plan.
const seed = 1

// How many jobs and kinds a queue has.
type Counts { jobs: Size, kinds: Size }

type Annealer { rng: random.Rng, temperature: F64 }

Annealer is Judge {
  fn piece_size(edit self, run_size: Int) -> Int { random_piece(edit @rng, run_size) }

  fn score(edit self, cost_change: i128, _is_homeward: Bool) -> F64 {
    F64(cost_change) + @temperature * (1.0 - @rng.float()).ln()
  }
}

// Takes any saving that's left, and undoes movement that saves nothing.
type Tidier { rng: random.Rng }

Tidier is Judge {
  fn piece_size(edit self, run_size: Int) -> Int { random_piece(edit @rng, run_size) }

  // Costs are whole numbers, so the half only decides between moves that cost the same.
  fn score(edit self, cost_change: i128, is_homeward: Bool) -> F64 {
    F64(cost_change) + if is_homeward { -0.5 } else { 0.5 }
  }
}

// Only emptying a run saves a switch, but moving part of one can make room for that.
fn random_piece(edit rng: random.Rng, run_size: Int) -> Int {
  require run_size >= 1

  if rng.chance(0.5) { run_size } else { 1 + rng.below(run_size) }
}

// Returns an order that costs no more than `order`.
internal fn anneal(
  jobs: [Job],
  order: [Int],
  table: CostTable,
  cost: pure fn(Int, Int) -> Cost,
) -> List<Int> {
  proved require is_queue(jobs), is_narrowed(jobs), fits(jobs, order)
  claim never panics
  claim terminates
  claim fits(jobs, result)

  (slots, start) = run_list.of(jobs, order)
  counts = Counts { jobs: jobs.size, kinds: kind_count(jobs) }
  cheapest_while_cooling(start, slots, counts, table, cost).order(slots)
}

// Returns an order that costs no more than `order`, and that seldom has needless movement.
internal fn tidy(
  jobs: [Job],
  order: [Int],
  table: CostTable,
  cost: pure fn(Int, Int) -> Cost,
) -> List<Int> {
  proved require is_queue(jobs), is_narrowed(jobs), fits(jobs, order)
  claim never panics
  claim terminates
  claim fits(jobs, result)

  (slots, start) = run_list.of(jobs, order)
  counts = Counts { jobs: jobs.size, kinds: kind_count(jobs) }

  var best = start
  var tidier = Tidier { rng: random.new(seed) }, work_left = total_work / 4
  while work_left > 0 {
    decreases work_left

    work_left -= work_of_round(best, counts)
    best.stir(slots, table, cost, edit tidier)
  }

  best.order(slots)
}

// Each run is tried behind about one run of each other kind. Long runs count for more, since
// searching them misses the cache. This has to be asked before every round, since free switches can
// split a few runs into thousands.
fn work_of_round(current: RunList, counts: Counts) -> Int {
  work = current.run_count() * min(counts.kinds, run_list.max_runs_passed) + counts.jobs / 3
  work.clamp(total_work / max_rounds, total_work.ceil_div(min_rounds))
}

fn cheapest_while_cooling(
  start: RunList,
  slots: Slots,
  counts: Counts,
  table: CostTable,
  cost: pure fn(Int, Int) -> Cost,
) -> RunList {
  proved require start.is_in(slots)
  claim never panics
  claim terminates
  claim result.is_in(slots)

  switch_costs = start.switch_costs(table, cost)
  typical_cost = median_above_zero(switch_costs) else return start

  var current = copy start, best = start, best_cost = total(switch_costs)
  var annealer = Annealer { rng: random.new(seed), temperature: 0.0 }, work_left = total_work
  while work_left > 0 {
    decreases work_left

    work_left = max(work_left - work_of_round(current, counts), 0)
    annealer.temperature = first_temperature * F64(typical_cost) * F64(work_left) / F64(total_work)
    current.stir(slots, table, cost, edit annealer)
    current_cost = total(current.switch_costs(table, cost))
    if current_cost < best_cost { (best, best_cost) = (current, current_cost) }
  }

  best
}

// Unlike a mean, this isn't thrown off by a few switches that are all but forbidden.
fn median_above_zero(costs: [Cost]) -> Cost? {
  paid = costs.filter(cost => cost > 0).sorted()
  try paid.get(paid.size / 2)
}

fn total(costs: [Cost]) -> i128 { costs.sum(cost => i128(cost)) }

// Chooses between the searches.

part proofs/solver

import ./blocks
import ./changeover { CostOverflow }
import ./cost_table { CostTable, by_number }
import ./exact
import ./greedy
import ./improve
import ./jobs {
  Job, Queue, are_jobs_of, cost_after, fits, has_cost, in_order, is_narrowed, moved_fits, is_queue,
  is_tighter, kind_count, last_kind, order_cost, queue_of, with_limits_cut, without_long_jumps,
}
import ./rules { Cost, Item, call_cost, is_original }

// With its limits cut to `cut_limit`, no queue takes more than `cut_budget` to search exactly.
pub const cut_limit = 5
pub const cut_budget = 2_000

data Found { order: List<Int>, is_exact: Bool }

pub data Solution { order: List<Int>, is_exact: Bool, cost: i128, original_cost: Int }

// The order keeps the rules, and saves something or else leaves the queue alone. An exact one is
// best, and with enough of a budget, any is as good as the best with the limits cut.
pub spec fn is_answer<Kind: Equal>(
  items: [Item<Kind>],
  solution: Solution,
  switch_cost: pure fn(Kind, Kind) -> Cost,
  budget: Size,
) -> Bool {
  order = solution.order
  is_priced(items, solution, switch_cost)
    and (is_original(order) or solution.cost < solution.original_cost)
    and (if solution.is_exact { rules.is_best(items, order, switch_cost) })
    and if budget >= cut_budget {
      rules.is_unbeaten_within(items, order, switch_cost, cut_limit)
    }
}

pub spec fn is_priced<Kind: Equal>(
  items: [Item<Kind>],
  solution: Solution,
  switch_cost: pure fn(Kind, Kind) -> Cost,
) -> Bool {
  rules.keeps_rules(items, solution.order)
    and solution.cost == rules.cost_of_order(items, solution.order, switch_cost)
    and solution.original_cost == original_cost_of(items, switch_cost)
}

pub spec fn original_cost_of<Kind: Equal>(
  items: [Item<Kind>],
  switch_cost: pure fn(Kind, Kind) -> Cost,
) -> Int {
  rules.switching_cost(items.map(item => item.kind), switch_cost)
}

// `switch_cost` doesn't panic for any two of these kinds.
pub spec fn always_returns<Kind: Equal>(
  kinds: [Kind],
  switch_cost: pure fn(Kind, Kind) -> Cost,
) -> Bool {
  every from in kinds {
    every to in kinds { from == to or call_cost(switch_cost, from, to) returns _ }
  }
}

// `numbers` says in which order the items arrived. It may be empty if they stand in that order.
pub fn solve<Kind: Key + Copy>(
  items: [Item<Kind>],
  numbers: [Int],
  switch_cost: pure fn(Kind, Kind) -> Cost,
  budget: Size,
) -> Solution fails CostOverflow {
  claim never panics
  claim terminates
  claim fails == (original_cost_of(items, switch_cost) > Int.max_value())
  claim if succeeds { is_priced(items, result, switch_cost) }
  claim if succeeds and always_returns(items.map(item => item.kind), switch_cost) {
    is_answer(items, result, switch_cost, budget)
  }

  claim if succeeds and result.is_exact {
    last exact.search returned found and found == some(result.order)
  }

  Queue { jobs, kinds } = queue_of(items)
  solve_for(
    items,
    numbers,
    switch_cost,
    jobs,
    (from, to) => by_number(kinds, from, to, switch_cost),
    budget,
  )
}

// Only the proof reads the caller's costs. It shows that solving the jobs solves the items.
fn solve_for<Kind: Key + Copy>(
  items: [Item<Kind>],
  numbers: [Int],
  switch_cost: pure fn(Kind, Kind) -> Cost,
  jobs: [Job],
  cost: pure fn(Int, Int) -> Cost,
  budget: Size,
) -> Solution fails CostOverflow {
  proved require are_jobs_of(jobs, items)
  claim never panics
  claim terminates
  claim if agree_where_priced(jobs, items, cost, switch_cost) {
    fails == (original_cost_of(items, switch_cost) > Int.max_value())
      and if succeeds { is_priced(items, result, switch_cost) }
  }

  claim if succeeds and are_priced_alike(jobs, items, cost, switch_cost) {
    is_answer(items, result, switch_cost, budget)
  }

  claim if succeeds and result.is_exact {
    last exact.search returned found and found == some(result.order)
  }

  var table = CostTable.new(Size(kind_count(jobs)))
  total = cost_of(jobs, jobs.map(job => job.index), edit table, cost)
  proof if agree_where_priced(jobs, items, cost, switch_cost) {
    same_original_cost(jobs, items, cost, switch_cost)
  }

  original_cost = Int.of(total) else fail CostOverflow {}
  Found { order, is_exact } = solve_both_ways(items, numbers, jobs, edit table, cost, budget)
  solution = Solution {
    cost: cost_of(jobs, order, edit table, cost),
    order,
    is_exact,
    original_cost,
  }

  // Only an importer whose costs may panic needs this step.
  proof if agree_where_priced(jobs, items, cost, switch_cost) {
    same_cost(jobs, items, solution.order, cost, switch_cost)
  }

  proof if are_priced_alike(jobs, items, cost, switch_cost) {
    same_answer(jobs, items, solution, cost, switch_cost, budget)
  }

  solution
}

// Earlier replans use up many items' limits in one direction, which cuts the sorted blocks short
// and can put the exact search out of reach. So this also starts from the order of arrival.
fn solve_both_ways<Kind: Key + Copy>(
  items: [Item<Kind>],
  numbers: [Int],
  jobs: [Job],
  edit table: CostTable,
  cost: pure fn(Int, Int) -> Cost,
  budget: Size,
) -> Found {
  proved require are_jobs_of(jobs, items), table.is_for(cost)
  claim never panics
  claim terminates
  claim table.is_for(cost) and is_found(jobs, result, cost, budget)
  claim if result.is_exact {
    last exact.search returned found and found == some(result.order)
  }

  block_ends = blocks.split(items, jobs.map(job => job.index))
  proof blocks.suit_the_jobs(block_ends, items, jobs, original_of(jobs), jobs)
  first = solve_jobs(jobs, block_ends, edit table, cost, budget)
  if first.is_exact or numbers.is_sorted() { return first }
  arrival = order_of_arrival(numbers)
  if not rules.is_allowed(items, arrival) { return first }

  // Even an exact search from there may not move the items least from where they stand.
  second = solve_from(arrival, items, jobs, edit table, cost, budget)
  Found { order: better(jobs, first.order, second, edit table, cost), is_exact: false }
}

fn order_of_arrival(numbers: [Int]) -> List<Int> {
  claim never panics
  claim terminates

  List.filled_by(numbers.size, at => at).sorted_by(at => numbers[at])
}

// Searches as if the items stood in the order `start`. The kinds keep their numbers, so that no
// cost is asked about twice.
fn solve_from<Kind: Key + Copy>(
  start: [Int],
  items: [Item<Kind>],
  jobs: [Job],
  edit table: CostTable,
  cost: pure fn(Int, Int) -> Cost,
  budget: Size,
) -> List<Int> {
  proved require are_jobs_of(jobs, items), rules.keeps_rules(items, start), table.is_for(cost)
  claim never panics
  claim terminates
  claim table.is_for(cost) and fits(jobs, result)

  moved_jobs = in_order(jobs, start)
  block_ends = blocks.split(items, start)
  proof blocks.suit_the_jobs(block_ends, items, jobs, start, moved_jobs)
  found = solve_jobs(moved_jobs, block_ends, edit table, cost, budget)
  proof moved_fits(jobs, start, moved_jobs, found.order)
  found.order.map(place => start[place])
}

fn solve_jobs(
  jobs: [Job],
  block_ends: [Int],
  edit table: CostTable,
  cost: pure fn(Int, Int) -> Cost,
  budget: Size,
) -> Found {
  proved require is_queue(jobs),
    is_narrowed(jobs),
    blocks.are_blocks_of(block_ends, jobs),
    table.is_for(cost)
  claim never panics
  claim terminates
  claim table.is_for(cost) and is_found(jobs, result, cost, budget)
  claim if result.is_exact {
    last exact.search returned found and found == some(result.order)
  }

  claim if budget < cut_budget { best_cut_order never called }

  if exact.search(jobs, edit table, cost, budget) is some(order) {
    return Found { order, is_exact: true }
  }

  // The other searches ask far more questions than there are pairs of kinds.
  table.fill(cost)
  var best = best_greedy_order(jobs, edit table, cost)
  if budget >= cut_budget {
    cut = best_cut_order(jobs, edit table, cost)
    best = better(jobs, best, cut, edit table, cost)
  }

  annealed = improve.anneal(jobs, best, table, cost)
  best = better(jobs, best, annealed, edit table, cost)

  // These are poor starts for annealing, which seldom finds its way out of them.
  sorted = best_sorted_order(jobs, block_ends, edit table, cost)
  best = better(jobs, best, sorted, edit table, cost)
  by_habit = greedy.follow_habit(jobs, table, cost)
  best = better(jobs, best, by_habit, edit table, cost)

  // Tidying never adds to the cost, but now and then it adds to the movement.
  tidied = improve.tidy(jobs, best, table, cost)
  Found { order: better(jobs, best, tidied, edit table, cost), is_exact: false }
}

// One wide limit can put the exact search out of reach of a whole queue. This is what it would have
// found with narrower ones.
fn best_cut_order(
  jobs: [Job],
  edit table: CostTable,
  cost: pure fn(Int, Int) -> Cost,
) -> List<Int> {
  proved require is_queue(jobs), table.is_for(cost)
  claim never panics
  claim terminates
  claim table.is_for(cost)
  claim fits(jobs, result) and beats_cut_orders(jobs, result, cost)

  cut = with_limits_cut(jobs, cut_limit)
  prove every order: List<Int> {
    order_cost(cut, order, cost) == order_cost(jobs, order, cost)
  } by {
    tighter_costs_the_same(cut, jobs, order, cost)
  }

  exact.search(cut, edit table, cost, exact.unlimited, exact.unlimited)
    else panic("with narrow limits and no budget to run out, the exact search finishes")
}

// No rule suits every queue, so this tries several. It returns the original order if none is
// cheaper.
fn best_greedy_order(
  jobs: [Job],
  edit table: CostTable,
  cost: pure fn(Int, Int) -> Cost,
) -> List<Int> {
  proved require is_queue(jobs), is_narrowed(jobs), table.is_for(cost)
  claim never panics
  claim terminates
  claim table.is_for(cost)
  claim fits(jobs, result) and is_as_good(jobs, result, original_of(jobs), cost)

  // A job that's pulled far forward delays all those that it passes. That can leave a long stretch
  // with no room to move, so a greedy order is often better with less freedom.
  limited = without_long_jumps(jobs)
  var variants: List<[Job]> = [jobs]
  if limited != jobs { variants.push(limited) }

  var best = jobs.map(job => job.index)
  for variant in variants {
    for rule in greedy.Rule.all {
      order = greedy.build(variant, table, cost, rule)
      best = better(jobs, best, order, edit table, cost)
    }
  }

  best
}

// Nothing says which end of the range of kinds is the better one to start at, so this tries both.
fn best_sorted_order(
  jobs: [Job],
  block_ends: [Int],
  edit table: CostTable,
  cost: pure fn(Int, Int) -> Cost,
) -> List<Int> {
  proved require is_queue(jobs),
    is_narrowed(jobs),
    blocks.are_blocks_of(block_ends, jobs),
    table.is_for(cost)
  claim never panics
  claim terminates
  claim table.is_for(cost)
  claim fits(jobs, result)

  distances = blocks.kind_distances(jobs, table, cost)
  rising = blocks.sort(jobs, block_ends, distances, starts_rising: true)
  falling = blocks.sort(jobs, block_ends, distances, starts_rising: false)
  better(jobs, rising, falling, edit table, cost)
}

// Returns the cheaper order, or if they cost the same, the one that moves the jobs less.
fn better(
  jobs: [Job],
  take first: List<Int>,
  take second: List<Int>,
  edit table: CostTable,
  cost: pure fn(Int, Int) -> Cost,
) -> List<Int> {
  proved require fits(jobs, first), fits(jobs, second), table.is_for(cost)
  claim never panics
  claim table.is_for(cost)
  claim fits(jobs, result)
  claim is_as_good(jobs, result, first, cost) and is_as_good(jobs, result, second, cost)

  first_score = (cost_of(jobs, first, edit table, cost), movement_of(first))
  second_score = (cost_of(jobs, second, edit table, cost), movement_of(second))
  if first_score <= second_score { first } else { second }
}

fn movement_of(order: [Int]) -> i128 {
  claim never panics
  claim result == rules.movement(order)

  var total: i128 = 0
  for place, index in order { total += (i128(place) - index).abs() }

  total
}

fn cost_of(
  jobs: [Job],
  order: [Int],
  edit table: CostTable,
  cost: pure fn(Int, Int) -> Cost,
) -> i128 {
  proved require fits(jobs, order), table.is_for(cost)
  claim never panics
  claim table.is_for(cost)
  claim result == order_cost(jobs, order, cost) and has_costs(jobs, order, cost)

  var total: i128 = 0, last: Int? = none
  for place, index in order {
    // The cost so far is that of the jobs so far.
    invariant total == order_cost(jobs, order[..place], cost)
    invariant last == last_kind(jobs, order[..place]) and has_costs(jobs, order[..place], cost)

    kind = jobs[index].kind
    if last is some(from) { total += table.get_or_store(from, kind, cost) }
    last = kind
  }

  total
}

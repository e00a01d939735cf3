import ./greedy
import ./jobs { queue_of }
import ./model { Sample, flat_cost, letters, random_items, uneven_cost }
import ./rules { is_allowed }

const no_table = Costs.new(0)

fn between(from: Int, to: Int) -> Cost {
  if from == to { 0 } else { uneven_cost(from, to) }
}

fn improve(jobs: [Job], order: [Int], cost: pure fn(Int, Int) -> Cost) -> List<Int> {
  tidy(jobs, anneal(jobs, order, no_table, cost), no_table, cost)
}

test "it finds a cheaper order than every greedy rule does" {
  items = random_items(1, 120, 6, 8, 8)
  all = queue_of(items).jobs
  numbered = all.map(job => rules.Item<Int> { kind: job.kind, earlier: 8, later: 8 })
  improved = improve(all, greedy.build(all, between, :most_urgent), between)
  expect is_allowed(items, improved)
  for rule in greedy.Rule.all {
    expect model.cost_of(numbered, improved, between)
      < model.cost_of(numbered, greedy.build(all, between, rule), between)
  }
}

test "an order that can't be beaten is left as it is" {
  all = queue_of(letters("aabbcd", 9, 9)).jobs
  expect improve(all, [0, 1, 2, 3, 4, 5], (a, b) => if a == b { 0 } else { flat_cost(a, b) })
    == [0, 1, 2, 3, 4, 5]
}

test "jobs aren't left shuffled for nothing" {
  // The only saving is to join the two z's.
  items = letters("abcdefghijklmnopqrstuvwxzyz", 9, 9)
  all = queue_of(items).jobs
  order = improve(all, all.map(job => job.index), (a, b) => if a == b { 0 } else { 1 })
  expect model.cost_of(items, order, flat_cost) == 25 and model.distance_of(order) == 2
}

// The solver keeps the better order, which would hide it if either step made things worse.
test "neither step returns a dearer order than it was given" (sample: Sample, pick: u16) {
  items = sample.items()
  orders = model.allowed_orders(items)
  order = orders[Int(pick) % orders.size]
  queue = queue_of(items)
  annealed =
    anneal(queue.jobs, order, no_table, (a, b) => cost_by_number(sample, queue.kinds, a, b))
  tidied = tidy(queue.jobs, annealed, no_table, (a, b) => cost_by_number(sample, queue.kinds, a, b))

  expect orders.has(annealed) and orders.has(tidied)
  expect [tidied, annealed, order]
    .map(each_order => model.cost_of(items, each_order, (a, b) => sample.cost(a, b)))
    .is_sorted()
}

fn cost_by_number(sample: Sample, kinds: [Int], from: Int, to: Int) -> Cost {
  if from == to { 0 } else { sample.cost(kinds[from], kinds[to]) }
}

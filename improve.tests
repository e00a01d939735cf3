import ./greedy
import ./model { Sample, flat_cost, letters, random_items, uneven_cost }
import ./numbered { Numbered }
import ./rules { is_allowed }

fn improve(queue: Numbered, order: [Int]) -> List<Int> {
  tidy(queue.jobs, anneal(queue.jobs, order, queue.table, queue.cost), queue.table, queue.cost)
}

test "it finds a cheaper order than every greedy rule does" {
  items = random_items(1, 120, 6, 8, 8)
  queue = Numbered.new(items, uneven_cost)
  improved = improve(queue, greedy.build(queue.jobs, queue.table, queue.cost, :most_urgent))
  expect is_allowed(items, improved)
  by_rule = greedy.Rule.all.map(rule => greedy.build(queue.jobs, queue.table, queue.cost, rule))
  for order in by_rule + [greedy.follow_habit(queue.jobs, queue.table, queue.cost)] {
    expect model.cost_of(items, improved, uneven_cost) < model.cost_of(items, order, uneven_cost)
  }
}

test "an order that can't be beaten is left as it is" {
  queue = Numbered.new(letters("aabbcd", 9, 9), flat_cost)
  expect improve(queue, [0, 1, 2, 3, 4, 5]) == [0, 1, 2, 3, 4, 5]
}

test "jobs aren't left shuffled for nothing" {
  // The only saving is to join the two z's.
  items = letters("abcdefghijklmnopqrstuvwxzyz", 9, 9)
  order = improve(Numbered.new(items, flat_cost), List.filled_by(items.size, index => index))
  expect model.cost_of(items, order, flat_cost) == 25 and model.distance_of(order) == 2
}

// The solver keeps the better order, which would hide it if either step made things worse.
test "neither step returns a dearer order than it was given" (sample: Sample, pick: u16) {
  items = sample.items()
  orders = model.allowed_orders(items)
  order = orders[Int(pick) % orders.size]
  queue = Numbered.new(items, (a, b) => sample.cost(a, b))
  annealed = anneal(queue.jobs, order, queue.table, queue.cost)
  tidied = tidy(queue.jobs, annealed, queue.table, queue.cost)

  expect orders.has(annealed) and orders.has(tidied)
  expect [tidied, annealed, order]
    .map(each_order => model.cost_of(items, each_order, (a, b) => sample.cost(a, b)))
    .is_sorted()
}
